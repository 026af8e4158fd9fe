#!/usr/bin/env python3
"""Tries folders and files that the user really can't enter, list or read.

What couldn't be seen must never be passed off as not being there.
"""
import ctypes
import glob
import itertools
import os
import re
import shutil
import subprocess
import sys
import textwrap

from helpers import BASH, ENV, TOP, TRUE, inspect, write_tool

PR_CAPBSET_DROP, CAP_DAC_OVERRIDE, CAP_DAC_READ_SEARCH = 24, 1, 2


def succeeds(arguments, **options):
    return subprocess.run(arguments, capture_output=True, **options).returncode == 0


def make_tools():
    for folder in "open other blind shut shut/inner names_only links scripts".split():
        os.mkdir(folder)
        shutil.copy(TRUE, f"{folder}/cc")
    for path in ["blind/secret", "blind/py", "shut/py", "open/ld", "scripts/sealed", "env"]:
        shutil.copy(ENV if path == "env" else TRUE, path)

    os.remove("links/cc")
    os.symlink(f"{TOP}/shut/cc", "links/cc")
    write_tool("scripts/sign", f"#!{TOP}/env py")
    write_tool("scripts/private", f"#!{TOP}/env cc")
    os.mkdir("old")
    write_tool("old/stale", f"#!{TOP}/shut/py")

    # Only others may execute this one, which is no use to its owner.
    os.chmod("scripts/cc", 0o655)


def expect(arguments, lab, exit_code, output, warnings=()):
    """In the lab and in what's expected, / stands for the folder that this script runs in."""
    lab = lab.replace(" /", f" {TOP}/").replace(":/", f":{TOP}/")
    command, *names = arguments.split()
    result = inspect(lab, command, "-", *names)
    actual = (result.returncode, result.stdout.replace(TOP, ""), result.stderr.replace(TOP, ""))
    stderr = "".join(f"whichtool: warning: {warning}\n" for warning in warnings)
    assert actual == (exit_code, textwrap.dedent(output).lstrip("\n"), stderr), (lab, *actual)


def bash_starts(name, *folders):
    search_list = ":".join(f"{TOP}/{folder}" for folder in folders)
    return succeeds([BASH, "--norc", "-c", name], env={"PATH": search_list})


def check_folders_that_cannot_be_entered():
    for folder in ["shut", "shut/inner", "names_only"]:
        warning = f"/{folder} can't be entered by this user"
        assert not bash_starts("cc", folder)
        expect("which cc", f"bench a /{folder}:/open", 0, """
            bench a
              cc
                wins     /open/cc
            """, [warning])
        expect("hidden", f"bench a /open:/{folder}", 0, "bench a\n  no hidden copies\n", [warning])
        expect("diff", f"bench a /open\nbench b /{folder}:/open", 0, "no differences\n", [warning])


def check_files_behind_such_a_folder():
    assert not bash_starts("cc", "links", "scripts") and not bash_starts("stale", "old")
    link, interpreter, wanted = [
        f"{path} is in a folder that can't be entered"
        for path in ["/links/cc -> /shut/cc", "/shut/py", "/shut/cc"]
    ]
    expect("which cc stale", "bench a /links:/scripts:/old", 1, """
        bench a
          cc
            skipped  /links/cc -> /shut/cc (in a folder that can't be entered)
            skipped  /scripts/cc (no execute permission)
            not found
          stale
            wins     /old/stale
              via    /shut/py
              fails  /shut/py: in a folder that can't be entered
        """, [link, interpreter])
    expect("order", "bench a /open\nwant cc /shut/cc", 1, """
        bench a
          this want can't be met
            line 2: want cc /shut/cc
              /shut/cc (in a folder that can't be entered)
        """, [wanted])


def check_a_folder_that_cannot_be_listed():
    warnings = ["/blind can't be listed, so only commands that are named elsewhere were looked for"]
    assert bash_starts("secret", "blind") and bash_starts("sign", "scripts", "blind")

    # These commands are known from another folder, the command line, a script and a want.
    expect("hidden", "bench a /blind:/open", 1, """
        bench a
          cc
            wins     /blind/cc
            hidden   /open/cc
        """, warnings)
    expect("which secret sign", "bench a /scripts:/blind", 0, """
        bench a
          secret
            wins     /blind/secret
          sign
            wins     /scripts/sign
              via    /env
              via    /blind/py
        """, warnings)
    expect("order", "bench a /blind\nwant secret /blind/secret", 0, """
        bench a
          keep PATH=/blind
          wanted secret
            wins     /blind/secret
        """, warnings)


def check_files_that_cannot_be_read():
    assert bash_starts("sealed", "scripts")
    expect("which sealed private", "bench a /scripts:/open", 0, """
        bench a
          sealed
            wins     /scripts/sealed
              note   /scripts/sealed can't be read, so any interpreter that it has is unknown
          private
            wins     /scripts/private
              note   /scripts/private can't be read, so any interpreter that it has is unknown
        """)

    # The two orders give `private` different interpreters, but that can't be seen.
    warnings = [
        f"what {name} loads isn't fully known, so a difference may be missed"
        for name in ["private", "sealed"]
    ]
    lab = "bench a /scripts:/open:/other\nbench b /scripts:/other:/open\nwant cc /other/cc"
    expect("diff", lab, 1, """
        cc
          on a
            wins     /open/cc
          on b
            wins     /other/cc
        """, warnings)
    expect("order -b a", lab, 0, """
        bench a
          use PATH=/scripts:/other:/open
          wanted cc
            was      /open/cc
            wins     /other/cc
        """, warnings)


def check_folders_that_cannot_be_pinned():
    lab = f"bench a open\nwant cc {TRUE}"
    for folder in ["blind", "shut", "names_only", "shut/pins"]:
        result = inspect(lab, "pin", "-", folder)
        reason = f"whichtool: {folder} isn't a folder that can be listed and entered\n"
        assert (result.returncode, result.stdout, result.stderr) == (2, "", reason), result


def check_that_nothing_is_lost_in_silence():
    """Takes each right away from each part of a lab. A report that changes has to say why."""
    for folder in "bin1 bin2 scripts store1 store2 store3 system".split():
        os.makedirs(f"whole/{folder}")
    for path in ["bin2/cc", "bin2/py", "store1/cc", "store2/py", "store3/tcl"]:
        shutil.copy(TRUE, f"whole/{path}")
    shutil.copy(ENV, "whole/system/env")
    os.symlink("../store1/cc", "whole/bin1/cc")
    os.symlink("../store2/py", "whole/bin1/py")
    top = f"{TOP}/whole"
    lines = {"sign": f"{top}/system/env py", "flash": f"{top}/system/env {top}/store3/tcl"}
    for name, line in lines.items():
        write_tool(f"whole/scripts/{name}", f"#!{line}")

    lab = f"""
        bench a '{top}/scripts:{top}/bin1:{top}/bin2'
        bench b '{top}/scripts:{top}/bin2:{top}/bin1'
        want cc '{top}/bin2/cc'
        """
    pin = ["pin", f"{top}/pins"]
    commands = [["which"], ["which", "sign"], ["hidden"], ["diff"], ["order"], pin]
    for command, *names in [*commands, [*pin, "--needed"]]:
        whole = inspect(lab, command, "-", *names)
        assert whole.returncode in (0, 1) and not whole.stderr, whole

        for path, mode in itertools.chain(
            itertools.product(glob.glob("whole/*"), [0, 0o111, 0o444]),
            itertools.product(glob.glob("whole/*/*"), [0o111]),
        ):
            os.chmod(path, mode)
            part = inspect(lab, command, "-", *names)
            os.chmod(path, 0o755)
            said = part.stdout + part.stderr
            says_why = re.search("can't be (entered|listed|read)|isn't fully known", said)
            assert part.returncode in (0, 1), part
            assert part.stdout == whole.stdout or says_why, (path, oct(mode), command, names)


def main():
    # Root ignores permissions, so it gives that power up for the programs that this script starts.
    if os.geteuid() == 0:
        for capability in [CAP_DAC_OVERRIDE, CAP_DAC_READ_SEARCH]:
            ctypes.CDLL(None).prctl(PR_CAPBSET_DROP, ctypes.c_ulong(capability))

    make_tools()
    modes = {"blind": 0o111, "shut": 0, "names_only": 0o444}
    modes |= {"scripts/sealed": 0o111, "scripts/private": 0o111}
    try:
        for path, mode in modes.items():
            os.chmod(path, mode)
        if succeeds(["ls", "shut"]):
            with open(os.environ["SKIP_FILE"], "w") as file:
                file.write("permissions aren't enforced for this user")
            sys.exit()

        check_folders_that_cannot_be_entered()
        check_files_behind_such_a_folder()
        check_a_folder_that_cannot_be_listed()
        check_files_that_cannot_be_read()
        check_folders_that_cannot_be_pinned()
        check_that_nothing_is_lost_in_silence()
    finally:
        for path in modes:
            os.chmod(path, 0o755)


main()
