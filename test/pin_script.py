#!/usr/bin/env python3
"""Runs the scripts that pin writes, with odd names, and on disks that have changed since."""
import errno
import itertools
import os
import shlex
import shutil
import struct
import subprocess

from helpers import BASH, TOP, TRUE, inspect, start_lab, write_file

ODD_NAMES = [
    "-", "--", "-rf", "--help", "*", "?", "[a]", "]", "~", "!", "#", "a b", " ", "'", '"', "\\",
    "a=b", "{a,b}", ".hidden", "...", "$HOME", "$(touch made)", "`touch made`", "; touch made",
    "'; touch made; '", "\ntouch made\n", "\\'\ntouch made #", "\r", "\x01", "\x7f", "\x1b[2J",
    "é", "\udce9", "\udc81\\", "\u202e", "%s", "x" * 255,
]


def word(text):
    """Quotes for the lab file, where only a line break needs an escape."""
    return "$'\\n'".join(map(shlex.quote, text.split("\n")))


def start_small_lab():
    start_lab(["gen/sub"], ["gen/cc", "gen/ld"])


def make_file(path):
    write_file(path, "keep me\n", 0o644)


def snapshot():
    found = {}
    for folder, folders, files in os.walk("."):
        for path in (f"{folder}/{name}"[2:] for name in folders + files):
            if os.path.islink(path):
                found[path] = os.readlink(path)
            elif not os.path.isfile(path):
                found[path] = None
            else:
                with open(path, "rb") as file:
                    found[path] = file.read()
    return found


def pin(folder, wants, *options, exit_code=0):
    lab = "bench a gen\n" + "".join(f"want {word(n)} {word(path)}\n" for n, path in wants.items())
    before = snapshot()
    result = inspect(os.fsencode(lab), "pin", "--script", *options, "--", "-", folder)
    assert result.returncode == exit_code and snapshot() == before, (folder, wants, result)
    return result.stdout


def run_script(script, **variables):
    """The script prints nothing but the reason for a failure."""
    result = subprocess.run([BASH], input=script, cwd="gen/sub", env=variables, capture_output=True)
    assert not result.stdout and bool(result.stderr) == bool(result.returncode), result
    return result


def succeeds(script, **variables):
    return run_script(script, **variables).returncode == 0


def check_made(folder, wants, **variables):
    """The script makes the folder and its links, and nothing else, however often it's run."""
    script = pin(folder, wants)
    expected = {
        path: held for path, held in snapshot().items() if os.path.dirname(path) != folder}
    expected[folder] = None
    expected |= {f"{folder}/{name}": f"{os.getcwd()}/{path}" for name, path in wants.items()}
    for _ in range(2):
        assert succeeds(script, **variables) and snapshot() == expected, (folder, wants)


def check_odd_names():
    start_small_lab()
    for name in ODD_NAMES:
        shutil.copy(TRUE, f"gen/{name}")
    check_made("pins", {name: f"gen/{name}" for name in ODD_NAMES}, LC_ALL="C.UTF-8")
    check_made("pins", {name: "gen/cc" for name in ODD_NAMES})
    check_made("pins", {"cc": "gen/cc"})

    for name in ODD_NAMES:
        start_small_lab()
        check_made(name, {"cc": "gen/cc"})
        os.rename(os.getcwd(), f"{TOP}/{name}")
        check_made(name, {"ld": "gen/ld"})


def check_what_cannot_be_linked():
    start_small_lab()
    for name in [".", "..", "x" * 256]:
        assert not pin("pins", {name: "gen/cc"}, exit_code=1)

    # Linux can follow this path, but it's too long for a link once the working folder is before it.
    assert not pin("pins", {"cc": "gen" + "/" * 4080 + "cc"}, exit_code=1)


def check_old_links():
    """A link to a folder is replaced and not entered, and one that's right is left as it is."""
    start_small_lab()
    os.mkdir("pins")
    for name, text in {"cc": "../gen", "old": "../gen", "dead": "gone", "as": "as"}.items():
        os.symlink(text, f"pins/{name}")
    os.symlink(f"{os.getcwd()}/gen/ld\n", "pins/nm")
    os.symlink(f"{os.getcwd()}/gen/ld", "pins/ld")
    kept = os.lstat("pins/ld").st_ino
    check_made("pins", {"as": "gen/cc", "cc": "gen/cc", "ld": "gen/ld", "nm": "gen/ld"})
    assert os.lstat("pins/ld").st_ino == kept


def check_pinned_programs_are_not_run():
    start_small_lab()
    write_file("gen/trap", "#!/bin/sh\n: > made\n")
    wants = dict.fromkeys(["chmod", "ln", "mkdir", "readlink", "rm", "zz"], "gen/trap")
    search_list = f"{os.getcwd()}/pins:.:{os.environ['PATH']}"
    check_made("pins", wants, PATH=search_list)
    del wants["zz"]
    check_made("pins", wants, PATH=search_list)


def check_newcomers():
    """Whatever has appeared since is left alone, and the script stops there."""
    for make in [make_file, os.mkdir, lambda path: os.link("gen/cc", path)]:
        for name in ["keep", "link", "relink", "remove", "stranger", ".stranger"]:
            start_small_lab()
            check_made("pins", {"keep": "gen/cc", "relink": "gen/ld", "remove": "gen/ld"})
            script = pin("pins", dict.fromkeys(["keep", "link", "relink", "zz"], "gen/cc"))
            if os.path.islink(f"pins/{name}"):
                os.remove(f"pins/{name}")
            make(f"pins/{name}")

            before = {path: held for path, held in snapshot().items() if type(held) is not str}
            assert not succeeds(script), name
            after = {path: held for path, held in snapshot().items() if type(held) is not str}
            assert after == before and not os.path.isdir(f"pins/{name}/{name}"), name
            assert os.path.islink("pins/zz") == name.endswith("stranger"), name

    for make in [make_file, *(lambda path, to=to: os.symlink(to, path) for to in ["gen", "gone"])]:
        start_small_lab()
        script = pin("pins", {"as": "gen/cc"})
        make("pins")
        before = snapshot()
        assert not succeeds(script) and snapshot() == before


def check_skipped_names():
    """The folder is made to hold nothing, and is emptied. A later link by that name is left."""
    start_small_lab()
    wants = {"cc": "gen/cc"}
    expected = snapshot() | {"pins": None}
    skipping = pin("pins", wants, "--needed")
    assert succeeds(skipping) and snapshot() == expected

    check_made("pins", wants)
    assert not succeeds(skipping) and os.path.islink("pins/cc")

    removing = pin("pins", wants, "--needed")
    for _ in range(2):
        assert succeeds(removing) and snapshot() == expected


def check_modes():
    """Everyone may enter and list a new folder, and one that's there already keeps its mode."""
    def mode_after(script, umask):
        subprocess.run([BASH], input=script, umask=umask, check=True)
        mode = os.stat("pins").st_mode & 0o777
        shutil.rmtree("pins")
        return mode

    start_small_lab()
    script = pin("pins", {"cc": "gen/cc"})
    for umask in range(0o100):
        assert mode_after(script, umask) == 0o555 | 0o222 & ~umask, oct(umask)
        os.mkdir("pins")
        os.chmod("pins", 0o700 | umask)
        assert mode_after(script, 0o027) == 0o700 | umask, oct(umask)

    # A parent's default ACL takes the umask's place. This one is u::rwx,g::---,o::---.
    acl = struct.pack("<I" + "HHi" * 3, 2, 0x01, 7, -1, 0x04, 0, -1, 0x20, 0, -1)
    try:
        os.setxattr(".", "system.posix_acl_default", acl)
    except OSError as error:
        assert error.errno == errno.ENOTSUP, error
    assert mode_after(script, 0o022) == 0o755


def make_chain(path, length):
    """Makes `path` lead to gen/cc through that many links."""
    text = "cc"
    for number in range(length - 1):
        os.symlink(text, f"gen/hop{number}\n")
        text = f"../gen/hop{number}\n"
    os.symlink(text, path)


def check_stale_scripts():
    """Whatever a wanted file has become, its link works, or it's named and nothing is done."""
    def link_to(text):
        return lambda path: os.symlink(text.replace("TOP", os.getcwd()), path)

    harmless = [lambda path: shutil.copy(TRUE, path), link_to("cc"), lambda p: make_chain(p, 39)]
    harmful = [
        lambda path: None, make_file, os.mkdir, lambda path: os.mkfifo(path, 0o755),
        link_to("gone"), link_to("cc/"), lambda path: make_chain(path, 40),
        # Each of these works until the script changes the folder's links.
        link_to("../pins/old"), link_to("TOP/pins/gen/cc"), link_to("../alias/zz"),
    ]
    # The stale want is for zz, which is the script's first link or its last.
    steps = ["new", "link", "keep", "relink"]
    for make, step, other in itertools.product(harmless + harmful, steps, ["as", "zzz"]):
        start_small_lab()
        os.symlink("pins", "alias")
        shutil.copy(TRUE, "gen/cc-12")
        wanted = f"{os.getcwd()}/gen/cc-12"
        if step != "new":
            os.mkdir("pins")
            os.symlink("../gen/cc", "pins/old")
            os.symlink("../gen", "pins/gen")
        if step in ["keep", "relink"]:
            os.symlink(wanted if step == "keep" else "../gen/ld", "pins/zz")

        script = pin("pins", {other: "gen/cc", "zz": "gen/cc-12"})
        os.remove(wanted)
        make(wanted)
        before = snapshot()
        result = run_script(script)
        if make in harmless:
            assert result.returncode == 0 and set(os.listdir("pins")) == {other, "zz"}, result
            assert shutil.which(f"pins/{other}") and shutil.which("pins/zz"), step
        else:
            assert result.returncode == 1 and os.fsencode(wanted) in result.stderr, result.stderr
            assert snapshot() == before, (step, result.stderr)


def check_every_cut(has_folder):
    """Wherever the script ends too soon, it does nothing, and runs no word that's cut in two."""
    start_small_lab()
    if has_folder:
        check_made("pins", {"keep": "gen/cc", "relink": "gen/ld", "remove": "gen/ld"})

    # A cut in the last link's path leaves the path of another program.
    shutil.copy(TRUE, "gen/cc-12")
    wants = dict.fromkeys(["keep", "link", "relink", "\n}\n"], "gen/cc") | {"}": "gen/cc-12"}
    script = pin("pins", wants).rstrip()
    before = snapshot()
    for size in range(len(script)):
        result = run_script(script[:size], PATH="/nowhere")
        assert snapshot() == before and b"not found" not in result.stderr, (size, result.stderr)

        # The #! line alone is an empty script.
        assert result.returncode != 0 or size <= len("#!/bin/bash\n"), size

    assert succeeds(script) and set(os.listdir("pins")) == set(wants)


check_odd_names()
check_what_cannot_be_linked()
check_old_links()
check_pinned_programs_are_not_run()
check_newcomers()
check_skipped_names()
check_modes()
check_stale_scripts()
check_every_cut(has_folder=False)
check_every_cut(has_folder=True)
