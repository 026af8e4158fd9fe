#!/usr/bin/env python3
"""Builds random labs, and compares the program's answers with what bash, env and Linux really do.

This script runs the tools that it makes, to learn the truth. Each of them prints its own path,
and then its arguments, among which are the scripts that led to it.
"""
import itertools
import os
import random
import re
import shlex
import shutil
import subprocess
import sys

from helpers import BASH, ENV, SH, TRUE, inode, inspect, sections, write_file, write_tool

NAMES = ["cc", "ld", "py", "tcl"]


def make_folders(rng, top):
    folders = [f"{top}/gen{number}" for number in range(4)]
    for folder in folders:
        os.makedirs(folder)

    for folder, name in itertools.product(folders, NAMES):
        path = f"{folder}/{name}"
        other = f"{rng.choice(folders)}/{rng.choice([name, rng.choice(NAMES)])}"
        kind = rng.choice(["plain"] * 4 + ["script"] * 3 + ["link"] * 2 + ["hard", "dud", "none"])
        if kind == "plain":
            write_tool(path, f"#!{SH}")
        elif kind == "script":
            sought = rng.choice(NAMES[2:])
            write_tool(path, rng.choice([
                f"#!{other}", f"#! {other}\t-x ", f"#!{SH}\r", "# no interpreter",
                f"#!{ENV} {sought}", f"#!{ENV} {sought} ", f"#!{ENV} {sought} -u",
                f"#!{ENV} -S A=1 {sought} -u", f"#!{ENV} {other}",
            ]))
        elif kind == "link":
            os.symlink(rng.choice([other, os.path.relpath(other, folder)]), path)
        elif kind == "hard" and os.path.isfile(other):
            os.link(os.path.realpath(other), path)
        elif kind == "dud":
            rng.choice([os.mkdir, lambda path: write_tool(path, f"#!{SH}", 0o644)])(path)

    os.symlink(rng.choice(folders), f"{top}/current")
    return folders + [f"{top}/current"]


def make_odd_folder(rng, top):
    """Returns an entry for a search list that leads to no folder."""
    os.symlink("odd_loop", f"{top}/odd_loop")
    os.symlink("odd_gone", f"{top}/odd_link")
    write_tool(f"{top}/odd_file", f"#!{SH}")
    names = ["loop", "loop/bin", "link", "gone", "file", "file/bin", "long" * 70]
    return f"{top}/odd_{rng.choice(names)}"


def make_mirror(rng, folders, top):
    """Returns new folders that have the same files, by other paths."""
    mirror = [f"{top}/mirror{number}" for number in range(len(folders))]
    for folder, twin in zip(folders, mirror):
        os.mkdir(twin)
        for name in os.listdir(folder):
            if os.path.isfile(f"{folder}/{name}") and rng.random() < 0.5:
                os.link(os.path.realpath(f"{folder}/{name}"), f"{twin}/{name}")
            else:
                os.symlink(f"{folder}/{name}", f"{twin}/{name}")
    return mirror


def checked_report(lab, command, *names):
    """Returns what the command prints, once its exit code and warnings are seen to be right."""
    result = inspect(lab, command, "-", *names)
    assert result.returncode in (0, 1), result

    # Each odd folder gets a warning, and nothing else does.
    warned = [line.split()[2] for line in result.stderr.splitlines()]
    assert set(warned) == set(re.findall(r"[^\s:']*/odd_[^\s:']*", lab)), result
    if command in ("hidden", "diff"):
        is_quiet = result.stdout.endswith(("no hidden copies\n", "no differences\n"))
        assert result.returncode == (0 if is_quiet else 1), result
    return result.stdout


def bench_line(folders, name="b"):
    return f"bench {name} {shlex.quote(':'.join(folders))}\n"


def executable_copies(folders, name):
    return list(filter(None, (shutil.which(name, path=folder) for folder in folders)))


def check_which(folders, name):
    """Returns the files that the command loads, and how that ends, with no paths in them."""
    report = checked_report(bench_line(folders), "which", name)
    rows = [line.split() for line in report.splitlines()[2:]]
    labels = [row[0] for row in rows]
    chain = [row[1] for row in rows if row[0] in ("wins", "via")]
    assert (chain[0] if chain else None) == shutil.which(name, path=":".join(folders)), report

    files = set(map(inode, executable_copies(folders, name)))
    assert labels.count("hidden") == max(len(files) - 1, 0), report

    remarks = [row for row in rows if row[0] in ("fails", "note")]
    ending = [row[0] if "/" in row[1] else " ".join(row) for row in remarks]
    outcome = (*map(inode, chain), *ending)

    is_endless = "over and over" in report
    try:
        lines = subprocess.run(
            [BASH, "--norc", "-c", f"exec {name}"], env={"PATH": ":".join(folders)}, text=True,
            stdin=subprocess.DEVNULL, capture_output=True, timeout=0.1 if is_endless else 60,
        ).stdout.splitlines()
        assert not is_endless, report
    except subprocess.TimeoutExpired:
        assert is_endless, report
        return outcome

    printed = lines[0] if lines else ""
    if not chain or "fails" in labels:
        assert not printed, (report, printed)
    elif "note" in labels:
        # A shell reads the file that bash or the last env tried to start.
        started = [path for before, path in zip([ENV] + chain, chain) if before == ENV]
        assert os.path.samefile(printed, started[-1]), (report, printed)
    else:
        assert chain[-1] == SH and os.path.samefile(printed, chain[-2]), (report, printed)
        scripts = [path for path in chain[:-2] if path != ENV]
        assert [line for line in lines[1:] if "/" in line] == scripts[::-1], (report, lines)
    return outcome


def check_hidden(folders):
    expected = {}
    for name in NAMES:
        first_paths = {}
        for copy in executable_copies(folders, name):
            first_paths.setdefault(inode(copy), copy)
        if len(first_paths) > 1:
            expected[name] = list(first_paths.values())[1:]

    report = checked_report(bench_line(folders), "hidden")
    shown = {
        name: re.findall(r"^    hidden +(\S+)", rows, re.MULTILINE)
        for name, rows in sections(report, "  ").items()
    }
    assert shown == (expected or {"no hidden copies": []}), report


def check_diff(benches):
    """Returns what's expected: for each command that differs, the groups of benches that agree."""
    expected = {}
    for name in NAMES:
        groups = {}
        for bench, folders in benches.items():
            groups.setdefault(check_which(folders, name), []).append(bench)
        if len(groups) > 1:
            expected[name] = [f"on {', '.join(group)}" for group in groups.values()]

    report = checked_report("".join(map(bench_line, benches.values(), benches)), "diff")
    shown = {name: list(sections(rows, "  ")) for name, rows in sections(report, "").items()}
    assert shown == (expected or {"no differences": []}), report
    return expected


def selects(folders, wants):
    found = [(shutil.which(name, path=":".join(folders)), path) for name, path in wants]
    return all(
        copy and os.path.exists(path) and os.path.samefile(copy, path) for copy, path in found)


def check_order(folders, wants):
    def is_possible(some):
        return any(selects(order, some) for order in itertools.permutations(folders))

    lab = bench_line(folders) + "".join(f"want {n} {p}\n" for n, p in wants)
    report = checked_report(lab, "order")
    if "PATH=" in report:
        order = shlex.split(report.splitlines()[1])[1].removeprefix("PATH=").split(":")
        assert sorted(order) == sorted(folders) and selects(order, wants), report

        changed = check_diff({"before": folders, "after": order})
        wanted = dict(wants)
        rows = [f"wanted {name}" for name in wanted]
        rows += [f"also changes {name}" for name in changed if name not in wanted]
        shown = sections(report, "  ")
        assert list(shown)[1:] == rows, report
        for row in rows:
            assert ("    was " in shown[row]) == (row.split()[-1] in changed), report
        return

    groups = report.split("\n  th")[1:]
    assert groups, report
    for group in groups:
        blamed = [want for at, want in enumerate(wants) if f"line {at + 2}:" in group]
        assert not is_possible(blamed), report
        assert all(map(is_possible, itertools.combinations(blamed, len(blamed) - 1))), report


def check_ways_to_env(top):
    """However env is installed, a script that it gives two interpreters isn't called the same."""
    for folder in "scripts one two copied linked wrapped".split():
        os.makedirs(f"{top}/{folder}")
    for folder in ["one", "two"]:
        write_tool(f"{top}/{folder}/py", f"#!{SH}")
    shutil.copy(ENV, f"{top}/copied/env")
    write_file(f"{top}/wrapped/env", f'#!{SH}\nexec {ENV} "$@"\n')

    benches = {name: [f"{top}/scripts", f"{top}/{name}"] for name in ["one", "two"]}
    lab = "".join(map(bench_line, benches.values(), benches))
    for file, names in itertools.product(
        [ENV, f"{top}/copied/env", f"{top}/wrapped/env"],
        [[], ["env"], ["genv"], ["genv", "env"], ["env", "genv"]],
    ):
        path = file
        for name in names:
            os.symlink(path, f"{top}/linked/{name}")
            path = f"{top}/linked/{name}"
        write_tool(f"{top}/scripts/sign", f"#!{path} py")

        for name, folders in benches.items():
            printed = subprocess.check_output(
                [f"{top}/scripts/sign"], env={"PATH": ":".join(folders)}, text=True)
            assert printed.startswith(f"{top}/{name}/py\n"), printed

        result = inspect(lab, "diff", "-")
        if "wrapped" in file:
            assert "what sign loads isn't fully known" in result.stderr, (file, names, result)
        else:
            assert "sign" in sections(result.stdout, ""), (file, names, result)
        for name in names:
            os.remove(f"{top}/linked/{name}")


def check_formats(top):
    """A file is said to fail exactly when it does, as a command, for env and on a #! line."""
    with open(TRUE, "rb") as file:
        program = file.read()

    def with_loader(path):
        loader = re.search(rb"/[\w/-]*/ld-[^\0]+", program)[0]
        return program.replace(loader, path.ljust(len(loader), b"\0"))

    os.symlink("looping.so", "looping.so")
    write_tool("plain.so", "", 0o644)
    files = {
        "program": program,
        "missing_loader": with_loader(b"gone.so"),
        "plain_loader": with_loader(b"plain.so"),
        "looping_loader": with_loader(b"looping.so"),
        "object": program[:16] + b"\1\0" + program[18:],
        **{f"cut_at_{size}": program[:size] for size in [4, 30, 64, 100]},
        "empty": b"",
        "text": b"exit 0\n",
        "archive": b"exit 0\n\0\1\2",
        "windows": b"MZ\x90\0\3\0(",
        "macos": b"\xcf\xfa\xed\xfe\7\0\0\1(",
    }

    # These #! lines name nothing, and end in each way, near the start or the end of Linux's buffer.
    blanks = [b"", b" ", b"\t ", *(b" " * size for size in range(251, 256))]
    endings = [b"", b"\n", b"\0", b"\0\n", b"\0" + os.fsencode(SH) + b"\n"]
    for number, (blank, ending) in enumerate(itertools.product(blanks, endings)):
        files[f"nameless{number}"] = b"#!" + blank + ending

    os.makedirs(f"{top}/spare")
    for name, contents in files.items():
        write_file(f"{top}/{name}", contents)
        write_tool(f"{top}/spare/{name}", f"#!{SH}")
        write_tool(f"{top}/by_env", f"#!{ENV} {name}")
        write_tool(f"{top}/by_path", f"#!{top}/{name}")

        folders = [top, f"{top}/spare"]
        for command in [name, "by_env", "by_path"]:
            report = checked_report(bench_line(folders), "which", command)
            real = subprocess.run(
                [BASH, "--norc", "-c", command], env={"PATH": ":".join(folders)},
                stdin=subprocess.DEVNULL, capture_output=True)
            assert ("  fails  " in report) == (real.returncode != 0), (report, real)
            is_passed_over = f"via    {top}/spare/" in report
            assert is_passed_over == (b"/spare/" in real.stdout), (report, real)


def main():
    for seed in range(int(sys.argv[1]) if len(sys.argv) > 1 else 150):
        print("seed", seed)
        rng = random.Random(seed)
        folders = make_folders(rng, os.path.abspath(f"lab{seed}"))
        rng.shuffle(folders)
        check_hidden(folders)
        names = rng.sample(NAMES, rng.randint(1, 4))
        check_order(folders, [(name, f"{rng.choice(folders)}/{name}") for name in names])

        check_diff({"a": folders, "b": rng.sample(folders, 5), "c": rng.sample(folders, 3)})
        mirror = make_mirror(rng, folders, os.path.abspath(f"lab{seed}"))
        assert not check_diff({"a": folders, "b": mirror})

        odd = folders + [make_odd_folder(rng, os.path.abspath(f"lab{seed}"))]
        check_diff({"a": folders, "b": odd[::-1], "c": rng.sample(odd, 6)})

    check_ways_to_env(os.path.abspath("envs"))
    check_formats(os.path.abspath("formats"))

    # Linux gives up on scripts that are nested too deeply.
    os.mkdir("nested")
    interpreter = SH
    for depth in range(8):
        write_tool(os.path.abspath(f"nested/depth{depth}"), f"#!{interpreter}")
        interpreter = os.path.abspath(f"nested/depth{depth}")
        check_which([os.path.abspath("nested")], f"depth{depth}")


main()
