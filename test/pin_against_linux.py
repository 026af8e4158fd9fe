#!/usr/bin/env python3
"""Pins random labs, and compares the report with what happens before and after the script is run.

Each tool prints its own path and how many arguments it has, so running a command shows what it
loads. The arguments themselves won't do, since they may be other paths to the same scripts.
"""
import os
import random
import re
import shlex
import shutil
import subprocess
import sys

from helpers import BASH, ENV, SH, inode, inspect, sections, start_lab, write_tool

NAMES = ["cc", "ld", "py", "tcl"]  # Each is only a script for a later one, so that all of them end.
GENERATIONS = ["gen1", "gen2", "gen3"]
WAYS_TO_PINS = ["pins", "pins/", "./pins", "alias", "gen1/../pins"]
WAYS_THROUGH_PINS = ["pins/../gen1", "pins/gen", "pins/self", "alias/../gen2"]
FOLDERS = GENERATIONS * 2 + WAYS_TO_PINS + WAYS_THROUGH_PINS


def make_lab(rng):
    def somewhere(name):
        return f"{rng.choice(['', os.getcwd() + '/'])}{rng.choice(FOLDERS)}/{name}"

    def link_text(name):
        return os.path.join("..", somewhere(name))

    os.symlink("pins", "alias")
    for folder in GENERATIONS:
        os.mkdir(folder)
        for at, name in enumerate(NAMES):
            path, later = f"{folder}/{name}", NAMES[at + 1:]
            kind = rng.choice(["plain"] * 3 + ["script"] * 3 + ["link"] * 2 + ["dud", "none"])
            if kind == "script" and later:
                sought = rng.choice(later)
                interpreter = rng.choice([somewhere(sought), f"{ENV} {sought}"])
                write_tool(path, f"#!{interpreter}", prints="$#")
            elif kind == "link":
                os.symlink(link_text(rng.choice(NAMES[at:])), path)
            elif kind != "none":
                write_tool(path, f"#!{SH}", 0o644 if kind == "dud" else 0o755, prints="$#")

    if rng.random() < 0.6:
        os.mkdir("pins")
        os.symlink(f"../{rng.choice(GENERATIONS)}", "pins/gen")
        os.symlink(".", "pins/self")
        for name in rng.sample(NAMES, rng.randint(0, 4)):
            os.symlink(link_text(name), f"pins/{name}")


def observe(search_list):
    """Returns each command's rows from `which`, the files in those, and what it really prints."""
    report = inspect(f"bench b {search_list}\n", "which", "-", *NAMES).stdout
    seen = {}
    for name, rows in sections(report, "  ").items():
        rows = re.sub(r"^    (hidden|same|skipped) .*\n", "", rows, flags=re.MULTILINE)
        files = list(map(inode, re.findall(r"^ +(?:wins|via) +(\S+)", rows, re.MULTILINE)))
        printed = subprocess.run(
            [BASH, "--norc", "-c", name], env={"PATH": search_list}, text=True,
            stdin=subprocess.DEVNULL, capture_output=True).stdout
        seen[name] = (rows, files, printed)
    return seen


def needs_old_links(path):
    """Whether a path that leads to a file would be broken if the folder were emptied."""
    if not os.path.exists("pins"):
        return False
    os.rename("pins", "aside")
    os.mkdir("pins")
    is_broken = not os.path.exists(path)
    os.rmdir("pins")
    os.rename("aside", "pins")
    return is_broken


def wins(name, path, search_list):
    found = shutil.which(name, path=search_list)
    return bool(found) and os.path.samefile(found, path)


def named_interpreters(search_list):
    """Returns the interpreters that winners start through, apart from those that env finds."""
    report = inspect(f"bench b {search_list}\n", "which", "-", *NAMES).stdout
    rows = re.findall(r"^ +(wins|via) +(\S+)", report, re.MULTILINE)
    pairs = zip(rows, rows[1:])
    return {path for (_, before), (label, path) in pairs if label == "via" and before != ENV}


def check_needed_links(wants, search_list):
    """A link is there, with its usual text, just if a want or a #! line would miss it."""
    for name, path in wants.items():
        link, text = f"pins/{name}", os.path.abspath(path)
        is_planned = os.path.islink(link)
        if is_planned:
            assert os.readlink(link) == text, name
            os.remove(link)

        is_met = all(wins(*want, search_list) for want in wants.items())
        interpreters = named_interpreters(search_list)
        os.symlink(text, link)
        reached = list(filter(os.path.exists, interpreters | named_interpreters(search_list)))
        os.remove(link)
        assert is_planned == (not is_met or not all(map(os.path.exists, reached))), name
        if is_planned:
            os.symlink(text, link)


def check_pin(rng, *options):
    folder = rng.choice(WAYS_TO_PINS if os.path.exists("pins") else ["pins", "pins/", "./pins"])
    folders = list(dict.fromkeys(rng.sample(FOLDERS, rng.randint(1, 5))))
    copies = [(name, f"{gen}/{name}") for gen in GENERATIONS for name in NAMES]
    copies = [(name, path) for name, path in copies if inode(path)]
    wants = dict(rng.sample(copies, min(len(copies), rng.randint(1, 2))))
    if options:
        # Copies that win today are wanted too, since those may need no link.
        winners = [(name, shutil.which(name, path=":".join(folders))) for name in NAMES]
        wants |= {name: os.path.relpath(os.path.realpath(path))
                  for name, path in winners if path and rng.random() < 0.7}
    lab = f"bench b {':'.join(folders)}\n" + "".join(f"want {n} {p}\n" for n, p in wants.items())

    result = inspect(lab, "pin", "-", folder, *options)
    if not wants or any(map(needs_old_links, wants.values())):
        assert (result.returncode, result.stdout) == (2, ""), result
        return

    shown = sections(sections(result.stdout, "")["bench b"], "  ")
    search_list = shlex.split(next(iter(shown)))[1].removeprefix("PATH=")
    before = observe(":".join(folders))
    script = inspect(lab, "pin", "-", folder, "--script", *options)
    assert script.returncode == result.returncode, script
    subprocess.run([BASH], input=script.stdout, text=True, cwd="/", check=True)
    after = observe(search_list)

    own = [entry for entry in folders if os.path.isdir(entry) and os.path.samefile(entry, "pins")]
    first = own[0] if own else folder
    rest = [entry for entry in folders if entry != first]
    assert search_list.split(":") == [first, *rest], result
    assert all(wins(*want, search_list) for want in wants.items()), result
    if options:
        check_needed_links(wants, search_list)
    else:
        assert sorted(os.listdir("pins")) == sorted(wants), result

    failing = []
    for name in NAMES:
        (old_rows, *was), (new_rows, *now) = before[name], after[name]
        rows = shown.get(f"{'wanted' if name in wants else 'also changes'} {name}")
        if was != now:
            assert rows == old_rows.replace("    wins ", "    was  ") + new_rows, (name, result)
        else:
            assert rows == (new_rows if name in wants else None), (name, result)
        if "  fails  " in (rows or "")[-len(new_rows):]:
            failing.append(name)
    assert result.returncode == bool(failing), result

    # With no report to show them, the script's run names just the commands that fail.
    reasons = script.stderr.removeprefix(result.stderr).splitlines()
    assert sorted(reason.split()[1] for reason in reasons) == failing, (script, result)

    # There's nothing left to do.
    lab = lab.replace(":".join(folders), search_list, 1)
    again = inspect(lab, "pin", "-", folder, *options).stdout
    assert not re.search("^ +(link|relink|remove|use|was|also) ", again, re.MULTILINE), again


for seed in range(int(sys.argv[1]) if len(sys.argv) > 1 else 200):
    for options in [[], ["--needed"]]:
        print("seed", seed, *options)
        start_lab()
        rng = random.Random(seed)
        make_lab(rng)
        check_pin(rng, *options)
