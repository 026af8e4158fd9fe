#!/usr/bin/env python3
"""Runs the program from inside a lab's folders, where a relative entry leads to one of them."""
import os
import random
import re
import shutil
import subprocess

from helpers import BASH, inspect, start_lab

FOLDERS = ["gen4", "gen5", "gen6", "pins"]


def report_from(top, inside, lab, command, *operands):
    """Runs the program in that folder. In the lab, the operands and the result, /lab is `top`."""
    operands = [word.replace("/lab", top) for word in operands]
    result = inspect(lab.replace("/lab", top), command, "-", *operands, cwd=f"{top}/{inside}")
    assert result.returncode in (0, 1), result
    return result.stdout.replace(top, "/lab")


def check_examples():
    top = start_lab(FOLDERS, ["gen5/cc", "gen6/cc"])

    def expect(inside, search_list, arguments, row):
        lab = f"bench a {search_list}\nwant cc /lab/gen6/cc"
        report = report_from(top, inside, lab, *arguments.split())
        assert f"  {row}" in report.splitlines(), report

    pin = "pin /lab/pins"
    expect("pins", "/lab/gen5:/lab/gen6:", pin, "use PATH=/lab/pins:/lab/gen5:/lab/gen6:.")
    expect("gen6", "/lab/gen5::/lab/gen6", "order", "use PATH=/lab/gen6:/lab/gen5:.")
    expect("gen6", ":/lab/gen5:/lab/gen6", "order", "keep PATH=.:/lab/gen5:/lab/gen6")
    expect("gen6", ":/lab/gen5:/lab/gen6", f"{pin} --needed", "link cc -> /lab/gen6/cc")


def check_from_elsewhere(rng, *options):
    """Wherever pin was run, the wanted copies win there and in a folder far from the lab."""
    copies = [f"{folder}/{name}" for folder in FOLDERS[:3] for name in ["cc", "ld", "py"]]
    copies = rng.sample(copies, rng.randint(2, 7))
    top, inside = start_lab([*FOLDERS, "far/away"], copies), rng.choice(FOLDERS)
    wants = {os.path.basename(path): path for path in copies}
    entries = ["", *(f"{start}/{folder}" for folder in FOLDERS for start in ["..", "/lab"])]
    lab = "".join(f"bench {name} '{':'.join(rng.sample(entries, 5))}'\n" for name in "ab")
    lab += "".join(f"want {name} /lab/{path}\n" for name, path in wants.items())

    report = report_from(top, inside, lab, "pin", "/lab/pins", *options)
    script = report_from(top, inside, lab, "pin", "/lab/pins", "--script", *options)
    subprocess.run([BASH], input=script.replace("/lab", top), text=True, check=True)
    search_lists = re.findall(r"PATH=(\S+)", report.replace("/lab", top))
    assert len(search_lists) == 2, report

    def wins_everywhere(name):
        return all(
            (found := shutil.which(name, path=from_folder(f"{top}/{working}", search_list)))
            and os.path.samefile(found, f"{top}/{wants[name]}")
            for search_list in search_lists for working in [inside, "far/away"])

    assert all(map(wins_everywhere, wants)), (lab, inside, report)
    for name in os.listdir(f"{top}/pins") if options else []:
        os.remove(f"{top}/pins/{name}")
        assert not wins_everywhere(name), (name, lab, inside, report)


def from_folder(working, search_list):
    return ":".join(os.path.join(working, entry) for entry in search_list.split(":"))


check_examples()
for seed in range(200):
    check_from_elsewhere(random.Random(seed))
    check_from_elsewhere(random.Random(seed), "--needed")
