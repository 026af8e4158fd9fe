#!/usr/bin/env python3
"""Runs the program from inside a lab's folders, where a relative entry leads to one of them."""
import os
import shutil
import subprocess
import tempfile

TRUE = shutil.which("true")
TOP = os.getcwd()


def start_lab(copies):
    """Returns the lab's path."""
    top = tempfile.mkdtemp(dir=TOP)
    for folder in ["gen4", "gen5", "gen6", "pins"]:
        os.mkdir(f"{top}/{folder}")
    for path in copies:
        shutil.copy(TRUE, f"{top}/{path}")
    return top


def inspect(top, inside, lab, command, *operands):
    """In the lab, the operands and the result, /lab stands for `top`."""
    result = subprocess.run(
        [os.environ["PROGRAM"], command, "-", *(word.replace("/lab", top) for word in operands)],
        input=lab.replace("/lab", top), cwd=f"{top}/{inside}", text=True, capture_output=True)
    assert result.returncode in (0, 1), result
    return result.stdout.replace(top, "/lab")


def check_examples():
    top = start_lab(["gen5/cc", "gen6/cc"])

    def expect(inside, search_list, arguments, row):
        lab = f"bench a {search_list}\nwant cc /lab/gen6/cc"
        report = inspect(top, inside, lab, *arguments.split())
        assert f"  {row}" in report.splitlines(), report

    pin = "pin /lab/pins"
    expect("pins", "/lab/gen5:/lab/gen6:", pin, "use PATH=/lab/pins:/lab/gen5:/lab/gen6:.")
    expect("gen6", "/lab/gen5::/lab/gen6", "order", "use PATH=/lab/gen6:/lab/gen5:.")
    expect("gen6", ":/lab/gen5:/lab/gen6", "order", "keep PATH=.:/lab/gen5:/lab/gen6")
    expect("gen6", ":/lab/gen5:/lab/gen6", f"{pin} --needed", "link cc -> /lab/gen6/cc")


check_examples()
