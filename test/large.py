#!/usr/bin/env python3
"""Runs each command on a very large lab: 60 folders, 10,000 commands, 20 benches."""
import os
import random
import re
import time

from helpers import TRUE, inspect, write_file

rng = random.Random(1)
folders = [os.path.abspath(f"gen{number}") for number in range(60)]
for folder in folders:
    os.mkdir(folder)

# Only a program's headers are read.
with open(TRUE, "rb") as file:
    program = file.read(2048)

# The copies are scattered, so that few commands ask the same thing of an order.
holders = {f"tool{number}": rng.sample(folders, rng.randint(1, 6)) for number in range(10_000)}
for name, places in holders.items():
    for folder in places:
        write_file(f"{folder}/{name}", program)

orders = [rng.sample(folders, 60) for _ in range(20)]
benches = "".join(f"bench b{n} '{':'.join(order)}'\n" for n, order in enumerate(orders))


def timed_report(command, wants, exit_code, *operands):
    lab = benches + "".join(f"want {name} '{folder}/{name}'\n" for name, folder in wants.items())
    start = time.monotonic()
    result = inspect(lab, command, "-", *operands)
    print(f"{command} with {len(wants)} wants: {time.monotonic() - start:.1f} s")
    assert (result.returncode, result.stderr) == (exit_code, ""), result.stderr
    return result.stdout


assert timed_report("which", {}, 0).count("    wins ") == 20 * len(holders)
hidden_copies = sum(len(places) - 1 for places in holders.values())
assert timed_report("hidden", {}, 1).count("    hidden ") == 20 * hidden_copies

differing = [
    name for name, places in holders.items()
    if len({min(places, key=order.index) for order in orders}) > 1
]
assert re.findall(r"^\S+", timed_report("diff", {}, 1), re.MULTILINE) == sorted(differing)

# One order gives all of these, so every bench has to get one that does.
possible = {name: min(holders[name], key=folders.index) for name in list(holders)[:300]}
lines = [line for line in timed_report("order", possible, 0).splitlines() if "PATH=" in line]
assert len(lines) == 20
for line in lines:
    order = line.partition("=")[2].strip("'").split(":")
    assert all(min(holders[name], key=order.index) == folder for name, folder in possible.items())

clashing = {name: holders[name][0] for name in list(holders)[:300]}
assert "contradict" in timed_report("order", clashing, 1)

# No order gives these, but links do.
everything = {name: places[0] for name, places in holders.items()}
report = timed_report("pin", everything, 0, os.path.abspath("pins"))
assert report.count("\n  link ") == len(holders) and report.count("    wins ") == 20 * len(holders)
assert report.count("    was ") == sum(
    min(places, key=order.index) != places[0] for places in holders.values() for order in orders)

# Only the commands on which some bench would get another copy need their links.
report = timed_report("pin", everything, 0, os.path.abspath("pins"), "--needed")
assert re.findall(r"^  (link|skip) (\S+)", report, re.MULTILINE) == [
    ("link" if any(min(places, key=order.index) != places[0] for order in orders) else "skip", name)
    for name, places in sorted(holders.items())
]
