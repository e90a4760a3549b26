#!/usr/bin/env python3
"""Checks that a search's work grows no faster than its number of cases, by either measure.

One tier keeps this quick. slow/twenty_what_ifs.py times the whole example.
"""
import json
import os
import pathlib
import subprocess

EXAMPLE = json.loads((pathlib.Path(__file__).parent.parent / "examples/team.json").read_text())
EXAMPLE["rules"]["max_tiers"] = 1


def cpu_seconds(what_ifs, *options):
    """Unlike the time on the clock, this hardly depends on what else is running."""
    start = os.times().children_user
    subprocess.check_output([os.environ["PROGRAM"], "search", "-", *options],
                            input=json.dumps({**EXAMPLE, "what_ifs": what_ifs}).encode())
    return os.times().children_user - start


cuts = [{"name": f"Cut {cut}", "chance_percent": 2, "change_percent": {"sales": -cut}}
        for cut in range(2, 41, 2)]
alone = sum(cpu_seconds([], "--seed", str(seed)) for seed in range(5)) / 5
for options in [[], ["--worst-case"]]:
    for_each_case = cpu_seconds(cuts, *options) / alone / (len(cuts) + 1)
    assert for_each_case <= 2, f"with {options}, each case takes {for_each_case:.1f} times as long"
