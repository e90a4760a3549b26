#!/usr/bin/env python3
"""Checks that a search's work grows no faster than its number of cases, by either measure.

One tier keeps this quick. slow/twenty_what_ifs.py times the whole example.
"""
import os

from helpers import TWENTY_CUTS, example, run

EXAMPLE = example("team")
EXAMPLE["rules"]["max_tiers"] = 1


def cpu_seconds(what_ifs, *options):
    """Unlike the time on the clock, this hardly depends on what else is running."""
    start = os.times().children_user
    run({**EXAMPLE, "what_ifs": what_ifs}, "search", *options)
    return os.times().children_user - start


alone = sum(cpu_seconds([], "--seed", str(seed)) for seed in range(5)) / 5
for options in [[], ["--worst-case"]]:
    for_each_case = cpu_seconds(TWENTY_CUTS, *options) / alone / (len(TWENTY_CUTS) + 1)
    assert for_each_case <= 2, f"with {options}, each case takes {for_each_case:.1f} times as long"
