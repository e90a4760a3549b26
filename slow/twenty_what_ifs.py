#!/usr/bin/env python3
"""Times a search of the first example with 20 what-ifs that cut sales, against one with none.

Run `stet build`, and then `PROGRAM=tmp/main slow/twenty_what_ifs.py` on an idle machine.
"""
import pathlib
import sys
import time

sys.path.insert(0, str(pathlib.Path(__file__).parent.parent / "test"))
from helpers import TWENTY_CUTS, example, run

EXAMPLE = example("team")


def timed_search(what_ifs):
    start = time.monotonic()
    best = run({**EXAMPLE, "what_ifs": what_ifs}, "search")["best"]
    return time.monotonic() - start, best


alone, _ = timed_search([])
seconds, best = timed_search(TWENTY_CUTS)
print(f"{seconds:.0f} s against {alone:.1f} s, and it expects {best['expected_profit']}")
assert seconds <= 30 * alone
assert best["expected_profit"] >= 0.995 * 2457194
