#!/usr/bin/env python3
"""Times a search of the first example with 20 what-ifs that cut sales, against one with none.

Run `stet build`, and then `PROGRAM=tmp/main slow/twenty_what_ifs.py` on an idle machine.
"""
import json
import os
import pathlib
import subprocess
import time

EXAMPLE = json.loads((pathlib.Path(__file__).parent.parent / "examples/team.json").read_text())
CUTS = [{"name": f"Cut {cut}", "chance_percent": 2, "change_percent": {"sales": -cut}}
        for cut in range(2, 41, 2)]


def timed_search(what_ifs):
    start = time.monotonic()
    output = subprocess.check_output([os.environ["PROGRAM"], "search", "-", "--json"],
                                     input=json.dumps({**EXAMPLE, "what_ifs": what_ifs}).encode())
    return time.monotonic() - start, json.loads(output)["best"]


alone, _ = timed_search([])
seconds, best = timed_search(CUTS)
print(f"{seconds:.0f} s against {alone:.1f} s, and it expects {best['expected_profit']}")
assert seconds <= 30 * alone
assert best["expected_profit"] >= 0.995 * 2457194
