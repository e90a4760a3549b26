#!/usr/bin/env python3
"""Checks that the built program exits with 3 when a real pipe or device won't take its text."""
import os
import subprocess

from helpers import run_raw

SCENARIO = {
    "margin_percent": 25, "rules": {"max_tiers": 1}, "plan": {"base_pay": 100},
    "types": [{"name": "Only", "sales_at_no_effort": 1000, "sales_at_full_effort": 2000,
               "uncertainty_percent": 0, "full_effort_cost": 50, "outside_offer": 0}],
}

reader, closed_pipe = os.pipe()
os.close(reader)
outputs = {"a closed pipe": closed_pipe, "a read-only file": os.open(os.devnull, os.O_RDONLY)}
if os.path.exists("/dev/full"):
    outputs["a full disk"] = os.open("/dev/full", os.O_WRONLY)

for name, output in outputs.items():
    for command in ["evaluate -", "search -", "--help", "search --help"]:
        result = run_raw(SCENARIO, command.split(), stdout=output, stderr=subprocess.PIPE)
        assert result.returncode == 3, (name, result)
        assert result.stderr.startswith(b"commission: output was lost: "), (name, result)
