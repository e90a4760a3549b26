#!/usr/bin/env python3
"""Checks that --worst-case uses a spare tier for expected profit, whatever the seed."""
from helpers import run, with_tiers

SCENARIO = {
    "margin_percent": 30,
    "rules": {"max_tiers": 3, "max_rate_percent": 40, "threshold_step": 5000,
              "rate_step_percent": 0.1},
    "plan": {"base_pay": 40000},
    "types": [{"name": "Rep", "headcount": 8, "sales_at_no_effort": 320000,
               "sales_at_full_effort": 940000, "uncertainty_percent": 10,
               "full_effort_cost": 72000, "outside_offer": 40000}],
    "what_ifs": [{"name": "Slump", "chance_percent": 10, "change_percent": {"sales": -40}}],
}

KNOWN = [(340000, 30.9), (575000, 4.7), (775000, 28)]
known = run(with_tiers(SCENARIO, KNOWN), "evaluate")
assert (known["worst_profit"], known["expected_profit"]) == (486757.73, 865412.78), known

for seed in range(1, 9):
    best = run(with_tiers(SCENARIO, []), "search", "--worst-case", "--seed", str(seed))["best"]
    assert best["expected_profit"] >= known["expected_profit"], (seed, best["expected_profit"])
    assert best["worst_profit"] >= 0.9999 * known["worst_profit"], (seed, best["worst_profit"])

# Without its last tier, the known plan has the same worst profit, and none of that may be lost.
best = run(with_tiers(SCENARIO, KNOWN[:2]), "search", "--worst-case")["best"]
assert best["expected_profit"] >= known["expected_profit"], best
assert best["worst_profit"] >= known["worst_profit"], best
