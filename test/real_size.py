#!/usr/bin/env python3
"""Runs the built program on the largest amounts, on many types, and on a fine grid of plans."""
from helpers import run, tiers_from

LARGEST = 10 ** 12


def scenario(max_tiers, plan, types, **more):
    return {"margin_percent": 25, "rules": {"max_tiers": max_tiers}, "plan": plan, "types": types,
            **more}


def seller(name, scale, **changes):
    return {"name": name, "sales_at_no_effort": 20 * scale, "sales_at_full_effort": 100 * scale,
            "uncertainty_percent": 10, "full_effort_cost": 4 * scale, "outside_offer": 5 * scale,
            **changes}


# Someone who doesn't mind risk can be held to their offer at full effort, which earns 25 - 4 - 5.
scale = LARGEST // 100
headcount = 2 ** 63 - 1
huge = seller("Huge", scale, headcount=headcount)
best = run(scenario(3, {"base_pay": 3 * scale}, [huge]), "search")["best"]
assert 15.99 <= best["profit"] / headcount / scale <= 16.0001, best

# The most extreme dislike of risk values only the base pay.
plan = {"base_pay": LARGEST, "tiers": tiers_from([(0, 100)])}
timid = seller("Timid", scale, uncertainty_percent=100, risk_tolerance=1, outside_offer=LARGEST)
row = run(scenario(1, plan, [timid]), "evaluate")["types"][0]
assert row["verdict"] == "coasts" and LARGEST <= row["best_worth"] <= LARGEST + 2, row

# A hundred tiers at one rate pay the same as one tier.
types = [seller(f"Type {i}", 5000 + 10 * i, risk_tolerance=20000) for i in range(1000)]
tiers = tiers_from((15000 * i, 8) for i in range(100))
long, short = (run(scenario(100, {"base_pay": 30000, "tiers": part}, types), "evaluate")
               for part in (tiers, tiers[:1]))
assert long["profit"] > 0 and abs(long["profit"] / short["profit"] - 1) < 1e-6

# A mixed team, where any whole threshold and any hundredth of a percent may be chosen.
types = [seller(f"Type {i}", 4000 * i, risk_tolerance=10000 * i) for i in range(1, 5)]
plans = run(scenario(3, {"base_pay": 10000, "tiers": tiers[:1]}, types), "search")
thresholds = [tier["threshold"] for tier in plans["best"]["plan"]["tiers"]]
assert 1 <= len(thresholds) <= 3 and thresholds == sorted(set(thresholds)), thresholds
assert all(isinstance(threshold, int) for threshold in thresholds), thresholds
assert plans["best"]["profit"] > plans["starting"]["profit"]

# Ten thousand what-ifs share all of the chance. The type leaves in those that add over 50%.
what_ifs = [{"name": f"Offer {i}", "chance_percent": 0.01, "change_percent": {"offer": i / 100}}
            for i in range(1, 10001)]
fixed = seller("Fixed", 20000, uncertainty_percent=0, outside_offer=40000)
report = run(scenario(0, {"base_pay": 60000}, [fixed], what_ifs=what_ifs), "evaluate")
assert (report["profit"], report["expected_profit"], report["worst_profit"]) == (40000, 20000, 0)

# Every relief that there is, on thresholds up to the largest. Deep ones merge the lowest tiers.
what_ifs = [{"name": f"Relief {i}", "quota_relief_percent": i / 100} for i in range(1, 10001)]
thresholds = [0, 1, 2, 1000, 5000, LARGEST - 1, LARGEST]
plan = {"base_pay": 60000, "tiers": tiers_from((t, rate) for rate, t in enumerate(thresholds))}
report = run(scenario(7, plan, [fixed], what_ifs=what_ifs), "evaluate")
for i, case in zip(range(1, 10001), report["what_ifs"], strict=True):
    rates = {(t * (10000 - i) + 5000) // 10000: rate for rate, t in enumerate(thresholds)}
    assert case["plan"]["tiers"] == tiers_from(rates.items()), case
