#!/usr/bin/env python3
"""Compares the built program's JSON with a slow model that was written from the definitions."""
import math
from statistics import NormalDist

from helpers import run, tiers_from

SCENARIO = {
    "margin_percent": 35,
    "rules": {"max_tiers": 3},
    "plan": {"base_pay": 2000, "tiers": tiers_from([(10000, 3), (40000, 14.5), (75000, 2)])},
    "types": [
        {"name": name, "headcount": headcount, "sales_at_no_effort": idle,
         "sales_at_full_effort": full, "uncertainty_percent": uncertainty,
         "full_effort_cost": cost, "cost_steepness": steepness, "risk_tolerance": tolerance,
         "outside_offer": offer}
        for name, headcount, idle, full, uncertainty, cost, steepness, tolerance, offer in [
            ("Keen", 5, 15000, 90000, 20, 4000, 2, 5000, 3000),
            ("Timid", 3, 12000, 50000, 35, 3500, 2, 500, 2000),
            ("Gambler", 2, 5000, 70000, 70, 3000, 3, None, 2500),
            ("Courted", 4, 30000, 99000, 10, 5000, 1.5, 2000, 9000),
        ]
    ],
}

STEPS = [step / 100 for step in range(-700, 701)]
LUCK = [(z, NormalDist().pdf(z) / 100) for z in STEPS]


def pay(sold):
    tiers = SCENARIO["plan"]["tiers"]
    tops = [tier["threshold"] for tier in tiers[1:]] + [math.inf]
    return SCENARIO["plan"]["base_pay"] + sum(
        max(0, min(sold, top) - tier["threshold"]) * tier["rate_percent"] / 100
        for tier, top in zip(tiers, tops))


def sales(seller, effort, z):
    median = (1 - effort) * seller["sales_at_no_effort"] + effort * seller["sales_at_full_effort"]
    return max(0, median * (1 + z * seller["uncertainty_percent"] / 100))


def mean(seller, effort, f):
    return sum(chance * f(sales(seller, effort, z)) for z, chance in LUCK)


def worth(seller, effort):
    tolerance = seller["risk_tolerance"]
    if tolerance is None:
        sure = mean(seller, effort, pay)
    else:
        sure = -tolerance * math.log(mean(seller, effort, lambda s: math.exp(-pay(s) / tolerance)))
    return sure - seller["full_effort_cost"] * effort ** seller["cost_steepness"]


def expect_near(what, actual, expected, tolerance):
    assert abs(actual - expected) <= tolerance, f"{what} is {actual}, but should be {expected}"


report = run(SCENARIO, "evaluate")
assert report["plan"] == SCENARIO["plan"]
assert [row["verdict"] for row in report["types"]] == ["works", "coasts", "works", "leaves"]

profit = 0
for seller, row in zip(SCENARIO["types"], report["types"]):
    name = seller["name"]
    best_worth, effort = max((worth(seller, step / 100), step / 100) for step in range(101))
    expect_near(f"{name}'s best worth", row["best_worth"], best_worth, 0.5)
    if best_worth < seller["outside_offer"]:
        assert (row["verdict"], row["mean_sales"], row["mean_pay"]) == ("leaves", 0, 0)
        continue

    expect_near(f"{name}'s effort", row["effort_percent"], effort * 100, 0.6)
    effort = row["effort_percent"] / 100
    mean_sales, mean_pay = mean(seller, effort, lambda sold: sold), mean(seller, effort, pay)
    expect_near(f"{name}'s sales", row["mean_sales"], mean_sales, 5)
    expect_near(f"{name}'s pay", row["mean_pay"], mean_pay, 1)
    for key, chance in [("p10", 0.1), ("median", 0.5), ("p90", 0.9)]:
        expected = pay(sales(seller, effort, NormalDist().inv_cdf(chance)))
        expect_near(f"{name}'s {key}", row["pay_spread"][key], expected, 1)
    profit += seller["headcount"] * (mean_sales * SCENARIO["margin_percent"] / 100 - mean_pay)

expect_near("profit", report["profit"], profit, 15)
