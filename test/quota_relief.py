#!/usr/bin/env python3
"""Searches the example with relief by each measure, and checks its bad year against `evaluate`."""
from helpers import example, run, tiers_from

EXAMPLE = example("quota_relief")
SLOW_TYPES = [{**seller, **{field: seller[field] * 9 // 10
                            for field in ["sales_at_no_effort", "sales_at_full_effort"]}}
              for seller in EXAMPLE["types"]]


def lowered(plan):
    """By 15%, to the nearest 5,000. A tier replaces a lower one that lands on the same amount."""
    rates = {(tier["threshold"] * 85 + 250000) // 500000 * 5000: tier["rate_percent"]
             for tier in plan["tiers"]}
    return {**plan, "tiers": tiers_from(rates.items())}


# The best figures known were found with --tries 48.
for options, measure, known in [([], "expected_profit", 3133876),
                                (["--worst-case"], "worst_profit", 2686652)]:
    best = run(EXAMPLE, "search", *options)["best"]
    assert best[measure] >= 0.995 * known, best

    alone = run({**EXAMPLE, "plan": lowered(best["plan"]), "types": SLOW_TYPES, "what_ifs": []},
                "evaluate")
    assert best["what_ifs"][1] == {"name": "Bad year", "chance_percent": 20, **alone}, best
