#!/usr/bin/env python3
"""Searches the example with what-ifs by each measure, and checks each case against `evaluate`."""
from helpers import example, run

EXAMPLE = example("what_ifs")
FIELDS = {"sales": ["sales_at_no_effort", "sales_at_full_effort"], "cost": ["full_effort_cost"],
          "offer": ["outside_offer"]}


def written_in(what_if, seller):
    if seller["name"] not in what_if.get("types", [seller["name"]]):
        return seller
    return {**seller, **{field: (seller[field] * (100 + percent) + 50) // 100
                         for change, percent in what_if["change_percent"].items()
                         for field in FIELDS[change]}}


for options, measure, known in [([], "expected_profit", 3176588),
                                (["--worst-case"], "worst_profit", 3051322)]:
    best = run(EXAMPLE, "search", *options)["best"]
    assert best[measure] >= 0.995 * known, best

    for what_if, case in zip(EXAMPLE["what_ifs"], best["what_ifs"], strict=True):
        types = [written_in(what_if, seller) for seller in EXAMPLE["types"]]
        alone = run({**EXAMPLE, "plan": best["plan"], "types": types, "what_ifs": []}, "evaluate")
        del alone["plan"]
        assert case == {"name": what_if["name"], "chance_percent": what_if["chance_percent"],
                        **alone}, case

    profits = [best["profit"]] + [case["profit"] for case in best["what_ifs"]]
    mean = sum(chance * profit for chance, profit in zip([0.5, 0.25, 0.15, 0.1], profits))
    assert best["worst_profit"] == min(profits), best
    assert abs(best["expected_profit"] - mean) <= 0.00501, best
