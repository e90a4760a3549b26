#!/usr/bin/env python3
"""Checks how near the search comes to the best profit, for mixed teams on fine grids."""
from helpers import example, run, with_tiers

EXAMPLE = example("team")
FIELDS = ["headcount", "sales_at_no_effort", "sales_at_full_effort", "uncertainty_percent",
          "full_effort_cost", "outside_offer", "risk_tolerance"]


def team(*rows):
    """Allows any whole threshold, and any hundredth of a percent."""
    types = [{"name": f"Type {i}", **dict(zip(FIELDS, row))} for i, row in enumerate(rows)]
    return {"margin_percent": 30, "rules": {"max_tiers": 3}, "plan": {"base_pay": 30000},
            "types": types}


def profit_of(scenario, *tiers):
    return run(with_tiers(scenario, tiers), "evaluate")["profit"]


def percents_short(scenario, best, seeds):
    profits = [run(scenario, "search", "--seed", str(seed))["best"]["profit"] for seed in seeds]
    return [100 * (1 - profit / best) for profit in profits]


# No plan can beat full effort from everyone, paid just its cost and their offer. These types don't
# mind risk and sell different amounts, so tiers can hold each of them to that.
apart = team((6, 100000, 400000, 5, 20000, 40000), (2, 600000, 1400000, 5, 40000, 90000))
ideal = 6 * (0.3 * 400000 - 20000 - 40000) + 2 * (0.3 * 1400000 - 40000 - 90000)
short = percents_short(apart, ideal, [1, 2])
assert all(-1e-5 <= percent <= 0.1 for percent in short), short

# The rest are set against the best plans known, which were found with --tries 128.
best = profit_of(EXAMPLE, (245000, 23.1), (305000, 5.3), (645000, 13.4))
assert 3336000 < best < 3336200, best
short = percents_short(EXAMPLE, best, [1, 2, 3])
assert max(short) <= 0.5, short

finest = {**EXAMPLE, "rules": {"max_tiers": 3, "max_rate_percent": 40}}
short = percents_short(
    finest, profit_of(finest, (235987, 18.84), (311224, 4.95), (634163, 13.26)), [1])
assert max(short) <= 0.5, short

smooth = team((10, 200000, 1190000, 10, 43000, 65000, 55000),
              (10, 90000, 400000, 20, 36000, 49000, 50000),
              (12, 170000, 1070000, 25, 55000, 60000, 45000))
short = percents_short(
    smooth, profit_of(smooth, (547204, 31.75), (819391, 6.18), (1247709, 22.89)), [1])
assert max(short) <= 0.1, short

# Here some seeds settle on a lower peak, which is why the README says to try several.
rugged = team((10, 130000, 510000, 15, 27000, 63000, 45000),
              (11, 350000, 1130000, 10, 26000, 36000, 45000),
              (7, 290000, 590000, 30, 48000, 49000, 30000))
short = percents_short(
    rugged, profit_of(rugged, (322474, 59.86), (429055, 1.15), (810324, 6.8)), [1, 2, 3])
assert min(short) <= 0.1 and max(short) <= 4, short
