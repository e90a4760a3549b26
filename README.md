# commission

Tests a commission plan before you announce it. You describe made-up types of salesperson, and it works out how hard each would work under uncertain sales. It reports profit, the spread of pay and who would coast or quit, and it can search for more profitable tiers.

    stet release -o out/commission

    out/commission evaluate examples/team.json
    out/commission search examples/team.json
    out/commission search examples/team.json --json --seed 2 --tries 16

`evaluate` reports on the scenario's plan. `search` reports on that plan and on the best one that it finds, if that earns at least 1.00 more:

    Best plan found, with base pay of 40,000

    Sales above    Rate
        230,000  14.90%
        335,000   5.30%
        645,000  13.40%

    Type     Verdict  People  Effort      Sales      Pay  Pay p10  Pay p90  Over offer
    Rookie   works         8   59.3%    366,724   55,319   40,000   64,798           7
    Steady   works        12  100.0%    800,000   93,295   72,238  113,452       3,514
    Veteran  coasts        4   15.4%    503,857   64,597   61,172   68,017       5,056
    Star     works         3  100.0%  1,500,003  186,759  122,247  251,043      26,758

    Sales   19,049,231
    Pay      2,380,759
    Profit   3,334,010

    Spread of pay: p10 53,478, median 74,313, p90 131,121
    Would coast: Veteran
    Would quit: nobody

A row's sales and pay are the means for one person, and p10 and p90 are percentiles of pay. "Over offer" is how much better the job is than the type's outside offer. The most profitable plan often leaves a type almost nothing there, and may only just repay its effort, which the report doesn't show. For a safety margin, add [what-ifs](#what-ifs).

If a plan's last tier pays more than the margin, the company loses money on every sale in it. The search may still offer such a plan, unless `max_rate_percent` rules it out. The tables then have this line after "Would quit:", with the plan's own threshold, before any relief:

    Warning: sales above 1,905,000 pay 53.30%, more than the margin of 30.00%.

`-` in place of a file reads standard input. The exit code is 1 for a mistake in the scenario, 2 for a wrong option or an unreadable file, and 3 if output was lost, as to a full disk or a closed pipe.

## The scenario
[examples/team.json](examples/team.json) is a whole one. Amounts are whole numbers from 0 to 10¹², all for the same period. Percentages run from 0 to 100, with up to two decimal places. A field with no default is required.

Write amounts out in full, and not in thousands or millions. Whether a type stays is decided to the cent, and percentiles of sales to the nearest whole amount. So a plan that keeps a type when it's written in thousands may lose that type in real money.

| Field | Meaning | Default |
|-|-|-|
| `margin_percent` | The share of sales that the company keeps, before paying salespeople | |
| `coasting_below_percent` | A type that stays, with less effort than this, is coasting | 25 |
| `plan.base_pay` | Pay with no sales. The search doesn't change it | |
| `plan.tiers` | Each has a `threshold`, and a `rate_percent` that's paid on the sales between it and the next threshold. A rate of 0 caps pay | none |
| `rules.max_tiers` | The most tiers that a plan may have | |
| `rules.max_rate_percent` | The highest rate | 100 |
| `rules.threshold_step` | Thresholds are multiples of this | 1 |
| `rules.rate_step_percent` | Rates are multiples of this | 0.01 |
| `types` | One or more types, with the fields below | |
| `what_ifs` | Other ways that the team may turn out. See [What-ifs](#what-ifs) | none |

| A type's field | Meaning | Default |
|-|-|-|
| `name` | Different for each type | |
| `headcount` | How many people are like this | 1 |
| `sales_at_no_effort`, `sales_at_full_effort` | Median sales rise in a straight line from one to the other | |
| `uncertainty_percent` | The standard deviation of sales, as a share of the median. Luck is normal, and sales below zero count as zero | |
| `full_effort_cost` | What full effort costs the person, in money | |
| `cost_steepness` | The cost grows as effort to this power, which is 1 or more | 2 |
| `risk_tolerance` | Roughly the largest X for which they'd take a coin flip to win X or lose half of X. The smaller it is, the more they dislike risk | doesn't mind risk |
| `outside_offer` | What leaving is worth, as sure money after the cost of effort there | |

## What-ifs
The plan above sits on a cliff: if sales are 5% lower, the Rookies quit and it earns 1,951,520. [examples/what_ifs.json](examples/what_ifs.json) gives the same team three what-ifs:

    "what_ifs": [
      {"name": "Slow year", "chance_percent": 25, "change_percent": {"sales": -5}},
      {"name": "Harder work", "chance_percent": 15, "change_percent": {"cost": 10}},
      {"name": "Poaching", "chance_percent": 10, "types": ["Star"], "change_percent": {"offer": 30}}
    ]

Each plan's report then ends with its cases, and `out/commission search examples/what_ifs.json` looks for the one plan with the highest expected profit:

    Sales above    Rate
        215,000  16.70%
        300,000   5.00%
        595,000  13.80%

    ...

    What if       Chance     Profit  Would coast  Would quit
    As described  50.00%  3,235,432  Veteran      nobody
    Slow year     25.00%  3,046,935  Veteran      nobody
    Harder work   15.00%  3,157,298  Veteran      nobody
    Poaching      10.00%  3,235,432  Veteran      nobody

    Expected profit: 3,176,588
    Worst profit: 3,046,935 (Slow year)

    Expected profit rises by 1,763,427.

The expected profit is weighted by chance. The worst counts every case, even at chance 0, and names the first of any that tie to the cent. In JSON each plan's report gains `what_ifs`, `expected_profit` and `worst_profit`.

`search --worst-case` looks for the highest worst profit. Plans count as tied if their worst falls short of the highest that it finds by at most 0.01% of that one's size. Among those, yours included, it looks for the highest expected profit, but it never returns a lower worst profit than yours. Here it finds a worst profit of 3,049,572, with 3,175,014 expected. Either search may give you a plan that earns less as described than your own.

| A what-if's field | Meaning | Default |
|-|-|-|
| `name` | Different for each what-if, and not "As described" | |
| `chance_percent` | The chances total 100 at most, and the team as described has the rest | 0 |
| `types` | The names of one or more types that it changes | all |
| `change_percent` | Any of `sales` (at no effort and at full effort), `uncertainty`, `cost`, `risk_tolerance` and `offer`, each from -100 to 1,000 | no change |
| `quota_relief_percent` | How far the plan's thresholds are lowered in this case. See [Quota relief](#quota-relief) | 0 |

Changes are relative, so +50 takes an uncertainty of 10% to 15%. Results round to whole amounts, or for uncertainty to a hundredth of a percent, halves up, and have to stay in their fields' ranges. A type that doesn't mind risk still doesn't. Each what-if starts from the team as described, and people know which case they're in when they choose effort or leave.

## Quota relief
Under the second example's best plan, sales 10% lower lose the Rookies. With thresholds 15% lower, they stay. [examples/quota_relief.json](examples/quota_relief.json) has that plan, and both cases:

    "what_ifs": [
      {"name": "No relief", "chance_percent": 5, "change_percent": {"sales": -10}},
      {"name": "Bad year", "chance_percent": 20, "change_percent": {"sales": -10}, "quota_relief_percent": 15}
    ]

`out/commission evaluate examples/quota_relief.json` ends with the tiers to announce, for each what-if that has relief:

    What if       Chance     Profit  Would coast  Would quit
    As described  75.00%  3,235,432  Veteran      nobody
    No relief      5.00%  1,723,823  Veteran      Rookie
    Bad year      20.00%  2,715,205  Veteran      nobody

    Expected profit: 3,055,806
    Worst profit: 1,723,823 (No relief)
    Tiers in Bad year: 16.70% above 185,000; 5.00% above 255,000; 13.80% above 505,000

Each threshold is lowered by the percentage, and rounded to the nearest multiple of `threshold_step`, halves up. Rates and base pay stay. Relief is for the whole team, whatever `types` says, and people know of it when they choose effort or leave. In JSON such a what-if gains `plan`. Both searches still look for one plan, and judge it with each case's relief applied.

If several thresholds land on the same amount, just the highest of those tiers is listed, since no sales fall in the others. So 100% relief leaves the top tier's rate on all sales. A cap is lowered like any other threshold, so relief can pay less for the same sales.

## How it works
An effort's worth is the sure pay that the person would like as much as their uncertain pay, `-T ln E[exp(-pay / T)]` for a risk tolerance T, less the effort's cost. Each type picks the effort that's worth most, and leaves if even that is worth less than its offer. Profit is the margin on the mean sales of those who stay, less their mean pay.

The search adds one tier at a time, using differential evolution and then small moves. If its best plan so far loses a type that could be profitable, or gets little effort from it, it makes half as many tries again among just the plans that keep that type working. With what-ifs those tries are shared among the cases in which that happens. It also tries keeping the types that could add most, and then the whole team, working in every case where that could pay. `--worst-case` searches twice: for the highest worst profit, and then among the plans that tie with it.

**It can miss the best plan.** Of 48 runs on 16 random teams, all but one came within 0.1% of the best profit that any run found, and that one fell 5.9% short. It's less reliable when a type is only just worth its pay, or the steps are coarse. Of 618 runs on such teams, 14 fell more than 1% short, 7 of those more than 10%, and one found no profit at all. Of 600 runs on teams with a type that's only just worth its pay in a what-if, all found some of the gain, but 36 fell more than 3% short of it, and 17 of those more than 10%. (That was with a try for each case. On 60 such teams with 6 to 12 what-ifs, sharing the tries did about as well.) With `--worst-case` the tied plans can be few and scattered. On 60 teams with one deep slump, 19 runs expected over 2% less than a tied plan that another run found, and 4 of those over 10% less. Try other seeds, or more tries, before you settle.

On four cores the example takes about 3 seconds, or 30 with six tiers allowed, or three minutes with no practical limit on tiers. Each what-if that counts adds about as much again, though the first few can add more. The second example takes about 17 seconds. The first takes about 35 with ten what-ifs that cut sales, 75 with twenty, and two minutes with forty. `--worst-case` takes about as long with a few what-ifs, and half as long with many. Relief adds next to nothing to the time that each plan takes to judge.

## What's proved, and what's only tested
The proofs cover the rules of pay, and how a report's figures fit together. They don't show that a figure is right: finding a type's best effort, averaging over luck, reading the scenario and the options, and laying out the tables and the JSON are only tested.

Proved:
- **Selling more never lowers pay.** Pay is exactly the base plus each tier's rate on the sales inside it. Commission is never negative, or more than the sales.
- **When sales are certain, effort and profit are worked out from that pay,** to within half a cent at any whole amount up to 10¹². There too, selling more never pays less. For uncertain sales, both are only tested.
- **Every plan that's reported follows the scenario's rules.** Its thresholds are strictly increasing whole amounts, and it has no more tiers than allowed. The search keeps the base pay.
- **A type leaves exactly when the effort that was found for it is worth less than its offer,** to the cent. Otherwise it coasts exactly when that effort, to a hundredth of a percent, is below the coasting line. Effort is always between none and full.
- **A type that leaves brings in nothing,** in every case. It has no sales or pay, and the team's sales, pay, profit and spread of pay count just those who stay.
- **A what-if changes just the types that it names, once each, by its percentages, rounded halves up.** That it starts from the team as described is only tested.
- **Relief never raises a threshold.** It lowers each by its percentage, to the nearest step, halves up, and keeps the rates and the base pay. It leaves out a tier only if the next lands on the same threshold. That leaving it out changes nobody's pay is only tested.
- **A what-if's figures are exactly those of the same plan with its changed types and lowered thresholds written in.** It changes nothing in the figures as described, or in another what-if's.
- **The worst profit is the least of any case's.** The expected profit lies between that and the best case's, which is checked on every call. That it's the mean weighted by chance, and the name beside the worst profit, are only tested.
- **The search returns your own plan unless it gains at least 1.00,** which is checked at the end of every search. The gain is in profit, or in expected profit if a what-if has a chance. With `--worst-case` and what-ifs, it's in the worst profit, or else in the expected profit with the worst no lower. It isn't proved to find a better plan when there is one.
- **`--worst-case` never returns a lower worst profit than your own plan's,** by that same check. Which plans are tied, and the choice among them, are only tested.
- **The search always ends with a plan, and its tables can always be made,** unless it runs out of memory or stack. The proof doesn't say how long that takes.
- **The report that's printed is made from these figures,** for the scenario that was read, and exit code 0 means that it was written.

Checked at run time, as a scenario is read: its thresholds are strictly increasing whole amounts, every number is in its range, and its plan follows its rules.

Only tested:
- That a valid scenario is accepted and read as it was written, and which what-ifs are refused.
- The formulas for an effort's sales, cost and worth, and its rounding to a hundredth of a percent. The proofs above use them as definitions.
- The integrals and the percentiles, against sums over thin slices, a simulation and a separate model in Python. Percentiles are also tried on teams that are built around a known answer, with types up to 10,000 deviations from it. The proofs above take their answers as given.
- That the effort that's found is the best one. With certain sales, its worth is within a fifth of a cent of what calculus gives, even at caps and narrow bonuses. With uncertain sales, it's set against 513 even levels, and against random ones near each threshold. Offers and coasting lines are tried where the best effort only just meets them.
- What the tables and the JSON show, including the dashes for a type that leaves, the warning and a search's last line. Also the options, and the other exit codes.
- How good the search is. It's set against every plan on small grids, against best profits that are known by reasoning, even where hardly any plan beats paying no commission, and against the best plans known for mixed teams on fine grids. On all three examples it has to come within 0.5% of the best known, by each measure. For `--worst-case` that covers just the worst profit. Its expected profit is set against every tied plan on small grids, and against a known plan on a fine one.
- How long the search takes. [slow/twenty_what_ifs.py](slow/twenty_what_ifs.py) times the first example with twenty what-ifs, and has to be run by hand.
- That the search applies each case's relief to the plans that it tries. The proof above covers just its last comparison, with your own plan.
- That what-ifs with no chance don't change the plan that plain `search` finds, and which tiers are worth keeping.
