# commission

This command tests a commission plan before you announce it. You describe made-up types of salesperson, and it works out how hard each would work under uncertain sales. It reports profit, the spread of pay and who would coast or quit, and it can search for more profitable tiers.

## Running it
Build the command, and search for a better plan for the example team:

    stet release -o out/commission
    out/commission search examples/team.json

It reports on the scenario's own plan, and then on the best one that it finds, if that earns at least 1.00 more. Here the output ends like this:

    Best plan found, with base pay of 40,000

    Sales above    Rate
        230,000  14.90%
        335,000   5.30%
        645,000  13.40%

    Type     Verdict  People  Effort      Sales      Pay  Pay p10  Pay p90  Over offer
    Rookie   works         8   59.3%    366,724   55,319   40,000   64,798           7
    Steady   works        12  100.0%    800,000   93,295   72,238  113,452       3,514
    Veteran  coasts        4   15.4%    503,857   64,597   61,172   68,017       5,056
    Star     works         3  100.0%  1,500,003  186,759  122,247  251,043      26,758

    Sales   19,049,231
    Pay      2,380,759
    Profit   3,334,010

    Spread of pay: p10 53,478, median 74,313, p90 131,121
    Would coast: Veteran
    Would quit: nobody

    Profit rises by 1,861,374.

A row's sales and pay are the means for one person, and p10 and p90 are percentiles of pay. "Over offer" is how much better the job is than the type's outside offer. The most profitable plan often leaves a type almost nothing there, and may only just repay its effort, which the report doesn't show. For a safety margin, add [what-ifs](#what-ifs).

If a plan's last tier pays more than the margin, the company loses money on every sale in it, and the tables warn you after "Would quit:", naming the threshold before any relief. The search may still offer such a plan, unless `max_rate_percent` rules it out.

Use `evaluate` in place of `search` to report on just your own plan. Either command prints JSON with `--json`, and reads standard input if the file is `-`. The exit code is 1 for a mistake in the scenario, 2 for a wrong option or an unreadable file, and 3 if output was lost.

## The scenario
[examples/team.json](examples/team.json) is a whole one. Amounts are whole numbers from 0 to 10¹², all for the same period. Percentages run from 0 to 100, with up to two decimal places. A field with no default is required.

Write amounts out in full, and not in thousands or millions. Whether a type stays is decided to the cent, and percentiles of sales to the nearest whole amount. So a plan that keeps a type when it's written in thousands may lose that type in real money.

| Field | Meaning | Default |
|-|-|-|
| `margin_percent` | The share of sales that the company keeps, before paying salespeople | |
| `coasting_below_percent` | A type that stays, with less effort than this, is coasting | 25 |
| `plan.base_pay` | Pay with no sales. The search doesn't change it | |
| `plan.tiers` | Each has a `threshold`, and a `rate_percent` that's paid on the sales between it and the next threshold. A rate of 0 caps pay | none |
| `rules.max_tiers` | The most tiers that a plan may have | |
| `rules.max_rate_percent` | The highest rate | 100 |
| `rules.threshold_step` | Thresholds are multiples of this | 1 |
| `rules.rate_step_percent` | Rates are multiples of this | 0.01 |
| `types` | One or more types, with the fields below | |
| `what_ifs` | Other ways that the team may turn out. See [What-ifs](#what-ifs) | none |

| A type's field | Meaning | Default |
|-|-|-|
| `name` | Different for each type | |
| `headcount` | How many people are like this | 1 |
| `sales_at_no_effort`, `sales_at_full_effort` | Median sales rise in a straight line from one to the other | |
| `uncertainty_percent` | The standard deviation of sales, as a share of the median. Luck is normal, and sales below zero count as zero | |
| `full_effort_cost` | What full effort costs the person, in money | |
| `cost_steepness` | The cost grows as effort to this power, which is 1 or more | 2 |
| `risk_tolerance` | Roughly the largest X for which they'd take a coin flip to win X or lose half of X. The smaller it is, the more they dislike risk | doesn't mind risk |
| `outside_offer` | What leaving is worth, as sure money after the cost of effort there | |

An effort is worth the sure pay that the person would like as much as their uncertain pay, less its cost. For a risk tolerance T, that sure pay is `-T ln E[exp(-pay / T)]`. Each type picks the effort that's worth most, and leaves if even that is worth less than its offer. Profit is the margin on the mean sales of those who stay, less their mean pay.

## What-ifs
The plan above sits on a cliff: if sales are 5% lower, the Rookies quit and it earns 1,951,520. [examples/what_ifs.json](examples/what_ifs.json) gives the same team three what-ifs, such as this one:

    {"name": "Slow year", "chance_percent": 25, "change_percent": {"sales": -5}}

`out/commission search examples/what_ifs.json` looks for the one plan with the highest expected profit. Each plan's report then ends with its cases, and the best plan's are these:

    What if       Chance     Profit  Would coast  Would quit
    As described  50.00%  3,235,432  Veteran      nobody
    Slow year     25.00%  3,046,935  Veteran      nobody
    Harder work   15.00%  3,157,298  Veteran      nobody
    Poaching      10.00%  3,235,432  Veteran      nobody

    Expected profit: 3,176,588
    Worst profit: 3,046,935 (Slow year)

The expected profit is weighted by chance. The worst counts every case, even at chance 0, and names the first of any that tie to the cent. In JSON each report gains `what_ifs`, `expected_profit` and `worst_profit`.

`search --worst-case` looks for the highest worst profit, and never returns a lower one than yours. Plans count as tied if their worst falls short of the highest that it finds by at most 0.01% of that one's size, and among those, yours included, it looks for the highest expected profit. Either search may give you a plan that earns less as described than your own.

| A what-if's field | Meaning | Default |
|-|-|-|
| `name` | Different for each what-if, and not "As described" | |
| `chance_percent` | The chances total 100 at most, and the team as described has the rest | 0 |
| `types` | The names of one or more types that it changes | all |
| `change_percent` | Any of `sales` (at no effort and at full effort), `uncertainty`, `cost`, `risk_tolerance` and `offer`, each from -100 to 1,000 | no change |
| `quota_relief_percent` | How far the plan's thresholds are lowered in this case. See [Quota relief](#quota-relief) | 0 |

Changes are relative, so +50 takes an uncertainty of 10% to 15%. Results round to whole amounts, or for uncertainty to a hundredth of a percent, halves up, and have to stay in their fields' ranges. A type that doesn't mind risk still doesn't. Each what-if starts from the team as described, and people know which case they're in when they choose effort or leave.

### Quota relief
Relief lowers each threshold by its percentage, to the nearest multiple of `threshold_step`, halves up. Rates and base pay stay. It's for the whole team, whatever `types` says, and people know of it when they choose. Both searches judge a plan with each case's relief applied.

In [examples/quota_relief.json](examples/quota_relief.json), sales 10% lower lose the Rookies, unless thresholds are 15% lower too. `out/commission evaluate examples/quota_relief.json` ends with the tiers to announce, which JSON gives as the what-if's `plan`:

    Tiers in Bad year: 16.70% above 185,000; 5.00% above 255,000; 13.80% above 505,000

If several thresholds land on the same amount, just the highest of those tiers is kept, so 100% relief leaves the top tier's rate on all sales. A cap is lowered like any other threshold, so relief can pay less for the same sales.

## How far to trust the search
The search adds one tier at a time, and makes several random tries for each number of tiers. **It can miss the best plan.**

- On ordinary teams it nearly always comes within 0.1% of the best profit known, though one run fell 6% short.
- When a type is only just worth its pay, or the steps are coarse, about one run in 40 falls over 1% short. Half of those fall over 10% short, and it may find no profit at all. A type that's only just worth its pay in a what-if can be missed too.
- With `--worst-case` and a deep slump, about one run in three expects over 2% less than another tied plan, and one in 15 over 10% less.

So before you settle on a plan, try other seeds and more tries, as in `--seed 2 --tries 16`. The defaults are 1 and 8, and the same options always find the same plan.

On four cores the example takes about 3 seconds, or 30 with six tiers allowed, or three minutes with no practical limit on tiers. Each what-if that counts adds about as much again, though the first few can add more. The second example takes about 17 seconds. The first takes about 35 with ten what-ifs that cut sales, 75 with twenty, and two minutes with forty. `--worst-case` takes about as long with a few what-ifs, and half as long with many. Relief adds next to nothing to the time that each plan takes to judge.

## What's proved, and what's only tested
The proofs cover the rules of pay, and how a report's figures fit together. They don't show that a figure is right, since finding a type's best effort and averaging over luck are only tested.

These are proved:
- **Selling more never lowers pay.** Pay is exactly the base plus each tier's rate on the sales inside it. When sales are certain, effort and profit are worked out from that pay, to within half a cent at any whole amount up to 10¹².
- **Every plan that's reported follows the scenario's rules.** Its thresholds are strictly increasing whole amounts, and it has no more tiers than allowed. The search keeps the base pay.
- **A type leaves exactly when the effort that was found for it is worth less than its offer,** to the cent. It then adds nothing to sales, pay, profit or the spread of pay. Otherwise it coasts exactly when that effort, to a hundredth of a percent, is below the coasting line.
- **A what-if changes just the types that it names, by its percentages, and relief lowers thresholds as described above,** and never raises one.
- **A what-if's figures are exactly those of the same plan with its changed types and lowered thresholds written in.** It changes no other case's figures.
- **The worst profit is the least of any case's.**
- **The search always ends with a plan, and its tables can always be made,** unless it runs out of memory or stack.
- **The report that's printed is made from these figures,** for the scenario that was read, and exit code 0 means that it was written.

These are checked on every call:
- The search returns your own plan unless it gains at least 1.00. The gain is in profit, or in expected profit if a what-if has a chance. With `--worst-case` and what-ifs, the worst profit is no lower than yours, and the gain is in that or else in the expected profit.
- The expected profit lies between the worst and the best case's.
- Every number in a scenario is in its range, and its plan follows its rules.

These are only tested:
- The formulas for an effort's sales, cost and worth are tested, and the proofs use them as definitions. The effort that's found is set against calculus and against fine grids of efforts.
- The averages over luck and the percentiles are set against sums over thin slices, a simulation and a separate model in Python.
- The search is set against every plan on small grids, and against the best plans known on fine ones. On the three examples it has to come within 0.5% of those. Tests also cover which tiers it keeps, how it breaks ties, that it applies relief, and that what-ifs with no chance don't change the plan that plain `search` finds.
- Tests show that each what-if starts from the team as described, that a tier that relief leaves out changes nobody's pay, and that the expected profit is the weighted mean.
- Reading the scenario and the options, the layout of the tables and the JSON, the warning, a search's last line and the other exit codes are tested on examples.
- The search's speed is tested with one tier. [slow/twenty_what_ifs.py](slow/twenty_what_ifs.py) times the whole example with twenty what-ifs, and has to be run by hand.
