# Reviews

## 2027-01-09, of e5596c5
One bug was found, in `search --worst-case`. None was found in `evaluate`, or in how relief is applied.

### Bug: `--worst-case` gives up expected profit for no gain in the worst
Run `search --worst-case` on this:

    {"margin_percent": 30,
     "rules": {"max_tiers": 3, "max_rate_percent": 40, "threshold_step": 5000, "rate_step_percent": 0.1},
     "plan": {"base_pay": 40000},
     "types": [{"name": "Rep", "headcount": 8, "sales_at_no_effort": 320000, "sales_at_full_effort": 940000,
                "uncertainty_percent": 10, "full_effort_cost": 72000, "outside_offer": 40000}],
     "what_ifs": [{"name": "Slump", "chance_percent": 10, "change_percent": {"sales": -40}}]}

| | Tiers | Worst profit | Expected profit |
|-|-|-|-|
| What it returns | 30.9% above 340,000; 4.7% above 575,000 | 486,757.73 | 566,880.45 |
| By `evaluate`, with the spare tier used | the same, and 28% above 775,000 | 486,757.73 | 865,412.78 |

**The right answer** is a plan at least as good as the second. README.md says that among plans that tie on the worst profit to the cent, it looks for the highest expected profit. NOTES.md says that a tier earns its place by adding 0.01% to the expected profit without lowering the worst, and this one adds 53%.

README.md allows that the search can miss, and says to try other seeds or more tries. That doesn't help here. Seeds 1, 3, 5 and 8 and `--tries 64` all return that same plan. The other four of seeds 1 to 8 expect 709,197 at most, with a worst profit within 3 of it. With the first row as the starting plan, it prints "No better plan was found."

It isn't rare. Of 100 random teams of one or two types, with these rules and one slump of 30% to 60%, 6 got a plan to which one more tier could add over 2% of expected profit, with no lower a worst profit. Two of those, in the scenario above:
- Headcount 9, sales of 50,000 to 830,000, cost 133,000, offer 30,000 and a slump of 50%. It returns 31.7% above 115,000 and 13.6% above 225,000, which expects 114,982.75. Adding 28% above 525,000 expects 358,948.02, and the worst is -60,923.09 for both.
- Headcount 3, sales of 150,000 to 1,010,000, cost 51,000, risk tolerance 40,000, offer 30,000 and a slump of 40%. It returns 21% above 350,000 and 20.4% above 465,000. Adding 12% above 815,000 is better on both counts: the worst goes from 266,661.59 to 266,662.69, and the expected from 371,375.16 to 415,834.99.

### For the owner to decide
These follow README.md or NOTES.md, but each could hurt a user.

1. **Should the report say when effort only just pays?** Take a margin of 30%, base pay of 40,000, one tier, and ten people with sales of 200,000 to 1,000,000, uncertainty 10%, cost 30,000 and offer 30,000. The search finds 20.12% above 854,111, with a profit of 2,300,000 and "Over offer" at 10,000, which looks safe. If the cost is 30,010, they all give no effort, and the profit is 200,000.
2. **Should a few units of worst profit outweigh any amount of expected profit?** On the second team listed under the bug, `--worst-case --seed 2` has a worst profit 4 higher than seed 1, so it's the better plan by that measure. But it expects a loss of 21,899, where seed 1 expects a profit of 114,983.
3. **Should relief lower a cap?** This is question 2 in NOTES.md. Give the first example's team 12% above 200,000, a cap at 1,200,000, and sales 10% lower. With no relief everyone stays, and the profit is 2,467,539. With 30% relief the Stars quit, and it's 1,750,633. With 100% everyone quits.
4. **Should amounts in thousands be warned against?** NOTES.md says only that percentiles get coarse, but "to the cent" then means to the nearest 10. On the first example in thousands, the search finds 19.1% above 235, 5.3% above 305 and 13.4% above 645, and says that the Rookies stay, for a profit of 3,336. Written out in full, that plan loses them, and earns 2,909,401.
5. **Are 8 tries enough by default?** Against every two-tier plan on a coarse grid, 17 of 1,600 searches fell over 1% short on their measure, and 4 of those over 10%. It can miss with just one type: 7 people, sales of 190,000 to 300,000, no uncertainty, cost 9,000 with steepness 3, offer 77,000, margin 30%, no base pay, two tiers, steps of 100,000 and 3%, and rates up to 30%. Of seeds 1 to 20, 15 find no profit, though 27% above 0 and 30% above 100,000 earns 21,000. `--tries 64` finds that.
6. **Should losing people cost anything?** Raise the Rookies' offer in the first example to 55,000, and the best plan drives all eight away. The report does say so.

### What was tried
- `evaluate` on 5,000 random plans with four types each, against a separate model: worth, effort, means, percentiles and profit. Amounts ran from hundreds to 10¹¹, with caps, narrow bonuses, certain sales and strong dislike of risk. They differed only over five tied efforts, where the program rightly took the lower.
- 6,000 random what-ifs, against `evaluate` with their types and lowered thresholds written in by exact fractions, with halves, merged tiers and 100% relief. All matched, as did the expected and worst profits.
- About 70 odd inputs: ways to write a number, the ends of ranges, repeated and misspelled fields, a byte order mark, other encodings, a file cut short or given twice, control characters in names, and a report piped back in. Also a full disk and a closed output. Each was read rightly or refused.
- Both searches on 175 random teams with relief. Every new plan read back to the same figures, and had no idle tier. Then on 800 more, against every plan on a grid (see 5 above).
- Size and time, on four cores. `evaluate` takes under half a second for 20,000 types, or for 2,000 tiers. Of 234 searches with the finest steps, the slowest takes 51 seconds. The first example with ten what-ifs took 91 seconds, or 187 when they cut sales by up to 50%, where README.md says 75. The second example took 29, where it says about 20.

## 2027-01-09, second review, of 09a92d2
This looked where the review above didn't. It found three bugs, all smaller than that one, which is still open. None gave a wrong profit or verdict.

### Bug 1: a search's time grows much faster than its number of what-ifs
Give examples/team.json N what-ifs, each with a chance of 2%, that cut sales in even steps down to 40% lower. So with 20, they're -2%, -4% and so on. Run `search`. These times are for the release build, on four idle cores:

| What-ifs | 0 | 2 | 5 | 10 | 20 | 40 |
|-|-|-|-|-|-|-|
| Seconds | 3 | 14 | 35 | 103 | 306 | 639 |
| Seconds for each case | 3 | 5 | 6 | 9 | 15 | 16 |

**The right answer** is a minute or two for 20, and two to four minutes for 40. README.md says that each what-if "adds as much again, or a little more", but here each adds five times as much. The search took 5 and 11 minutes, and printed nothing until it ended. 20 what-ifs that raise sales by up to 5% took 143 seconds.

### Bug 2: a team's percentile of pay is wrong when it falls between two uncertain types
Run `evaluate` on this:

    {"margin_percent": 30, "rules": {"max_tiers": 1},
     "plan": {"base_pay": 0, "tiers": [{"threshold": 0, "rate_percent": 10}]},
     "types": [{"name": "Inside", "headcount": 5, "sales_at_no_effort": 100000, "sales_at_full_effort": 200000,
                "uncertainty_percent": 5, "full_effort_cost": 1000, "outside_offer": 0},
               {"name": "Field", "headcount": 5, "sales_at_no_effort": 500000, "sales_at_full_effort": 1000000,
                "uncertainty_percent": 5, "full_effort_cost": 1000, "outside_offer": 0}]}

**The right answer** is a median pay of 33,333. NOTES.md says that it's the pay at the median of sales, and makes an exception only for certain sales. Both types give full effort, and sales of 333,333 are as many deviations above 200,000 as below 1,000,000. That holds for any uncertainty that the two share.

The program prints 33,333 with both uncertainties at 10%, but 28,292 at 5%, and 23,317 at 2%. The same goes for p10 with headcounts of 1 and 9: it's 28,292 at 5%, where it should be about 33,000. The harm is small, since hardly anyone earns any of these amounts.

### Bug 3: the search replaces your plan with one that's no better
Run `search` on this:

    {"margin_percent": 30, "rules": {"max_tiers": 1, "threshold_step": 5000, "rate_step_percent": 0.1},
     "plan": {"base_pay": 0, "tiers": [{"threshold": 100000, "rate_percent": 20}]},
     "types": [{"name": "Rep", "headcount": 5, "sales_at_no_effort": 100000, "sales_at_full_effort": 600000,
                "uncertainty_percent": 5, "full_effort_cost": 25000, "outside_offer": 75000}]}

**The right answer** is "No better plan was found", by rule 6 in NOTES.md. This plan already gets full effort for just the outside offer, and earns 400,000.00.

With each of seeds 1 to 8, the best plan found is 25% above 200,000, and the report ends "Profit rises by 0." That plan earns 400,000.00 too, and spreads pay more widely. Nor is it better by a fraction of a cent: both pay 100,000 at the median of sales, and the higher threshold and rate can only make the mean pay higher. With one what-if that changes nothing, at a chance of 1%, the search keeps your plan.

Of 200 such plans that were already the best to within a unit or so, 27 were replaced. In most of those the profit was the same to the cent, though some do gain a fraction of one.

### For the owner to decide
1. **Should the search offer rates above the margin, with no warning?** `max_rate_percent` is 100 by default. Leave it out of the first example, and allow four tiers. The best plan ends with 53.3% above 1,905,000, on a margin of 30%, so the company loses money on each sale there. It earns 259 more than the plan that's found with rates held to 30%. But if the Stars sell 50% more, it earns 355,622 less than that plan, and if they sell double, 1,061,240 less.
2. **Should README.md warn of teams whose types differ greatly in size?** It says that the search is less reliable with coarse steps, or a type that's only just worth its pay. Of 25 teams with one person who sells about 30 times what the others do, 3 fell 3% to 6% short of what other seeds or `--tries 32` found, on steps of 1,000 and 0.1%. On the worst, seven of seeds 1 to 8 agreed on the same short profit, so agreement between seeds is no sign that it's the best.

### What was tried
- The plans that the search finds, since they sit on the cliffs that random plans miss. For 250 teams on the finest steps, a separate model agreed on every type's worth and effort. Each plan was then fed back in with another seed, and set against a search on coarser steps, which beat it by over 2% just once.
- The tables against the JSON, on 4,000 random scenarios, with amounts from units to 10¹¹, and the ends of the ranges of steepness and risk tolerance. They agreed but for rounding. JSON can show a profit as `-0.0`.
- 125 teams with very unequal types, margins of 2% to 4% or of 90%, a large type that sells little, or relief of 50% to 100%, each with three seeds and with `--tries 32`. The default fell over 2% short on five, three of which are in question 2.
- Starting plans of 5 to 40 tiers, with one try, and teams of 10 to 100 types. The slowest took 130 seconds, for 40 tiers, and 100 types took 38.
- Wrong, repeated and extreme options. A scenario through a link, a loop of links, a pipe or an odd file name, a folder in its place, and closed standard input and output. Each worked or was refused with the right exit code. A seed found the same plan on one, two and four cores.
