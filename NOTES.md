# Notes

## Open questions about the spec
None.

## Rules that must always hold
1. Selling more never lowers anyone's pay.
2. Every plan that's reported has strictly increasing whole thresholds, and no more tiers than I allowed, after relief too.
3. In every case, a type leaves exactly when its best outcome is worse than its outside offer, to the cent, and then it brings in no sales.
4. The effort that's reported for a type is the one that it would prefer, even when the plan tempts it to two very different efforts.
5. The search returns my own plan, as I wrote it, unless it gains at least 1.00 by the measure I chose, comparing figures to the cent. With `--worst-case`, the worst profit is never lower than my plan's, and the gain is in that or else in the expected profit.
6. A what-if's figures are exactly what `evaluate` gives with its changed types and its lowered thresholds written in. So neither its changes nor its relief alter what's reported for the same plan in another case.
7. The expected profit is never below the worst profit, nor above the best case's.
8. Relief never raises a threshold.
9. A percentile of pay is the pay at that percentile of sales.

## Other rules that a user would notice
Reading a scenario:
- The starting plan has to follow all of the scenario's rules, for `evaluate` as well as `search`. One with too many tiers is refused, and not trimmed to fit.
- An unknown field is refused, so that a misspelling can't go unnoticed.
- A percentage may be written in quotes or with extra zeros, so `"15"` and `15.000` are both read as 15.
- A what-if's name and its types' names are matched exactly, so "as described" is allowed. None of its fields may be `null`.

Reporting on a plan:
- A type that's torn between two efforts gives the lower one. It's torn if the extra effort gains it no more than a tenth of a cent over the whole range of effort, or a share of that over part of it.
- If a percentile of sales falls in the gap between two types, it's where luck takes as many people up across it as down. So if just one of the two has certain sales, it's that one's, and if both do, it's the lower one's.
- The expected and worst profits are worked out from each case's profit rounded to cents.
- Tables show effort to one place, so a type at 24.96% reads "coasts" beside "25.0%". They round money to whole amounts, and "Over offer" rounds down, so it's negative only for a type that leaves.
- JSON has means in cents, and percentiles of pay to four places. A type that leaves has no `pay_spread`, and nor does a team that everyone leaves.
- A what-if with relief above 0 has its "Tiers in" line, and its `plan` in JSON, even if every threshold rounds back to where it was. Tiers that relief leaves side by side at the same rate are still listed apart.

Searching:
- A type that leaves isn't replaced, and costs the company only its sales. So the best plan may drive a type away, and if every plan that keeps someone loses money, it may be one that everyone quits, with a profit of 0.
- The search keeps a tier only if it adds more than 0.01% to profit, or with what-ifs to the expected profit. With `--worst-case` it has to add that much to the worst profit, or to the expected profit while the worst stays tied, or be needed to keep it tied. The search stops adding tiers once two in a row don't.
- With `--worst-case`, if the tied plan that expects the most doesn't gain 1.00 on mine, mine is returned, even if it falls just short of the tie itself.
- With what-ifs, a search that finds a better plan ends with "Worst profit rises by N." if `--worst-case` raised that by 1.00 or more, and otherwise with "Expected profit rises by N."
