# Notes

## Open questions about the spec
None.

## Rules that must always hold
1. Selling more never lowers anyone's pay.
2. A plan's thresholds are strictly increasing whole amounts, after relief too.
3. No plan that's reported has more tiers than I allowed.
4. A type leaves exactly when its best outcome is worse than its outside offer, and then it brings in no sales.
5. The effort that's reported for a type is the one that it would prefer, even when the plan tempts it to two very different efforts.
6. The search returns my own plan unless it gains at least 1.00 by the measure I chose, comparing figures to the cent. With `--worst-case`, that's the worst profit, or else the expected profit with the worst no lower.
7. A what-if's figures are exactly what `evaluate` gives with its changed types and its lowered thresholds written in. So in every case, a type that leaves brings in nothing.
8. The expected profit is never below the worst profit, nor above the best case's.
9. Relief never raises a threshold, and changes nothing that's reported for the same plan in another case.
10. `--worst-case` never returns a lower worst profit than my plan's, to the cent.
11. A percentile of pay is the pay at that percentile of sales.

## Other rules that a user would notice
- The best plan may drive a type away, if that raises profit. Leaving costs the company only that type's sales.
- Tables show effort to one place, so a type at 24.96% reads "coasts" beside "25.0%".
- A type whose best outcome equals its outside offer, to the cent, stays.
- A type whose effort equals the coasting line, to a hundredth of a percent, isn't coasting.
- A type that's torn between two efforts gives the lower one. It's torn if the extra effort gains it no more than a tenth of a cent over the whole range of effort, or a share of that over part of it.
- A type that leaves isn't paid or replaced, and isn't counted in the spread of pay. In JSON it has no `pay_spread`, and nor does a team that everyone leaves.
- A percentile of sales is found to the nearest whole amount. If it falls in the gap between two types, it's where luck takes as many people up across it as down. So if just one of the two has certain sales, it's that one's, and if both do, it's the lower one's.
- The starting plan has to follow all of the scenario's rules, for `evaluate` as well as `search`. One with too many tiers is refused, and not trimmed to fit.
- An unknown field in a scenario is refused, so that a misspelling can't go unnoticed.
- The search keeps a tier only if it adds more than 0.01% to profit, or with what-ifs to the expected profit. With `--worst-case` it has to add that much to the worst profit, or to the expected profit while the worst stays tied, or be needed to keep it tied. The search stops adding tiers once two in a row don't. If it can't beat the starting plan, that's returned as it was written.
- If every plan that keeps someone loses money, the best plan may be one that everyone quits, with a profit of 0.
- Tables round money to whole amounts, and "Over offer" rounds down, so it's negative only for a type that leaves. JSON has means in cents, and percentiles of pay to four places.
- A what-if's name and its types' names are matched exactly, so "as described" is allowed. None of its fields may be `null`.
- A what-if with relief above 0 has its "Tiers in" line, and its `plan` in JSON, even if every threshold rounds back to where it was. Tiers that relief leaves side by side at the same rate are still listed apart.
- A percentage may be written in quotes or with extra zeros, so `"15"` and `15.000` are both read as 15.
- The expected and worst profits are worked out from each case's profit rounded to cents, and plans are compared on them to the cent. But if no what-if has a chance, plain `search` finds the same plan as it does without them.
- With `--worst-case`, if the tied plan that expects the most doesn't gain 1.00 on mine, mine is returned, even if it falls just short of the tie itself.
- With what-ifs, a search that finds a better plan ends with "Worst profit rises by N." if `--worst-case` raised that by 1.00 or more, and otherwise with "Expected profit rises by N."
