# Notes

## Open questions about the spec
- **May the search change base pay?** The spec names only thresholds and rates, so base pay stays as given.
- **May the best plan drive a type away?** Yes, if that raises profit. Leaving costs the company only that type's sales, and the report names who leaves.
- **What is coasting?** Staying, with less than 25% of full effort. A scenario can set another line.
- **Does a tier's rate apply to all sales, or only to those above its threshold?** Only to those above it. Otherwise a tier with a lower rate would cut pay.
- **What if the starting plan has more tiers than allowed?** It's refused, and not trimmed to fit.
- **Should the best plan have a safety margin?** It has none, since the spec asks for the best profit. A type may be almost torn between working and idling, so that a cost that's 0.025% higher cuts profit from 180,000 to 20,000. The alternative is to search with slightly worse costs and offers, or to report how near each type is to giving up.
- **Should the table show effort as finely as the verdict uses it?** It shows a tenth of a percent, so a type at 24.96% reads "coasts" beside "25.0%". The alternative is two places, as in JSON.

## Rules that must always hold
1. Selling more never lowers anyone's pay.
2. A plan's thresholds are strictly increasing whole amounts.
3. No plan that's reported has more tiers than I allowed.
4. A type leaves exactly when its best outcome is worse than its outside offer, and then it brings in no sales.
5. The effort that's reported for a type is the one that it would prefer, even when the plan tempts it to two very different efforts.
6. The search never hands me a plan that earns less than the one I gave it.

## Other rules that a user would notice
- A type whose best outcome equals its outside offer, to the cent, stays.
- A type whose effort equals the coasting line, to a hundredth of a percent, isn't coasting.
- A type that's torn between two efforts gives the lower one. It's torn if the extra effort gains it no more than a tenth of a cent over the whole range of effort, or a share of that over part of it.
- A type that leaves isn't paid or replaced, and isn't counted in the spread of pay. In JSON it has no `pay_spread`, and nor does a team that everyone leaves.
- A percentile of pay is the pay at that percentile of sales, to the nearest whole amount of sales. So it's coarse if amounts are given in thousands or millions. If it falls exactly between two types whose sales are certain, it's the lower one's pay.
- The starting plan has to follow all of the scenario's rules, for `evaluate` as well as `search`.
- An unknown field in a scenario is refused, so that a misspelling can't go unnoticed.
- The search keeps a tier only if it adds more than 0.01% to profit, and stops adding tiers once two in a row don't. If it can't beat the starting plan, that's returned as it was written.
- If every plan that keeps someone loses money, the best plan may be one that everyone quits, with a profit of 0.
- Tables round money to whole amounts, and "Over offer" rounds down, so it's negative only for a type that leaves. JSON has means in cents, and percentiles of pay to four places.
