// With --worst-case, chooses among the plans whose worst profits are as good as equal.
import ./objective { Candidate, Objective }
import ./plan { Plan }
import ./tries { Search }

// The lowest worst profit that's tied with the highest: 0.01% less, in whole cents.
fn lowest_tied(highest: F64) -> F64 {
  cents = (highest * 100.0).round()
  (cents - (cents.abs() / 10_000.0).floor()) / 100.0
}

// Searches again among the plans that are tied with the safest. That may turn up a worst profit so
// much higher that the tie has to be broken anew.
pub fn break_tie(edit search: Search, objective: Objective, own: Plan, take so_far: Plan) -> Plan {
  var plan = so_far
  loop {
    decreases u64.max_value() - (search.highest_worst() + 0.0).ordered_bits()

    before = search.highest_worst()
    best = best_tied(edit search, objective, own, plan)
    plan = best.plan
    after = search.highest_worst()
    if not (after > before and best.outlook.worst < lowest_tied(after)) { return plan }
  }
}

// Looks for the highest expected profit, with a worst that's tied and no lower than `own` has.
fn best_tied(edit search: Search, objective: Objective, own: Plan, so_far: Plan) -> Candidate {
  least = max(lowest_tied(search.highest_worst()), objective.judge(own).outlook.worst)
  tied = Objective { ..objective, ranking: :among_tied(least) }
  starts: List<Plan> = [so_far, search.safest.plan, own]
  start = tied.best_of(starts.map(plan => search.improve(tied, plan)))
  redone = search.redo_tiers(tied, start)
  found = search.add_tiers(tied, redone, tiers_tried: start.plan.tiers.size)
  tied.best_of([found, tied.judge(own)])
}
