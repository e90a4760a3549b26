// Looks widely for a plan with a given number of tiers, by differential evolution.
//
// Profit has cliffs where a type quits or gives up on an accelerator, and the best plans usually
// run along one. Moving a single threshold or rate falls off it, but the differences between good
// plans point along it.
import random { Rng }
import ./goal { Aim, are_in }
import ./objective { Candidate, Objective }
import ./plan { Plan }
import ./rules { Sketch }

// A plan's figures as a candidate. If it misses the aim, they're lower than any, in no worst case.
data Rating { worst: F64 = F64.min_value(), profit: F64, worst_index: Size? = none }

type Score = (F64, F64)

// The better of two plans has the higher score, given the worst profit that's enough.
fn Rating.score(self, enough: F64) -> Score { (min(@worst, enough), @profit) }

data Member { sketches: List<Sketch>, plan: Plan, rating: Rating }

const population_size = 40
const generations_per_tier = 150

// Longer plans mostly build on shorter ones, and gain little from more.
const max_tiers_with_generations = 3
const max_generations = generations_per_tier * max_tiers_with_generations
const crossover_chance = 0.9
const least_patience = 30
const few_cases = 4

// A quarter of the population starts from as many of the `known` tiers as fit. A plan that comes
// closer to the aim is preferred, even at a loss.
pub fn evolve(
  objective: Objective,
  tier_count: Int,
  known: [Sketch],
  aim: Aim,
  edit rng: Rng,
) -> Candidate {
  require tier_count >= 1
  proved require are_in(aim.goals, objective)

  // As the members draw together, many of their offspring round to a plan that's been rated.
  var population = List<Member>(), ratings = Map<Plan, Rating>()
  for i in 0..population_size {
    invariant population.size == i and have_tiers(population, tier_count)

    var sketches = if i % 4 == 0 { copy known.first_items(tier_count) } else { List<Sketch>() }
    while sketches.size < tier_count { sketches.push(random_sketch(objective, aim, edit rng)) }

    population.push(member(objective, sketches, aim, none, edit ratings))
  }

  enough = enough_at(objective, 1.0)
  generations = generations_per_tier * min(tier_count, max_tiers_with_generations)
  var leaders = List<Score>()  // The best score of each generation.
  for generation in 0..generations {
    invariant population.size == population_size and have_tiers(population, tier_count)

    scores = population.map(each_member => each_member.rating.score(enough)).sorted_by(best_first)
    leaders.push(scores[0])
    if is_settled(leaders, scores[population_size / 2], objective.cases.size) { break }

    for_now = enough_at(objective, F64(generation) / F64(generations))
    population.sort_by(each_member => best_first(each_member.rating.score(for_now)))
    for i in 0..population_size {
      parent = Rating { ..population[i].rating, worst: min(population[i].rating.worst, for_now) }
      sketches = offspring(objective, population, i, edit rng)
      child = member(objective, sketches, aim, parent, edit ratings)
      if child.rating.score(for_now) >= parent.score(for_now) { population[i] = child }
    }
  }

  objective.judge(best_rated(population, ratings, enough))
}

// The worst profit that's enough, at some point from the start of a try (0) to its end (1).
//
// The plans that are tied lie on a ridge that's too thin to travel along. So a try starts with 20%
// of slack, which shrinks by the same share each generation, and is gone two thirds of the way in.
fn enough_at(objective: Objective, progress: F64) -> F64 {
  least = objective.tied_from else return F64.infinity()
  if progress < 2.0 / 3.0 { least - 0.2 * least.abs() * 1e-7.pow(progress) } else { least }
}

fn best_first(score: Score) -> Score { (-score.0, -score.1) }

// The best member's plan, unless slack let it displace a better one.
fn best_rated(population: [Member], ratings: Map<Plan, Rating>, enough: F64) -> Plan {
  require not population.is_empty()

  leader =
    population.max_by(each_member => each_member.rating.score(enough)) else panic("it has members")
  rated = ratings.entry_list()
  best = rated.max_by(entry => entry.value.score(enough)) else return leader.plan
  if best.value.score(enough) > leader.rating.score(enough) { best.key } else { leader.plan }
}

spec fn have_tiers(population: [Member], count: Int) -> Bool {
  every each_member in population { each_member.sketches.size == count }
}

// Sorting the tiers means that the same position plays a similar part in every member.
fn member(
  objective: Objective,
  sketches: [Sketch],
  aim: Aim,
  parent: Rating?,
  edit ratings: Map<Plan, Rating>,
) -> Member {
  proved require are_in(aim.goals, objective)

  claim result.sketches.size == sketches.size

  plan = objective.fit(sketches)
  rating = ratings.get_or_insert_by(plan, () => rate(objective, plan, aim, parent))
  Member { sketches: sketches.sorted_by(sketch => sketch.threshold), plan, rating }
}

fn rate(objective: Objective, plan: Plan, aim: Aim, parent: Rating?) -> Rating {
  proved require are_in(aim.goals, objective)

  // Most offspring lose to their parent, and by the worst profit, its worst case usually shows it.
  if parent is some(Rating { worst, worst_index: some(index), .. })
      and objective.falls_short(plan, index, worst) {
    return Rating { profit: F64.min_value() }
  }

  teams = objective.forecasts(plan)
  misses = aim.needed - aim.goals.count(goal => goal.is_met(teams))
  if misses > 0 { return Rating { profit: -F64(misses) } }

  candidate = objective.weigh(teams, plan)
  Rating { worst: candidate.worst, profit: candidate.profit, worst_index: candidate.worst_index }
}

// Whether the better half of the population, down to `middle`, is within 0.001% of the best.
//
// Each case has cliffs of its own, so many cases make many peaks of nearly the same height, and the
// members may never agree on one. So within 0.3% will do, once the best has stopped rising. The
// more cases there are to judge, the fewer generations it's given to rise again.
fn is_settled(leaders: [Score], middle: Score, case_count: Size) -> Bool {
  require not leaders.is_empty()

  best = leaders[leaders.size - 1]
  if is_close(best, middle, 1e-5) { return true }
  if case_count <= few_cases { return false }

  patience = max(max_generations / case_count, least_patience)
  earlier = leaders.get(leaders.size - 1 - patience) else return false
  is_close(best, earlier, 1e-5) and is_close(best, middle, 3e-3)
}

fn is_close(best: Score, other: Score, share: F64) -> Bool {
  (best.0 - other.0).abs() <= share * best.0.abs()
    and (best.1 - other.1).abs() <= share * best.1.abs()
}

// Types may sell very different amounts, so a threshold is drawn from the range of one of them.
// Low rates are likelier, since most good ones are below the margin. Offspring can go higher.
// Meeting a goal may take any rate, as when the lowest one that's allowed is far above the margin.
fn random_sketch(objective: Objective, aim: Aim, edit rng: Rng) -> Sketch {
  sales = objective.reaches[rng.below(objective.reaches.size)]
  (max_rate, margin) = (F64(objective.scenario.rules.max_rate), F64(objective.scenario.margin))
  top_rate = if aim.needed == 0 { min(max_rate, 2.0 * margin) } else { max_rate }
  Sketch {
    threshold: rng.float() * (sales.median + 2.0 * sales.deviation),
    rate: rng.float().powi(2) * top_rate,
  }
}

// Moves a member toward one of the best quarter, and by the difference between two others.
fn offspring(
  objective: Objective,
  population: [Member],
  index: Int,
  edit rng: Rng,
) -> List<Sketch> {
  require population.size == population_size, 0 <= index < population_size
  proved require have_tiers(population, population[index].sketches.size)

  claim result.size == population[index].sketches.size

  leader = population[rng.below(population_size / 4)].sketches
  first = population[rng.below(population_size)].sketches
  second = population[rng.below(population_size)].sketches
  weight = 0.4 + 0.6 * rng.float()

  var child = copy population[index].sketches
  for i, edit tier in child {
    if not rng.chance(crossover_chance) { continue }
    threshold = leader[i].threshold - tier.threshold + first[i].threshold - second[i].threshold
    rate = leader[i].rate - tier.rate + first[i].rate - second[i].rate
    tier.threshold = moved(tier.threshold, weight * threshold, F64.infinity())
    tier.rate = moved(tier.rate, weight * rate, F64(objective.scenario.rules.max_rate))
  }

  child
}

// A move that would pass 0 or the limit goes halfway there, so that members don't pile up on it.
fn moved(value: F64, change: F64, limit: F64) -> F64 {
  if value + change < 0.0 { return value / 2.0 }
  if value + change > limit { return (value + limit) / 2.0 }
  value + change
}
