// Looks widely for a plan with a given number of tiers, by differential evolution.
//
// Profit has cliffs where a type quits or gives up on an accelerator, and the best plans usually
// run along one. Moving a single threshold or rate falls off it, but the differences between good
// plans point along it.
import random { Rng }
import ./goal { Aim, are_in }
import ./objective { Candidate, Objective }
import ./outlook { Outlook }
import ./plan { Plan }
import ./ranking { Ranking }
import ./rules { Sketch }

// How a plan does in one try, from the lowest kind of rating to the highest.
type Rating =
  | ruled_out               // One case showed that it couldn't replace its parent.
  | misses_aim(goals: Int)  // It meets this many goals too few.
  | meets_aim(Outlook)

fn Rating.beats(self, other: Rating, ranking: Ranking) -> Bool {
  match (self, other) {
    (:meets_aim(one), :meets_aim(rival)) => ranking.rank(one) > ranking.rank(rival)
    (:misses_aim(goals), :misses_aim(rival_goals)) => goals < rival_goals
    (:meets_aim(_), _) | (:misses_aim(_), :ruled_out) => true
    (:misses_aim(_), :meets_aim(_)) | (:ruled_out, _) => false
  }
}

// The worst profit that an offspring needs if it's to replace its parent, and the parent's worst
// case, where it's likeliest to fall short of that.
data Hurdle { worst: F64, case_index: Size }

fn Rating.hurdle(self, ranking: Ranking) -> Hurdle? {
  :meets_aim(outlook) = self else return none
  if ranking is :by_expected { return none }
  Hurdle { worst: ranking.rank(outlook).leading, case_index: outlook.worst_index }
}

data Member { sketches: List<Sketch>, plan: Plan, rating: Rating }

const population_size = 40
const generations_per_tier = 150

// Longer plans mostly build on shorter ones, and gain little from more.
const max_tiers_with_generations = 3
const max_generations = generations_per_tier * max_tiers_with_generations
const crossover_chance = 0.9
const least_patience = 30
const few_cases = 4

// A quarter of the population starts from as many of the `known` tiers as fit. A plan that comes
// closer to the aim is preferred, even at a loss.
pub fn evolve(
  objective: Objective,
  tier_count: Int,
  known: [Sketch],
  aim: Aim,
  edit rng: Rng,
) -> Candidate {
  require tier_count >= 1
  proved require are_in(aim.goals, objective)

  // As the members draw together, many of their offspring round to a plan that's been rated.
  var population = List<Member>(), ratings = Map<Plan, Rating>()
  for i in 0..population_size {
    invariant population.size == i and have_tiers(population, tier_count)

    var sketches = if i % 4 == 0 { copy known.first_items(tier_count) } else { List<Sketch>() }
    while sketches.size < tier_count { sketches.push(random_sketch(objective, aim, edit rng)) }

    population.push(member(objective, sketches, aim, none, edit ratings))
  }

  ranking = objective.ranking
  generations = generations_per_tier * min(tier_count, max_tiers_with_generations)
  var leaders = List<Rating>()  // The best of each generation.
  for generation in 0..generations {
    invariant population.size == population_size and have_tiers(population, tier_count)

    var ranked = population.map(each_member => each_member.rating)
    ranked.sort_with((one, other) => one.beats(other, ranking))
    leaders.push(ranked[0])
    if is_settled(leaders, ranked[population_size / 2], ranking, objective.cases.size) { break }

    for_now = with_slack(ranking, F64(generation) / F64(generations))
    population.sort_with((one, other) => one.rating.beats(other.rating, for_now))
    for i in 0..population_size {
      parent = population[i].rating
      sketches = offspring(objective, population, i, edit rng)
      child = member(objective, sketches, aim, parent.hurdle(for_now), edit ratings)
      if not parent.beats(child.rating, for_now) { population[i] = child }
    }
  }

  objective.judge(best_rated(population, ratings, ranking))
}

// The ranking to go by, at some point from the start of a try (0) to its end (1).
//
// The plans that are tied lie on a ridge that's too thin to travel along. So a try starts with 20%
// of slack, which shrinks by the same share each generation, and is gone two thirds of the way in.
fn with_slack(ranking: Ranking, progress: F64) -> Ranking {
  if ranking is :among_tied(least) and progress < 2.0 / 3.0 {
    return :among_tied(least - 0.2 * least.abs() * 1e-7.pow(progress))
  }

  ranking
}

// The best member's plan, unless slack let it displace a better one.
fn best_rated(population: [Member], ratings: Map<Plan, Rating>, ranking: Ranking) -> Plan {
  require not population.is_empty()

  var best_plan = population[0].plan, best = population[0].rating
  for each_member in population {
    if each_member.rating.beats(best, ranking) {
      (best_plan, best) = (each_member.plan, each_member.rating)
    }
  }

  for plan, rating in ratings {
    if rating.beats(best, ranking) { (best_plan, best) = (plan, rating) }
  }

  best_plan
}

spec fn have_tiers(population: [Member], count: Int) -> Bool {
  every each_member in population { each_member.sketches.size == count }
}

// Sorting the tiers means that the same position plays a similar part in every member.
fn member(
  objective: Objective,
  sketches: [Sketch],
  aim: Aim,
  hurdle: Hurdle?,
  edit ratings: Map<Plan, Rating>,
) -> Member {
  proved require are_in(aim.goals, objective)

  claim result.sketches.size == sketches.size

  plan = objective.fit(sketches)

  // A plan that one parent ruled out stays so, though it might have replaced a weaker one. That may
  // cost a stepping stone, but the plan itself could never be the try's answer: slack only shrinks,
  // so it still ranks below that parent at the end, and `best_rated` looks at every rating.
  rating = ratings.get_or_insert_by(plan, () => rate(objective, plan, aim, hurdle))
  Member { sketches: sketches.sorted_by(sketch => sketch.threshold), plan, rating }
}

fn rate(objective: Objective, plan: Plan, aim: Aim, hurdle: Hurdle?) -> Rating {
  proved require are_in(aim.goals, objective)

  // Most offspring lose to their parent, and by the worst profit, its worst case usually shows it.
  if hurdle is some(Hurdle { worst, case_index })
      and objective.falls_short(plan, case_index, worst) {
    return :ruled_out
  }

  teams = objective.forecasts(plan)
  missed = aim.needed - aim.goals.count(goal => goal.is_met(teams))
  if missed > 0 { :misses_aim(missed) } else { :meets_aim(objective.weigh(teams)) }
}

// Whether the better half of the population, down to `middle`, is within 0.001% of the best.
//
// Each case has cliffs of its own, so many cases make many peaks of nearly the same height, and the
// members may never agree on one. So within 0.3% will do, once the best has stopped rising. The
// more cases there are to judge, the fewer generations it's given to rise again.
fn is_settled(leaders: [Rating], middle: Rating, ranking: Ranking, case_count: Size) -> Bool {
  require not leaders.is_empty()

  best = leaders[leaders.size - 1]
  if best.is_close(middle, ranking, 1e-5) { return true }
  if case_count <= few_cases { return false }

  patience = max(max_generations / case_count, least_patience)
  earlier = leaders.get(leaders.size - 1 - patience) else return false
  best.is_close(earlier, ranking, 1e-5) and best.is_close(middle, ranking, 3e-3)
}

fn Rating.is_close(self, other: Rating, ranking: Ranking, share: F64) -> Bool {
  match (self, other) {
    (:meets_aim(one), :meets_aim(rival)) => {
      (high, low) = (ranking.rank(one), ranking.rank(rival))
      is_within(high.leading, low.leading, share) and is_within(high.expected, low.expected, share)
    }
    (:misses_aim(goals), :misses_aim(rival_goals)) => is_within(F64(goals), F64(rival_goals), share)
    else => false
  }
}

fn is_within(figure: F64, other: F64, share: F64) -> Bool {
  (figure - other).abs() <= share * figure.abs()
}

// Types may sell very different amounts, so a threshold is drawn from the range of one of them.
// Low rates are likelier, since most good ones are below the margin. Offspring can go higher.
// Meeting a goal may take any rate, as when the lowest one that's allowed is far above the margin.
fn random_sketch(objective: Objective, aim: Aim, edit rng: Rng) -> Sketch {
  sales = objective.reaches[rng.below(objective.reaches.size)]
  (max_rate, margin) = (F64(objective.scenario.rules.max_rate), F64(objective.scenario.margin))
  top_rate = if aim.needed == 0 { min(max_rate, 2.0 * margin) } else { max_rate }
  Sketch {
    threshold: rng.float() * (sales.median + 2.0 * sales.deviation),
    rate: rng.float().powi(2) * top_rate,
  }
}

// Moves a member toward one of the best quarter, and by the difference between two others.
fn offspring(
  objective: Objective,
  population: [Member],
  index: Int,
  edit rng: Rng,
) -> List<Sketch> {
  require population.size == population_size, 0 <= index < population_size
  proved require have_tiers(population, population[index].sketches.size)

  claim result.size == population[index].sketches.size

  leader = population[rng.below(population_size / 4)].sketches
  first = population[rng.below(population_size)].sketches
  second = population[rng.below(population_size)].sketches
  weight = 0.4 + 0.6 * rng.float()

  var child = copy population[index].sketches
  for i, edit tier in child {
    if not rng.chance(crossover_chance) { continue }
    threshold = leader[i].threshold - tier.threshold + first[i].threshold - second[i].threshold
    rate = leader[i].rate - tier.rate + first[i].rate - second[i].rate
    tier.threshold = moved(tier.threshold, weight * threshold, F64.infinity())
    tier.rate = moved(tier.rate, weight * rate, F64(objective.scenario.rules.max_rate))
  }

  child
}

// A move that would pass 0 or the limit goes halfway there, so that members don't pile up on it.
fn moved(value: F64, change: F64, limit: F64) -> F64 {
  if value + change < 0.0 { return value / 2.0 }
  if value + change > limit { return (value + limit) / 2.0 }
  value + change
}
