import random { Rng }
import ./forecast { forecast }
import ./plan { Hundredths, Percent, Tier }
import ./rules { Rules }
import ./samples { SellerSample, flat_rate, scenario_with, seller_from, textbook_seller }
import ./scenario { Case }
import ./seller { Seller }
import ./what_if { Changes }

const quick = Tuning { tries: 2 }

// A plan, and its profit as described.
data Found { plan: Plan, profit: F64 }

fn search(scenario: Scenario, tuning: Tuning = quick) -> Found {
  if scenario.rules.breach(scenario.plan) is some(breach) { panic("the plan {breach.message}") }
  plan = best_plan(scenario, tuning)
  Found { plan, profit: forecast(scenario, plan).profit }
}

fn with_rules(take scenario: Scenario, rules: Rules) -> Scenario { Scenario { ..scenario, rules } }

// No plan can beat this: full effort, paid just its cost and the outside offer.
test "someone who doesn't mind risk is held to their offer at full effort" {
  seller = Seller { ..textbook_seller(), uncertainty: 10, outside_offer: 50_000 }
  best = search(with_rules(scenario_with([seller]), Rules { max_tiers: 1 }))
  expect 159_990.0 <= best.profit <= 160_000.01
}

test "a type that costs more than it brings in is let go" {
  costly = Seller { ..textbook_seller(), outside_offer: 400_000 }
  scenario = Scenario { ..scenario_with([costly]), plan: flat_rate(50) }
  expect forecast(scenario, scenario.plan).profit == -280_000.0
  expect search(scenario) == Found { plan: Plan { base_pay: 30_000 }, profit: 0.0 }
}

test "a plan that can't be beaten is kept as it was written" {
  tiers: List<Tier> = [Tier { threshold: 0, rate: 0 }, Tier { threshold: 5, rate: 0 }]
  fixed = Seller { ..textbook_seller(), sales_at_full_effort: 200_000 }
  scenario = Scenario { ..scenario_with([fixed]), plan: Plan { base_pay: 30_000, tiers } }
  expect search(scenario).plan == scenario.plan
}

test "the search ends when more tiers stop helping, however many are allowed" {
  scenario = with_rules(scenario_with([textbook_seller()]), Rules { max_tiers: Int.max_value() })
  expect search(scenario).profit > 179_900.0
}

test "a seed always finds the same plan" {
  var rng = random.new(5)
  team = scenario_with([random_seller(edit rng), random_seller(edit rng)])
  scenario = with_rules(team, Rules { max_tiers: 2 })
  expect search(scenario) == search(scenario)
}

const coarse = Rules { max_tiers: 2, max_rate: 20, threshold_step: 200_000, rate_step: 4 }

// Every plan that `coarse` allows, up to thresholds that these types can't reach.
fn every_plan() -> List<Plan> {
  var plans = List<Plan>()
  for high in 1..=12 {
    for low in 0..high {
      for rates in 0..36 {
        tiers: List<Tier> = [
          Tier { threshold: low * 200_000, rate: Hundredths(rates / 6 * 4) },
          Tier { threshold: high * 200_000, rate: Hundredths(rates % 6 * 4) },
        ]
        plans.push(Plan { base_pay: 30_000, tiers })
      }
    }
  }

  plans
}

fn highest_of_all(figure: fn(Plan) -> F64) -> F64 {
  every_plan().map(figure).max() else panic("there are plans")
}

fn random_seller(edit rng: Rng) -> Seller {
  seller_from(SellerSample {
    headcount: rng.below(10),
    idle_sales: rng.below(100),
    added_sales: rng.between(30, 80),
    uncertainty: rng.below(30),
    cost: rng.between(20, 80),
    steepness: rng.between(10, 30),
    tolerance: rng.between(5, 60),
    offer: rng.between(25, 60),
  })
}

test "on a grid that's small enough to list, the search finds the best plan of all" {
  set_time_limit(120s)
  var rng = random.new(each(0..12))
  team = scenario_with([random_seller(edit rng), random_seller(edit rng), random_seller(edit rng)])
  scenario = with_rules(team, coarse)
  best = highest_of_all(plan => forecast(scenario, plan).profit)
  expect search(scenario, Tuning {}).profit.is_near(best, 1e-4 * best.abs())
}

// Checks that the default search earns nearly as much as a plan that's known to earn `profit`.
fn expect_to_match(scenario: Scenario, tier: Tier, profit: F64) {
  known = Plan { ..scenario.plan, tiers: [tier] }
  expect scenario.rules.breach(known) is none
  expect forecast(scenario, known).profit.is_near(profit, 0.01)
  expect search(scenario, Tuning {}).profit >= 0.99 * profit
}

test "a type that's only just worth its offer is kept" {
  seller = Seller { ..textbook_seller(), headcount: 100, outside_offer: 209_000 }
  expect_to_match(scenario_with([seller]), Tier { threshold: 124_000, rate: 25 }, 100_000.0)
}

test "effort that's only just worth its cost is bought" {
  seller = Seller {
    ..textbook_seller(),
    headcount: 100,
    sales_at_no_effort: 900_000,
    full_effort_cost: 24_500,
    cost_steepness: 1.0,
  }

  scenario = Scenario { ..scenario_with([seller]), plan: Plan { base_pay: 225_000 } }
  expect_to_match(scenario, Tier { threshold: 901_999, rate: 25 }, 49_975.0)
}

test "commission is offered even if the lowest rate that's allowed is far above the margin" {
  seller = Seller { ..textbook_seller(), full_effort_cost: 4000 }
  scenario = Scenario {
    ..scenario_with([seller]),
    margin: 2,
    rules: Rules { max_tiers: 2, rate_step: 10 },
    plan: Plan { base_pay: 0 },
  }

  expect_to_match(scenario, Tier { threshold: 959_999, rate: 10 }, 15_999.9)
}

test "a little effort is bought from someone who dislikes risk too much to give more" {
  seller = Seller {
    ..textbook_seller(),
    sales_at_no_effort: 0,
    sales_at_full_effort: 1_500_000,
    uncertainty: 20,
    full_effort_cost: 873_000,
    cost_steepness: 1.0,
    risk_tolerance: 225_000,
  }

  rules = Rules { max_tiers: 1 }
  scenario = Scenario { margin: 60, rules, plan: Plan { base_pay: 0 }, sellers: [seller] }

  // At a flat rate of r, the best median is 225,000 * (r - 0.582) / (0.2 r)², and each sale leaves
  // the company 0.6 - r.
  expect_to_match(scenario, Tier { threshold: 0, rate: 59.09 }, 1304.75)
}

// What makes it hard to earn more than by paying no commission.
type Obstacle = high_offer | costly_effort | coarse_rates

// Draws a type with certain sales, and the tier that buys its best effort for just its cost and its
// offer. That tier is the best plan there is, but gains as little as 0.1% of the margin on the
// sales.
fn scenario_and_best_tier(obstacle: Obstacle, edit rng: Rng) -> (Scenario, Tier) {
  margin = rng.between(2, if obstacle is :coarse_rates { 5 } else { 60 })
  rate = if obstacle is :coarse_rates { 25 } else { margin }
  idle = rng.between(0, 15) * 100_000
  added = rng.between(1, 15) * 100_000
  gain = (idle + added) * margin * rng.between(10, 50) / 1_000_000

  // Full effort is best, since its cost never grows faster than the margin on its sales.
  steepness = if obstacle is :high_offer { rng.between(1, 3) } else { 1 }
  cost = match obstacle {
    :costly_effort => added * margin / 100 - gain
    :high_offer | :coarse_rates => added * margin * rng.between(20, 60) / 10_000 / steepness
  }

  (offer, base_pay) = match obstacle {
    :high_offer => {
      high = (idle + added) * margin / 100 - cost - gain
      (high, rng.between(0, high))
    }
    :costly_effort | :coarse_rates => (0, idle * margin / 100)
  }

  seller = Seller {
    ..textbook_seller(),
    sales_at_no_effort: idle,
    sales_at_full_effort: idle + added,
    full_effort_cost: cost,
    cost_steepness: F64(steepness),
    outside_offer: offer,
  }

  rules = Rules {
    max_tiers: rng.between(1, 3),
    rate_step: if obstacle is :coarse_rates { 25 } else { 0.01 },
  }

  commission = cost + max(offer - base_pay, 0) + 1
  (
    Scenario { margin: Hundredths(margin), rules, plan: Plan { base_pay }, sellers: [seller] },
    Tier { threshold: idle + added - (commission * 100).ceil_div(rate), rate: Hundredths(rate) },
  )
}

test "however few plans beat paying no commission, the search finds nearly all of the gain" {
  set_time_limit(120s)
  obstacle = each(Obstacle.all)
  var rng = random.new(each(0..25))
  (scenario, tier) = scenario_and_best_tier(obstacle, edit rng)

  without = forecast(scenario, scenario.plan).profit
  gain = forecast(scenario, Plan { ..scenario.plan, tiers: [tier] }).profit - without
  expect gain > 0.0
  expect search(scenario, Tuning {}).profit - without >= 0.95 * gain
}

// Each what-if has a chance and its changes, and they all get the same relief.
fn with_what_ifs(
  take scenario: Scenario,
  what_ifs: [(Percent, Changes)],
  relief: Percent = 0,
) -> Scenario {
  for (chance, changes) in what_ifs {
    sellers = scenario.sellers.map(seller => changes.apply(seller))
    scenario.what_ifs.push(Case { name: "What if", chance, sellers, relief })
  }

  scenario
}

// The worst or the expected profit, as it's reported.
fn measured(scenario: Scenario, plan: Plan, worst_case: Bool) -> F64 {
  if scenario.rules.breach(plan) is some(breach) { panic("the plan {breach.message}") }
  outlook = summarize(scenario, plan).outlook
  if worst_case { outlook.worst } else { outlook.expected }
}

test "what-ifs that have no chance don't change the plan that's found" {
  var rng = random.new(each(0..3))
  team = scenario_with([random_seller(edit rng), random_seller(edit rng)])
  scenario = with_rules(team, Rules { max_tiers: 2 })
  unlikely = with_what_ifs(scenario, [(0, Changes { sales: 300 }), (0, Changes { offer: 40 })])
  expect search(unlikely) == search(scenario)
}

test "a tier that only a what-if reaches is found, and judged by the expected profit" {
  team = with_rules(scenario_with([textbook_seller()]), Rules { max_tiers: 1 })
  scenario = with_what_ifs(team, [(100, Changes { sales: 1000 })])

  // The margin on 11,000,000, less the base pay and the cost of full effort.
  expect 2_679_000.0 <= measured(scenario, search(scenario).plan, false) <= 2_680_000.0
}

test "on a small grid, the search finds the best plan of all by either measure" {
  set_time_limit(120s)
  worst_case = each(false, true)
  var rng = random.new(each(0..4))
  team = with_rules(scenario_with([random_seller(edit rng), random_seller(edit rng)]), coarse)
  scenario = with_what_ifs(team, [(40, Changes { sales: -15 }), (0, Changes { cost: 40 })])
  best = highest_of_all(plan => measured(scenario, plan, worst_case))
  found = search(scenario, Tuning { worst_case }).plan
  expect measured(scenario, found, worst_case).is_near(best, 1e-4 * best.abs())
}

data Measured { plan: Plan, profit: F64, worst: F64 }

fn in_worst_case(scenario: Scenario, plan: Plan) -> Measured {
  Measured { plan, profit: measured(scenario, plan, false), worst: measured(scenario, plan, true) }
}

test "on a small grid, --worst-case expects the most of any plan that ties for the highest worst" {
  set_time_limit(120s)
  var rng = random.new(each(0..12))
  seller = Seller { ..random_seller(edit rng), outside_offer: 0 }
  slump = Changes { sales: Hundredths(rng.between(-60, -30)) }
  scenario = with_what_ifs(with_rules(scenario_with([seller]), coarse), [(10, slump)])

  plans = every_plan().map(plan => in_worst_case(scenario, plan))
  safest = plans.max_by(plan => plan.worst) else panic("there are plans")
  tied = plans.filter(plan => safest.worst - plan.worst <= 1e-4 * safest.worst.abs())
  richest = tied.max_by(plan => plan.profit) else panic("the safest is tied")

  for own in [in_worst_case(scenario, flat_rate(20)), safest, richest] {
    plan = search(Scenario { ..scenario, plan: own.plan }, Tuning { worst_case: true }).plan
    found = in_worst_case(scenario, plan)
    expect found.worst >= own.worst and tied.any(other => other.worst <= found.worst)
    for other in tied.filter(other => other.worst >= own.worst) {
      expect found.profit >= other.profit - 1e-4 * other.profit.abs()
    }

    if own == richest { expect found.profit == own.profit }
  }
}

test "a type that's only just worth its offer in a what-if is kept there" {
  worst_case = each(false, true)

  // As described it's either well worth keeping or not worth it at all. Both change to 209,000.
  (outside_offer, offer) = each((190_000, 10), (220_000, -5))
  team = scenario_with([Seller { ..textbook_seller(), headcount: 100, outside_offer }])
  scenario = with_what_ifs(team, [(99, Changes { offer: Hundredths(offer) })])
  found = search(scenario, Tuning { ..quick, worst_case }).plan
  expect forecast(scenario.with_team(scenario.what_ifs[0].sellers), found).profit >= 99_000.0
}

test "a type that every case loses doesn't crowd out one that's worth keeping in just one" {
  worst_case = each(false, true)
  dear = Seller { ..textbook_seller(), headcount: 100, outside_offer: 220_000 }

  // The second type would make a profit, but any plan that keeps it overpays the third.
  fixed = Seller { ..textbook_seller(), sales_at_no_effort: 50_000, sales_at_full_effort: 50_000 }
  others: List<Seller> = [
    Seller { ..fixed, headcount: 50, outside_offer: 6000 },
    Seller { ..fixed, headcount: 100 },
  ]
  var scenario = Scenario {
    ..scenario_with(others + [dear]),
    rules: Rules { max_tiers: 1 },
    plan: Plan { base_pay: 0 },
  }

  scenario = with_what_ifs(scenario, List.filled(3, (20, Changes {})))
  sellers = others + [Seller { ..dear, outside_offer: 209_000 }]
  scenario.what_ifs.push(Case { name: "Cheaper", chance: 10, sellers })

  found = search(scenario, Tuning { worst_case }).plan
  expect measured(scenario, found, false) >= 1_250_000.0 + 9900.0
}

test "a type that's worth keeping in just one of many what-ifs is kept there" {
  worst_case = each(false, true)
  team = scenario_with([Seller { ..textbook_seller(), headcount: 100, outside_offer: 220_000 }])
  var what_ifs: List<(Percent, Changes)> = List.filled(12, (5, Changes { offer: -1 }))
  what_ifs[each(0, 7)] = (5, Changes { offer: -5 })
  scenario = with_what_ifs(with_rules(team, Rules { max_tiers: 1 }), what_ifs)

  // At an offer of 209,000, each person can earn the company 1,000.
  found = search(scenario, Tuning { ..quick, worst_case }).plan
  expect measured(scenario, found, false) >= 0.99 * 5000.0
}

test "a type that's only just profitable in several what-ifs is kept in all of them at once" {
  seller = Seller {
    ..textbook_seller(),
    headcount: 100,
    sales_at_full_effort: 800_000,
    full_effort_cost: 20_144,
    cost_steepness: 1.0,
    outside_offer: 63_955,
  }

  rules = Rules { max_tiers: 1 }
  team = Scenario { margin: 14, rules, plan: Plan { base_pay: 30_349 }, sellers: [seller] }
  scenario = with_what_ifs(team, [
    (20, Changes { cost: 136.01 }),
    (20, Changes { sales: -24.6 }),
    (20, Changes { cost: 137.38 }),
    (20, Changes { cost: 136.62 }),
    (20, Changes { offer: 42.86 }),
  ])

  // At the highest cost, no plan earns more than 112,000 - 47,818 - 63,955 from each person.
  found = search(scenario, Tuning { worst_case: true }).plan
  expect measured(scenario, found, true) >= 0.99 * 22_700.0
}

test "a cap that leaves the worst profit alone is kept if it adds enough to the expected one" {
  rules = Rules { max_tiers: 3, max_rate: 10, threshold_step: 1_000_000, rate_step: 1 }
  (chance, tier_count) = each((50, 2), (1, 1), (0, 1))

  // In the boom a cap saves 100,000 of pay for each 1,000,000 of sales, which come at no effort.
  lucky = Seller { ..textbook_seller(), sales_at_no_effort: 1_000_000, outside_offer: 130_000 }
  team = with_rules(scenario_with([lucky]), rules)
  scenario = with_what_ifs(team, [(Hundredths.units(chance), Changes { sales: 100 })])
  found = search(scenario, Tuning { ..quick, worst_case: true }).plan
  expect measured(scenario, found, true) == 120_000.0 and found.tiers.size == tier_count
}

test "a plan that's only matched is kept as it was written, by either measure" {
  tiers: List<Tier> = [Tier { threshold: 0, rate: 10 }, Tier { threshold: 10_000_000, rate: 3 }]
  team = Scenario {
    ..scenario_with([textbook_seller()]),
    rules: Rules { max_tiers: 2, threshold_step: 10_000_000 },
    plan: Plan { base_pay: 30_000, tiers },
  }

  scenario = with_what_ifs(team, [(33.33, Changes {})])
  expect search(scenario, Tuning { ..quick, worst_case: each(false, true) }).plan == team.plan
}

test "a plan is replaced for a gain of 1.00, and not for 0.99, by every measure" {
  (what_ifs, worst_case) = each((0, false), (1, false), (1, true))
  var rng = random.new(each(0..20))

  // Sales of 100 come at no effort, so dropping a flat rate of r% gains just r.
  rate: Percent = each(0.01, 0.99, 1)
  fixed = Seller { ..textbook_seller(), sales_at_no_effort: 100, sales_at_full_effort: 100 }
  team = Scenario {
    margin: Hundredths.units(rng.below(10_000)),
    rules: Rules { max_tiers: 1, threshold_step: 1000 },
    plan: Plan { ..flat_rate(rate), base_pay: rng.below(10.pow(rng.below(12))) },
    sellers: [fixed],
  }

  scenario = with_what_ifs(team, List.filled(what_ifs, (50, Changes {})))
  found = search(scenario, Tuning { ..quick, worst_case }).plan
  expect (found == scenario.plan) == (rate < 1)
}

test "relief in a what-if that has no chance doesn't change the plan that's found" {
  var rng = random.new(each(0..3))
  team = scenario_with([random_seller(edit rng), random_seller(edit rng)])
  scenario = with_rules(team, Rules { max_tiers: 2 })
  expect search(with_what_ifs(scenario, [(0, Changes {})], relief: 60)) == search(scenario)
}

test "on a small grid with relief, the search finds the best plan of all by either measure" {
  set_time_limit(120s)
  worst_case = each(false, true)
  (seed, relief): (Int, Percent) = each((0, 15), (1, 30), (2, 50), (3, 100))
  var rng = random.new(seed)
  team = with_rules(scenario_with([random_seller(edit rng), random_seller(edit rng)]), coarse)
  scenario = with_what_ifs(team, [(40, Changes { sales: -30 })], relief)
  best = highest_of_all(plan => measured(scenario, plan, worst_case))
  found = search(scenario, Tuning { worst_case }).plan
  expect measured(scenario, found, worst_case).is_near(best, 1e-4 * best.abs())
}

test "a threshold far above anyone's sales is found, if relief brings it within reach" {
  team = with_rules(scenario_with([textbook_seller()]), Rules { max_tiers: 1, rate_step: 10 })
  scenario = with_what_ifs(team, [(100, Changes {})], relief: each(50, 90, 99.9, 99.99))

  // The margin on 1,000,000, less the base pay and the cost of full effort.
  expect 179_900.0 <= measured(scenario, search(scenario).plan, false) <= 180_000.0
}

test "a tier that only relief reaches is added above those for the team as described" {
  team = with_rules(scenario_with([textbook_seller()]), Rules { max_tiers: 3 })
  scenario = with_what_ifs(team, [(50, Changes { cost: -50 })], relief: 90)

  // 10% from 600,000 to 1,000,000 earns 180,000 as described. With 5% above 6,000,000 too, the
  // what-if pays 4,000 for the first tier and 20,000 for full effort, and earns 196,000.
  expect measured(scenario, search(scenario).plan, false) >= 187_900.0
}

test "with 100% relief, a top tier that nobody else reaches sets that case's flat rate" {
  team = with_rules(scenario_with([textbook_seller()]), Rules { max_tiers: 2 })
  scenario = with_what_ifs(team, [(50, Changes { cost: -50 })], relief: 100)

  // As described the most is 180,000. At half the cost a flat 5% is best, and earns 170,000.
  expect 174_900.0 <= measured(scenario, search(scenario).plan, false) <= 175_000.01
}
