import ./forecast { forecast }
import ./samples {
  PlanSample, SellerSample, flat_rate, plan_from, scenario_with, seller_from, textbook_seller,
}
import ./scenario { Case }

// For the whole margin of 25%, the textbook type would give full effort, which creates 210,000.
fn goals_at(plan: Plan, take sellers: List<Seller>) -> List<Int> {
  aims(Objective(scenario_with(sellers), :profit), plan, 4)
    .flat_map(aim => aim.goals.map(goal => goal.seller_index))
}

test "a goal is missed by leaving, or by giving under half the effort that the margin buys" {
  expect goals_at(flat_rate(5.1), [textbook_seller()]) == []
  expect goals_at(flat_rate(4.9), [textbook_seller()]) == [0]
  expect goals_at(flat_rate(5.1), [Seller { ..textbook_seller(), outside_offer: 209_999 }]) == [0]
}

test "the type that could add most comes first, and one that no plan profits from is left out" {
  team: List<Seller> = [
    Seller { ..textbook_seller(), outside_offer: 200_000 },
    Seller { ..textbook_seller(), outside_offer: 210_001 },
    Seller { ..textbook_seller(), outside_offer: 209_000, headcount: 11 },
  ]
  expect goals_at(flat_rate(5), team) == [2, 0]
}

test "no plan earns more than the ceiling from someone who stays" (
  plan: PlanSample,
  sample: SellerSample,
) {
  seller = Seller { ..seller_from(sample), headcount: 1 }
  scenario = scenario_with([seller])
  team = forecast(scenario, plan_from(plan))
  if team.responses[0].verdict is not :leaves {
    expect team.profit <= profit_ceiling(scenario, seller) + 0.01
  }
}

test "a type that a what-if loses is aimed at there, then in every case that it could pay in" {
  offered: List<List<Seller>> = [209_000, 211_000].map(outside_offer => {
    List.filled(1, textbook_seller()) + [Seller { ..textbook_seller(), outside_offer }]
  })

  scenario = Scenario {
    ..scenario_with([textbook_seller(), textbook_seller()]),
    what_ifs: offered.map(sellers => Case { name: "Poaching", chance: 10, sellers }),
  }

  expect aims(Objective(scenario, :expected_profit), flat_rate(10), 4).map(aim_text)
    == ["1 of 1:1", "2 of 0:1 1:1", "5 of 0:0 0:1 1:0 1:1 2:0"]
}

fn aim_text(aim: Aim) -> Text {
  goals = aim.goals.map(goal => "{goal.case_index}:{goal.seller_index}").join(" ")
  "{aim.needed} of {goals}"
}

test "a type's missed goals share its aims, and don't crowd out another type's" {
  dear = Seller { ..textbook_seller(), outside_offer: 200_000 }
  var scenario = scenario_with([dear, textbook_seller()])
  for outside_offer in [0, 0, 0, 209_000] {
    sellers: List<Seller> = [dear, Seller { ..textbook_seller(), outside_offer }]
    scenario.what_ifs.push(Case { name: "What if", chance: 1, sellers })
  }

  expect aims(Objective(scenario, :expected_profit), flat_rate(10), 4).map(aim_text).first_items(3)
    == ["1 of 0:0 1:0", "1 of 2:0 3:0 4:0", "1 of 4:1"]
}
