import ./rules { Rules }
import ./samples { flat_rate, scenario_with, textbook_seller }
import ./scenario { Scenario }

test "tiers that earn nothing are dropped, and one that does is kept" {
  objective = Objective(scenario_with([textbook_seller()]), :profit)
  sketches = [
    Sketch { threshold: 0.0, rate: 10.0 },
    Sketch { threshold: 2e6, rate: 70.0 },
    Sketch { threshold: 3e6, rate: 1.0 },
  ]
  expect simplify(objective, assess(objective, sketches)).plan == flat_rate(10)
}

test "a plan with no more tiers needn't gain 0.01% on the one that the tries start from" {
  scenario = Scenario { ..scenario_with([textbook_seller()]), rules: Rules { max_tiers: 1 } }
  objective = Objective(scenario, :profit)
  start = assess(objective, [Sketch { threshold: 599_850.0, rate: 10.0 }])
  expect start.outlook.expected.is_near(179_985.0, 0.01)

  // No plan earns more than 180,000.
  var search = Search(tries: 2, seed: 1, start)
  expect search.redo_tiers(objective, start).outlook.expected > 179_990.0
}
