// Everything that an analyst describes, and reading it from JSON.
import json { Json }
import ./plan { Percent, Plan }
import ./rules { Rules }
import ./seller { Seller }

pub type Sellers = List<Seller> where not it.is_empty(), "needs at least one type"

pub data Scenario {
  margin: Percent,  // The share of sales that the company keeps, before it pays the salespeople.
  coasting_below: Percent = 25,
  rules: Rules,
  plan: Plan,
  sellers: Sellers,
}

Scenario is Json {
  margin as "margin_percent"
  coasting_below as "coasting_below_percent"
  sellers as "types"
}

pub data Invalid { reason: Text }

pub fn parse(source: [u8]) -> Scenario {
  claim if succeeds { result.rules.allows(result.plan) }

  scenario = json.decode_strict<Scenario>(source) catch e { fail Invalid { reason: "{e}" } }
  if scenario.rules.breach(scenario.plan) is some(breach) {
    fail Invalid { reason: "the plan {breach.message}" }
  }

  var names = Set<Text>()
  for seller in scenario.sellers {
    if names.has(seller.name) {
      fail Invalid { reason: "two types are named \"{seller.name}\"" }
    }

    names.add(seller.name)
  }

  scenario
}
