// Everything that an analyst describes, and reading it from JSON.
import json { Json }
import ./plan { Hundredths, Percent, Plan }
import ./rules { Rules }
import ./seller { Seller }
import ./what_if { WhatIf, as_described }

pub type Sellers = List<Seller> where not it.is_empty(), "needs at least one type"

// One way that the team may turn out, and the quota relief that it would then get.
pub data Case { name: Text, chance: Percent, sellers: Sellers, relief: Percent = 0 }

pub type WhatIfCases = List<Case> where total_chance(it) <= 100

pub data Scenario {
  margin: Percent,  // The share of sales that the company keeps, before it pays the salespeople.
  coasting_below: Percent = default_coasting_below,
  rules: Rules,
  plan: Plan,
  sellers: Sellers,
  what_ifs: WhatIfCases = [],
}

const default_coasting_below: Percent = 25

fn total_chance(cases: [Case]) -> Hundredths {
  claim if cases.is_empty() { result == 0 }

  cases.sum(case => case.chance)
}

fn Scenario.described_chance(self) -> Percent { 100 - total_chance(@what_ifs) }

// The team as described, with the chance that's left over, and then each what-if.
pub fn Scenario.cases(self) -> List<Case> {
  claim result.size == 1 + @what_ifs.size
  claim identical(result[0].sellers, @sellers) and result[0].relief == 0
  claim every i, case in @what_ifs { identical(result[i + 1], case) }

  var cases: List<Case> = [
    Case { name: as_described, chance: @described_chance(), sellers: @sellers },
  ]
  cases.extend(@what_ifs)
  cases
}

// The scenario with these types written in, and no what-ifs.
pub fn Scenario.with_team(self, take sellers: Sellers) -> Scenario {
  claim identical(result, Scenario { ..self, sellers: old sellers, what_ifs: [] })

  Scenario { margin: @margin, coasting_below: @coasting_below, rules: @rules, plan: @plan, sellers }
}

// A scenario as it's written, where a what-if lists its changes and not the team that they lead to.
data Written {
  margin: Percent,
  coasting_below: Percent = default_coasting_below,
  rules: Rules,
  plan: Plan,
  sellers: Sellers,
  what_ifs: List<WhatIf> = [],
}

Written is Json {
  margin as "margin_percent"
  coasting_below as "coasting_below_percent"
  sellers as "types"
}

pub data Invalid { reason: Text }

pub fn parse(source: [u8]) -> Scenario {
  claim if succeeds { result.rules.allows(result.plan) }

  written = json.decode_strict<Written>(source) catch e { fail Invalid { reason: "{e}" } }
  Written { margin, coasting_below, rules, plan, sellers, what_ifs } = take written
  if rules.breach(plan) is some(breach) { fail Invalid { reason: "the plan {breach.message}" } }

  refuse_repeats("types", sellers.map(seller => seller.name))
  refuse_repeats("what-ifs", what_ifs.map(what_if => what_if.name))
  cases = WhatIfCases.of(what_ifs.map(what_if => case_of(what_if, sellers)))
    else fail Invalid { reason: "the what-ifs' chances total more than 100" }

  Scenario { margin, coasting_below, rules, plan, sellers, what_ifs: cases }
}

fn refuse_repeats(kind: Str, names: [Text]) {
  var seen = Set<Text>()
  for name in names {
    if seen.has(name) { fail Invalid { reason: "two {kind} are named \"{name}\"" } }
    seen.add(name)
  }
}

fn case_of(what_if: WhatIf, described: Sellers) -> Case {
  claim if succeeds {
    (result.name, result.chance, result.relief) == (what_if.name, what_if.chance, what_if.relief)
      and result.sellers.size == described.size
      and every i, seller in result.sellers { what_if.turns(described[i], seller) }
  }

  subject = "the what-if \"{what_if.name}\""
  known = Set<Text>.of(described.map(seller => seller.name))
  named = if what_if.types is some(names) { Set.of(names) } else { Set<Text>() }
  for name in named {
    if not known.has(name) {
      fail Invalid { reason: "{subject} names an unknown type, \"{name}\"" }
    }
  }

  var sellers = described
  for edit seller in sellers {
    if what_if.types is not none and not named.has(seller.name) { continue }
    seller = what_if.changes.apply(seller) catch e {
      fail Invalid { reason: "{subject} gives the type \"{seller.name}\" {e.message}" }
    }
  }

  Case { name: what_if.name, chance: what_if.chance, sellers, relief: what_if.relief }
}
