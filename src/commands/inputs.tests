// Scenarios as a user writes them, for the tests that run the real main.
//
// These records are kept apart from the program's own, so that they check its names for the fields
// and can hold values that it refuses. A field that's none is left out, and takes its default.
import json { Json }
import server/scenarios { CommandResult, run_command }
import ../plan { Hundredths }

pub data Input {
  margin_percent: Hundredths,
  coasting_below_percent: Hundredths? = none,
  rules: RulesInput,
  plan: PlanInput,
  types: List<TypeInput>,
  what_ifs: List<WhatIfInput>? = none,
}

pub data RulesInput {
  max_tiers: Int,
  max_rate_percent: Hundredths? = none,
  threshold_step: Int? = none,
  rate_step_percent: Hundredths? = none,
}

pub data PlanInput { base_pay: Int, tiers: List<TierInput>? = none }
pub data TierInput { threshold: Int, rate_percent: Hundredths }

pub data TypeInput {
  name: Text,
  headcount: Int? = none,
  sales_at_no_effort: Int,
  sales_at_full_effort: Int,
  uncertainty_percent: Hundredths,
  full_effort_cost: Int,
  cost_steepness: Int? = none,
  risk_tolerance: Int? = none,
  outside_offer: Int,
}

pub data WhatIfInput {
  name: Text,
  chance_percent: Hundredths? = none,
  types: List<Text>? = none,
  change_percent: ChangeInput? = none,
  quota_relief_percent: Hundredths? = none,
}

pub data ChangeInput {
  sales: Hundredths? = none,
  uncertainty: Hundredths? = none,
  cost: Hundredths? = none,
  risk_tolerance: Hundredths? = none,
  offer: Hundredths? = none,
}

pub Input is Json
pub PlanInput is Json

pub fn what_if(name: Str, chance_percent: Hundredths?, change: ChangeInput) -> WhatIfInput {
  WhatIfInput { name, chance_percent, change_percent: change }
}

pub fn WhatIfInput.with_relief(take self, percent: Hundredths) -> WhatIfInput {
  WhatIfInput { ..self, quota_relief_percent: percent }
}

// Each tier is a threshold and a rate.
pub type TierPairs = List<(Int, Hundredths)>

pub fn paying(base_pay: Int, tiers: TierPairs) -> PlanInput {
  PlanInput {
    base_pay,
    tiers: tiers.map(((threshold, rate_percent)) => TierInput { threshold, rate_percent }),
  }
}

pub fn Input.with_tiers(take self, tiers: TierPairs) -> Input {
  Input { ..self, plan: paying(@plan.base_pay, tiers) }
}

pub fn Input.with_what_ifs(take self, take what_ifs: List<WhatIfInput>) -> Input {
  Input { ..self, what_ifs }
}

// The scenario is given as standard input.
pub fn Input.run(self, arguments: Str) -> CommandResult {
  run_command(arguments, input: json.encode(self))
}

// What `evaluate` prints.
pub fn Input.report(self) -> Text { @run("evaluate -").stdout }

pub const team_json: Str = embed "../../examples/team.json"
pub const team_evaluated: Str = embed "../../examples/team.evaluate.txt"

// The first example, whose types are Rookie, Steady, Veteran and Star.
pub fn team() -> Input { json.decode_strict<Input>(team_json) }

// Has certain sales and a quadratic cost. At a flat rate of r%, its best effort is r / 10.
pub fn textbook_type() -> TypeInput {
  TypeInput {
    name: "Textbook",
    sales_at_no_effort: 200_000,
    sales_at_full_effort: 1_000_000,
    uncertainty_percent: 0,
    full_effort_cost: 40_000,
    outside_offer: 0,
  }
}

pub fn textbook() -> Input {
  Input {
    margin_percent: 25,
    rules: RulesInput { max_tiers: 1 },
    plan: paying(30_000, []),
    types: [textbook_type()],
  }
}

// Has certain sales and a straight cost, so it gives either full effort or none.
pub fn rep() -> TypeInput {
  TypeInput {
    name: "Rep",
    headcount: 10,
    sales_at_no_effort: 100_000,
    sales_at_full_effort: 500_000,
    uncertainty_percent: 0,
    full_effort_cost: 20_000,
    cost_steepness: 1,
    outside_offer: 30_000,
  }
}

// Has uncertain sales and a quadratic cost.
pub fn unsure_rep() -> TypeInput {
  TypeInput {
    ..rep(),
    sales_at_full_effort: 600_000,
    uncertainty_percent: 10,
    full_effort_cost: 30_000,
    cost_steepness: none,
    outside_offer: 45_000,
  }
}

// The plan only just buys full effort.
pub fn reps() -> Input {
  Input {
    margin_percent: 30,
    rules: one_tier(threshold: 200_000, rate: 1, max_rate: 10),
    plan: paying(30_000, [(200_000, 7)]),
    types: [rep()],
  }
}

pub const harder_work = what_if("Harder work", 30, ChangeInput { cost: 30 })

// Under the reps' own plan, the first of these loses their effort, and the second loses them.
pub const setbacks: List<WhatIfInput> = [
  harder_work,
  what_if("Poaching", 2, ChangeInput { offer: 90 }),
]

// Rules that allow one tier, on a grid.
pub fn one_tier(
  threshold: Int,
  rate: Hundredths? = none,
  max_rate: Hundredths? = none,
) -> RulesInput {
  RulesInput {
    max_tiers: 1,
    max_rate_percent: max_rate,
    threshold_step: threshold,
    rate_step_percent: rate,
  }
}
