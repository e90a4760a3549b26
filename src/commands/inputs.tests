// Scenarios as a user writes them, for the tests that run the real main.
//
// These records are kept apart from the program's own, so that they check its names for the fields
// and can hold values that it refuses. A field that's none is left out, and takes its default.
import json { Json }
import server/scenarios { CommandResult, run_command }
import ../plan { Hundredths }

pub data Input {
  margin_percent: Hundredths,
  coasting_below_percent: Hundredths? = none,
  rules: RulesInput,
  plan: PlanInput,
  types: List<TypeInput>,
}

pub data RulesInput {
  max_tiers: Int,
  max_rate_percent: Hundredths? = none,
  threshold_step: Int? = none,
  rate_step_percent: Hundredths? = none,
}

pub data PlanInput { base_pay: Int, tiers: List<TierInput>? = none }
pub data TierInput { threshold: Int, rate_percent: Hundredths }

pub data TypeInput {
  name: Text,
  headcount: Int? = none,
  sales_at_no_effort: Int,
  sales_at_full_effort: Int,
  uncertainty_percent: Hundredths,
  full_effort_cost: Int,
  cost_steepness: Int? = none,
  risk_tolerance: Int? = none,
  outside_offer: Int,
}

pub Input is Json

// Each tier is a threshold and a rate.
pub fn paying(base_pay: Int, tiers: [(Int, Hundredths)]) -> PlanInput {
  PlanInput {
    base_pay,
    tiers: tiers.map(((threshold, rate_percent)) => TierInput { threshold, rate_percent }),
  }
}

pub fn Input.with_tiers(take self, tiers: [(Int, Hundredths)]) -> Input {
  Input { ..self, plan: paying(@plan.base_pay, tiers) }
}

// The scenario is given as standard input.
pub fn Input.run(self, arguments: Str) -> CommandResult {
  run_command(arguments, input: json.encode(self))
}

// What `evaluate` prints.
pub fn Input.report(self) -> Text { @run("evaluate -").stdout }

pub const team_json: Str = embed "../../examples/team.json"
pub const team_evaluated: Str = embed "../../examples/team.evaluate.txt"

// The first example, whose types are Rookie, Steady, Veteran and Star.
pub fn team() -> Input { json.decode_strict<Input>(team_json) }

// Has certain sales and a quadratic cost. At a flat rate of r%, its best effort is r / 10.
pub fn textbook_type() -> TypeInput {
  TypeInput {
    name: "Textbook",
    sales_at_no_effort: 200_000,
    sales_at_full_effort: 1_000_000,
    uncertainty_percent: 0,
    full_effort_cost: 40_000,
    outside_offer: 0,
  }
}

pub fn textbook() -> Input {
  Input {
    margin_percent: 25,
    rules: RulesInput { max_tiers: 1 },
    plan: paying(30_000, []),
    types: [textbook_type()],
  }
}
