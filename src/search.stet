// Searches thresholds and rates for the most profitable plan.
import ./climb { assess, climb }
import ./forecast { forecast }
import ./plan { Plan }
import ./rules { Sketch, sketch_of }
import ./scenario { Scenario }

// The promises here don't depend on how the tiers were found.
pub fn best_plan(scenario: Scenario) -> Plan {
  proved require scenario.rules.allows(scenario.plan)

  claim scenario.rules.allows(result) and result.base_pay == scenario.plan.base_pay
  claim result == scenario.plan
    or forecast(scenario, result).profit > forecast(scenario, scenario.plan).profit

  found = scenario.rules.fit(scenario.plan.base_pay, propose(scenario))
  if forecast(scenario, found).profit > forecast(scenario, scenario.plan).profit { return found }

  scenario.plan
}

fn propose(scenario: Scenario) -> List<Sketch> {
  sketch_of(climb(scenario, assess(scenario, sketch_of(scenario.plan))).plan)
}
