import json

fn three_tiers() -> Plan {
  Plan {
    base_pay: 1000,
    tiers: [
      Tier { threshold: 100, rate: 5 },
      Tier { threshold: 200, rate: 12.25 },
      Tier { threshold: 300, rate: 0 },
    ],
  }
}

test "each rate applies only to the sales inside its tier" {
  plan = three_tiers()
  expect plan.pay(0) == 1000
  expect plan.pay(100) == 1000
  expect plan.pay(101) == 1000.05
  expect plan.pay(200) == 1005
  expect plan.pay(201) == 1005.1225
  expect plan.pay(300) == 1017.25
  expect plan.pay(9000) == 1017.25
}

test "a plan with no tiers pays its base" { expect Plan { base_pay: 7 }.pay(500) == 7 }

test "the largest pay is exact" {
  plan = Plan { base_pay: max_amount, tiers: [Tier { threshold: 1, rate: 100 }] }
  expect plan.pay(max_sold) == Pay(max_amount + max_sold - 1)
}

test "a plan is refused unless its thresholds are whole and rising, and its rates are 0 to 100" {
  first = `{"threshold": 10, "rate_percent": 5}`
  expect json.try_decode<Plan>(`{"base_pay": 0, "tiers": [` + first + "]}") is not none

  second = each(
    `{"threshold": 10, "rate_percent": 5}`,
    `{"threshold": 9, "rate_percent": 5}`,
    `{"threshold": 10.5, "rate_percent": 5}`,
    `{"threshold": 11, "rate_percent": -0.01}`,
    `{"threshold": 11, "rate_percent": 100.01}`,
    `{"threshold": 11, "rate_percent": 5.001}`,
  )
  expect json.try_decode<Plan>(`{"base_pay": 0, "tiers": [` + "{first}, {second}]}") is none
}
