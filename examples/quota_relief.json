{
  "margin_percent": 30,
  "rules": {"max_tiers": 3, "max_rate_percent": 40, "threshold_step": 5000, "rate_step_percent": 0.1},
  "plan": {"base_pay": 40000, "tiers": [
    {"threshold": 215000, "rate_percent": 16.7},
    {"threshold": 300000, "rate_percent": 5},
    {"threshold": 595000, "rate_percent": 13.8}
  ]},
  "types": [
    {
      "name": "Rookie", "headcount": 8,
      "sales_at_no_effort": 100000, "sales_at_full_effort": 550000, "uncertainty_percent": 30,
      "full_effort_cost": 25000, "risk_tolerance": 15000, "outside_offer": 44000
    },
    {
      "name": "Steady", "headcount": 12,
      "sales_at_no_effort": 200000, "sales_at_full_effort": 800000, "uncertainty_percent": 15,
      "full_effort_cost": 35000, "risk_tolerance": 40000, "outside_offer": 52000
    },
    {
      "name": "Veteran", "headcount": 4,
      "sales_at_no_effort": 450000, "sales_at_full_effort": 800000, "uncertainty_percent": 10,
      "full_effort_cost": 60000, "risk_tolerance": 30000, "outside_offer": 58000
    },
    {
      "name": "Star", "headcount": 3,
      "sales_at_no_effort": 300000, "sales_at_full_effort": 1500000, "uncertainty_percent": 25,
      "full_effort_cost": 50000, "cost_steepness": 3, "outside_offer": 110000
    }
  ],
  "what_ifs": [
    {"name": "No relief", "chance_percent": 5, "change_percent": {"sales": -10}},
    {"name": "Bad year", "chance_percent": 20, "change_percent": {"sales": -10}, "quota_relief_percent": 15}
  ]
}
