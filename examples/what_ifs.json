{
  "margin_percent": 30,
  "rules": {"max_tiers": 3, "max_rate_percent": 40, "threshold_step": 5000, "rate_step_percent": 0.1},
  "plan": {"base_pay": 40000, "tiers": [{"threshold": 0, "rate_percent": 5}]},
  "types": [
    {
      "name": "Rookie", "headcount": 8,
      "sales_at_no_effort": 100000, "sales_at_full_effort": 550000, "uncertainty_percent": 30,
      "full_effort_cost": 25000, "risk_tolerance": 15000, "outside_offer": 44000
    },
    {
      "name": "Steady", "headcount": 12,
      "sales_at_no_effort": 200000, "sales_at_full_effort": 800000, "uncertainty_percent": 15,
      "full_effort_cost": 35000, "risk_tolerance": 40000, "outside_offer": 52000
    },
    {
      "name": "Veteran", "headcount": 4,
      "sales_at_no_effort": 450000, "sales_at_full_effort": 800000, "uncertainty_percent": 10,
      "full_effort_cost": 60000, "risk_tolerance": 30000, "outside_offer": 58000
    },
    {
      "name": "Star", "headcount": 3,
      "sales_at_no_effort": 300000, "sales_at_full_effort": 1500000, "uncertainty_percent": 25,
      "full_effort_cost": 50000, "cost_steepness": 3, "outside_offer": 110000
    }
  ],
  "what_ifs": [
    {"name": "Slow year", "chance_percent": 25, "change_percent": {"sales": -5}},
    {"name": "Harder work", "chance_percent": 15, "change_percent": {"cost": 10}},
    {"name": "Poaching", "chance_percent": 10, "types": ["Star"], "change_percent": {"offer": 30}}
  ]
}
