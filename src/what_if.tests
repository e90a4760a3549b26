import ./plan { max_amount }
import ./samples { SellerSample, seller_from, textbook_seller }

test changed {
  50_003, 50       => 75_005
  5, -50           => 3
  1, -50.01        => 0
  5000, 0.01       => 5001
  4999, 0.01       => 4999
  max_amount, -100 => 0
  max_amount, 1000 => 11_000_000_000_000
}

test "each change is relative, and reaches just its own numbers" {
  seller = Seller {
    ..textbook_seller(),
    uncertainty: 10.01,
    risk_tolerance: 900,
    outside_offer: 70,
  }

  changes = Changes { sales: -5, uncertainty: 50, cost: 10, risk_tolerance: -40, offer: 1000 }
  expect changes.apply(seller) == Seller {
    name: "Textbook",
    sales_at_no_effort: 190_000,
    sales_at_full_effort: 950_000,
    uncertainty: 15.02,
    full_effort_cost: 44_000,
    risk_tolerance: 540,
    outside_offer: 770,
  }
}

test "no changes leave a type as it was" (sample: SellerSample) {
  expect Changes {}.apply(seller_from(sample)) == seller_from(sample)
}

test "a type that doesn't mind risk still doesn't" {
  expect Changes { risk_tolerance: each(-100, 1000) }.apply(textbook_seller()) == textbook_seller()
}

test "a number may reach the end of its range, but not pass it" {
  half = max_amount / 2
  seller = Seller {
    ..textbook_seller(),
    sales_at_full_effort: half,
    uncertainty: 50,
    full_effort_cost: half,
    risk_tolerance: half,
    outside_offer: half,
  }

  doubled = Changes { sales: 100, uncertainty: 100, cost: 100, risk_tolerance: 100, offer: 100 }
  expect doubled.apply(seller).outside_offer == max_amount
  expect Changes { sales: 100.01 }.apply(seller) fails :sales
  expect Changes { uncertainty: 100.01 }.apply(seller) fails :uncertainty
  expect Changes { cost: 100.01 }.apply(seller) fails :cost
  expect Changes { risk_tolerance: each(100.01, -100) }.apply(seller) fails :risk_tolerance
  expect Changes { offer: 100.01 }.apply(seller) fails :offer
}
