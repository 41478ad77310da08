expect amount_owed(40_000, 1.25, 18.5) == 925
expect amount_owed(5, 1, 1) == 0.01 and amount_owed(4, 1, 1) == 0
expect amount_owed(10_000_000_000_000, 10, 10_000) == 1_000_000_000_000_000

test "a statement tells new loads, a new ratio and a voided load apart" {
  // 70 t were paid at 1.2 m³/t and $20. Since then 30 t were voided, and 10 t came in.
  standing = Standing { paid: 1680, stated_ratio: 1.2, stated_kg: 40_000, kg: 50_000 }
  expect settle(standing, 1.1, 20)
    == Amounts { payment: 220, sample_adjustment: -80, void_adjustment: -720 }
}

test "fractions of a cent aren't lost over many statements" {
  var paid: Dollars = 0
  for kg in 0..1000 {
    paid += settle(Standing { paid, stated_ratio: 1, stated_kg: kg, kg: kg + 1 }, 1, 4).total()
  }

  expect paid == 4
}
