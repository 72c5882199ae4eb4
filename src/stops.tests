test "every factor is two to the power of its stops" {
  for twelfths in -120..=120 {
    exact = F64(2).pow(F64(twelfths) / 12.0)
    error = (F64(factor(twelfths)) / F64(unit) - exact).abs()
    expect error < 0.00000001 * max(exact, 1.0)
  }
}

test "stops are written as mixed fractions in lowest terms" {
  expect signed_text(0) == "0"
  expect signed_text(4) == "+1/3"
  expect signed_text(-6) == "-1/2"
  expect signed_text(7) == "+7/12"
  expect signed_text(12) == "+1"
  expect signed_text(-33) == "-2 3/4"
}

test "the increments get finer, and then start again" {
  expect Increment.all.map(increment => fraction_text(increment.next().twelfths))
    == ["1/2", "1/3", "1/4", "1/6", "1/12", "1"]
}
