test "every factor is two to the power of its stops" {
  for twelfths in -120..=120 {
    exact = F64(2).pow(F64(twelfths) / 12.0)
    error = (F64(factor(twelfths)) / F64(unit) - exact).abs()
    expect error < 0.00000001 * max(exact, 1.0)
  }
}

test "stops are written as mixed fractions in lowest terms" {
  expect signed_text(0) == "0"
  expect signed_text(4) == "+1/3"
  expect signed_text(-6) == "-1/2"
  expect signed_text(7) == "+7/12"
  expect signed_text(12) == "+1"
  expect signed_text(-33) == "-2 3/4"
}

test "the increments get finer, and then start again" {
  expect Increment.all.map(increment => fraction_text(increment.next().twelfths))
    == ["1/2", "1/3", "1/4", "1/6", "1/12", "1"]
}

type Ms = Int where 1_000 <= it <= 9_999_000

test "two times are within half a twelfth of the stops between them" (a: Ms, b: Ms) {
  twelfths = F64(twelfths_apart(a, b))
  ratio = F64(max(a, b)) / F64(min(a, b))
  expect F64(2).pow((twelfths - 0.5) / 12.0) < ratio < F64(2).pow((twelfths + 0.5) / 12.0)
}
