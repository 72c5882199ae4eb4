import ./plan { BaseMs }

fn layout_of(base: BaseMs, increment: Increment, count: Count, method: Method) -> Layout {
  Layout { base: Base { start_ms: base }, increment, count, method }
}

fn Strip.times(self) -> List<Int> { @patches.map(patch => Int(patch.ms())) }

fn Strip.exposures(self) -> List<Int> {
  List.filled_by(@patches.size, index => Int(@exposure_ms(index)))
}

test "covering gives the differences between the patches' times" {
  strip = Strip(layout_of(16_000, :third, 7, :covering))
  expect strip.times() == [8_000, 10_079, 12_699, 16_000, 20_159, 25_398, 32_000]
  expect strip.exposures() == [8_000, 2_079, 2_620, 3_301, 4_159, 5_239, 6_602]
  expect strip.exposures().sum() == 32_000
}

test "separate gives each patch its whole time" {
  expect Strip(layout_of(4_000, :whole, 3, :separate)).exposures() == [2_000, 4_000, 8_000]
}

test "a patch is measured from the typed time, as the base is" {
  // Moving the base's rounded 12,599 ms would make the last patch 50,396 ms.
  base = Base { start_ms: 10_000, twelfths: 4 }
  strip = Strip(Layout { base, increment: :whole, count: 5, method: :covering })
  expect strip.patches[4] == Base { start_ms: 10_000, twelfths: 28 } and strip.times()[4] == 50_397
}

test "an exposure of under a second is refused" {
  expect Strip(layout_of(10_000, :twelfth, 7, :covering)) fails :short_exposure(1, 500)
  expect Strip(layout_of(10_000, :twelfth, 7, :separate)).exposures()[0] == 8_409
  expect Strip(layout_of(2_000, :whole, 3, :covering)).exposures() == [1_000, 1_000, 2_000]
  expect Strip(layout_of(1_999, :whole, 3, :covering)) fails :short_exposure(1, 999)
}

test "a patch that couldn't be a base is refused" {
  method = each(Method.all)
  expect Strip(layout_of(2_000, :whole, 5, method)) fails :not_a_base(0, some(500))
  expect Strip(layout_of(5_000_000, :whole, 3, method)) fails :not_a_base(2, some(10_000_000))

  (start_ms, twelfths, index): (BaseMs, Twelfths, Size) =
    each((1_000, 120, 2), (9_999_000, -120, 0))
  layout = Layout { base: Base { start_ms, twelfths }, increment: :whole, count: 3, method }
  expect Strip(layout) fails :not_a_base(refused, none) and refused == index
}
