// Times are kept in milliseconds, and people read and type them in seconds.

// Writes a time to the nearest tenth of a second, such as "12.5".
pub fn text(ms: Size) -> Text {
  tenths = (ms + 50) / 100
  "{tenths / 10}.{tenths % 10}"
}

// Reads seconds such as "12" or "12.5", with up to three places, and returns milliseconds.
pub fn parse(typed: Str) -> Int? {
  (whole, rest) = typed.cut('.')
  places = rest else ""
  if whole.is_empty() or places.size > 3 { return none }

  Int.of(try "{whole}{places.pad_end(3, '0')}".parse_digits(10))
}

expect text(0) == "0.0" and text(12_549) == "12.5" and text(9_950) == "10.0"
expect parse("12") == 12_000 and parse("12.") == 12_000 and parse("7.25") == 7_250

test "anything but plain seconds is refused" {
  expect parse(each("", ".", "-3", "+3", "1e3", "1.2.3", "1.2345", "99999999999999999999")) is none
}
