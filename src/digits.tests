fn drawn(text: Str, columns: Int, rows: Int) -> List<Text> {
  var frame = Frame.new((columns, rows))
  draw(edit frame, 0, rows, text, text, :text)
  frame.text().lines().map(line => copy line)
}

test "the smallest digits" {
  expect drawn("0123456789.", 43, 3) == [
    " █▀█   █ ▀▀█ ▀▀█ █ █ █▀▀ █▀▀ ▀▀█ █▀█ █▀█",
    " █ █   █ █▀▀ ▀▀█ ▀▀█ ▀▀█ █▀█   █ █▀█ ▀▀█",
    " ▀▀▀   ▀ ▀▀▀ ▀▀▀   ▀ ▀▀▀ ▀▀▀   ▀ ▀▀▀ ▀▀▀ ▀",
  ]
}

test "an arrowhead points to the right" { expect drawn(">", 5, 3) == [" █▄", " ██▀", " ▀"] }

test "digits grow to fill the height or the width" {
  expect drawn("8.8", 200, 40).count(line => not line.is_blank()) == 40
  expect 72 <= (drawn("888.8", 80, 40).map(line => line.char_count()).max() else 0) <= 80
}

test "where there's no room for them, the number is plain text" {
  expect drawn("12.5", 8, 1) == ["  12.5"]
}
