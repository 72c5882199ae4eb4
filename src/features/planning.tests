// Editing a plan, typing a line, and quitting.
import ../bench { Bench, screen_after }
import ../keys { backspace, delete, escape, left, right, up }

test "it opens with a reminder to test for fogging" {
  expect screen_after("").contains("Test this screen for fogging")
}

test "every step shows its seconds, and they follow the base" {
  var bench = Bench {}
  expect bench.press("t16\rdface\r++bsky\r{right}{right}")
    .contains("Base 0 16.0\nDodge face -1 8.0\nBurn sky +1 16.0")
  expect bench.press("{up}{up}f{left}{left}{left}{left}")
    .contains("Base from 16.0 s -1 8.0\nDodge face -1 4.0\nBurn sky +1 8.0")
}

test "the warning is there for as long as the dodges don't fit" {
  var bench = Bench {}
  expect not bench.press("d\r++d\r++").contains("DON'T FIT")
  expect bench.press("+").contains("THE DODGES DON'T FIT: they take 1.1 s longer than the base.")
  expect not bench.press("-").contains("DON'T FIT")
}

test "a base that's refused can be corrected or canceled" {
  expect screen_after("t{each("", "0.9", "10000", "ten")}\r").contains("A base is from 1 to 9999")
  expect screen_after("t12x\r{backspace}.5\r").contains("Base 0 12.5")
  expect screen_after("t12{escape}").contains("Base 0 10.0")
}

test "a key that would go out of range changes nothing, and says why" {
  (keys, row, reason) = each(
    ("t1\r-", "Base 0 1.0", "A base is from 1 to 9999"),
    ("t9999\r+", "Base 0 9999.0", "A base is from 1 to 9999"),
    ("d\r-", "Dodge area 1 -1/3", "from 1/12 to 10 stops"),
  )
  screen = screen_after(keys)
  expect screen.contains(row) and screen.contains(reason)
}

test "areas can be named, left unnamed, renamed and removed, with Caps Lock on or off" {
  expect screen_after("D\rb\r").contains("Dodge area 1 -1/3 2.1\nBurn area 2 +1/3 2.6")
  expect screen_after("bSky\rn line\r").contains("Burn Sky line +1/3")
  expect not screen_after("bsky\rx").contains("sky")
}

test "= does what + does, and Delete what x does" {
  var bench = Bench {}
  plan = bench.press("t16\r==")
  expect plan.contains("Base from 16.0 s +2/3 25.4")
  expect bench.press("bsky\r").contains("Burn sky") and bench.press(delete) == plan
}

test "an area with no name gets the lowest number that's free" {
  expect screen_after("b\rb\rb\r{up}xd\r")
    .contains("Dodge area 2 -1/3 2.1\nBurn area 1 +1/3 2.6\nBurn area 3 +1/3 2.6\n\n")
}

test "an empty name leaves the old one, and the base can't be renamed or removed" {
  var bench = Bench {}
  plan = bench.press("bsky\r")
  expect bench.press("n{backspace.repeat(3)}").contains("New name: █")
  expect bench.press("\r") == plan and plan.contains("Burn sky")
  expect bench.press("{up}{each("n", "x")}") == plan and bench.marked_text().starts_with("Base")
}

test "Backspace works whichever byte the terminal sends for it" {
  expect screen_after("bskx{each("\x7f", "\x08")}y\r").contains("Burn sky +")
}

test "a paste types a name, but presses no keys" {
  expect screen_after("b\x1b[200~top\nleft\x1b[201~\r").contains("Burn top left +")
  expect screen_after("\x1b[200~b\r\x1b[201~") == screen_after("")
}

test "a long paste doesn't freeze the screen, even if it takes up no columns" {
  pasted = each("a", "空", "\u{301}", "\u{ad}").repeat(100_000)
  expect screen_after("b\x1b[200~a{pasted}\x1b[201~z").contains("z█")
}

test "q and Ctrl-C ask before they quit, and Ctrl-Z does nothing" {
  var bench = Bench {}
  key = each("q", "\x03")
  expect bench.press("{key}{key}{key}").contains("Put your paper away")
  expect not bench.press("n\x1ay").contains("Put your paper away") and not bench.session.has_quit()
  _ = bench.press("{key}y")
  expect bench.session.has_quit()
}

test "a long plan scrolls to the selected row" {
  var bench = Bench {}
  expect bench.press("b\r".repeat(40)).contains("Burn area 40 +")
  expect bench.press(up.repeat(40)).contains("Base 0 10.0")
}
