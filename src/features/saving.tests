// Saving plans, opening them, and dropping changes.
import io
import system { FakeDisk }
import extra/tui { Key }
import ../bench { Bench, screen_after }
import ../keys { down, escape, portrait, up }

with Fs, Disk, FileInfo, FileControl = FakeDisk.new()

test "a saved plan can be opened for a reprint" {
  expect screen_after("o").contains("No plans have been saved yet.")
  expect screen_after("s\r").contains("A saved plan needs a name.")
  expect screen_after("sabbey\r").contains("Saved abbey.")
  expect screen_after("{portrait}sZoë 12/7\r").starts_with("Zoë 12/7 steps")
  expect screen_after("o").contains("Zoë 12/7\nabbey")
  expect screen_after("o\r")
    .contains("Base 0 16.0\nDodge face -1 8.0\nDodge hands -1/3 3.3\nBurn sky +2 48.0")
  expect screen_after("o{down}\r").starts_with("abbey steps")
  expect screen_after("o{down}{down}{up}\r").starts_with("Zoë 12/7 steps")
}

test "the list starts at the plan that's open, and Space opens one as Enter does" {
  var bench = Bench {}
  expect bench.press("t20\rsabbey\rct30\rsbarn\ro").contains("Open a plan: 2 of 2")
  expect bench.marked_text() == "barn"
  screen = bench.press("{up} ")
  expect screen.starts_with("abbey steps") and screen.contains("Base 0 20.0")
}

test "a saved plan is replaced only after y" {
  _ = screen_after("t20\rsabbey\r")
  expect screen_after("t30\rsabbey\r").contains("There's already a plan called abbey.")
  expect screen_after("t30\rsabbey\rn").contains("Save as: abbey")
  expect screen_after("o\r").contains("Base 0 20.0")
  _ = screen_after("o\rt30\rs\ry")
  expect screen_after("o\r").contains("Base 0 30.0")
}

test "a name with %2F in it isn't taken for one with a slash" {
  expect screen_after("t20\rsa/b\r").contains("Saved a/b.")
  expect screen_after("t30\rsa%2Fb\r").contains("Saved a%2Fb.")
  expect screen_after("o").contains("a%2Fb\na/b")
  expect screen_after("o\r").contains("Base 0 30.0")
  expect screen_after("o{down}\r").contains("Base 0 20.0")
}

test "changes are dropped only after y" {
  _ = screen_after("sabbey\r")
  keys = each("c", "o\r")
  expect screen_after("t20\r{keys}n{escape}").contains("Base 0 20.0")
  expect screen_after("t20\r{keys}y").contains("Base 0 10.0")
  expect screen_after("t20\rq").contains("Quit without saving")
}

test "a full disk or a damaged file is reported, and the plan is kept" {
  Fs.files["plans/torn.json"] = copy "\{".bytes
  Fs.free_bytes = 0
  var bench = Bench {}
  expect bench.press("t20\rsabbey\r").contains("Not saved: ")
  expect bench.press("{escape}o\r").contains("Can't open torn: ")
  screen = bench.press(escape)
  expect screen.starts_with("New plan (not saved)") and screen.contains("Base 0 20.0")
}

test "a file of 10,000,000 bytes opens, and a larger one is refused and left alone" {
  good = `{"base":{"start_ms":20000},"dodges":[],"burns":[]}`
  file = good + " ".repeat(10_000_000 - good.size)
  io.make_folders("plans")
  io.save("plans/big.json", file)
  expect screen_after("o\r").contains("Base 0 20.0")

  io.save("plans/big.json", file + " ")
  var bench = Bench {}
  screen = bench.press("t30\ro\r")
  expect screen.contains("Can't open big: ") and screen.contains("too large")
  expect bench.press(escape).contains("Base 0 30.0")
  expect io.read_text("plans/big.json") == file + " "
}

test "a plan whose file would be too large isn't saved, and doesn't replace one" {
  _ = screen_after("t20\rsabbey\r")

  // JSON takes six bytes for each of these characters.
  var bench = Bench {}
  bench.app.handle(:key(:char('b'), :plain), "plans")
  bench.app.handle(:paste("\x01".repeat(1_700_000)), "plans")
  for key in [Key.enter, :char('s')] { bench.app.handle(:key(key, :plain), "plans") }
  bench.app.handle(:paste(each("abbey", "new")), "plans")
  bench.app.handle(:key(:enter, :plain), "plans")
  expect bench.app.notice.starts_with("Not saved: ") and bench.app.notice.contains("too large")
  expect bench.app.question is none and bench.app.has_changes()
  expect screen_after("o\r").contains("Base 0 20.0") and io.list_names("plans") == ["abbey.json"]
}

test "a folder that can't be read isn't taken for an empty one" {
  Fs.files["plans"] = []
  expect screen_after("o").contains("Can't list the saved plans: ")
}
