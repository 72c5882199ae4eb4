// What the view shows on a small screen, and what gives way. The tests in src/features/ cover each
// feature on a screen that has room for it.
import system { FakeDisk }
import extra/tui { Dimension }
import ./bench { Bench, screen_after }
import ./keys {
  Presses, escape, every_key, face_and_hand, left, portrait, right, short_strip, whole_steps,
}

with Fs, Disk, FileInfo, FileControl = FakeDisk.new()

// Each of these brings up a message, a question or a line to type, or answers one.
const prompting_keys = [
  "d\r+++d\r+++",
  " ",
  "t0\r",
  "g11\r",
  "g2\r",
  "sabbey\r",
  "c",
  "o\r",
  "b",
  "\x03",
  escape,
]

fn without_spaces(text: Str) -> Text { text.words().list().join("") }

test "on a screen of any size, what needs an answer comes first, and then the warning" (
  keys: Presses,
  size: (u8, u8),
) {
  (columns, rows) = (Int(size.0 % 60) + 3, Int(size.1 % 12) + 1)
  var bench = Bench { session: ui.Session.new((columns, rows)) }
  for key in keys {
    screen = without_spaces(bench.press(prompting_keys[key % prompting_keys.size]))
    var prompt = ""
    if bench.app.question is some(question) {
      prompt = without_spaces("{question_text(question, bench.app)} y yes, any other key no")
      expect screen.ends_with(prompt) or not screen.is_empty() and prompt.ends_with(screen)
    } else if bench.app.mode is :typing(entry) {
      prompt = without_spaces(entry_line(entry, columns - 2))
      expect prompt.ends_with("█") and screen.contains(prompt)
    }

    // The warning is whole, unless it has all of the room that the prompt leaves.
    if plan_screen.warning(bench.app.editor.plan) is some(text) {
      warning = without_spaces(text)
      expect screen.contains(warning)
        or prompt.ends_with(screen)
        or warning.starts_with(screen.trim_suffix(prompt))
    }
  }
}

test "a message doesn't push a question, or the line that's being typed, off the screen" {
  var small = Bench { session: ui.Session.new((30, 5)) }
  expect small.press("\x03").contains("Put your paper away")

  var bench = Bench { session: ui.Session.new((40, 8)) }
  Fs.free_bytes = 0
  screen = bench.press("d\r+++d\r+++s{"a long name ".repeat(20)}\r")
  expect screen.contains("Not saved: ") and screen.ends_with("a long name █")
}

test "a narrow screen shows all of a step's seconds" {
  var bench = Bench { session: ui.Session.new((17, 8)) }
  expect bench.press("t125\r").contains("125.0")
}

test "the gap stays in sight on a long plan or a short screen, and so does the selected row" {
  var bench = Bench {}
  _ = bench.press("g1.5\r{"b\r".repeat(40)}")
  for rows in 2..=24 {
    bench.session.resize((80, rows))
    screen = bench.press("")
    expect screen.contains("Gap 1.5 s") and screen.contains("Burn area 40 +")
  }
}

test "a small screen shows a patch's times before its stops" {
  var bench = Bench { session: ui.Session.new((each(16, 30), 4)) }
  expect bench.press("t160\re{left}{left}").ends_with("3 201.6 41.6")
}

test "a short screen shows all of a strip's patches before the keys" {
  var bench = Bench { session: ui.Session.new((80, each(10..=16))) }
  screen = bench.press("t16\re{right}")
  expect screen.starts_with("Test strip: 9 patches") and screen.contains("Patch 9 +1 1/3 40.3 8.3")
}

// Returns the screen at each width up to 60, and at each height that has a layout of its own.
fn at_every_size(edit bench: Bench) -> List<(Int, Int, Text)> {
  var screens = List<(Int, Int, Text)>()
  for rows in [1, 2, 3, 4, 5, 16] {
    for columns in 1..=60 {
      bench.session.resize((columns, rows))
      screens.push((columns, rows, bench.press("")))
    }
  }

  screens
}

// A print with a dodge, a gap and a burn, the longest burn that there is, and a strip.
const jobs = ["{face_and_hand}b\r ", "t9999\r{whole_steps}b\r+++++++++ {right}", "{short_strip} "]

test "from 20 columns and one row up, the lamp's order is whole, whatever else there is to show" {
  set_time_limit(120s)
  var bench = Bench {}
  _ = bench.press("{each(jobs)} ")
  :running(run) = bench.app.mode else panic("it isn't running")
  whole = Duration.from_ms(run.left_ms())

  // It's in a lead-in, exposing, paused, interrupted, over, or long over. Keys add messages.
  (stops, keys, order): (List<Duration>, Str, Str) = each(
    ([1s], "q", "lamp on in"),
    ([3s, 1s], "q", "LAMP ON"),
    ([3s, 1s], "p", "LAMP OFF"),
    ([4s], "", "LAMP OFF"),
    ([3s, whole], "", "LAMP OFF"),
    ([3s, whole + 24h], "", "OFF"),
  )
  for time in stops { _ = bench.stop(time) }
  _ = bench.press(keys)
  if bench.wait(500ms).contains("test strip") { _ = bench.press(left) }
  is_late = bench.press("").contains("late")
  for (columns, _, screen) in at_every_size(edit bench) {
    if columns >= 20 {
      expect screen.contains(order) and screen.contains(" s late") == is_late
    }
  }
}

test "on a screen of any size, a lead-in never reads as an order to switch on now" {
  set_time_limit(120s)
  var bench = Bench {}
  _ = bench.press("{each(jobs)} ")
  for (_, _, screen) in at_every_size(edit bench) {
    for line in screen.lower_ascii().lines() {
      if line.contains("switch") or line.contains("lamp") { expect line.contains("lamp on in") }
    }
  }
}

test "a narrow screen doesn't cut the lead-in's words short" {
  var bench = Bench { session: ui.Session.new((20, 24)) }
  expect bench.press("t2\rdface\r++bsky\r++  ").contains("\nWait: lamp on in\n")
}

test "a narrow screen says how late OFF was" {
  (time, line) = each((9_500ms, "LAMP OFF 2.5 s late"), (1h, "OFF 3593.0 s late"))
  var bench = Bench { session: ui.Session.new((20, each(1, 24))) }
  _ = bench.press("t4\r{each("", "b\r")}  ")
  expect bench.wait(time).lines().has(line)
}

test "a message doesn't push OFF off a short screen" {
  var bench = Bench {}
  _ = bench.press("{short_strip} ")
  _ = bench.expose(2s)
  bench.session.resize((20, each(1..=3)))
  expect bench.press(left).contains("LAMP OFF")
}

test "a stray key leaves all that a countdown draws as it was" (key: u8, size: (u8, u8)) {
  pressed = every_key[key % every_key.size]
  if pressed == "p" or pressed == escape { return }

  (columns, rows) = (Int(size.0 % 100), Int(size.1 % 30))
  var calm = Bench { session: ui.Session.new((columns, rows)) }
  var bench = Bench { session: ui.Session.new((columns, rows)) }
  _ = calm.press("t2\rdface\rbsky\r  ")
  calm_screens = [1s, 2_100ms, 1s].map(time => (time, calm.wait(time)))
  calm_end = calm.wait(1s)
  _ = bench.press("t2\rdface\rbsky\r  {each(pressed, "\x03")}")

  // A message may go on a row that was blank, for as long as the countdown lasts.
  for (time, expected) in calm_screens {
    screen = bench.wait(time)
    for row, line in expected.lines() { expect line.is_empty() or screen.lines().get(row) == line }
  }

  expect bench.wait(1s) == calm_end
}

test "on one or two rows, the countdown joins the order, and the dodge gets what's left" {
  (size, dodge): ((Dimension, Dimension), Str) =
    each(((80, 2), "\nDODGE 0.5 s: face"), ((80, 1), " DODGE 0.5 s: face"), ((20, 1), ""))
  var bench = Bench { session: ui.Session.new(size) }
  expect bench.press("t2\rdface\r++  ").contains("lamp on in 3")
  expect bench.wait(3_500ms) == "LAMP ON 1.5{dodge}"
}

test "a short screen shows a strip's countdown, LAMP ON and OFF as it does a print's" {
  var bench = Bench { session: ui.Session.new((40, each(1..=4))) }
  _ = bench.press("{short_strip}  ")
  lit = bench.wait(3_500ms)
  expect lit.contains("1.5") and lit.contains("LAMP ON")
  expect bench.wait(1_500ms).contains("OFF")
}

test "a short screen still says which dodge is due, and when to switch off" {
  var bench = Bench { session: ui.Session.new((40, each(2..=18))) }
  _ = bench.press("{portrait}  ")
  expect bench.wait(4s).contains("DODGE 7.0 s: face, then hands")
  expect bench.wait(15s).contains("OFF")
}

test "a narrow screen shows a gap's seconds before the name, and the base's countdown goes on" {
  // These are too few columns for segments, so the digits are plain text.
  var bench = Bench { session: ui.Session.new((18, 24)) }
  _ = bench.press("t160\rdface\r++dleft hand\rg10\r  ")
  screen = bench.wait(84s)
  expect screen.contains("\n79.0\n") and screen.contains("\nMOVE TO le…: 9.0 s\n")
  expect screen.contains("\n> 9.0 >\n")
}

test "a small screen still says what to cover, and a tall one draws it" {
  (method, cover, picture) =
    each(("", "COVER 1 TO 3", "█ █ █ 4 5 6 7"), ("m", "EXPOSE ONLY 4", "█ █ █ 4 █ █ █"))
  var bench = Bench {}
  _ = bench.press("t16\re{method} ")
  for _ in 0..3 {
    _ = bench.press(" ")
    _ = bench.wait(1m)
    _ = bench.wait(1s)
  }

  // These are too few columns for segments, so the picture is plain text.
  for rows in 2..=30 {
    bench.session.resize((16, rows))
    expect bench.press("").contains(cover)
  }

  expect bench.press("").contains(picture)
  bench.session.resize((16, 1))
  expect bench.press(" ") == "Wait 3"
  bench.session.resize((38, 1))
  expect bench.press("") == "Switch the lamp on in 3 {cover}"
}

test "a narrow screen names the burn that it's waiting for" {
  (columns, line) = each((32, "Next: burn sky, 2.0 s"), (20, "Next: burn sky"))
  var bench = Bench { session: ui.Session.new((columns, 24)) }
  _ = bench.press("t2\rdface\r++bsky\r++  ")
  expect bench.wait(5s).starts_with("{line}\nLAMP OFF")
}

test "a burn's heading loses its number, then its time, and last the end of its name" {
  (columns, heading) = each(
    (48, "Exposure 2 of 2, 16.0 s: burn top left corner"),
    (28, "burn top left corner, 16.0 s"),
    (27, "burn top left corner"),
    (19, "burn top left corn…"),
  )
  var bench = Bench { session: ui.Session.new((columns, 24)) }
  expect bench.press("t16\rbtop left corner\r++ {right}").starts_with("{heading}\n")
}

test "a wide screen shows a burn's seconds, however long its name is" {
  expect screen_after("b{"n".repeat(200)}\r++ {right}").contains("nnn…, 10.0 s\n")
}

test "on a screen of any size, an exposure's number takes no room from a burn's name" {
  set_time_limit(120s)
  name = each("sky", "top left corner", "空の左上")
  var bench = Bench {}
  _ = bench.press("b{name}\r  ")
  _ = bench.wait(13s)
  _ = bench.wait(1s)
  _ = bench.press(each("", " "))
  for (columns, rows, screen) in at_every_size(edit bench) {
    if screen.contains("xposure") or columns >= 20 and rows >= 3 { expect screen.contains(name) }
  }
}

test "a small screen never shows a number that a large one doesn't" {
  // A large screen draws the countdown in segments, and doesn't count the rows.
  (keys, time, others) = each(
    ("t875\rdface\r++bsky\r", 0s, "1 2 3"),
    ("t875\rg10\r", 0s, ""),
    ("t875\rdface\r++  ", 4s, "874.0"),
    ("t875\rdface\r++dhand\rg10\r  ", 440_500ms, "437.5"),
    ("t875\r  ", 4s, "874.0"),
    ("t875\r  ", 1s, "2"),
    ("sroll 4567\ro", 0s, ""),
    ("t875\re", 0s, ""),
    ("t875\re  ", 4s, "436.5"),
  )
  var bench = Bench { session: ui.Session.new((100, 30)) }
  _ = bench.press(keys)
  known = "{bench.wait(time)} {others}"
  for columns in 1..=40 {
    for rows in 1..=8 {
      bench.session.resize((columns, rows))
      for word in bench.press("").words() {
        if word.ends_with("…") or not word.bytes.any(byte => byte.is_digit()) { continue }
        expect known.words().has(word)
      }
    }
  }
}
