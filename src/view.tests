// A Session runs the view with no terminal.
import io
import system { FakeDisk }
import extra/tui { Dimension }
import ./bench { Bench, screen_after }
import ./keys {
  down, escape, face_and_hand, left, portrait, right, short_strip, twelfth_steps, up, whole_steps,
}
import ./onlooker { Onlooker, Steps }
import ./plan { GapMs }
import ./features/strips { after_a_strip }

with Fs, Disk, FileInfo, FileControl = FakeDisk.new()

test "an emoji in a name is never drawn" { expect screen_after("bsun🌞\r").contains("Burn sun? +") }

test "a short screen still says which dodge is due, and when to switch off" {
  var bench = Bench { session: ui.Session.new((40, each(2..=18))) }
  _ = bench.press("{portrait}  ")
  expect bench.wait(4s).contains("DODGE 7.0 s: face, then hands")
  expect bench.wait(15s).contains("OFF")
}

test "on one or two rows, the countdown joins the order, and the dodge gets what's left" {
  (size, dodge): ((Dimension, Dimension), Str) =
    each(((80, 2), "\nDODGE 0.5 s: face"), ((80, 1), " DODGE 0.5 s: face"), ((20, 1), ""))
  var bench = Bench { session: ui.Session.new(size) }
  expect bench.press("t2\rdface\r++  ").contains("lamp on in 3")
  expect bench.wait(3_500ms) == "LAMP ON 1.5{dodge}"
}

test "a narrow screen doesn't cut the lead-in's words short" {
  var bench = Bench { session: ui.Session.new((20, 24)) }
  expect bench.press("t2\rdface\r++bsky\r++  ").contains("\nWait: lamp on in\n")
}

test "a narrow screen names the burn that it's waiting for" {
  (columns, line) = each((32, "Next: burn sky, 2.0 s"), (20, "Next: burn sky"))
  var bench = Bench { session: ui.Session.new((columns, 24)) }
  _ = bench.press("t2\rdface\r++bsky\r++  ")
  expect bench.wait(5s).starts_with("{line}\nLAMP OFF")
}

test "a wide screen shows a burn's seconds, however long its name is" {
  expect screen_after("b{"n".repeat(200)}\r++ {right}").contains("nnn…, 10.0 s\n")
}

test "a narrow screen says how late OFF was" {
  (time, line) = each((9_500ms, "LAMP OFF 2.5 s late"), (1h, "OFF 3593.0 s late"))
  var bench = Bench { session: ui.Session.new((20, each(1, 24))) }
  _ = bench.press("t4\r{each("", "b\r")}  ")
  expect bench.wait(time).lines().has(line)
}

test "a message doesn't push OFF off a short screen" {
  var bench = Bench {}
  _ = bench.press("{short_strip} ")
  _ = bench.expose(2s)
  bench.session.resize((20, each(1..=3)))
  expect bench.press(left).contains("LAMP OFF")
}

test "a narrow screen shows all of a step's seconds" {
  var bench = Bench { session: ui.Session.new((17, 8)) }
  expect bench.press("t125\r").contains("125.0")
}

test "a message doesn't push a question, or the line that's being typed, off the screen" {
  var small = Bench { session: ui.Session.new((30, 5)) }
  expect small.press("\x03").contains("Put your paper away")

  var bench = Bench { session: ui.Session.new((40, 8)) }
  Fs.free_bytes = 0
  screen = bench.press("d\r+++d\r+++s{"a long name ".repeat(20)}\r")
  expect screen.contains("Not saved: ") and screen.ends_with("a long name █")
}

test "a small screen shows a patch's times before its stops" {
  var bench = Bench { session: ui.Session.new((each(16, 30), 4)) }
  expect bench.press("t160\re{left}{left}").ends_with("3 201.6 41.6")
}

test "a small screen still says what to cover, and a tall one draws it" {
  (method, cover, picture) =
    each(("", "COVER 1 TO 3", "█ █ █ 4 5 6 7"), ("m", "EXPOSE ONLY 4", "█ █ █ 4 █ █ █"))
  var bench = Bench {}
  _ = bench.press("t16\re{method} ")
  for _ in 0..3 {
    _ = bench.press(" ")
    _ = bench.wait(1m)
    _ = bench.wait(1s)
  }

  // These are too few columns for segments, so the picture is plain text.
  for rows in 2..=30 {
    bench.session.resize((16, rows))
    expect bench.press("").contains(cover)
  }

  expect bench.press("").contains(picture)
  bench.session.resize((16, 1))
  expect bench.press(" ") == "Wait 3"
  bench.session.resize((38, 1))
  expect bench.press("") == "Switch the lamp on in 3 {cover}"
}

test "a short screen shows a strip's countdown, LAMP ON and OFF as it does a print's" {
  var bench = Bench { session: ui.Session.new((40, each(1..=4))) }
  _ = bench.press("{short_strip}  ")
  lit = bench.wait(3_500ms)
  expect lit.contains("1.5") and lit.contains("LAMP ON")
  expect bench.wait(1_500ms).contains("OFF")
}

test "a short screen shows all of a strip's patches before the keys" {
  var bench = Bench { session: ui.Session.new((80, each(10..=16))) }
  screen = bench.press("t16\re{right}")
  expect screen.starts_with("Test strip: 9 patches") and screen.contains("Patch 9 +1 1/3 40.3 8.3")
}

test "the plan shows its gap unless that's 0, and its times stay as they were" {
  expect screen_after("").contains("g gap")
  var bench = Bench {}
  screen = bench.press(face_and_hand)
  expect screen.contains("Gap 2.0 s between dodges")
  expect screen.contains("Base 0 16.0\nDodge face -1 8.0\nDodge hand -1/3 3.3")
  expect bench.press("G0\r") == screen.replace("Gap 2.0 s between dodges", "")
}

test "a gap is typed as a base is, from 0 to 10 seconds" {
  var bench = Bench {}
  expect bench.app.editor.plan.gap_ms == 0
  for (typed, ms) in [("0.5", 500), ("10", 10_000), (" 1.234 ", 1_234), ("0", 0)] {
    expect bench.press("g{typed}").contains("Gap between dodges in seconds: ")
    expect bench.press("\r").contains("space run") and bench.app.editor.plan.gap_ms == ms
  }
}

test "any other gap is refused with a message, and Esc leaves it as it was" {
  var bench = Bench {}
  plan = bench.press(each("+", "g3\r"))
  refused = bench.press("g{each("10.001", "-1", "two", "", "1.2345", "9".repeat(30))}\r")
  expect refused.contains("A gap is from 0 to 10 seconds") and refused.contains("esc cancel")
  expect bench.press(escape) == plan and bench.press("g7{escape}") == plan
}

test "the gap stays in sight on a long plan or a short screen, and so does the selected row" {
  var bench = Bench {}
  _ = bench.press("g1.5\r{"b\r".repeat(40)}")
  for rows in 2..=24 {
    bench.session.resize((80, rows))
    screen = bench.press("")
    expect screen.contains("Gap 1.5 s") and screen.contains("Burn area 40 +")
  }
}

test "gaps that push a dodge past the base are warned of at once, and keep a run from starting" {
  var bench = Bench {}
  expect not bench.press("{face_and_hand}g4.699\r").contains("DON'T FIT")
  expect bench.press("g4.7\r")
    .contains("THE DODGES DON'T FIT: with their gaps, they take 0.1 s longer than the base.")
  refused = bench.press(" ")
  expect refused.contains("Not started. Shorten the gap") and not refused.contains("won't help")

  // The gap doesn't grow with the base, so a longer one does make room.
  expect not bench.press("t17\r").contains("DON'T FIT")
  expect bench.press(" ").contains("Exposure 1 of 1, 17.0 s: base")
}

test "a shorter gap isn't suggested for dodges that wouldn't fit with none" {
  expect screen_after("d\r++d\r+++{each("", "g1\r")} ")
    .contains("Not started. Weaken or remove a dodge: a longer base won't help.")
}

test "a strip leaves the gap alone, and so does making a patch the base" {
  expect screen_after("{face_and_hand}e ") == screen_after("t16\re ")
  var bench = after_a_strip()
  screen = bench.press("{escape}g2\rr{down}\r")
  expect screen.contains("Base from 16.0 s +1/3 20.2") and screen.contains("Gap 2.0 s")
}

test "the gap is saved with the plan, and changing it is an unsaved edit" {
  _ = screen_after("{face_and_hand}sabbey\rqy")
  io.save(
    "plans/older.json",
    `{"base":{"start_ms":20000,"twelfths":0},"dodges":[{"name":"face","twelfths":12}],"burns":[]}`,
  )

  var bench = Bench {}
  expect bench.press("o\r").contains("Gap 2.0 s")
  expect bench.press("g3\r").starts_with("abbey (not saved)")
  expect bench.press("c").contains("Drop the changes?")
  cleared = bench.press("y")
  expect cleared.starts_with("New plan steps") and not cleared.contains("Gap")

  expect bench.press("g4\ro{down}\r").contains("Drop the changes?")
  older = bench.press("y")
  expect older.contains("Base 0 20.0\nDodge face -1 10.0") and not older.contains("Gap")
  expect bench.press("c") == cleared
}

// Returns the line that says what to do with the dodging tool, and "" if there's none.
fn tool_line(screen: Str) -> Text {
  starts = ["DODGE ", "MOVE TO ", "No more dodging"]
  found = screen.lines().filter(line => starts.any(start => line.starts_with(start)))
  found.join("\n")
}

// A key that does nothing but bring the screen up to date between two ticks.
const stray = "z"

// Lets time pass until the exposure has had this much light, and returns the tool's line.
fn tool_at(edit bench: Bench, ms: Int) -> Text {
  :running(run) = bench.app.mode else panic("it isn't running")
  lead_in = if run.phase is :lead_in(left_ms) { left_ms } else { 0 }
  rest = ms - run.given_ms
  _ = bench.stop(Duration.from_ms(lead_in), keys: stray)
  screen = bench.stop(Duration.from_ms(rest), keys: stray)
  expect screen.contains("LAMP ON")
  tool_line(screen)
}

test "a gap comes between two dodges, with the lamp on, and the next dodge begins by itself" {
  var bench = Bench {}
  _ = bench.press("{face_and_hand}  ")
  for (ms, line) in [
    (0, "DODGE 8.0 s: face, then hand"),
    (7_999, "DODGE 0.0 s: face, then hand"),
    (8_000, "MOVE TO hand: 2.0 s"),
    (9_500, "MOVE TO hand: 0.5 s"),
    (9_999, "MOVE TO hand: 0.0 s"),
    (10_000, "DODGE 3.3 s: hand"),
    (13_300, "DODGE 0.0 s: hand"),
    (13_301, "No more dodging"),
    (15_999, "No more dodging"),
  ] {
    expect tool_at(edit bench, ms) == line
  }

  expect bench.stop(1ms, keys: stray).contains("The print is finished\nLAMP OFF")
}

test "a pause in a gap keeps its place" {
  var bench = Bench {}
  _ = bench.press("{face_and_hand}  ")
  _ = tool_at(edit bench, 9_000)
  expect bench.press(each("p", escape)).contains("LAMP OFF: paused with 7.0 s to go")
  expect tool_line(bench.wait(1h)) == "MOVE TO hand: 1.0 s"
  _ = bench.press(" ")
  lead_in = bench.wait(2_980ms)
  expect lead_in.contains("Switch the lamp on in") and tool_line(lead_in) == "MOVE TO hand: 1.0 s"
  expect tool_at(edit bench, 9_000) == "MOVE TO hand: 1.0 s"
  expect tool_at(edit bench, 10_000) == "DODGE 3.3 s: hand"
  expect tool_at(edit bench, 13_300) == "DODGE 0.0 s: hand"
    and tool_at(edit bench, 13_301) == "No more dodging"
}

test "the gap stays the same when the base changes" {
  (keys, dodge_ms, starts) =
    each(("", 4_126, [0, 5_626, 11_252]), ("{up.repeat(3)}+++", 8_252, [0, 9_752, 19_504]))
  var bench = Bench {}
  expect bench.press("t20\rda\rdb\rdc\rg1.5\r{keys}").contains("Gap 1.5 s")
  _ = bench.press("  ")
  for index, start in starts {
    if index > 0 { expect tool_at(edit bench, start - 1).starts_with("MOVE TO") }
    expect tool_at(edit bench, start)
      .starts_with("DODGE {seconds.text(dodge_ms)} s: {"abc"[index..=index]}")
    expect tool_at(edit bench, start + dodge_ms - 1).starts_with("DODGE 0.0 s")
    expect tool_at(edit bench, start + dodge_ms)
      == ["MOVE TO b: 1.5 s", "MOVE TO c: 1.5 s", "No more dodging"][index]
  }
}

test "a lone dodge and the burns have no gaps" {
  var bench = Bench {}
  _ = bench.press("dface\r++bsky\r++broad\r++g3\r ")
  for exposure in 1..=3 {
    waiting = bench.wait(1h)
    expect waiting.contains("{exposure} of 3, 10.0 s") and waiting.contains("when you're ready")
    _ = bench.press(" ")
    for ms in [0, 2_999, 4_999, 5_000, 7_999, 9_999] {
      line = tool_at(edit bench, ms)
      if exposure > 1 {
        expect line == ""
      } else {
        expect line.starts_with(if ms < 5_000 { "DODGE" } else { "No more dodging" })
      }
    }

    expect bench.stop(1ms, keys: stray).contains("LAMP OFF")
  }
}

test "on a screen of any height, a dodge is marked and a gap isn't" {
  var bench = Bench { session: ui.Session.new((40, each(3..=24))) }
  _ = bench.press("{face_and_hand}  ")
  _ = bench.wait(10s)
  expect bench.marked_text() == "LAMP ON\nDODGE 1.0 s: face, then hand"
  expect tool_line(bench.wait(2s)) == "MOVE TO hand: 1.0 s" and bench.marked_text() == "LAMP ON"
}

test "a narrow screen shows a gap's seconds before the name, and the base's countdown goes on" {
  // These are too few columns for segments, so the digits are plain text.
  var bench = Bench { session: ui.Session.new((18, 24)) }
  _ = bench.press("t160\rdface\r++dleft hand\rg10\r  ")
  screen = bench.wait(84s)
  expect screen.contains("\n79.0\n") and screen.contains("\nMOVE TO le…: 9.0 s\n")
  expect screen.contains("\n> 9.0 >\n")
}

const every_key = [
  "s",
  "o",
  "c",
  "y",
  " ",
  "p",
  up,
  down,
  left,
  right,
  escape,
  "\r",
  "\x7f",
  "f",
  "t",
  "d",
  "b",
  "n",
  "x",
  "q",
  "e",
  "m",
  "r",
  "a",
  "g",
  "7",
  "空",
]

test "any keys on a screen of any size draw only in dim red" (keys: List<u8>, size: (u8, u8)) {
  var bench = Bench { session: ui.Session.new((Int(size.0 % 100), Int(size.1 % 30))) }
  for key in keys {
    _ = bench.press(every_key[key % every_key.size])
    _ = bench.wait(20ms * Int(key))
  }

  expect bench.is_dim()
}

test "any keys in a strip's setup, run or reading draw only in dim red" (
  keys: Presses,
  size: (u8, u8),
) {
  set_time_limit(120s)
  var bench = after_a_strip()
  bench.session.resize((Int(size.0 % 100), Int(size.1 % 30)))
  _ = bench.press(each(" ", "{escape}e", "{escape}e  "))
  for key in keys {
    expect bench.is_dim()
    _ = bench.press(every_key[key % every_key.size])
    _ = bench.wait(20ms * Int(key))
  }
}

// Each of these brings up a message, a question or a line to type, or answers one.
const prompting_keys = [
  "d\r+++d\r+++",
  " ",
  "t0\r",
  "g11\r",
  "g2\r",
  "sabbey\r",
  "c",
  "o\r",
  "b",
  "\x03",
  escape,
]

type Presses = List<u8> where it.size <= 100

fn without_spaces(text: Str) -> Text { text.words().list().join("") }

test "on a screen of any size, what needs an answer comes first, and then the warning" (
  keys: Presses,
  size: (u8, u8),
) {
  (columns, rows) = (Int(size.0 % 60) + 3, Int(size.1 % 12) + 1)
  var bench = Bench { session: ui.Session.new((columns, rows)) }
  for key in keys {
    screen = without_spaces(bench.press(prompting_keys[key % prompting_keys.size]))
    var prompt = ""
    if bench.app.question is some(question) {
      prompt = without_spaces("{question_text(question, bench.app)} y yes, any other key no")
      expect screen.ends_with(prompt) or not screen.is_empty() and prompt.ends_with(screen)
    } else if bench.app.mode is :typing(entry) {
      prompt = without_spaces(entry_line(entry, columns - 2))
      expect prompt.ends_with("█") and screen.contains(prompt)
    }

    // The warning is whole, unless it has all of the room that the prompt leaves.
    if plan_screen.warning(bench.app.editor.plan) is some(text) {
      warning = without_spaces(text)
      expect screen.contains(warning)
        or prompt.ends_with(screen)
        or warning.starts_with(screen.trim_suffix(prompt))
    }
  }
}

test "a stray key leaves all that a countdown draws as it was" (key: u8, size: (u8, u8)) {
  pressed = every_key[key % every_key.size]
  if pressed == "p" or pressed == escape { return }

  (columns, rows) = (Int(size.0 % 100), Int(size.1 % 30))
  var calm = Bench { session: ui.Session.new((columns, rows)) }
  var bench = Bench { session: ui.Session.new((columns, rows)) }
  _ = calm.press("t2\rdface\rbsky\r  ")
  calm_screens = [1s, 2_100ms, 1s].map(time => (time, calm.wait(time)))
  calm_end = calm.wait(1s)
  _ = bench.press("t2\rdface\rbsky\r  {each(pressed, "\x03")}")

  // A message may go on a row that was blank, for as long as the countdown lasts.
  for (time, expected) in calm_screens {
    screen = bench.wait(time)
    for row, line in expected.lines() { expect line.is_empty() or screen.lines().get(row) == line }
  }

  expect bench.wait(1s) == calm_end
}

test "a small screen never shows a number that a large one doesn't" {
  // A large screen draws the countdown in segments, and doesn't count the rows.
  (keys, time, others) = each(
    ("t875\rdface\r++bsky\r", 0s, "1 2 3"),
    ("t875\rg10\r", 0s, ""),
    ("t875\rdface\r++  ", 4s, "874.0"),
    ("t875\rdface\r++dhand\rg10\r  ", 440_500ms, "437.5"),
    ("t875\r  ", 4s, "874.0"),
    ("t875\r  ", 1s, "2"),
    ("sroll 4567\ro", 0s, ""),
    ("t875\re", 0s, ""),
    ("t875\re  ", 4s, "436.5"),
  )
  var bench = Bench { session: ui.Session.new((100, 30)) }
  _ = bench.press(keys)
  known = "{bench.wait(time)} {others}"
  for columns in 1..=40 {
    for rows in 1..=8 {
      bench.session.resize((columns, rows))
      for word in bench.press("").words() {
        if word.ends_with("…") or not word.bytes.any(byte => byte.is_digit()) { continue }
        expect known.words().has(word)
      }
    }
  }
}

// Returns the screen at each width up to 60, and at each height that has a layout of its own.
fn at_every_size(edit bench: Bench) -> List<(Int, Int, Text)> {
  var screens = List<(Int, Int, Text)>()
  for rows in [1, 2, 3, 4, 5, 16] {
    for columns in 1..=60 {
      bench.session.resize((columns, rows))
      screens.push((columns, rows, bench.press("")))
    }
  }

  screens
}

// A print with a dodge, a gap and a burn, the longest burn that there is, and a strip.
const jobs = ["{face_and_hand}b\r ", "t9999\r{whole_steps}b\r+++++++++ {right}", "{short_strip} "]

test "from 20 columns and one row up, the lamp's order is whole, whatever else there is to show" {
  set_time_limit(120s)
  var bench = Bench {}
  _ = bench.press("{each(jobs)} ")
  :running(run) = bench.app.mode else panic("it isn't running")
  whole = Duration.from_ms(run.left_ms())

  // It's in a lead-in, exposing, paused, interrupted, over, or long over. Keys add messages.
  (stops, keys, order): (List<Duration>, Str, Str) = each(
    ([1s], "q", "lamp on in"),
    ([3s, 1s], "q", "LAMP ON"),
    ([3s, 1s], "p", "LAMP OFF"),
    ([4s], "", "LAMP OFF"),
    ([3s, whole], "", "LAMP OFF"),
    ([3s, whole + 24h], "", "OFF"),
  )
  for time in stops { _ = bench.stop(time) }
  _ = bench.press(keys)
  if bench.wait(500ms).contains("test strip") { _ = bench.press(left) }
  is_late = bench.press("").contains("late")
  for (columns, _, screen) in at_every_size(edit bench) {
    if columns >= 20 {
      expect screen.contains(order) and screen.contains(" s late") == is_late
    }
  }
}

test "on a screen of any size, a lead-in never reads as an order to switch on now" {
  set_time_limit(120s)
  var bench = Bench {}
  _ = bench.press("{each(jobs)} ")
  for (_, _, screen) in at_every_size(edit bench) {
    for line in screen.lower_ascii().lines() {
      if line.contains("switch") or line.contains("lamp") { expect line.contains("lamp on in") }
    }
  }
}

test "on a screen of any size, an exposure's number takes no room from a burn's name" {
  set_time_limit(120s)
  name = each("sky", "top left corner", "空の左上")
  var bench = Bench {}
  _ = bench.press("b{name}\r  ")
  _ = bench.wait(13s)
  _ = bench.wait(1s)
  _ = bench.press(each("", " "))
  for (columns, rows, screen) in at_every_size(edit bench) {
    if screen.contains("xposure") or columns >= 20 and rows >= 3 { expect screen.contains(name) }
  }
}

type Twelfths = Int where 1 <= it <= 6
type FewDodges = List<Twelfths> where 1 <= it.size <= 4

// A plain model of a base of 20 seconds: each dodge or gap in turn, as (is_gap, area, ms).
fn spans(dodges: [Twelfths], gap_ms: Int) -> List<(Bool, Int, Int)> {
  var all = List<(Bool, Int, Int)>()
  for index, twelfths in dodges {
    shaded_ms = 20_000.0 * (1.0 - F64(2).pow(-F64(twelfths) / 12.0))
    if index > 0 { all.push((true, index + 1, gap_ms)) }
    all.push((false, index + 1, shaded_ms.round().to_int() else panic("it's small")))
  }

  all
}

// Returns how the tool's line begins, by that model, once the paper has had this much light.
fn expected_line(spans: [(Bool, Int, Int)], lit_ms: Int) -> Text {
  var passed = lit_ms
  for (is_gap, area, ms) in spans {
    if passed < ms {
      time = seconds.text(ms - passed)
      return if is_gap { "MOVE TO area {area}: {time} s" } else { "DODGE {time} s: area {area}" }
    }

    passed -= ms
  }

  "No more dodging"
}

test "however it's paused or stalls, dodges and gaps follow the light, and are drawn dim" (
  dodges: FewDodges,
  gap_ms: GapMs,
  steps: Steps,
) {
  set_time_limit(120s)
  planned = spans(dodges, gap_ms)
  var bench = Bench { session: ui.Session.new((60, 18)) }
  _ = bench.press("t20\r{twelfth_steps}g{gap_ms / 1000}.{(gap_ms % 1000).zero_pad(3)}\r")
  for twelfths in dodges { _ = bench.press("d\r{"+".repeat(twelfths - 1)}") }
  var onlooker = Onlooker(bench, "  "), lit_ms = 0, at = 0
  expect onlooker.screen.contains("Not started") == (planned.sum(span => span.2) > 20_000)
  if onlooker.screen.contains("Not started") { return }

  while lit_ms < 20_000 {
    expect not onlooker.screen.contains("finished")
    expect tool_line(onlooker.screen).starts_with(expected_line(planned, lit_ms))
    expect onlooker.bench.is_dim()
    lit_ms += onlooker.play(steps.get(at) else onlooker.finishing_step())
    at += 1
  }

  expect onlooker.screen.contains("The print is finished")
}
