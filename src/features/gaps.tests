// The gap between dodges: typing it, saving it, and its place in the base exposure.
import io
import system { FakeDisk }
import extra/term_ui as ui
import ../bench { Bench, screen_after }
import ../keys { down, escape, face_and_hand, twelfth_steps, up }
import ../onlooker { Onlooker, Steps }
import ../plan { GapMs }
import ../seconds
import ./strips { after_a_strip }

with Fs, Disk, FileInfo, FileControl = FakeDisk.new()

test "the plan shows its gap unless that's 0, and its times stay as they were" {
  expect screen_after("").contains("g gap")
  var bench = Bench {}
  screen = bench.press(face_and_hand)
  expect screen.contains("Gap 2.0 s between dodges")
  expect screen.contains("Base 0 16.0\nDodge face -1 8.0\nDodge hand -1/3 3.3")
  expect bench.press("G0\r") == screen.replace("Gap 2.0 s between dodges", "")
}

test "a gap is shown even if it rounds to nothing" {
  expect screen_after("g0.04\r").contains("Gap 0.0 s between dodges")
}

test "a gap is typed as a base is, from 0 to 10 seconds" {
  var bench = Bench {}
  expect bench.app.editor.plan.gap_ms == 0
  for (typed, ms) in [("0.5", 500), ("10", 10_000), (" 1.234 ", 1_234), ("0", 0)] {
    expect bench.press("g{typed}").contains("Gap between dodges in seconds: ")
    expect bench.press("\r").contains("space run") and bench.app.editor.plan.gap_ms == ms
  }
}

test "any other gap is refused with a message, and Esc leaves it as it was" {
  var bench = Bench {}
  plan = bench.press(each("+", "g3\r"))
  refused = bench.press("g{each("10.001", "-1", "two", "", "1.2345", "9".repeat(30))}\r")
  expect refused.contains("A gap is from 0 to 10 seconds") and refused.contains("esc cancel")
  expect bench.press(escape) == plan and bench.press("g7{escape}") == plan
}

test "gaps that push a dodge past the base are warned of at once, and keep a run from starting" {
  var bench = Bench {}
  expect not bench.press("{face_and_hand}g4.699\r").contains("DON'T FIT")
  expect bench.press("g4.7\r")
    .contains("THE DODGES DON'T FIT: with their gaps, they take 0.1 s longer than the base.")
  refused = bench.press(" ")
  expect refused.contains("Not started. Shorten the gap") and not refused.contains("won't help")

  // The gap doesn't grow with the base, so a longer one does make room.
  expect not bench.press("t17\r").contains("DON'T FIT")
  expect bench.press(" ").contains("Exposure 1 of 1, 17.0 s: base")
}

test "a shorter gap isn't suggested for dodges that wouldn't fit with none" {
  expect screen_after("d\r++d\r+++{each("", "g1\r")} ")
    .contains("Not started. Weaken or remove a dodge: a longer base won't help.")
}

test "a strip leaves the gap alone, and so does making a patch the base" {
  expect screen_after("{face_and_hand}e ") == screen_after("t16\re ")
  var bench = after_a_strip()
  screen = bench.press("{escape}g2\rr{down}\r")
  expect screen.contains("Base from 16.0 s +1/3 20.2") and screen.contains("Gap 2.0 s")
}

test "the gap is saved with the plan, and changing it is an unsaved edit" {
  _ = screen_after("{face_and_hand}sabbey\rqy")
  io.save(
    "plans/older.json",
    `{"base":{"start_ms":20000,"twelfths":0},"dodges":[{"name":"face","twelfths":12}],"burns":[]}`,
  )

  var bench = Bench {}
  expect bench.press("o\r").contains("Gap 2.0 s")
  expect bench.press("g3\r").starts_with("abbey (not saved)")
  expect bench.press("c").contains("Drop the changes?")
  cleared = bench.press("y")
  expect cleared.starts_with("New plan steps") and not cleared.contains("Gap")

  expect bench.press("g4\ro{down}\r").contains("Drop the changes?")
  older = bench.press("y")
  expect older.contains("Base 0 20.0\nDodge face -1 10.0") and not older.contains("Gap")
  expect bench.press("c") == cleared
}

// Returns the line that says what to do with the dodging tool, and "" if there's none.
fn tool_line(screen: Str) -> Text {
  starts = ["DODGE ", "MOVE TO ", "No more dodging"]
  found = screen.lines().filter(line => starts.any(start => line.starts_with(start)))
  found.join("\n")
}

// A key that does nothing but bring the screen up to date between two ticks.
const stray = "z"

// Lets time pass until the exposure has had this much light, and returns the tool's line.
fn tool_at(edit bench: Bench, ms: Int) -> Text {
  :running(run) = bench.app.mode else panic("it isn't running")
  lead_in = if run.phase is :lead_in(left_ms) { left_ms } else { 0 }
  rest = ms - run.given_ms
  _ = bench.stop(Duration.from_ms(lead_in), keys: stray)
  screen = bench.stop(Duration.from_ms(rest), keys: stray)
  expect screen.contains("LAMP ON")
  tool_line(screen)
}

test "a gap comes between two dodges, with the lamp on, and the next dodge begins by itself" {
  var bench = Bench {}
  _ = bench.press("{face_and_hand}  ")
  for (ms, line) in [
    (0, "DODGE 8.0 s: face, then hand"),
    (7_999, "DODGE 0.0 s: face, then hand"),
    (8_000, "MOVE TO hand: 2.0 s"),
    (9_500, "MOVE TO hand: 0.5 s"),
    (9_999, "MOVE TO hand: 0.0 s"),
    (10_000, "DODGE 3.3 s: hand"),
    (13_300, "DODGE 0.0 s: hand"),
    (13_301, "No more dodging"),
    (15_999, "No more dodging"),
  ] {
    expect tool_at(edit bench, ms) == line
  }

  expect bench.stop(1ms, keys: stray).contains("The print is finished\nLAMP OFF")
}

test "a pause in a gap keeps its place" {
  var bench = Bench {}
  _ = bench.press("{face_and_hand}  ")
  _ = tool_at(edit bench, 9_000)
  expect bench.press(each("p", escape)).contains("LAMP OFF: paused with 7.0 s to go")
  expect tool_line(bench.wait(1h)) == "MOVE TO hand: 1.0 s"
  _ = bench.press(" ")
  lead_in = bench.wait(2_980ms)
  expect lead_in.contains("Switch the lamp on in") and tool_line(lead_in) == "MOVE TO hand: 1.0 s"
  expect tool_at(edit bench, 9_000) == "MOVE TO hand: 1.0 s"
  expect tool_at(edit bench, 10_000) == "DODGE 3.3 s: hand"
  expect tool_at(edit bench, 13_300) == "DODGE 0.0 s: hand"
    and tool_at(edit bench, 13_301) == "No more dodging"
}

test "the gap stays the same when the base changes" {
  (keys, dodge_ms, starts) =
    each(("", 4_126, [0, 5_626, 11_252]), ("{up.repeat(3)}+++", 8_252, [0, 9_752, 19_504]))
  var bench = Bench {}
  expect bench.press("t20\rda\rdb\rdc\rg1.5\r{keys}").contains("Gap 1.5 s")
  _ = bench.press("  ")
  for index, start in starts {
    if index > 0 { expect tool_at(edit bench, start - 1).starts_with("MOVE TO") }
    expect tool_at(edit bench, start)
      .starts_with("DODGE {seconds.text(dodge_ms)} s: {"abc"[index..=index]}")
    expect tool_at(edit bench, start + dodge_ms - 1).starts_with("DODGE 0.0 s")
    expect tool_at(edit bench, start + dodge_ms)
      == ["MOVE TO b: 1.5 s", "MOVE TO c: 1.5 s", "No more dodging"][index]
  }
}

test "a lone dodge and the burns have no gaps" {
  var bench = Bench {}
  _ = bench.press("dface\r++bsky\r++broad\r++g3\r ")
  for exposure in 1..=3 {
    waiting = bench.wait(1h)
    expect waiting.contains("{exposure} of 3, 10.0 s") and waiting.contains("when you're ready")
    _ = bench.press(" ")
    for ms in [0, 2_999, 4_999, 5_000, 7_999, 9_999] {
      line = tool_at(edit bench, ms)
      if exposure > 1 {
        expect line == ""
      } else {
        expect line.starts_with(if ms < 5_000 { "DODGE" } else { "No more dodging" })
      }
    }

    expect bench.stop(1ms, keys: stray).contains("LAMP OFF")
  }
}

test "on a screen of any height, a dodge is marked and a gap isn't" {
  var bench = Bench { session: ui.Session.new((40, each(3..=24))) }
  _ = bench.press("{face_and_hand}  ")
  _ = bench.wait(10s)
  expect bench.marked_text() == "LAMP ON\nDODGE 1.0 s: face, then hand"
  expect tool_line(bench.wait(2s)) == "MOVE TO hand: 1.0 s" and bench.marked_text() == "LAMP ON"
}

type Twelfths = Int where 1 <= it <= 6
type FewDodges = List<Twelfths> where 1 <= it.size <= 4

// A plain model of a base of 20 seconds: each dodge or gap in turn, as (is_gap, area, ms).
fn spans(dodges: [Twelfths], gap_ms: Int) -> List<(Bool, Int, Int)> {
  var all = List<(Bool, Int, Int)>()
  for index, twelfths in dodges {
    shaded_ms = 20_000.0 * (1.0 - F64(2).pow(-F64(twelfths) / 12.0))
    if index > 0 { all.push((true, index + 1, gap_ms)) }
    all.push((false, index + 1, shaded_ms.round().to_int() else panic("it's small")))
  }

  all
}

// Returns how the tool's line begins, by that model, once the paper has had this much light.
fn expected_line(spans: [(Bool, Int, Int)], lit_ms: Int) -> Text {
  var passed = lit_ms
  for (is_gap, area, ms) in spans {
    if passed < ms {
      time = seconds.text(ms - passed)
      return if is_gap { "MOVE TO area {area}: {time} s" } else { "DODGE {time} s: area {area}" }
    }

    passed -= ms
  }

  "No more dodging"
}

test "however it's paused or stalls, dodges and gaps follow the light, and are drawn dim" (
  dodges: FewDodges,
  gap_ms: GapMs,
  steps: Steps,
) {
  set_time_limit(120s)
  planned = spans(dodges, gap_ms)
  var bench = Bench { session: ui.Session.new((60, 18)) }
  _ = bench.press("t20\r{twelfth_steps}g{gap_ms / 1000}.{(gap_ms % 1000).zero_pad(3)}\r")
  for twelfths in dodges { _ = bench.press("d\r{"+".repeat(twelfths - 1)}") }
  var onlooker = Onlooker(bench, "  "), lit_ms = 0, at = 0
  expect onlooker.screen.contains("Not started") == (planned.sum(span => span.2) > 20_000)
  if onlooker.screen.contains("Not started") { return }

  while lit_ms < 20_000 {
    expect not onlooker.screen.contains("finished")
    expect tool_line(onlooker.screen).starts_with(expected_line(planned, lit_ms))
    expect onlooker.bench.is_dim()
    lit_ms += onlooker.play(steps.get(at) else onlooker.finishing_step())
    at += 1
  }

  expect onlooker.screen.contains("The print is finished")
}
