// Stops and freezes in a run, to the millisecond. stalls_on_rig.tests has those that overlap.
import extra/term_ui as ui
import ../bench { Bench }
import ../keys { escape, left, right, short_strip }
import ../onlooker { Onlooker, Steps }

test "a stall past the end of the lead-in holds OFF, and waits for Space" {
  base = each(10s, 2s)
  var bench = Bench {}
  _ = bench.press("t{base.seconds()}\r  ")
  _ = bench.wait(1s)
  off = bench.stop(5s)
  expect off.contains("LAMP OFF: the lead-in was interrupted") and not off.contains("finished")
  _ = bench.wait(499ms)
  expect bench.press(" ") == off and bench.wait(501ms) == off
  _ = bench.press(" ")
  expect bench.wait(2_980ms).contains("Switch the lamp on in")
  expect bench.wait(20ms).contains("LAMP ON")
  expect bench.wait(base - 1ms).contains("LAMP ON")
  expect bench.wait(20ms).contains("The print is finished")
}

test "after a late LAMP ON, the exposure and its dodge get their whole time" {
  var bench = Bench {}
  _ = bench.press("dface\r++  ")
  screen = bench.stop(3s + each(300ms, 499ms))
  expect screen.contains("LAMP ON") and screen.contains("DODGE 5.0 s: face")
  expect bench.wait(4_980ms).contains("DODGE 0.0 s: face")
  expect bench.wait(20ms).contains("No more dodging")
  expect bench.wait(4_980ms).contains("LAMP ON")
  expect bench.wait(20ms).contains("The print is finished")
}

test "LAMP ON isn't ordered half a second late, even if it's a key that wakes the program" {
  var bench = Bench {}
  _ = bench.press("  ")
  keys = each("", " ", "p", escape, right)
  expect bench.stop(3_500ms, keys).contains("the lead-in was interrupted")
}

test "an interrupted lead-in keeps a paused exposure's place" {
  var bench = Bench {}
  _ = bench.press("  ")
  _ = bench.wait(7s)
  _ = bench.press("p")
  _ = bench.wait(1s)
  _ = bench.press(" ")
  _ = bench.wait(1s)
  expect bench.stop(5s).contains("LAMP OFF: the lead-in was interrupted, with 6.0 s to go")
  expect bench.wait(1h).contains("6.0 s to go")
}

test "a stall in a strip's lead-in holds OFF, and still says what to cover" {
  var bench = Bench {}
  _ = bench.press("{short_strip} ")
  _ = bench.expose(2s)
  _ = bench.press(" ")
  off = if each(true, false) { bench.stop(3_500ms) } else { bench.freeze(3_500ms) }
  expect off.contains("the lead-in was interrupted, with 2.0 s to go")
  expect off.contains("COVER PATCH 1") and bench.press(each(" ", left, escape)) == off
  _ = bench.wait(500ms)
  expect bench.expose(2s).contains("COVER PATCHES 1 AND 2")
}

test "LAMP ON waits for a frozen terminal, until it would be half a second late" {
  var bench = Bench {}
  _ = bench.press("dface\r++  ")
  _ = bench.stop(3_300ms)
  expect bench.freeze(180ms).contains("DODGE 5.0 s: face")
  expect bench.freeze(20ms).contains("the lead-in was interrupted, with 10.0 s to go")
}

test "a key doesn't show that the terminal has taken LAMP ON" {
  var bench = Bench {}
  _ = bench.press("  ")
  expect bench.freeze(3s).contains("LAMP ON")
  _ = bench.press(" ")
  _ = bench.freeze(20ms)
  expect bench.app.mode is :running(run) and run.given_ms == 0
}

test "a stall with the lamp on follows the clock" {
  var bench = Bench { session: ui.Session.new((40, 4)) }
  _ = bench.press("  ")
  _ = bench.wait(5s)
  screen = if each(true, false) { bench.stop(3s) } else { bench.freeze(3s) }
  expect screen.ends_with("LAMP ON\n\n5.0")
}

test "a pause that comes after the end, but before OFF is drawn, leaves OFF up" {
  var bench = Bench {}
  _ = bench.press("  ")
  expect bench.wait(12_990ms).contains("LAMP ON")
  expect bench.stop(each(10ms, 2s), keys: escape).contains("The print is finished\nLAMP OFF")
}

test "however it stalls, the light that's counted is the time that LAMP ON was up" (steps: Steps) {
  var onlooker = Onlooker(Bench { session: ui.Session.new((40, 4)) }, "  "), lit_ms = 0
  for step in steps {
    lit_ms += onlooker.play(step)
    expect onlooker.screen.contains("finished") == (lit_ms >= 10_000)
    if lit_ms >= 10_000 { return }
    expect onlooker.bench.app.mode is :running(run) and run.given_ms == lit_ms
  }
}

// The patches that the screen says to leave uncovered, in a strip of three.
fn uncovered(screen: Str) -> List<Int> {
  for (words, first, last) in [
    ("COVER NOTHING", 0, 2),
    ("COVER PATCH 1", 1, 2),
    ("COVER PATCHES 1 AND 2", 2, 2),
    ("EXPOSE ONLY PATCH 1", 0, 0),
    ("EXPOSE ONLY PATCH 2", 1, 1),
    ("EXPOSE ONLY PATCH 3", 2, 2),
  ] {
    if screen.contains(words) {
      return List.filled_by(last - first + 1, index => first + index)
    }
  }

  panic("it doesn't say what to cover")
}

test "a printer who follows the screen gives each patch its listed time, however it stalls" (
  steps: Steps,
  is_separate: Bool,
) {
  var onlooker = Onlooker(
    Bench { session: ui.Session.new((40, 6)) },
    "{short_strip}{if is_separate { "m" } else { "" }} ",
    pause_keys: "p{left}y{right}y",
  )
  var light = [0, 0, 0], at = 0
  while not onlooker.screen.contains("finished") {
    :running(run) = onlooker.bench.app.mode else panic("it left the run")
    (screen, left_ms) = (copy onlooker.screen, run.left_ms())
    lit_ms = onlooker.play(steps.get(at) else onlooker.finishing_step())

    // Light past an exposure's end is the stall's doing, and isn't counted.
    if lit_ms > 0 {
      for patch in uncovered(screen) { light[patch] += min(lit_ms, left_ms) }
    }

    at += 1
  }

  expect light == [2_000, 4_000, 8_000]
}
