// Running a print: its countdowns, pausing, going back and skipping, and OFF's half second.
import extra/term_ui as ui
import ../bench { Bench, screen_after }
import ../keys { escape, left, portrait, right }

test "a print is counted down, one exposure for each press of Space" {
  var bench = Bench {}
  expect bench.press("{portrait} ").contains("Exposure 1 of 2, 16.0 s: base\nPress Space")
  expect bench.wait(1h).contains("Press Space")
  expect bench.press(" ").contains("Switch the lamp on in")
  expect bench.wait(2980ms).contains("Switch the lamp on in")
  expect bench.wait(20ms).contains("LAMP ON")
  expect bench.wait(1s).contains("DODGE 7.0 s: face, then hands")
  expect bench.wait(7s).contains("DODGE 3.3 s: hands\n")
  expect bench.wait(4s).contains("No more dodging")
  expect bench.wait(3980ms).contains("LAMP ON")
  expect bench.wait(20ms).contains("Next is exposure 2 of 2, 48.0 s: burn sky\nLAMP OFF")
  expect bench.wait(1h).contains("LAMP OFF")
  expect bench.press(" ").contains("Switch the lamp on in")
  expect bench.wait(50980ms).contains("LAMP ON")
  expect bench.wait(20ms).contains("The print is finished\nLAMP OFF")
  expect bench.press(" ").contains("The print is finished")
  _ = bench.wait(1s)
  expect bench.press(" ").contains("Burn sky +2 48.0")
}

test "the first print in README.md runs as shown" {
  var bench = Bench {}
  expect bench.press("t16\rdface\r++bsky\r++")
    .contains("stops seconds\nBase 0 16.0\nDodge face -1 8.0\nBurn sky +1 16.0")
  expect bench.press(" ").contains("Exposure 1 of 2, 16.0 s: base")
  expect bench.press(" ").contains("Switch the lamp on in")
  lit = bench.wait(3s)
  expect lit.contains("LAMP ON") and lit.contains("DODGE 8.0 s: face")
  expect bench.wait(8s).contains("No more dodging")
  expect bench.wait(8s).contains("Next is exposure 2 of 2, 16.0 s: burn sky\nLAMP OFF")
  _ = bench.wait(5s)
  expect bench.expose(16s).contains("The print is finished\nLAMP OFF")
  expect bench.press(" ").contains("Base 0 16.0")
  _ = bench.press("qy")
  expect bench.session.has_quit()
}

test "each burn is counted down under its own name, for the time that the plan showed" {
  var bench = Bench {}
  expect bench.press("t8\rbsky\r+++++bedge\rbroad\r++")
    .contains("Base 0 8.0\nBurn sky +2 24.0\nBurn edge +1/3 2.1\nBurn road +1 8.0")
  _ = bench.press(" ")
  for (heading, time) in [
    ("1 of 4, 8.0 s: base", 8s),
    ("2 of 4, 24.0 s: burn sky", 24s),
    ("3 of 4, 2.1 s: burn edge", 2_079ms),
    ("4 of 4, 8.0 s: burn road", 8s),
  ] {
    _ = bench.press(" ")
    expect bench.wait(3s + time - 1ms).contains("{heading}\nLAMP ON")
    expect bench.wait(20ms).contains("LAMP OFF")
    _ = bench.wait(1m)
  }
}

test "the big digits show the lead-in, the time that's left and then OFF" {
  // These are too few rows for segments, so the digits are plain text.
  var bench = Bench { session: ui.Session.new((40, 4)) }
  expect bench.press(" ").ends_with("\n10.0")
  expect bench.press(" ").ends_with("\n3")
  expect bench.wait(2s).ends_with("\n1")
  expect bench.wait(3500ms).ends_with("\n7.5")
  expect bench.wait(7500ms).ends_with("\nOFF")
}

test "dodges that don't fit keep a run from starting" {
  screen = screen_after("d\r++d\r+++  ")
  expect screen.contains("DON'T FIT") and screen.contains("Not started")
}

test "no other key disturbs a countdown" {
  var bench = Bench {}
  _ = bench.press("{portrait}  ")
  _ = bench.wait(4s)
  _ = bench.press(each(" ", "qy", "\x03y", "\x1a", left, right, "\r", "x"))
  expect bench.wait(1s).contains("DODGE 6.0 s: face") and not bench.session.has_quit()
}

test "trying to quit in a countdown doesn't cover it, or the OFF that follows" {
  var small = Bench { session: ui.Session.new((16, 2)) }
  _ = small.press("  q")
  expect small.wait(5s).ends_with("8.0") and small.wait(8s).ends_with("OFF")

  var bench = Bench {}
  expect bench.press("  q").contains("Pause before you quit.")
  expect not bench.wait(13s).contains("Pause before you quit.")
}

test "a pause keeps its place, and the rest has a lead-in of its own" {
  var bench = Bench {}
  _ = bench.press("{portrait}  ")
  _ = bench.wait(5s)
  expect bench.press(each("p", escape)).contains("LAMP OFF: paused with 14.0 s to go")
  _ = bench.wait(500ms)
  expect bench.press(escape).contains("Abandon it?")
  _ = bench.press("n")
  _ = bench.wait(1m)
  expect bench.press(" ").contains("Switch the lamp on in")
  expect bench.wait(4s).contains("DODGE 5.0 s: face")
  _ = bench.press(escape)
  _ = bench.wait(500ms)
  expect bench.press("{escape}y").contains("Base 0 16.0")
}

// A base of 10 seconds and a one-stop burn, with the base paused.
fn paused_with_6_seconds_to_go() -> Bench {
  var bench = Bench {}
  _ = bench.press("bsky\r++  ")
  _ = bench.wait(7s)
  _ = bench.press("p")
  expect bench.wait(500ms).contains("LAMP OFF: paused with 6.0 s to go")
  bench
}

test "Left asks before it begins a paused exposure again" {
  var bench = paused_with_6_seconds_to_go()
  paused = bench.press("")
  expect bench.press(left).contains("This exposure has 6.0 s to go. Begin it again?")
  expect bench.press(each(" ", "n", left, right, escape, "q")) == paused
  expect bench.wait(1m) == paused
  expect bench.press("{left}y").contains("Exposure 1 of 2, 10.0 s: base\nPress Space")
}

test "Right asks before it skips the rest of a paused exposure" {
  var bench = paused_with_6_seconds_to_go()
  paused = bench.press("")
  expect bench.press(right).contains("This exposure has 6.0 s to go. Skip the rest of it?")
  expect bench.press(each("n", " ", left, right, escape, "q")) == paused
  expect bench.press("{right}y").contains("Exposure 2 of 2, 10.0 s: burn sky\nPress Space")
  expect bench.press(left).contains("Exposure 1 of 2, 10.0 s: base\nPress Space")
}

test "Left and Right still ask after the next lead-in is paused or interrupted" {
  var bench = paused_with_6_seconds_to_go()
  _ = bench.press(" ")
  _ = if each(true, false) { bench.press("p") } else { bench.stop(5s) }
  _ = bench.wait(500ms)
  expect bench.press(each(left, right)).contains("This exposure has 6.0 s to go.")
}

test "Left and Right act at once if the exposure hasn't begun, or the print is finished" {
  var bench = Bench {}
  expect bench.press("bsky\r++ {right}").contains("burn sky\nPress Space")
  expect bench.press(right).contains("The print is finished")
  expect bench.press(left).contains("burn sky\nPress Space")
}

test "a print that's between exposures is abandoned only after y" {
  var bench = Bench {}
  _ = bench.press("{portrait}  ")
  _ = bench.wait(19s)
  _ = bench.wait(1s)
  expect bench.press(escape).contains("Abandon it?")
  expect bench.press(each("n", " ", escape)).contains("burn sky\nLAMP OFF")
  expect bench.press("{escape}y").contains("Base 0 16.0")
}

test "no key wipes OFF in the half second after a countdown stops" {
  // The countdown ends with a burn to come, ends the print, or is paused.
  (steps, time, stop) = each(("b\r", 13s, ""), ("", 13s, ""), ("", 5s, "p"))
  keys = each(" ", left, right, escape, "{escape}y", "qy", "\x03y")
  var bench = Bench {}
  _ = bench.press("{steps}  ")
  _ = bench.wait(time)
  off = bench.press(stop)
  expect off.contains("LAMP OFF") and bench.press(keys) == off
  _ = bench.wait(499ms)
  expect bench.press(keys) == off and not bench.session.has_quit()
  _ = bench.wait(if keys == " " { 500ms } else { 1ms })

  // Then the keys work again, though a finished print has nothing to skip.
  has_effect = bench.press(keys) != off or bench.session.has_quit()
  expect has_effect == not (keys == right and off.contains("finished"))
}

test "Space begins that half second again" {
  var bench = Bench {}
  _ = bench.press("b\r  ")
  off = match each("completed", "paused", "interrupted") {
    "completed" => bench.wait(13s)
    "paused" => {
      _ = bench.wait(5s)
      bench.press("p")
    }
    else => bench.stop(5s)
  }

  for _ in 0..3 {
    _ = bench.wait(499ms)
    expect bench.press(" ") == off
  }

  _ = bench.wait(500ms)
  expect bench.press(" ").contains("Switch the lamp on in")
}
