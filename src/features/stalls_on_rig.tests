// These tests judge the program by what the terminal took, and when. Each setup ends in the Space
// that begins a lead-in, so LAMP ON is due at 3,000 ms.
import ../keys { escape, left, right, short_strip }
import ../rig { Outcome, Press, Script, Span, Spell, held, play }
import ../seconds

test "on a terminal that keeps up, each order comes on time" {
  outcome = play(Script { setup: "t2\r  ", end: 6_000 })
  expect outcome.orders() == [(:lead_in, 0), (:on, 3_000), (:off, 5_000)]
  expect outcome.screen().starts_with("The print is finished\nLAMP OFF\n")
}

test "a freeze or a stop in the middle of an exposure doesn't move its end" {
  (script, middle) = (Script { setup: "t4\r  ", end: 8_000 }, Span { from: 4_000, to: 6_000 })
  outcome = play(each(Script { ..script, freezes: [middle] }, Script { ..script, stops: [middle] }))
  expect outcome.orders() == [(:lead_in, 0), (:on, 3_000), (:off, 7_000)]
}

test "Ctrl-L on a frozen terminal doesn't stretch an exposure" {
  outcome = play(Script {
    setup: "t4\r  ",
    end: 10_000,
    freezes: [Span { from: 4_000, to: 6_000 }],
    presses: [Press { at: 4_010, keys: "\x0c" }],
  })

  expect outcome.orders() == [(:lead_in, 0), (:on, 3_000), (:off, 7_000)]
}

// The terminal freezes as the lead-in ends, and the program is stopped for a moment.
fn stalled_lead_in(plan: Str, presses: [Press], end: Int) -> Script {
  Script {
    setup: "{plan}  ",
    end,
    presses,
    freezes: [Span { from: 2_700, to: 6_000 }],
    stops: [Span { from: 2_700, to: 3_200 }],
    is_signaled: each(true, false),
    reads_late: each(true, false),
  }
}

test "a freeze interrupts a lead-in, even with a stop or stray keys at its end" {
  stopped = stalled_lead_in("t2\r", [], 6_900)
  typed = Script { ..stopped, stops: [], presses: held("xx", Span { from: 2_990, to: 3_010 }, 1) }
  script = each(stopped, typed)
  expect play(script).screen().contains("LAMP OFF: the lead-in was interrupted, with 2.0 s to go")

  presses = script.presses + [Press { at: 7_000, keys: " " }]
  expect play(Script { ..script, presses, end: 13_000 }).orders().last_items(4)
    == [(:off, 6_000), (:lead_in, 7_000), (:on, 10_000), (:off, 12_000)]
}

test "a dodge keeps its whole time after a freeze, a stop and a Space" {
  presses = [Press { at: 3_000, keys: " " }, Press { at: 7_000, keys: " " }]
  plan = "t8\rdface\r++"
  expect play(stalled_lead_in(plan, presses[..1], 6_900))
    .screen()
    .contains("interrupted, with 8.0 s to go")
  expect play(stalled_lead_in(plan, presses, 13_910)).screen().contains("DODGE 0.1 s: face")
}

test "a strip keeps its first exposure after a freeze, a stop and a Space" {
  outcome = play(stalled_lead_in(short_strip, [Press { at: 3_000, keys: " " }], 6_900))
  expect outcome.screen().contains("exposure 1 of 3")
  expect outcome.screen().contains("interrupted, with 2.0 s to go")
}

const with_a_burn = "t2\rbsky\r++  "

test "a key on a frozen terminal doesn't skip OFF" {
  (setup, heading) = each(
    (with_a_burn, "Next is exposure 2 of 2, 2.0 s: burn sky"),
    ("t2\r  ", "The print is finished"),
    ("{short_strip}  ", "Next is exposure 2 of 3"),
  )
  outcome = play(Script {
    setup,
    end: 10_000,
    freezes: [Span { from: 4_700, to: 6_000 }],
    presses: [Press { at: 5_700, keys: each(Key.space, Key.left).keys }],
  })

  expect outcome.orders() == [(:lead_in, 0), (:on, 3_000), (:off, 6_000)]
  expect outcome.screen().starts_with(heading)
}

test "Space on a frozen terminal doesn't hide an interrupted lead-in" {
  outcome = play(Script {
    setup: "t2\r  ",
    end: 10_000,
    freezes: [Span { from: 2_400, to: 6_000 }],
    presses: held(" ", Span { from: 2_400, to: 3_300 }),
  })

  expect outcome.orders().last() == (:off, 6_000)
  expect outcome.screen().contains("the lead-in was interrupted, with 2.0 s to go")
}

test "a key in OFF's half second isn't kept until a stop is over, but a fresh one then works" {
  outcome = play(Script {
    setup: with_a_burn,
    end: 8_000,
    stops: [Span { from: 5_100, to: 7_000 }],
    presses: [Press { at: 5_300, keys: each(Key.all).keys }, Press { at: 7_600, keys: " " }],
    is_signaled: each(true, false),
    reads_late: each(true, false),
  })

  expect outcome.orders().last_items(2) == [(:off, 5_000), (:lead_in, 7_600)]
  expect outcome.screen().contains("burn sky")
}

test "a held Space runs one exposure, and a fresh one starts the next" {
  (setup, next) = each((with_a_burn, "2 of 2, 2.0 s: burn sky"), ("{short_strip}  ", "2 of 3"))
  presses = held(" ", Span { from: 0, to: 15_000 }) + [Press { at: 16_000, keys: " " }]
  outcome = play(Script { setup, end: 17_000, presses })
  expect outcome.orders() == [(:lead_in, 0), (:on, 3_000), (:off, 5_000), (:lead_in, 16_000)]
  expect outcome.screen().contains(next)
}

// A base of 4 seconds, with a stop or a freeze from 1 second after LAMP ON until this time.
fn stalled_base(until: Int) -> Script {
  (script, span) = (Script { setup: "t4\r  ", end: until + 5_000 }, Span { from: 4_000, to: until })
  each(Script { ..script, stops: [span] }, Script { ..script, freezes: [span] })
}

test "a late OFF says how late it was, until the printer moves on" {
  script = Script { ..stalled_base(9_500), presses: [Press { at: 11_000, keys: "xqn" }] }
  expect play(script).screen().starts_with("The print is finished\nLAMP OFF was 2.5 s late\n")

  reprint = play(Script { ..script, end: 20_000, presses: [Press { at: 11_000, keys: "   " }] })
  expect reprint.orders().last_items(2) == [(:on, 14_000), (:off, 18_000)]
  expect reprint.screen().starts_with("The print is finished\nLAMP OFF\n")
}

test "going back or skipping ends the words about a late OFF" {
  script = Script { setup: with_a_burn, end: 8_000, stops: [Span { from: 4_000, to: 6_500 }] }
  expect play(script).screen().contains("LAMP OFF was 1.5 s late")

  (keys, top) = each(
    (left, "Exposure 1 of 2, 2.0 s: base\nPress Space"),
    (right, "The print is finished\nLAMP OFF\n"),
  )
  outcome = play(Script { ..script, presses: [Press { at: 7_500, keys }] })
  expect outcome.screen().starts_with(top) and not outcome.screen().contains("late")
}

test "an OFF that's under half a second late doesn't say so" {
  outcome = play(stalled_base(each(6_000, 7_200, 7_450)))
  expect outcome.screen().starts_with("The print is finished\nLAMP OFF\n")
}

test "a late OFF leaves the next exposure as it was" {
  outcome = play(Script {
    setup: each(with_a_burn, "{short_strip}  "),
    end: 8_000,
    freezes: [Span { from: 4_700, to: 6_000 }],
    presses: [Press { at: 5_700, keys: " " }],
  })

  expect outcome.screen().contains("LAMP OFF was 1.0 s late: press Space when you're ready")
  expect outcome.app.mode is :running(run) and run.exposure == 1 and run.left_ms() == 2_000
}

test "a pause's OFF is only late if it comes after the exposure would have ended" {
  // The digits don't change between the freeze and the key, so it's OFF's frame that waits.
  (until, line) = each((7_400, "LAMP OFF"), (9_500, "LAMP OFF was 2.5 s late"))
  outcome = play(Script {
    setup: "t4\r  ",
    end: 11_000,
    freezes: [Span { from: 5_005, to: until }],
    presses: [Press { at: 5_010, keys: "p" }],
  })

  expect outcome.screen().contains("{line}: paused with 2.0 s to go")
}

test "OFF isn't late if LAMP ON never came" {
  outcome = play(Script {
    setup: "t2\r  ",
    end: 11_000,
    freezes: [Span { from: 2_700, to: 9_000 }],
    stops: [Span { from: 2_700, to: 3_200 }],
    presses: [Press { at: 3_000, keys: each("", "p") }],
  })

  expect outcome.orders().last() == (:off, 9_000) and not outcome.screen().contains("late")
}

test "a small screen gives each order on time" {
  size = each((80, 2), (80, 1), (20, 1), (20, 24))
  outcome = play(Script { setup: "t2\rdface\r++bsky\r++  ", end: 6_000, size })
  expect outcome.orders() == [(:lead_in, 0), (:on, 3_000), (:off, 5_000)]
}

table Key | keys: Str {
  space   | " "
  stray   | "xx"
  pause   | "p"
  left    | left
  right   | right
  escape  | escape
  quit    | "q"
  redraw  | "\x0c"
}

type Tenths = Int where 0 <= it <= 30
type Mishap = freeze | stop | freeze_and_stop | press(Key) | hold(Key)

// A mishap begins this long after the one before it does, so they often overlap.
data Event { mishap: Mishap, after: Tenths, length: Tenths }
type Events = List<Event> where it.size <= 8

data Trouble { events: Events, is_strip: Bool, is_signaled: Bool, reads_late: Bool }

// Either job begins with two exposures of 2 seconds, and the trouble begins late in its lead-in.
fn Trouble.script(self) -> Script {
  var script = Script {
    setup: if @is_strip { "{short_strip}  " } else { "t2\rdface\r++bsky\r++  " },
    end: 6_000,
    is_signaled: @is_signaled,
    reads_late: @reads_late,
  }

  var at = 2_710
  for event in @events {
    at += 100 * event.after
    span = Span { from: at, to: at + 100 * event.length }
    script.end = max(script.end, span.to + 3_000)
    if event.mishap is :freeze | :freeze_and_stop { script.freezes.push(span) }
    match event.mishap {
      :freeze => {}
      :stop => script.stops.push(span)
      :freeze_and_stop => script.stops.push(Span { from: at, to: (at + span.to) / 2 })
      :press(key) => script.presses.push(Press { at, keys: key.keys })
      :hold(key) => script.presses += held(key.keys, span)
    }
  }

  script
}

test "whatever goes wrong, light is only counted for time that the terminal showed LAMP ON" (
  trouble: Trouble,
) {
  set_time_limit(120s)
  for spell in play(trouble.script()).spells {
    expect spell.light_ms <= if spell.told is :on { spell.to - spell.from } else { 0 }
  }
}

// Plays it again with no key after this OFF's half second, so that OFF is there for good. Keys in
// its last tenth of a second are left out too, since a stall that begins there can use it up.
fn left_at(script: Script, off: Spell) -> Outcome {
  presses = script.presses.filter(press => press.at <= off.from + 400)
  play(Script { ..script, presses, end: script.end + 1_000 })
}

test "whatever goes wrong, OFF follows LAMP ON, and keys up to its half second do nothing" (
  trouble: Trouble,
) {
  set_time_limit(120s)
  script = trouble.script()
  spells = play(script).spells
  for index in 1..spells.size {
    if spells[index - 1].told is not :on { continue }
    off = spells[index]
    expect off.told is :off and off.to >= min(off.from + 500, script.end)

    outcome = left_at(script, off)
    expect outcome.spells.size == index + 1
    expect outcome.app.question is none and outcome.app.notice.is_empty()
  }
}

test "whatever goes wrong, it says so if LAMP ON was up half a second too long, and by how much" (
  trouble: Trouble,
) {
  set_time_limit(120s)
  script = trouble.script()
  spells = play(script).spells
  for index in 1..spells.size {
    (on, off) = (spells[index - 1], spells[index])
    if on.told is not :on { continue }

    outcome = left_at(script, off)
    :running(run) = outcome.app.mode else panic("it left the run")
    screen = outcome.screen()
    planned_ms = on.light_ms + if screen.contains("paused") { run.left_ms() } else { 0 }
    late_ms = off.from - on.from - planned_ms
    if late_ms >= 500 and not screen.contains("interrupted") {
      expect screen.contains("LAMP OFF was {seconds.text(late_ms)} s late")
    } else {
      expect not screen.contains("late")
    }
  }
}

type Period = Int where 30 <= it <= 400

test "whatever goes wrong, a held Space starts one exposure at most" (
  trouble: Trouble,
  period: Period,
) {
  set_time_limit(120s)
  script = trouble.script()
  presses = held(" ", Span { from: 0, to: script.end }, period)
  spells = play(Script { ..script, presses }).spells
  expect spells.map(spell => spell.told) is [:lead_in, :on, :off] | [:lead_in, :off]
}
