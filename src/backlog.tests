// These tests judge the program by what the terminal took, and when. Each setup ends in the Space
// that begins a lead-in, so LAMP ON is due at 3,000 ms.
import ./rig { Press, Script, Span, held, play }

test "on a terminal that keeps up, each order comes on time" {
  outcome = play(Script { setup: "t2\r  ", end: 6_000 })
  expect outcome.orders() == [(:lead_in, 0), (:on, 3_000), (:off, 5_000)]
  expect outcome.screen().starts_with("The print is finished\nLAMP OFF\n")
}

test "a freeze or a stop in the middle of an exposure doesn't move its end" {
  (script, middle) = (Script { setup: "t4\r  ", end: 8_000 }, Span { from: 4_000, to: 6_000 })
  outcome = play(each(Script { ..script, freezes: [middle] }, Script { ..script, stops: [middle] }))
  expect outcome.orders() == [(:lead_in, 0), (:on, 3_000), (:off, 7_000)]
}

test "Ctrl-L on a frozen terminal doesn't stretch an exposure" {
  outcome = play(Script {
    setup: "t4\r  ",
    end: 10_000,
    freezes: [Span { from: 4_000, to: 6_000 }],
    presses: [Press { at: 4_010, keys: "\x0c" }],
  })

  expect outcome.orders() == [(:lead_in, 0), (:on, 3_000), (:off, 7_000)]
}
