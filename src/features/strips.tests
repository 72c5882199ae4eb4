// Setting up a test strip, running it and reading it.
import system { FakeDisk }
import ../bench { Bench, screen_after }
import ../keys { down, escape, left, right, short_strip, twelfth_steps, up, whole_steps }

with Fs, Disk, FileInfo, FileControl = FakeDisk.new()

test "a strip is centered on the base, and shows the exposure that completes each patch" {
  expect screen_after("").contains("e test strip")
  screen = screen_after("t16\re")
  expect screen.starts_with("Test strip: 7 patches, covering, steps of 1/3 stop")
  expect screen.contains("""
    stops seconds exposure
    Patch 1 -1 8.0 8.0
    Patch 2 -2/3 10.1 2.1
    Patch 3 -1/3 12.7 2.6
    Patch 4 0 16.0 3.3
    Patch 5 +1/3 20.2 4.2
    Patch 6 +2/3 25.4 5.2
    Patch 7 +1 32.0 6.6
    """)
  expect screen_after("t16\rem").contains("Patch 1 -1 8.0 8.0\nPatch 2 -2/3 10.1 10.1")
}

test "the count stops at 3 and at 9, and is kept with the method and the step size" {
  var bench = Bench {}
  expect bench.press("e{right}{right}").starts_with("Test strip: 9 patches")
  expect bench.press(left).starts_with("Test strip: 7 patches")
  expect bench.press("{left}{left}{left}Mf").starts_with("Test strip: 3 patches, separate")
  expect bench.press(escape).starts_with("New plan steps of 1/4 stop")
  expect bench.press("ce").starts_with("Test strip: 3 patches, separate, steps of 1/4 stop")
  expect bench.press("m").starts_with("Test strip: 3 patches, covering")
}

test "a strip that can't be made says at once which patch or exposure is at fault" {
  (keys, reason) = each(
    ("e{twelfth_steps}", "exposure 2 would be 0.5 s"),
    ("t2\re{whole_steps}{left}", "patch 1 would be 0.5 s"),
    ("t2\re{whole_steps}{left}m", "patch 1 would be 0.5 s"),
    ("t1.99\re", "patch 1 would be just under 1.0 s"),
    ("t1.999\re", "exposure 2 would be 0.3 s"),
    ("t8000\re", "patch 5 would be 10079.4 s"),
    ("t4999.51\re", "patch 7 would be just over 9999.0 s"),
    ("t1\r{whole_steps}{"+".repeat(9)}e", "patch 6 would be over 10 stops from the time"),
  )
  expect screen_after(keys).contains("THIS STRIP CAN'T RUN: {reason}")
  screen = screen_after("{keys}  ")
  expect screen.contains("THIS STRIP CAN'T RUN: {reason}") and screen.contains("Not started")
}

// Returns the numbers of the patches whose rows are marked.
fn marked_patches(edit bench: Bench) -> List<Int> {
  marked = bench.marked_text()
  marked.lines().filter_map(line => (try line.strip_prefix("Patch ")).first_bytes(1).to_int())
}

test "every row that keeps a strip from being made is marked" {
  (keys, rows): (Text, List<Int>) = each(("e", []), ("t4\re", [2, 3, 4]), ("t8000\re", [5, 6, 7]))
  var bench = Bench {}
  _ = bench.press(keys)
  expect marked_patches(edit bench) == rows
}

test "a strip that one method or count refuses can run with another" {
  expect screen_after("e{twelfth_steps} m").contains("Patch 1 -1/4 8.4 8.4")
  expect screen_after("e{twelfth_steps} m").contains("Patch 7 +1/4 11.9 11.9")
  expect screen_after("e{twelfth_steps} m ").contains("Exposure 1 of 7, 8.4 s")
  expect screen_after("t2\re{whole_steps}{left} {left}{each("", "m")} ")
    .contains("Exposure 1 of 3, 1.0 s")
}

test "dodges play no part in a strip's setup, even if they don't fit" {
  expect screen_after("d\r++d\r+++b\re") == screen_after("e")
}

test "a strip runs even if the dodges don't fit" {
  expect screen_after("d\r++d\r+++b\re ") == screen_after("e ")
}

test "a strip says what to cover, while it waits for each Space and in the lead-in" {
  (method, steps) = each(
    ("", [("COVER NOTHING", 2s), ("COVER PATCH 1", 2s), ("COVER PATCHES 1 AND 2", 4s)]),
    ("m", [("EXPOSE ONLY PATCH 1", 2s), ("EXPOSE ONLY PATCH 2", 4s), ("EXPOSE ONLY PATCH 3", 8s)]),
  )
  var bench = Bench {}
  _ = bench.press("{short_strip}{method} ")
  for index, (cover, time) in steps {
    waiting = bench.wait(1h)
    expect waiting.contains("{index + 1} of 3, {time.seconds()}.0 s: test strip")
    expect waiting.contains("Space when you're ready") and waiting.contains("\n{cover}\n")
    lead_in = bench.press(" ")
    expect lead_in.contains("Switch the lamp on in") and lead_in.contains("\n{cover}\n")
    _ = bench.press("p")
    _ = bench.expose(time)
  }

  finished = bench.press("")
  expect finished.contains("The strip is finished\nLAMP OFF")
  expect not finished.contains("COVER") and not finished.contains("EXPOSE")
  expect bench.press(" ").contains("Patch 1 -1 2.0\nPatch 2 0 4.0\nPatch 3 +1 8.0")
  expect bench.press(escape).contains("Base 0 4.0")
  expect bench.press("") == screen_after("t4\r{whole_steps}")
}

test "Left and Right only say that they can't be used in a strip" {
  key = each(left, right)
  var bench = Bench {}
  _ = bench.press("{short_strip} ")
  _ = bench.expose(2s)
  waiting = bench.press(key)
  expect waiting.contains("Left and Right can't be used") and waiting.contains("2 of 3, 2.0 s")

  _ = bench.press(" ")
  expect bench.press(key).contains("Left and Right can't be used")
  _ = bench.wait(4s)
  _ = bench.press("p")
  _ = bench.wait(500ms)
  paused = bench.press(key)
  expect paused.contains("Left and Right can't be used") and not paused.contains("y yes")
  expect bench.press("y").contains("2 of 3, 2.0 s: test strip\nLAMP OFF: paused with 1.0 s to go")
  _ = bench.expose(1s)
  _ = bench.expose(4s)
  expect bench.press(key).contains("The strip is finished")
  expect bench.press(" ").contains("Patch 1 -1 2.0\nPatch 2 0 4.0\nPatch 3 +1 8.0")
}

test "an unfinished strip goes back to its setup, after y if it has had any light" {
  var bench = Bench {}
  setup = bench.press(short_strip)
  expect bench.press(" {escape}") == setup
  _ = bench.press(" ")
  waiting = bench.expose(2s)
  expect bench.press(escape).contains("This strip isn't finished. Abandon it?")
  expect bench.press(each("n", " ", escape)) == waiting
  expect bench.press("q").contains("Put your paper away") and bench.press("n") == waiting
  expect bench.press("{escape}y") == setup
}

// A base of 16 seconds, a one-stop dodge and a one-stop burn, with their strip just finished.
pub fn after_a_strip() -> Bench {
  var bench = Bench {}
  _ = bench.press("t16\rdface\r++bsky\r++e ")
  for ms in [8_000, 2_079, 2_620, 3_301, 4_159, 5_239, 6_602] {
    _ = bench.expose(Duration.from_ms(ms))
  }

  bench
}

const patches_around_16 = """
  Patch 1 -1 8.0
  Patch 2 -2/3 10.1
  Patch 3 -1/3 12.7
  Patch 4 0 16.0
  Patch 5 +1/3 20.2
  Patch 6 +2/3 25.4
  Patch 7 +1 32.0
  """

test "a patch becomes the base, whatever has changed since, and the dodges and burns follow" {
  var bench = after_a_strip()
  reading = bench.press(" ")
  expect reading.contains(patches_around_16) and bench.press("  ") == reading
  expect bench.press("{down}\r")
    .contains("Base from 16.0 s +1/3 20.2\nDodge face -1 10.1\nBurn sky +1 20.2")
  expect bench.press("t30\rfr") == reading and marked_patches(edit bench) == [4]
  screen = bench.press("{up}\r")
  expect screen.contains("Base from 16.0 s -1/3 12.7\nDodge face -1 6.3\nBurn sky +1 12.7")
  expect screen.starts_with("New plan (not saved) steps of 1/4 stop")
}

test "the reading starts at the middle patch, and stops at each end" {
  (keys, base) = each(("", "0 16.0"), (up.repeat(9), "-1 8.0"), (down.repeat(9), "+1 32.0"))
  var bench = after_a_strip()
  bench.session.resize((30, each(1, 6, 24)))
  expect bench.press(" {keys}").contains(base)
  bench.session.resize((80, 24))
  expect bench.press("\r").contains("{base}\nDodge face")
}

test "a finished strip is remembered however it's left, and whatever plan is opened" {
  _ = screen_after("t20\rsabbey\r")
  var bench = after_a_strip()
  expect bench.press(each(escape, " {escape}")).contains("Base 0 16.0")
  expect not bench.press(each("cy", "o\ry")).contains("sky")
  expect bench.press("e{left}m{escape}r").contains(patches_around_16)
}

test "the next strip is remembered only once it's finished" {
  var bench = after_a_strip()
  _ = bench.press("{escape}{short_strip} ")
  _ = bench.expose(2s)
  expect bench.press("{escape}y{escape}r").contains(patches_around_16)
  _ = bench.press("{escape}e ")
  for time in [2s, 2s, 4s] { _ = bench.expose(time) }
  expect bench.press("{escape}r").contains("Patch 1 -1 2.0\nPatch 2 0 4.0\nPatch 3 +1 8.0\n\n")
}

test "r says when there's no strip, even after a print" {
  var bench = Bench {}
  expect bench.press("r").contains("There's no finished strip")
    and bench.press("").contains("r read")
  _ = bench.press(" ")
  _ = bench.expose(10s)
  expect bench.press(" r").contains("There's no finished strip")
}

// Goes on from a strip around 16 seconds to a base of 12.7, and gives it three more areas.
fn after_matching_areas() -> Bench {
  var bench = after_a_strip()
  _ = bench.press(" {up}\r")
  expect bench.press("r{down}{down}{down}a").contains("Area to burn: ")
  expect bench.press("cloud\r").contains("Burn sky +1 12.7\nBurn cloud +1 1/3 19.3")
  expect bench.press("r{up}{up}{up}a").contains("Area to dodge: ")
  expect bench.press("\r").contains("Dodge face -1 6.3\nDodge area 1 -2/3 4.7")
  refused = bench.press("r{up}a")
  expect refused.contains("Not added: to the nearest twelfth") and not refused.contains("Area to")
  expect bench.press("{escape}t30\rrahat\r").contains("Dodge hat -11/12 14.1")
  bench
}

test "a adds the dodge or the burn that takes an area from the present base to a patch" {
  var bench = after_matching_areas()
  screen = bench.press("")
  expect screen.contains("THE DODGES DON'T FIT") and screen.contains("Base 0 30.0")
  expect bench.app.editor.plan.dodges.size == 3 and bench.app.editor.plan.burns.size == 2
}

test "an area that's too far from the base, or whose name is canceled, isn't added" {
  var bench = after_a_strip()
  plan = bench.press("{escape}t9999\r")
  refused = bench.press("r{up}{up}{up}a")
  expect refused.contains("Not added: that patch is over 10 stops") and refused.contains("Patch 1")
  expect bench.press("{down}a").contains("Area to dodge: ")
  expect bench.press("hat{escape}") == plan
}

test "an abandoned strip changes nothing, and no strip is saved with the plan" {
  var bench = after_matching_areas()
  plan = bench.press("")
  _ = bench.press("e ")
  _ = bench.expose(15s)
  expect bench.press(escape).contains("Abandon it?")
  expect bench.press("y{escape}") == plan
  expect bench.press("r").contains(patches_around_16)
  _ = bench.press("{escape}sabbey\rqy")
  expect bench.session.has_quit()

  var again = Bench {}
  expect again.press("o\rr").contains("There's no finished strip")
  expect again.app.editor.plan == bench.app.editor.plan
}
