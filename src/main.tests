// These tests run the real main on a simulated machine, where waiting takes no time.
import tasks
import server/scenarios { HostProcess, becomes_true, start_command }
import ./emulator { is_dark, is_dim, play }

fn screen(process: HostProcess) -> Text { play(process.terminal_output()).frame(0).text() }

// Types the keys, and waits for a dark screen that shows the text.
fn press(process: HostProcess, keys: Str, expected: Str) {
  process.type_text(keys)
  expect becomes_true(1s, () => screen(process).contains(expected))
  expect is_dark(play(process.terminal_output()))
}

fn start(arguments: Str = "plans") -> HostProcess {
  process = start_command(arguments, has_terminal: true)
  press(process, "", "Base")
  process
}

test "quitting gives the terminal its colors back" with scenarios {
  scenarios.run(main, autostart: false, () => {
    process = start()
    press(process, each("q", "\x03"), "Put your paper away")
    process.type_text("y")
    expect process.wait_for_exit(1s) == 0
    expect process.terminal_output().ends_with(safelight.lights_on())
  })
}

test "a plan is saved, and another copy makes a print from it" with scenarios {
  scenarios.run(main, autostart: false, () => {
    (first, second) = (start(), start())
    press(first, "t2\rbsky\r++sabbey\r", "Saved abbey.")
    press(second, "sabbey\r", "There's already a plan called abbey.")
    press(second, "n\x1bo\r  ", "Switch the lamp on in")
    _ = tasks.sleep(3s)
    press(second, "\x1a", "LAMP ON")
    _ = tasks.sleep(2s)
    press(second, "", "Next is exposure 2 of 2, 2.0 s: burn sky")
  })
}

test "a countdown follows the clock, however long it waited and whatever is pressed"
    with scenarios {
  scenarios.run(main, autostart: false, () => {
    process = start()
    press(process, "t2\r ", "Press Space")
    _ = tasks.sleep(1h)
    process.type_text(" ")
    for (time, expected) in [
      (2_950ms, "Switch the lamp on in"),
      (100ms, "LAMP ON"),
      (1_900ms, "LAMP ON"),
      (100ms, "LAMP OFF"),
    ] {
      _ = tasks.sleep(time)
      expect screen(process).contains(expected)
      process.type_text("x \x1b[C")
    }
  })
}

test "a signal leaves the terminal dark" with scenarios {
  scenarios.run(main, autostart: false, () => {
    process = start()
    process.signal(each(:term, :int, :quit))
    expect process.wait_for_exit(1s) is not none
    expect screen(process).contains("left the terminal dark")
    expect is_dark(play(process.terminal_output()))
  })
}

test "help and mistakes in the command line are dim" with scenarios {
  (arguments, code, expected) = each(("--help", 0, "fractions of a stop"), ("--what", 2, "--what"))
  scenarios.run(main, autostart: false, () => {
    process = start_command(arguments, has_terminal: true)
    expect process.wait_for_exit(1s) == code and screen(process).contains(expected)
    for row in play(process.terminal_output()).frame(0).runs() {
      expect row.all(run => run.text.is_blank() or is_dim(run.style))
    }
  })
}

test "it says so if there's no terminal" with scenarios {
  scenarios.run(main, autostart: false, () => {
    process = start_command("")
    expect process.wait_for_exit(1s) == 1
    expect process.stderr() == "darkroom: its input and output have to be a terminal\n"
  })
}
