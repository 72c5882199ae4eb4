#!/usr/bin/env python3
"""Checks that the built program writes nothing bright, in a print, at errors and at signals."""
import json, os, signal, time
from brightness import check_dark
from driver import Darkroom
from plan_files import write_plan


def a_print_in_real_time():
    darkroom = Darkroom(TERM="xterm", NO_COLOR="1")
    darkroom.press("t2\rdface🌞\r++sabbey\r", "Saved")
    pressed = time.monotonic()
    lamp_on = darkroom.press("  ", "LAMP ON")
    darkroom.resize(200, 60)
    lamp_off = darkroom.press("\x1a\x1c", "OFF")

    # A busy machine can only make these late. The simulated tests check the exact times.
    assert 2.99 <= lamp_on - pressed < 4 and 4.99 <= lamp_off - pressed < 6

    darkroom.wait_out_off()
    darkroom.quit()


def errors_and_bright_names():
    write_plan("a damaged one", '{"\\u001b[0m\\u0007🌞": 1}', "odd")
    areas = [{"name": "🌞\x1b[0m" + "n" * 200, "twelfths": 120}] * 5000
    plan = {"base": {"start_ms": 9_999_000}, "dodges": areas, "burns": areas}
    write_plan("huge", json.dumps(plan), "odd")
    darkroom = Darkroom(["odd"], TERM="xterm-256color", COLORTERM="truecolor")
    darkroom.press("o\r", "Can't open")
    darkroom.press("\x1b[B\r ", "Not started")
    darkroom.quit()

    write_plan("huge", json.dumps({**plan, "dodges": []}), "odd")
    darkroom = Darkroom(["odd"], TERM="linux")
    darkroom.press("o\x1b[B\r \x1b[C ", "10228977.0 s")
    darkroom.press("p", "Press Space")
    darkroom.quit()


def signals():
    for number in [signal.SIGTERM, signal.SIGINT, signal.SIGHUP, signal.SIGQUIT]:
        darkroom = Darkroom(TERM="xterm")
        os.kill(darkroom.pid, signal.SIGCONT)  # This opens the screen again, as after fg.
        darkroom.press("+", "12.6")
        os.kill(darkroom.pid, number)
        code, output = darkroom.finish()
        assert code == -number and "left the terminal dark" in output
        check_dark(output)


def help_and_errors_at_the_start():
    """The runtime can print before main does, which a simulated run wouldn't show."""
    for arguments, expected, expected_code in [
        (["-h"], "fractions of a stop", 0),
        (["--help"], "fractions of a stop", 0),
        (["--what\x1b[0m\x07🌞"], "--what", 2),
        ([""], "the path is empty", 2),
        ([], "HOME", 2),
    ]:
        code, output = Darkroom(arguments, expected, TERM="xterm").finish()
        assert code == expected_code

        # The cursor is still the shell's here, so it isn't counted.
        check_dark("\x1b[?25l" + output)


if __name__ == "__main__":
    a_print_in_real_time()
    errors_and_bright_names()
    signals()
    help_and_errors_at_the_start()
