#!/usr/bin/env python3
"""Checks that the built program writes nothing bright, in a print, at errors and at signals."""
import json, os, signal, time
from brightness import check_dark
from driver import Darkroom
from plan_files import write_largest_plan, write_plan


def a_print_in_real_time():
    darkroom = Darkroom(TERM="xterm", NO_COLOR="1")
    darkroom.press("t2\rdface🌞\r++sabbey\r", "Saved")
    pressed = time.monotonic()
    lamp_on = darkroom.press("  ", "LAMP ON")
    darkroom.resize(200, 60)
    lamp_off = darkroom.press("\x1a\x1c", "OFF")

    # A busy machine can only make these late. The simulated tests check the exact times.
    assert 2.99 <= lamp_on - pressed < 4 and 4.99 <= lamp_off - pressed < 6

    darkroom.wait_out_off()
    darkroom.quit()


def a_stall_in_the_lead_in():
    darkroom = Darkroom(TERM="xterm")
    darkroom.press("t2\r  ", "Switch the lamp on in")
    os.kill(darkroom.pid, signal.SIGSTOP)
    time.sleep(5)
    os.kill(darkroom.pid, signal.SIGCONT)
    darkroom.press("x", "the lead-in was interrupted, with 2.0 s to go")
    assert b"LAMP ON" not in darkroom.output
    darkroom.wait_out_off()
    darkroom.quit()


def a_frozen_terminal_in_the_lead_in():
    # The frame that gets stuck is one of the lead-in's, and then the one that says LAMP ON.
    darkroom = Darkroom(TERM="xterm")
    darkroom.press("t2\r ", "Press Space")
    for start, length in [(0, 5.5), (2.1, 3.4)]:
        darkroom.press(" ", "Switch the lamp on in")
        time.sleep(start)
        darkroom.freeze(length)
        darkroom.press("x", "the lead-in was interrupted, with 2.0 s to go")
        assert start > 0 or b"LAMP ON" not in darkroom.output
        darkroom.wait_out_off()

    # A short delay to LAMP ON isn't taken off the exposure. A busy machine can make it a long one.
    pressed = time.monotonic()
    darkroom.press(" ", "Switch the lamp on in")
    time.sleep(2.1)
    darkroom.freeze(1.1)
    thawed = time.monotonic()
    stopped = darkroom.press("", "OFF")
    assert stopped - thawed >= 1.95 or thawed - pressed >= 3.45
    darkroom.wait_out_off()
    darkroom.quit()


def errors_and_the_largest_plan():
    write_plan("a damaged one", '{"\\u001b[0m\\u0007🌞": 1}')
    areas = [{"name": "🌞\x1b[0m" + "n" * 200, "twelfths": 120}] * 5000
    write_plan("huge", json.dumps({"base": {"start_ms": 9_999_000}, "dodges": areas, "burns": areas}))
    darkroom = Darkroom(TERM="xterm-256color", COLORTERM="truecolor")
    darkroom.press("o\r", "Can't open")
    darkroom.press("\x1b[B\x1b[B\r ", "Not started")
    darkroom.quit()

    write_plan("huge", json.dumps({"base": {"start_ms": 9_999_000}, "dodges": [], "burns": areas}))
    darkroom = Darkroom(TERM="linux")
    darkroom.press("o\x1b[B\x1b[B\r \x1b[C ", "10228977.0 s")
    darkroom.press("p", "Press Space")
    darkroom.quit()


def the_limit_on_a_file():
    os.mkdir("large")
    with open("large/a huge one.json", "w") as file:
        file.truncate(2_000_000_000)
    write_largest_plan("most burns", base_ms=1000, dodges=0, folder="large")

    darkroom = Darkroom(["large"], TERM="xterm")
    darkroom.press("o\r", "too large")
    darkroom.press("\x1b[B\r", "row 1 of 399001")
    darkroom.press("s\r", "Not saved")  # It would be saved with more spaces than it has.
    darkroom.press("\x1b  ", "LAMP ON")
    darkroom.press("", "OFF")
    darkroom.wait_out_off()
    darkroom.quit()
    assert os.path.getsize("large/a huge one.json") == 2_000_000_000
    assert os.path.getsize("large/most burns.json") == 10_000_000


def signals():
    for number in [signal.SIGTERM, signal.SIGINT, signal.SIGHUP, signal.SIGQUIT]:
        darkroom = Darkroom(TERM="xterm")
        os.kill(darkroom.pid, signal.SIGCONT)  # This opens the screen again, as after fg.
        darkroom.press("+", "12.6")
        os.kill(darkroom.pid, number)
        code, output = darkroom.finish()
        assert code == -number and "left the terminal dark" in output
        check_dark(output)


def help_and_errors_at_the_start():
    """The runtime can print before main does, which a simulated run wouldn't show."""
    for arguments, expected, expected_code in [
        (["-h"], "fractions of a stop", 0),
        (["--help"], "fractions of a stop", 0),
        (["--what\x1b[0m\x07🌞"], "--what", 2),
        ([""], "the path is empty", 2),
        ([], "HOME", 2),
    ]:
        code, output = Darkroom(arguments, expected, TERM="xterm").finish()
        assert code == expected_code

        # The cursor is still the shell's here, so it isn't counted.
        check_dark("\x1b[?25l" + output)


def the_usual_folder():
    for variable, folder in [("HOME", ".local/share/darkroom"), ("XDG_DATA_HOME", "darkroom")]:
        environment = {"HOME": os.path.abspath("HOME"), variable: os.path.abspath(variable)}
        darkroom = Darkroom([], TERM="xterm", **environment)
        darkroom.press("sa/b\r", "Saved a/b.")
        darkroom.press("csa%2Fb\r", "Saved a%2Fb.")
        darkroom.quit()
        assert sorted(os.listdir(f"{variable}/{folder}")) == ["a%252Fb.json", "a%2Fb.json"]

    # A variable that's empty counts as not set.
    darkroom = Darkroom([], TERM="xterm", HOME=os.path.abspath("HOME"), XDG_DATA_HOME="")
    darkroom.press("o", "1 of 2")
    darkroom.quit()
    assert Darkroom([], "HOME", TERM="xterm", HOME="", XDG_DATA_HOME="").finish()[0] == 2


if __name__ == "__main__":
    a_print_in_real_time()
    a_stall_in_the_lead_in()
    a_frozen_terminal_in_the_lead_in()
    errors_and_the_largest_plan()
    the_limit_on_a_file()
    signals()
    help_and_errors_at_the_start()
    the_usual_folder()
