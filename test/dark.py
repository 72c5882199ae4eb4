#!/usr/bin/env python3
"""Runs the built program on a real terminal device, and checks every byte that it writes.

The checker shares nothing with the program's filter. It takes the terminal's own colors to be
bright, and refuses any sequence that it doesn't know.
"""
import fcntl, json, os, pty, re, select, signal, struct, termios, time

TOKEN = re.compile(r"\x1b\[([0-?]*)([@-~])|\x1b\](.*?)\x1b\\|(.)", re.S)
DIM = re.compile(r"0;31;40;38;5;(16|52|88);48;5;(16|52|88)")
MODES = {"?7", "?2004", "?2026", "?1049"}
LIGHTS_ON = "\x1b]110\x1b\\\x1b]111\x1b\\\x1b]112\x1b\\\x1b[0m\x1b[?25h\x1b[J"


def check_dark(output):
    """Checks that all that's drawn is dim.

    From the first blackout on, so is anything that the runtime might print between two sequences.
    """
    is_dim, has_cursor, is_blacked_out = False, True, False
    for token in TOKEN.finditer(output):
        parameters, command, setting, char = token.groups()
        where = repr(output[max(token.start() - 60, 0) : token.end()])
        if setting is not None:
            assert re.fullmatch(r"1[012];#(00|5f|87)0000", setting), where
        elif command == "m":
            is_dim = DIM.fullmatch(parameters) is not None
        elif command in ("h", "l") and parameters == "?25":
            has_cursor = command == "h"
        elif command in ("h", "l"):
            assert parameters in MODES, where
        else:
            assert is_dim and not has_cursor, where
            assert command in "HJK@" if command else char in "\r\n█▀▄…" or " " <= char <= "~", where
            is_blacked_out = is_blacked_out or command == "J"
        assert not is_blacked_out or is_dim and not has_cursor, where


class Darkroom:
    def __init__(self, arguments=("plans",), expected="Base", **environment):
        self.output = b""
        self.pid, self.terminal = pty.fork()
        if self.pid == 0:
            os.symlink(os.ttyname(0), f"device-{os.getpid()}")
            os.execve(os.environ["PROGRAM"], ["darkroom", *arguments], environment)
        self.press("", expected)

    def read(self):
        assert select.select([self.terminal], [], [], 20)[0], self.output[-2000:]
        try:
            chunk = os.read(self.terminal, 1 << 16)
        except OSError:
            chunk = b""
        self.output += chunk
        return chunk

    def press(self, keys, expected):
        """Types the keys, and returns the time at which the text was drawn.

        Only changed cells are sent, so each key is followed by Ctrl-L, which redraws them all.
        """
        start, deadline = len(self.output), time.monotonic() + 60
        os.write(self.terminal, (keys and keys + "\x0c").encode())
        while expected.encode() not in self.output[start:]:
            assert self.read() and time.monotonic() < deadline, self.output[-2000:]
        return time.monotonic()

    def wait_out_off(self):
        """No key works in OFF's half second, which begins once all of its frame has been taken."""
        while select.select([self.terminal], [], [], 1)[0]:
            assert self.read(), self.output[-2000:]

    def resize(self, columns, rows):
        fcntl.ioctl(self.terminal, termios.TIOCSWINSZ, struct.pack("HHHH", rows, columns, 0, 0))

    def freeze(self, seconds):
        """Makes the terminal take no output for a while. The program keeps running."""
        device = os.open(f"device-{self.pid}", os.O_RDWR | os.O_NOCTTY)
        termios.tcflow(device, termios.TCOOFF)
        time.sleep(seconds)
        termios.tcflow(device, termios.TCOON)
        os.close(device)

    def finish(self):
        while self.read():
            pass
        return os.waitstatus_to_exitcode(os.waitpid(self.pid, 0)[1]), self.output.decode()

    def quit(self):
        self.press("\x03", "Put your paper away")
        os.write(self.terminal, b"y")
        code, output = self.finish()
        assert code == 0 and output.endswith(LIGHTS_ON)
        check_dark(output[: -len(LIGHTS_ON)])


def write_plan(name, contents):
    with open(f"plans/{name}.json", "w") as file:
        file.write(contents)


def a_print_in_real_time():
    darkroom = Darkroom(TERM="xterm", NO_COLOR="1")
    darkroom.press("t2\rdface🌞\r++sabbey\r", "Saved")
    pressed = time.monotonic()
    lamp_on = darkroom.press("  ", "LAMP ON")
    darkroom.resize(200, 60)
    lamp_off = darkroom.press("\x1a\x1c", "OFF")

    # A busy machine can only make these late. The simulated tests check the exact times.
    assert 2.99 <= lamp_on - pressed < 4 and 4.99 <= lamp_off - pressed < 6

    darkroom.wait_out_off()
    darkroom.quit()


def a_stall_in_the_lead_in():
    darkroom = Darkroom(TERM="xterm")
    darkroom.press("t2\r  ", "Switch the lamp on in")
    os.kill(darkroom.pid, signal.SIGSTOP)
    time.sleep(5)
    os.kill(darkroom.pid, signal.SIGCONT)
    darkroom.press("x", "the lead-in was interrupted, with 2.0 s to go")
    assert b"LAMP ON" not in darkroom.output
    darkroom.wait_out_off()
    darkroom.quit()


def a_frozen_terminal_in_the_lead_in():
    # The frame that gets stuck is one of the lead-in's, and then the one that says LAMP ON.
    darkroom = Darkroom(TERM="xterm")
    darkroom.press("t2\r ", "Press Space")
    for start, length in [(0, 5.5), (2.1, 3.4)]:
        darkroom.press(" ", "Switch the lamp on in")
        time.sleep(start)
        darkroom.freeze(length)
        darkroom.press("x", "the lead-in was interrupted, with 2.0 s to go")
        assert start > 0 or b"LAMP ON" not in darkroom.output
        darkroom.wait_out_off()

    # A short delay to LAMP ON isn't taken off the exposure. A busy machine can make it a long one.
    pressed = time.monotonic()
    darkroom.press(" ", "Switch the lamp on in")
    time.sleep(2.1)
    darkroom.freeze(1.1)
    thawed = time.monotonic()
    stopped = darkroom.press("", "OFF")
    assert stopped - thawed >= 1.95 or thawed - pressed >= 3.45
    darkroom.wait_out_off()
    darkroom.quit()


def errors_and_the_largest_plan():
    write_plan("a damaged one", '{"\\u001b[0m\\u0007🌞": 1}')
    areas = [{"name": "🌞\x1b[0m" + "n" * 200, "twelfths": 120}] * 5000
    write_plan("huge", json.dumps({"base": {"start_ms": 9_999_000}, "dodges": areas, "burns": areas}))
    darkroom = Darkroom(TERM="xterm-256color", COLORTERM="truecolor")
    darkroom.press("o\r", "Can't open")
    darkroom.press("\x1b[B\x1b[B\r ", "Not started")
    darkroom.quit()

    write_plan("huge", json.dumps({"base": {"start_ms": 9_999_000}, "dodges": [], "burns": areas}))
    darkroom = Darkroom(TERM="linux")
    darkroom.press("o\x1b[B\x1b[B\r \x1b[C ", "10228977.0 s")
    darkroom.press("p", "Press Space")
    darkroom.quit()


def the_limit_on_a_file():
    os.mkdir("large")
    with open("large/a huge one.json", "w") as file:
        file.truncate(2_000_000_000)
    burns = [{"name": "", "twelfths": 1}] * 399_000
    plan = json.dumps({"base": {"start_ms": 1000}, "dodges": [], "burns": burns}, separators=",:")
    with open("large/most burns.json", "w") as file:
        file.write(plan.ljust(10_000_000))

    darkroom = Darkroom(["large"], TERM="xterm")
    darkroom.press("o\r", "too large")
    darkroom.press("\x1b[B\r", "row 1 of 399001")
    darkroom.press("s\r", "Not saved")  # It would be saved with more spaces than it has.
    darkroom.press("\x1b  ", "LAMP ON")
    darkroom.press("", "OFF")
    darkroom.wait_out_off()
    darkroom.quit()
    assert os.path.getsize("large/a huge one.json") == 2_000_000_000
    assert os.path.getsize("large/most burns.json") == 10_000_000


def signals():
    for number in [signal.SIGTERM, signal.SIGINT, signal.SIGHUP, signal.SIGQUIT]:
        darkroom = Darkroom(TERM="xterm")
        os.kill(darkroom.pid, signal.SIGCONT)  # This opens the screen again, as after fg.
        darkroom.press("+", "12.6")
        os.kill(darkroom.pid, number)
        code, output = darkroom.finish()
        assert code == -number and "left the terminal dark" in output
        check_dark(output)


def help_and_errors_at_the_start():
    """The runtime can print before main does, which a simulated run wouldn't show."""
    for arguments, expected, expected_code in [
        (["-h"], "fractions of a stop", 0),
        (["--help"], "fractions of a stop", 0),
        (["--what\x1b[0m\x07🌞"], "--what", 2),
        ([""], "the path is empty", 2),
        ([], "HOME", 2),
    ]:
        code, output = Darkroom(arguments, expected, TERM="xterm").finish()
        assert code == expected_code

        # The cursor is still the shell's here, so it isn't counted.
        check_dark("\x1b[?25l" + output)


def the_usual_folder():
    for variable, folder in [("HOME", ".local/share/darkroom"), ("XDG_DATA_HOME", "darkroom")]:
        environment = {"HOME": os.path.abspath("HOME"), variable: os.path.abspath(variable)}
        darkroom = Darkroom([], TERM="xterm", **environment)
        darkroom.press("sa/b\r", "Saved a/b.")
        darkroom.press("csa%2Fb\r", "Saved a%2Fb.")
        darkroom.quit()
        assert sorted(os.listdir(f"{variable}/{folder}")) == ["a%252Fb.json", "a%2Fb.json"]

    # A variable that's empty counts as not set.
    darkroom = Darkroom([], TERM="xterm", HOME=os.path.abspath("HOME"), XDG_DATA_HOME="")
    darkroom.press("o", "1 of 2")
    darkroom.quit()
    assert Darkroom([], "HOME", TERM="xterm", HOME="", XDG_DATA_HOME="").finish()[0] == 2


if __name__ == "__main__":
    a_print_in_real_time()
    a_stall_in_the_lead_in()
    a_frozen_terminal_in_the_lead_in()
    errors_and_the_largest_plan()
    the_limit_on_a_file()
    signals()
    help_and_errors_at_the_start()
    the_usual_folder()
