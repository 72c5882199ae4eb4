"""Runs the built program on a real terminal device, for the scripts in this folder.

Whenever a script quits the program, every byte that it wrote is checked for brightness.
"""
import fcntl, os, pty, select, signal, struct, termios, time
from brightness import LIGHTS_ON, check_dark


class Darkroom:
    def __init__(self, arguments=("plans",), expected="Base", **environment):
        self.output = b""
        self.pid, self.terminal = pty.fork()
        if self.pid == 0:
            os.symlink(os.ttyname(0), f"device-{os.getpid()}")
            os.execve(os.environ["PROGRAM"], ["darkroom", *arguments], environment)
        self.press("", expected)

    def read(self):
        assert select.select([self.terminal], [], [], 20)[0], self.output[-2000:]
        try:
            chunk = os.read(self.terminal, 1 << 16)
        except OSError:
            chunk = b""
        self.output += chunk
        return chunk

    def press(self, keys, expected):
        """Types the keys, and returns the time at which the text was drawn.

        Only changed cells are sent, so each key is followed by Ctrl-L, which redraws them all.
        """
        start, deadline = len(self.output), time.monotonic() + 60
        os.write(self.terminal, (keys and keys + "\x0c").encode())
        while expected.encode() not in self.output[start:]:
            assert self.read() and time.monotonic() < deadline, self.output[-2000:]
        return time.monotonic()

    def wait_out_off(self):
        """No key works in OFF's half second, which begins once all of its frame has been taken."""
        while select.select([self.terminal], [], [], 1)[0]:
            assert self.read(), self.output[-2000:]

    def resize(self, columns, rows):
        fcntl.ioctl(self.terminal, termios.TIOCSWINSZ, struct.pack("HHHH", rows, columns, 0, 0))

    def freeze(self):
        """Makes the terminal take no output until `thaw`. The program keeps running."""
        self._set_flow(termios.TCOOFF)

    def thaw(self):
        self._set_flow(termios.TCOON)

    def _set_flow(self, action):
        device = os.open(f"device-{self.pid}", os.O_RDWR | os.O_NOCTTY)
        termios.tcflow(device, action)
        os.close(device)

    def stop(self):
        """Keeps the program from running until `resume`."""
        os.kill(self.pid, signal.SIGSTOP)

    def resume(self):
        os.kill(self.pid, signal.SIGCONT)

    def finish(self):
        while self.read():
            pass
        return os.waitstatus_to_exitcode(os.waitpid(self.pid, 0)[1]), self.output.decode()

    def quit(self):
        self.press("\x03", "Put your paper away")
        os.write(self.terminal, b"y")
        code, output = self.finish()
        assert code == 0 and output.endswith(LIGHTS_ON)
        check_dark(output[: -len(LIGHTS_ON)])
