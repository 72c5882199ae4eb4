#!/usr/bin/env python3
"""Freezes a real terminal device and stops the built program, and checks the lamp's orders.

A busy machine can only make an order late, so the simulated tests check the exact times.
"""
import multiprocessing, os, re, select, signal, termios, time
from brightness import TOKEN
from driver import Darkroom

FRAME_END = b"\x1b[?2026l"


def draw(screen, frame):
    row, column = 0, 0
    for token in TOKEN.finditer(frame):
        parameters, command, _, char = token.groups()
        if command == "H":
            row, column = [int(number or 1) - 1 for number in (parameters + ";").split(";")[:2]]
        elif command == "K":
            screen[row][column:] = " " * (80 - column)
        elif command == "J":
            screen[:] = [[" "] * 80 for _ in screen]
        elif char and char >= " " and column < 80:
            screen[row][column] = char
            column += 1


def play(plan, events, end):
    """Begins the plan's first lead-in, and then makes each event happen at its time.

    An event is "freeze", "thaw", "stop", "continue", or keys. Returns the lamp's orders in turn,
    and the last screen.
    """
    darkroom = Darkroom(TERM="xterm")
    darkroom.press(plan + " ", "Press Space")
    device = os.open(f"device-{darkroom.pid}", os.O_RDWR | os.O_NOCTTY)
    start = darkroom.press(" ", "Switch the lamp on in")
    for at, event in sorted(events, key=lambda pair: pair[0]) + [(end, "")]:
        while (left := start + at - time.monotonic()) > 0:
            if select.select([darkroom.terminal], [], [], left)[0]:
                darkroom.read()
        if event in ("freeze", "thaw"):
            termios.tcflow(device, termios.TCOOFF if event == "freeze" else termios.TCOON)
        elif event in ("stop", "continue"):
            os.kill(darkroom.pid, signal.SIGSTOP if event == "stop" else signal.SIGCONT)
        else:
            os.write(darkroom.terminal, event.encode())
    os.close(device)

    screen, orders = [[" "] * 80 for _ in range(24)], []
    for frame in darkroom.output.split(FRAME_END)[:-1]:
        draw(screen, frame.decode())
        text = "\n".join("".join(row) for row in screen)
        order = re.search("lamp on in|LAMP ON|LAMP OFF", text)
        if order and orders[-1:] != [order[0]]:
            orders.append(order[0])

    darkroom.quit()
    return orders, text


def a_stalled_lead_in(events):
    orders, screen = play("t2\r", [(2.4, "freeze"), *events, (6, "thaw")], 8)
    assert orders.count("lamp on in") == 1, orders
    assert "LAMP OFF: the lead-in was interrupted, with 2.0 s to go" in screen, screen


def a_key_while_off_is_held_up(key):
    orders, screen = play("t2\rbsky\r++", [(4.7, "freeze"), (5.7, key), (6, "thaw")], 8)
    assert orders == ["lamp on in", "LAMP ON", "LAMP OFF"], orders
    assert "Next is exposure 2 of 2" in screen, screen
    assert re.search(r"LAMP OFF was (0\.[5-9]|1\.\d) s late", screen), screen


def a_held_space(events):
    orders, screen = play("t1\rbsky\r++", [(n / 30, " ") for n in range(240)] + events, 10)
    assert orders == ["lamp on in", "LAMP ON", "LAMP OFF"], orders
    assert "Next is exposure 2 of 2" in screen, screen


CASES = [
    (a_stalled_lead_in, [(2.4, "stop"), (3.2, "continue")]),
    (a_stalled_lead_in, [(2.95 + n / 1000, "xx") for n in range(100)]),
    (a_stalled_lead_in, [(2.4 + n / 30, " ") for n in range(27)]),
    (a_key_while_off_is_held_up, " "),
    (a_key_while_off_is_held_up, "\x1b[D"),
    (a_held_space, []),
    (a_held_space, [(5, "freeze"), (5, "stop"), (6, "continue"), (7, "thaw")]),
]

if __name__ == "__main__":
    # They mostly wait, so they run at once.
    with multiprocessing.Pool(len(CASES)) as pool:
        for running in [pool.apply_async(case, arguments) for case, *arguments in CASES]:
            running.get()
