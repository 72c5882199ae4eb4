#!/usr/bin/env python3
"""Freezes a real terminal device and stops the built program, and checks the lamp's orders.

A busy machine can only make an order late, so the simulated tests check the exact times.
"""
import multiprocessing, os, re, select, time
from brightness import TOKEN
from driver import Darkroom

FRAME_END = b"\x1b[?2026l"
FREEZE, THAW, STOP, RESUME = Darkroom.freeze, Darkroom.thaw, Darkroom.stop, Darkroom.resume


def draw(screen, frame):
    row, column = 0, 0
    for token in TOKEN.finditer(frame):
        parameters, command, _, char = token.groups()
        if command == "H":
            row, column = [int(number or 1) - 1 for number in (parameters + ";").split(";")[:2]]
        elif command == "K":
            screen[row][column:] = " " * (80 - column)
        elif command == "J":
            screen[:] = [[" "] * 80 for _ in screen]
        elif char and char >= " " and column < 80:
            screen[row][column] = char
            column += 1


def play(plan, events, end):
    """Begins the plan's first lead-in, and then makes each event happen at its time.

    An event is FREEZE, THAW, STOP, RESUME, or keys. Returns the lamp's orders in turn, and the last
    screen.
    """
    darkroom = Darkroom(TERM="xterm")
    darkroom.press(plan + " ", "Press Space")
    start = darkroom.press(" ", "Switch the lamp on in")
    for at, event in sorted(events, key=lambda pair: pair[0]) + [(end, "")]:
        while (left := start + at - time.monotonic()) > 0:
            if select.select([darkroom.terminal], [], [], left)[0]:
                darkroom.read()
        if callable(event):
            event(darkroom)
        else:
            os.write(darkroom.terminal, event.encode())

    screen, orders = [[" "] * 80 for _ in range(24)], []
    for frame in darkroom.output.split(FRAME_END)[:-1]:
        draw(screen, frame.decode())
        text = "\n".join("".join(row) for row in screen)
        order = re.search("lamp on in|LAMP ON|LAMP OFF", text)
        if order and orders[-1:] != [order[0]]:
            orders.append(order[0])

    darkroom.quit()
    return orders, text


def a_stop_in_the_lead_in():
    darkroom = Darkroom(TERM="xterm")
    darkroom.press("t2\r  ", "Switch the lamp on in")
    darkroom.stop()
    time.sleep(5)
    darkroom.resume()
    darkroom.press("x", "the lead-in was interrupted, with 2.0 s to go")
    assert b"LAMP ON" not in darkroom.output
    darkroom.wait_out_off()
    darkroom.quit()


def a_freeze_in_the_lead_in():
    # The frame that gets stuck is one of the lead-in's, and then the one that says LAMP ON.
    darkroom = Darkroom(TERM="xterm")
    darkroom.press("t2\r ", "Press Space")
    for start, length in [(0, 5.5), (2.1, 3.4)]:
        darkroom.press(" ", "Switch the lamp on in")
        time.sleep(start)
        darkroom.freeze()
        time.sleep(length)
        darkroom.thaw()
        darkroom.press("x", "the lead-in was interrupted, with 2.0 s to go")
        assert start > 0 or b"LAMP ON" not in darkroom.output
        darkroom.wait_out_off()

    # A short delay to LAMP ON isn't taken off the exposure. A busy machine can make it a long one.
    pressed = time.monotonic()
    darkroom.press(" ", "Switch the lamp on in")
    time.sleep(2.1)
    darkroom.freeze()
    time.sleep(1.1)
    darkroom.thaw()
    thawed = time.monotonic()
    stopped = darkroom.press("", "OFF")
    assert stopped - thawed >= 1.95 or thawed - pressed >= 3.45
    darkroom.wait_out_off()
    darkroom.quit()


def more_trouble_in_a_frozen_lead_in(events):
    orders, screen = play("t2\r", [(2.4, FREEZE), *events, (6, THAW)], 8)
    assert orders.count("lamp on in") == 1, orders
    assert "LAMP OFF: the lead-in was interrupted, with 2.0 s to go" in screen, screen


def a_key_before_off_is_taken(key):
    orders, screen = play("t2\rbsky\r++", [(4.7, FREEZE), (5.7, key), (6, THAW)], 8)
    assert orders == ["lamp on in", "LAMP ON", "LAMP OFF"], orders
    assert "Next is exposure 2 of 2" in screen, screen
    assert re.search(r"LAMP OFF was (0\.[5-9]|1\.\d) s late", screen), screen


def a_held_space(events):
    orders, screen = play("t1\rbsky\r++", [(n / 30, " ") for n in range(240)] + events, 10)
    assert orders == ["lamp on in", "LAMP ON", "LAMP OFF"], orders
    assert "Next is exposure 2 of 2" in screen, screen


CASES = [
    (a_stop_in_the_lead_in,),
    (a_freeze_in_the_lead_in,),
    (more_trouble_in_a_frozen_lead_in, [(2.4, STOP), (3.2, RESUME)]),
    (more_trouble_in_a_frozen_lead_in, [(2.95 + n / 1000, "xx") for n in range(100)]),
    (more_trouble_in_a_frozen_lead_in, [(2.4 + n / 30, " ") for n in range(27)]),
    (a_key_before_off_is_taken, " "),
    (a_key_before_off_is_taken, "\x1b[D"),
    (a_held_space, []),
    (a_held_space, [(5, FREEZE), (5, STOP), (6, RESUME), (7, THAW)]),
]

if __name__ == "__main__":
    # They mostly wait, so they run at once.
    with multiprocessing.Pool(len(CASES)) as pool:
        for running in [pool.apply_async(case, arguments) for case, *arguments in CASES]:
            running.get()
