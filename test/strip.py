#!/usr/bin/env python3
"""Makes and reads a test strip on a real terminal device, with the largest plan open."""
import time
from driver import Darkroom
from plan_files import MOST_AREAS, write_largest_plan

write_largest_plan("largest", base_ms=2000, dodges=MOST_AREAS // 2)

darkroom = Darkroom(TERM="xterm")
darkroom.press("o\r", "row 1 of 399001")
darkroom.press("effff ", "Not started")
darkroom.press("\x1b[D\x1b[D ", "Press Space")
for cover, seconds in [("COVER NOTHING", 1), ("COVER PATCH 1", 1), ("COVER PATCHES 1 AND 2", 2)]:
    darkroom.press("\x1b[C", cover)
    pressed = time.monotonic()
    lamp_on = darkroom.press(" ", "LAMP ON")
    lamp_off = darkroom.press("x", "OFF")

    # A busy machine can only make these late. The simulated tests check the exact times.
    assert 2.99 <= lamp_on - pressed < 4 and 2.99 <= lamp_off - pressed - seconds < 4
    darkroom.wait_out_off()

darkroom.press(" ", "which patch looks best?")
darkroom.press("\x1b[B\r", "from 2.0 s")
darkroom.press("raface\r", "row 199502 of 399002")
darkroom.quit()
