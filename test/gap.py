#!/usr/bin/env python3
"""Runs a print with a gap on a real terminal device, and gives the largest plan a gap."""
import time
from driver import Darkroom
from plan_files import MOST_AREAS, write_largest_plan

darkroom = Darkroom(TERM="xterm")
darkroom.press("t8\rdface\rdhand\rg2\rsabbey\r", "Saved")
darkroom.quit()

darkroom = Darkroom(TERM="xterm")
darkroom.press("o\r", "Gap 2.0 s")
pressed = time.monotonic()
darkroom.press("  ", "LAMP ON")
for text, seconds in [("MOVE TO", 1.65), ("DODGE", 3.65), ("dodging", 5.3), ("OFF", 8)]:
    # A busy machine can only make these late. The simulated tests check the exact times.
    assert 2.99 <= darkroom.press("", text) - pressed - seconds < 4, text
darkroom.wait_out_off()
darkroom.quit()

write_largest_plan("largest", base_ms=9_999_000, dodges=MOST_AREAS, gap_ms=10_000)

darkroom = Darkroom(TERM="xterm")
darkroom.press("o\x1b[B\r", "Gap 10.0 s")
darkroom.press("g9.5\r", "Gap 9.5 s")
darkroom.press(" ", "Not started")
darkroom.quit()
