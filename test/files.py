#!/usr/bin/env python3
"""Checks the built program's limit on a file's size, and which folder it keeps plans in."""
import os
from driver import Darkroom
from plan_files import write_largest_plan


def the_limit_on_a_file():
    os.mkdir("large")
    with open("large/a huge one.json", "w") as file:
        file.truncate(2_000_000_000)
    write_largest_plan("most burns", base_ms=1000, dodges=0, folder="large")

    darkroom = Darkroom(["large"], TERM="xterm")
    darkroom.press("o\r", "too large")
    darkroom.press("\x1b[B\r", "row 1 of 399001")
    darkroom.press("s\r", "Not saved")  # It would be saved with more spaces than it has.
    darkroom.press("\x1b  ", "LAMP ON")
    darkroom.press("", "OFF")
    darkroom.wait_out_off()
    darkroom.quit()
    assert os.path.getsize("large/a huge one.json") == 2_000_000_000
    assert os.path.getsize("large/most burns.json") == 10_000_000


def the_usual_folder():
    for variable, folder in [("HOME", ".local/share/darkroom"), ("XDG_DATA_HOME", "darkroom")]:
        environment = {"HOME": os.path.abspath("HOME"), variable: os.path.abspath(variable)}
        darkroom = Darkroom([], TERM="xterm", **environment)
        darkroom.press("sa/b\r", "Saved a/b.")
        darkroom.press("csa%2Fb\r", "Saved a%2Fb.")
        darkroom.quit()
        assert sorted(os.listdir(f"{variable}/{folder}")) == ["a%252Fb.json", "a%2Fb.json"]

    # A variable that's empty counts as not set.
    darkroom = Darkroom([], TERM="xterm", HOME=os.path.abspath("HOME"), XDG_DATA_HOME="")
    darkroom.press("o", "1 of 2")
    darkroom.quit()
    assert Darkroom([], "HOME", TERM="xterm", HOME="", XDG_DATA_HOME="").finish()[0] == 2


if __name__ == "__main__":
    the_limit_on_a_file()
    the_usual_folder()
