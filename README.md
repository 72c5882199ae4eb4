# Dim red darkroom timer

Plans a base exposure, its dodges and its burns in fractions of a stop, and counts them down in
huge, dim red digits while you switch the enlarger's lamp by hand.

    stet build
    tmp/main           # keeps plans in ~/.local/share/darkroom, or $XDG_DATA_HOME/darkroom
    tmp/main prints    # keeps them in the folder prints

**Test your screen for fogging first.** Leave a coin on a scrap of paper beside it for five minutes,
and develop the scrap. If the coin shows, turn the screen down or cover it with red gel. Use a
full-screen terminal with 256 colors, and turn off notifications, the screen saver and any
"minimum contrast" setting. The program can't dim those, or a backlight. With paper out, use `-h`
and not `--help`, for which Stet's runtime first prints a line in the terminal's own colors.

## Keys

| Planning | |
|-|-|
| Up, Down | Select a step |
| Left, Right, or `-`, `+` | Make it shorter or longer |
| `f` | Change the step size: 1, 1/2, 1/3, 1/4, 1/6 or 1/12 stop |
| `t` | Type the base time in seconds |
| `d`, `b` | Add a dodge or a burn |
| `n`, `x` | Rename or remove it |
| `s`, `o`, `c` | Save the plan, open another, or clear it |
| Space | Go to the run |
| `q`, then `y` | Quit |

| Running | |
|-|-|
| Space | Start a three-second lead-in, and then the countdown |
| `p` or Esc | Pause. Space carries on, after another lead-in |
| Left, Right | While it waits, go back or skip an exposure |
| Esc | While it waits, return to the plan |

Switch the lamp on at LAMP ON, and off at OFF. The dodges come one after another from the start of
the base exposure, each with its own countdown. Then each burn is an exposure of its own.

For example, type `t16` Enter, `dface` Enter `++`, and `bsky` Enter `++`. That's a base of 16
seconds, with the face shaded for 8 of them, and 16 more for the sky.

## What's proved
- For any base, a one-stop burn takes as long as the base, and a one-stop dodge takes half of it,
  rounded down to a millisecond.
- A run is refused exactly when the dodges' times add up to more than the base.
- The dodges are due one after another, each for its own time, and none outlasts the base.
- A countdown uses up just the time that it's told has passed, stops when its exposure is complete,
  and keeps its place at a pause. Time alone never starts an exposure.
- The text that's written for a plan reads back as that plan. No key replaces a saved plan but `y`,
  in answer to the question about replacing one.

## What's only tested
- **Nothing bright is drawn.** The screen's output goes through a filter that allows only black and
  two dim reds, and no cursor, bell or emoji. It's tested with generated output on an emulated
  terminal, and byte by byte on the built program, including its errors, a resize and a signal.
- The times for other numbers of stops, against floating-point powers of two.
- The screens and keys, which time each exposure is given, and reading the clock.
- Naming, listing and opening the files, and saving during a crash, on a full disk or from two copies.

A saved plan's ranges are checked whenever it's opened.
