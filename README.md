# Dim red darkroom timer

This is a timer for printing with an enlarger. You plan a base exposure, its dodges and its burns in
fractions of a stop. The program then counts each exposure down in huge, dim red digits that fill a
terminal, while you switch the lamp by hand. It also times test strips, and saves plans for
reprints.

**Test your screen for fogging first.** Leave a coin on a scrap of paper beside it for five minutes,
and develop the scrap. If the coin shows, turn the screen down or cover it with red gel. Use a
full-screen terminal with 256 colors, and turn off notifications, the screen saver and any
"minimum contrast" setting. The program can't dim those, or a backlight.

## A first print
Build the program and start it.

    stet build
    tmp/main

1. Type `t16` and press Enter, for a base of 16 seconds.
2. Type `dface`, press Enter, and type `++`. That dodges the face by one stop, since a dodge begins
   at a third of a stop and each `+` adds a third.
3. Type `bsky`, press Enter, and type `++`, to burn the sky by one stop. The plan now has the face
   shaded for 8 of the base's 16 seconds, and 16 more for the sky.

                       stops    seconds
       Base                0       16.0
       Dodge  face        -1        8.0
       Burn   sky         +1       16.0

4. Press Space to go to the run. It says "Exposure 1 of 2, 16.0 s: base", and waits.
5. Press Space again. It says "Switch the lamp on in", and counts 3, 2, 1.
6. At "LAMP ON", switch the lamp on, and shade the face while the line that begins "DODGE" counts
   down. After 8 seconds, that line says "No more dodging".
7. After 8 more, it says "LAMP OFF", so switch the lamp off. Above that, it says "Next is exposure 2
   of 2, 16.0 s: burn sky".
8. Cover all but the sky, and press Space. Switch the lamp on at "LAMP ON", after the same count.
9. After 16 seconds, it says "The print is finished" and "LAMP OFF". Switch the lamp off.

Space then goes back to the plan. To quit, put your paper away, press `q`, and answer `y`.

## Planning a print
A one-stop burn adds as much time again as the base, and a one-stop dodge shades its area for half
of the base. Their seconds follow the base whenever you change it. If the dodges don't fit one after
another inside the base, you're warned at once, and the plan doesn't run.

| Key | What it does |
|-|-|
| Up, Down | Select a step |
| Left or `-` | Make it shorter |
| Right, `+` or `=` | Make it longer |
| `f` | Change the step size: 1, 1/2, 1/3, 1/4, 1/6 or 1/12 stop |
| `t` | Type the base time in seconds |
| `d`, `b` | Add a dodge or a burn |
| `n` | Rename the selected dodge or burn |
| `x` or Delete | Remove it |
| `g` | Type the gap between dodges in seconds, from 0 to 10 |
| `e`, `r` | Set up a test strip, or read the last one |
| `s`, `o`, `c` | Save the plan, open another, or clear it |
| Space | Go to the run |
| `q`, then `y` | Quit |

When you type a time or a name, Backspace corrects it, Enter accepts it, and Esc cancels it.

## Running a print
The base comes first. The dodges come one after another from its start, each with its own countdown.
Then each burn is an exposure of its own, and the program waits for you before each one.

| Key | What it does |
|-|-|
| Space | Start a three-second lead-in, and then the countdown |
| `p` or Esc | Pause. Space carries on, after another lead-in |
| Left, Right | While it waits, go back or skip an exposure. In a paused one, it asks first |
| Esc | While it waits, return to the plan |

Switch the lamp on at LAMP ON. **Switch it off at OFF, and not as you press the pause key.**

Keys are ignored until OFF has been up for half a second. Space begins that half second again, so
holding it down starts one exposure at most. Let go, and press it afresh for the next.

## Saving plans
Press `s` to save the plan under a name. Press `o` to list the saved plans, choose one with Up and
Down, and open it with Enter or Space. You're asked before a saved plan is replaced, and before
unsaved changes are dropped.

Plans are kept in ~/.local/share/darkroom, or in $XDG_DATA_HOME/darkroom if that variable is set. To
keep them in another folder, name it as you start the program, as in `tmp/main prints`.

## A gap between dodges
To get time to move the tool, press `g` and type a gap. It comes between each dodge and the next,
with none before the first or after the last, and none in burns or test strips. The lamp stays on,
and the base's countdown carries on.

A dodge is a line in black on red. In a gap, that gives way to a plain MOVE TO with the next area's
name, over a faint countdown between two arrows. The next dodge then begins by itself.

The gap stays the same when the base changes, and is saved with the plan. It's 0 in a new plan, and
in one that was saved before there were gaps. **The gaps have to fit inside the base along with the
dodges,** or you get the warning and the plan doesn't run. So two one-stop dodges leave no room for
one.

## Test strips
A test strip helps you to choose the base. Press `e` to set one up. It's centered on the base, with
its patches one step size apart, and patch 1 is the shortest. Dodges and burns play no part. There
are two methods:

- **Covering,** the default. The whole strip gets patch 1's time. Before each later exposure you
  cover one more patch, and the rest get the difference between the next patch's time and the last
  one's. Patches of 2, 4 and 8 seconds take exposures of 2, 2 and 4.
- **Separate.** Each patch is exposed alone, for its whole time. The same patches take exposures of
  2, 4 and 8. Use this when the differences are too short to switch by hand.

A strip doesn't run if a patch couldn't be a base, or if an exposure would be under 1 second.

| Key in the setup | What it does |
|-|-|
| Left, Right | Choose 3, 5, 7 or 9 patches |
| `f`, `m` | Change the plan's step size, or the method |
| Space | Go to the run |
| Esc | Return to the plan |

It runs as a print does, but can't go back or skip, and Esc leaves an unfinished one for its setup.
Below the countdown it says what to cover, over a picture of the strip: a block is a patch to cover,
and a number is one to expose. Once it's finished, Space goes on to reading it. It's remembered
until you quit or finish another, and isn't saved with the plan.

| Key in the reading | What it does |
|-|-|
| Up, Down | Select a patch |
| Enter | Make it the base. The dodges and burns keep their stops |
| `a` | Add the dodge or burn that takes an area from the present base to that patch |
| Esc | Return to the plan |

## If the computer stalls
If the computer or the terminal stalls so that LAMP ON would be half a second late, you get OFF
instead, and Space starts the lead-in again. If OFF comes half a second or more after the exposure's
planned end, it says how late it was until you move on. The paper has had that much extra light, and
no later time is changed for it.

## Limits
- **The smallest usable screen is 20 columns by 1 row,** which shows the lamp's order and its
  countdown. At that width, a dodge or a strip's patches need a second row, and a burn's name a
  third. A question comes before all of those, and takes up to seven rows.
- A pause that's pressed during a stall takes effect when the stall ends, with no warning.
- A stall can hide most of a lead-in, and LAMP ON still comes on time.
- The terminal isn't asked to confirm what it shows. A slow one can take LAMP ON or OFF and show it
  later, which changes the exposure with no warning.
- A Space that repeats less than twice a second counts as fresh presses.
- If a saved plan is replaced or deleted from elsewhere, the one on the screen still counts as
  saved, so it can be dropped without a question.
- A paste that never ends swallows every key, even those that pause.
- Type `0.5`, since `.5` is refused.

## What's proved, and what's only tested
The points in the lists below are proved by `stet prove`, which means that they hold for every
input. The paragraphs after each list say what's only tested, on examples and on generated inputs,
by `stet test --scripts`. The proofs are about calls that finish, so they don't rule out a crash.

### Nothing bright
- Every frame goes through a filter that lets out only black and two dim reds, and no cursor, bell
  or emoji. src/darkness.stet says just what counts as dim.
- The help and errors that the program prints on a terminal are dim too. It sends a blackout before
  the screen opens, leaves another for the runtime to send at a crash, and only gives the colors
  back after a quit.
- No key quits but `y`, in answer to the question about quitting.

Three things are only tested: that what Stet's libraries write as the screen opens and closes is
sent through that filter, that Ctrl-C and Ctrl-Z don't uncover the shell, and that the runtime adds
nothing to the help. That's done on an emulated terminal, and byte by byte on the built program,
with errors, a resize and signals. No test makes the program crash, and the runtime then shows the
cursor for an instant before the blackout. Nothing checks how a real screen shows these colors.

### The times
- For any base, a one-stop burn takes as long as the base, and each further stop doubles the area's
  light again. A one-stop dodge takes half of the base, rounded down to a millisecond.
- For any stops, an area's light is the base's times the factor for those stops, to the nearest
  millisecond.
- There's a warning, and a run is refused, exactly when the dodges and the gaps between them add up
  to more than the base.
- Typing a gap changes nothing else in the plan. The gap only changes when one is typed, or when the
  plan is cleared or another is opened.

The factors for other stops are tested, all 241 of them, against floating-point powers of two.
Reading the gap that's typed, the rest of editing a plan, and drawing its times, its gap and its
warning, are only tested.

### The countdown
- A print uses the plan that was being edited. The base comes first, and then each burn, for its
  own time. The dodges are due one after another, each for its own time, and none outlasts the base.
- The plan's gap is due between each dodge and the next, and nowhere else. It changes the time of no
  exposure or dodge. With a gap of 0, each dodge begins the moment that the one before it ends.
- Space starts the exposure that's waiting, after a three-second lead-in. No other key does, and nor
  does time alone.
- No time counts as light before the terminal has taken LAMP ON. If that would be half a second late
  or more, the lead-in is interrupted, and the exposure keeps its place.
- From then, a countdown uses up just the time that the clock says has passed, and stops when its
  exposure is complete. `p` and Esc pause it and keep its place, and no other key disturbs it.
- While a print waits, only Left and Right change its place. They ask first exactly when the
  exposure has had part of its time, and then no key but `y` changes it.
- You can only leave a print or a strip part of the way through by answering `y`. That doesn't cover
  a print that you've taken back to its start, or skipped to its end.
- The order for the lamp is LAMP ON exactly while an exposure is under way. When one ends or is
  paused, or a lead-in is interrupted, the order is OFF.
- OFF then stays for at least half a second from when the terminal takes it. Meanwhile no question
  is up, and no key changes anything, except that Space begins the half second again.
- OFF's lateness is the time from the exposure's planned end until the terminal takes it.

These proofs go by the program's own record of which order the terminal has taken, and when. That
the record is right is only tested, by running the real event loop through generated freezes, stops
and keys, and the built program on a terminal device. The same tests check that keys which waited
through a stall are ignored, that a held Space starts one exposure at most, and that a late OFF is
reported.

It's also only tested that the clock is read every 20 ms, that keys are read correctly, and that the
right words, digits and questions reach the screen, even a small one. So is how a gap looks.

### Test strips
- All that's proved above of brightness, Space, pausing, LAMP ON and OFF holds for a strip too.
- The patches are one step apart and centered on the base, and each is the base moved by its stops.
- There's a warning, and Space is refused, exactly when a patch couldn't be a base or an exposure
  would be under 1 second. Otherwise Space goes to a run of the strip that was set up.
- In a finished strip, the countdowns for which a patch should be uncovered add up to exactly its
  own time, by either method. No key goes back or skips.
- A strip is remembered as soon as it's finished, and only gives way to another finished one. That's
  the one that `r` shows.
- Enter makes the selected patch the base, with its typed time and its stops, and leaves the dodges
  and burns alone. No other key changes the plan while a strip is set up, run or read. `a` only adds
  its area once you're back at the plan.

These are only tested: the keys that choose the count, the method and the patch, that the screen
shows the right times, the warning and the patches to cover, and the area that `a` adds.

### Saved plans
- Two names never get the same file name, and a plan's file name reads back as the plan's name.
- What's written is the plan that's being edited, as text that reads back as that plan.
- Nothing replaces a saved plan but `y`, and then only the one that the question named.
- A plan that the program counts as having unsaved changes is only cleared, or swapped for another,
  after `y`.
- Saving and opening have the same limit on a file's size, 10,000,000 bytes.

It isn't proved that a plan has really been written whenever the program counts it as saved, or says
"Saved".

Putting the files in their folder, listing and opening them, opening one from before there were
gaps, refusing a huge one without reading it, saving the largest plan, and saving during a crash, on
a full disk or from two copies are only tested. A disk that ignores case takes "Sky" and "sky" for
one plan, and then you're asked before it's replaced.

A saved plan's ranges are checked as the program runs, whenever the plan is opened.
