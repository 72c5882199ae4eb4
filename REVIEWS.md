# Reviews

## 2027-01-06, at 1111618
I ran the built program on a terminal device, in real time, and found one bug.

### Bug: a key on a frozen terminal makes it skip OFF
**Input.** Type `t2` Enter, `bsky` Enter `++`, and Space twice. At 1.7 s after LAMP ON, make the
terminal stop taking output (`tcflow` with `TCOOFF`, as in test/dark.py). At 2.7 s press Space, as
a printer might at a stuck countdown. At 3.0 s let the terminal take output again.

**Right answer.** OFF comes up, and stays for at least half a second. README.md says to switch the
lamp off at OFF, and NOTES.md says that keys are ignored after an exposure "so that OFF is always
seen". The screen still said LAMP ON when the key was pressed.

**What it did.** No frame ever said OFF. The screen went from the base's LAMP ON straight to the
burn's "Switch the lamp on in", and then to its LAMP ON, with no warning. A printer who waits for
OFF leaves the lamp on through that lead-in, and overexposes the whole print.

- A strip does the same: `t4` Enter, `effff`, Left twice, and Space twice.
- With Left in place of Space, it goes from LAMP ON to "Press Space when you're ready", for the base
  that the paper has just had. With no burn, Space goes from LAMP ON to the plan. Neither shows OFF.
- OFF does come if no key is pressed, or if it's the program that's stopped, by SIGSTOP.

### For the owner to decide
These follow the written rules, but the first four could spoil a print.
1. **Should a late OFF say that it's late?** I stopped the program during a 4 s base with two
   dodges. OFF came at 6.5 s, the second dodge was never called, and it said only "The print is
   finished".
2. **Should a pause during a stall be flagged?** In an 8 s base I pressed `p` at 2 s, with the
   terminal frozen from 1 s to 4 s. It said "paused with 4.0 s to go". A printer who switched the
   lamp off at the key is owed 6.0 s.
3. **Should a lead-in that wasn't seen be interrupted?** With the terminal frozen for its first
   2.9 s, the lead-in showed for 0.1 s before LAMP ON.
4. **Should a held Space be ignored?** Held down, it ran the base and the burn, left the finished
   print, and began the base's lead-in again.
5. **Should `.5` be a gap?** It's refused with "A gap is from 0 to 10 seconds". `0.5` works.

### What else I tried, and found right
- Gaps: the limits and odd numbers, the timing of the ticket's cases 1 and 2, and resizing in a gap,
  down to one cell.
- A strip from setup to reading, adding a dodge and a burn from it, and choosing a patch after the
  base and the gap had changed.
- Names with slashes, dots, percent signs, accents, emoji, controls and 250 bytes. Two copies saving
  under one name. Opening a plan over a gap that wasn't saved.
- Files that were cut short, doubled, empty, out of range, deeply nested, a pipe or a folder. All
  are refused with a message. So are opening a link out of the folder, and saving over a link.
- Thirty odd arguments and environments, including linked folders, with every byte checked for
  brightness. Function keys, signals, a closed terminal, and the colors in tmux after a resize.
- A plan of 399,000 burns on a screen of 400 by 120. It opened in 0.1 s and kept time.

I didn't try a full disk, a power cut, a panic or a disk that ignores case.

## 2027-01-06, at 6e2b72d
A second review of the same code, again on a terminal device in real time. I found one new bug, and
another way into the one above.

### Bug: an exposure is counted although LAMP ON never reached the terminal
**Input.** Type `t2` Enter, and Space twice. At 2.7 s into the lead-in, make the terminal stop taking
output (`TCOOFF`), and stop the program (SIGSTOP), as a busy computer might stall both. Continue the
program at 3.2 s, and let the terminal take output again at 6.0 s. No other key is needed.

**Right answer.** "LAMP OFF: the lead-in was interrupted, with 2.0 s to go", which is what the same
freeze gives without the SIGSTOP. Rule 6 of NOTES.md counts no time before LAMP ON has been told,
and it says that a terminal which stops before it has taken LAMP ON interrupts the lead-in. This
isn't the known gap of a frame that's taken but shown late, since the terminal took nothing.

**What it did.** LAMP ON came at 6.0 s, for about 2 ms, and then "The print is finished". The paper
has had no light, and there's no warning. That happened in 22 of 24 tries.

- It doesn't need SIGSTOP. With only the freeze, one stray `x` just as the lead-in ended did it in
  2 of 30 tries, and `x` held down, at 30 a second, in 4 of 80. Sending `xx` over and over from
  2.99 s to 3.01 s did it in 4 of 4.
- A longer exposure is cut short, which is harder to notice. With `t8` Enter, `dface` Enter `++`,
  and a Space during the stop, the dodge jumped from 4.0 s to 1.2 s as LAMP ON appeared, in 4 of 5
  tries. The base loses the same 2.8 s.
- A strip does it too, against rules 9 and 11. With `t4` Enter, `effff`, Left twice, Space twice,
  and a Space during the stop, the first exposure was lost in 5 of 5 tries. The reading then listed
  2.0, 4.0 and 8.0 s for patches that had been given 0, 2 and 6.
- With the SIGSTOP and no freeze, the exposure gets its whole 2.0 s.

### The earlier bug also hides an interrupted lead-in
**Input.** Type `t2` Enter, and Space twice. Freeze the terminal from 2.4 s to 6.0 s after the
lead-in begins, and hold Space from 2.4 s to 3.3 s.

**Right answer.** By NOTES.md, LAMP ON "shows for an instant before OFF", and the screen says that
the lead-in was interrupted.

**What it did.** In all 16 tries, LAMP ON gave way to a new lead-in within 10 ms, with no OFF and no
word of the interruption. A printer who obeys that LAMP ON leaves the lamp on through the lead-in.

### For the owner to decide
1. **Should a slow terminal be warned of?** README.md names this gap. On a screen of 80 by 24 that
   was read at about 115,200 baud, a 10 s base had 10.2 s from LAMP ON to OFF. At about 9,600 baud
   it had 11.5 s. Neither gave a warning.
2. **Should "saved" be checked against the disk?** I saved a plan, and replaced it from a second
   copy. The first still counted its own as saved, so `c` dropped the only copy without asking. It
   does the same if the file has been deleted.
3. **Should a burn's name keep its room on a narrow screen?** At 40 columns, the only line that
   names it reads "Next is exposure 2 of 2, 10.0 s: burn s…" for "sky". At 32 it has no name at all.
4. **Should a tiny screen refuse to run?** At 20 columns the lead-in says "Switch the lamp on…",
   without its "in". With a dodge, two rows never show LAMP ON, and one row shows no lead-in either.
5. **Should a paste that never ends time out?** After a paste's opening mark with no closing one,
   `p` and Esc didn't pause a countdown. I had to send that mark by hand.

### What else I tried, and found right
- Replacing a plan when a sync reports a full disk or an I/O error, when the rename fails, and under
  a limit on file size. Each says "Not saved" in dim red, and leaves the old file and no other. A
  lead-in that's typed ahead during a slow save gets its whole 3 s.
- The folder removed or swapped while in use. File names that aren't UTF-8. Saving, replacing and
  opening names such as `..`, `.hid`, `a.json` and `*`, and the longest ones.
- Files edited by hand. A byte order mark is accepted. A field that's repeated, null, missing,
  misspelled or a fraction is refused.
- Pausing with Esc held down, with Esc and another key together, and after Ctrl-S or a stray byte.
- Names in Hindi, Thai, Tamil, Arabic, Japanese and Korean in tmux, where the seconds stay right as
  the base changes.
- Sixty runs of 900 random keys, with wide characters, accents and pastes, on screens of 1 to 80
  columns and 1 to 24 rows. None panicked. SIGSEGV, SIGABRT, SIGKILL and other fatal signals leave
  the terminal dark.

I didn't try a power cut, a panic, a computer that sleeps or a disk that ignores case.
