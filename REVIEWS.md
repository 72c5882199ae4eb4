# Reviews

## 2027-01-06, at 1111618
I ran the built program on a terminal device, in real time, and found one bug.

### Bug: a key on a frozen terminal makes it skip OFF
**Input.** Type `t2` Enter, `bsky` Enter `++`, and Space twice. At 1.7 s after LAMP ON, make the
terminal stop taking output (`tcflow` with `TCOOFF`, as in test/dark.py). At 2.7 s press Space, as
a printer might at a stuck countdown. At 3.0 s let the terminal take output again.

**Right answer.** OFF comes up, and stays for at least half a second. README.md says to switch the
lamp off at OFF, and NOTES.md says that keys are ignored after an exposure "so that OFF is always
seen". The screen still said LAMP ON when the key was pressed.

**What it did.** No frame ever said OFF. The screen went from the base's LAMP ON straight to the
burn's "Switch the lamp on in", and then to its LAMP ON, with no warning. A printer who waits for
OFF leaves the lamp on through that lead-in, and overexposes the whole print.

- A strip does the same: `t4` Enter, `effff`, Left twice, and Space twice.
- With Left in place of Space, it goes from LAMP ON to "Press Space when you're ready", for the base
  that the paper has just had. With no burn, Space goes from LAMP ON to the plan. Neither shows OFF.
- OFF does come if no key is pressed, or if it's the program that's stopped, by SIGSTOP.

### For the owner to decide
These follow the written rules, but the first four could spoil a print.
1. **Should a late OFF say that it's late?** I stopped the program during a 4 s base with two
   dodges. OFF came at 6.5 s, the second dodge was never called, and it said only "The print is
   finished".
2. **Should a pause during a stall be flagged?** In an 8 s base I pressed `p` at 2 s, with the
   terminal frozen from 1 s to 4 s. It said "paused with 4.0 s to go". A printer who switched the
   lamp off at the key is owed 6.0 s.
3. **Should a lead-in that wasn't seen be interrupted?** With the terminal frozen for its first
   2.9 s, the lead-in showed for 0.1 s before LAMP ON.
4. **Should a held Space be ignored?** Held down, it ran the base and the burn, left the finished
   print, and began the base's lead-in again.
5. **Should `.5` be a gap?** It's refused with "A gap is from 0 to 10 seconds". `0.5` works.

### What else I tried, and found right
- Gaps: the limits and odd numbers, the timing of the ticket's cases 1 and 2, and resizing in a gap,
  down to one cell.
- A strip from setup to reading, adding a dodge and a burn from it, and choosing a patch after the
  base and the gap had changed.
- Names with slashes, dots, percent signs, accents, emoji, controls and 250 bytes. Two copies saving
  under one name. Opening a plan over a gap that wasn't saved.
- Files that were cut short, doubled, empty, out of range, deeply nested, a pipe or a folder. All
  are refused with a message. So are opening a link out of the folder, and saving over a link.
- Thirty odd arguments and environments, including linked folders, with every byte checked for
  brightness. Function keys, signals, a closed terminal, and the colors in tmux after a resize.
- A plan of 399,000 burns on a screen of 400 by 120. It opened in 0.1 s and kept time.

I didn't try a full disk, a power cut, a panic or a disk that ignores case.
