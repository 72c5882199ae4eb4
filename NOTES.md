# Notes

## Open questions
None.

## Rules that must always hold
They hold for test strips as well as prints.

1. Nothing bright ever appears, not even an error message.
2. A one-stop burn adds as much time again as the base, and a one-stop dodge shades its area for
   half the base. Every time but the gap follows the base when it changes, and the gap changes the
   seconds of no base, dodge or burn.
3. If my dodges can't fit one after another inside the base, with the gaps between them, I'm told
   before I start.
4. No exposure starts until I press Space, and holding it down starts one at most.
5. Each exposure counts down for just the time that was planned, from when the terminal takes LAMP
   ON. The next order is always OFF, which stays for at least half a second from when the terminal
   takes it. That's so however freezes, stops and keys fall together.
6. A paused exposure's place is only lost if I answer `y`.
7. Any plan that the program saves, it can open again, and it comes back as I saved it. It's never
   replaced unless I say so, and two names never share one.
8. In a finished test strip, each patch has been counted exactly its listed time, to the
   millisecond, by either method. Choosing a patch gives the base exactly that time, whatever I've
   changed since.

## Other rules
These are the ones that SPEC.md and README.md don't give.

### Planning
- A dodge of n stops shades its area for base × (1 − 2^−n), and a burn adds base × (2^n − 1). Each
  is measured from the base alone, even if two burns cover the same area.
- Times are kept to the millisecond, and shown to the nearest tenth of a second.
- A base is from 1 to 9,999 seconds, and within 10 stops of the time that was typed. A dodge or a
  burn is from 1/12 to 10 stops. A key that would go outside those is refused, with a message. A
  base or a gap that's typed and refused stays on its line to be corrected.
- A new plan has a base of 10 seconds. `d` and `b` add an area that's one step size strong. If it
  isn't given a name, it gets the first that's free of "area 1", "area 2" and so on. Renaming an
  area to nothing leaves its name as it was.
- When Space is refused because the dodges don't fit, it suggests a shorter gap if they'd fit with
  none.
- The plan shows any gap but 0, even with fewer than two dodges, and even if it rounds to 0.0.

### Keys and questions
- It asks before it quits, or abandons a print or a strip that's under way. In a paused exposure,
  Left asks before it begins it again, and Right before it skips the rest, and both say how many
  seconds it has to go.
- Any key but `y` answers no, and does nothing else, except that a Ctrl key other than Ctrl-H isn't
  an answer.
- Ctrl-C is the same as `q`, Ctrl-H is the same as Backspace, and Ctrl-Z does nothing.

### LAMP ON, OFF and stalls
- When a stall interrupts a lead-in, the screen says so. If LAMP ON's own frame was being written,
  it can't be called back, so it shows for an instant before OFF. A stall after the terminal has
  taken LAMP ON counts as light, since the lamp is on.
- Keys are ignored, and aren't kept for later, from a countdown's end, pause or interruption until
  the end of OFF's half second. Pausing a lead-in has no such half second. A key doesn't say when it
  was pressed, so a stall only uses up 40 ms of that half second's last 160 ms. The keys that waited
  through it are ignored in what's left, which is a tenth of a second or more if the stall began
  with 140 ms to go.
- A pause's OFF is said to be late too, if it comes half a second or more after the exposure would
  have ended. An interrupted lead-in's never is. The words stay until I start a lead-in, go back,
  skip or leave the run.

### Test strips
- The count of patches stops at 3 and at 9. It and the method are kept until I quit.
- Each row that keeps a strip from running is marked, and the warning names the first. A patch that's
  more than 10 stops from the typed time has ? for its time. The warning about dodges isn't shown
  while a strip is set up, run or read.
- Left and Right say that they can't be used in a strip, even in a countdown or once it's finished.
- The reading gives each patch's stops from the base that the strip was made with. Space does
  nothing there.
- `a` measures from the present base's time to the patch's, and rounds to a twelfth before it refuses
  zero or more than 10 stops. Its name is asked for over the plan, and Esc there adds nothing and
  stays at the plan.

### Saved plans
- A plan is saved as NAME.json, with %2F for a slash, %252F for a typed %2F, %25252F for that, and
  so on. Any other % is kept as it is. A gap of 0 is left out of the file.
- A plan whose dodges don't fit can be saved. One whose file would be over the limit on size isn't.
  It says so without asking to replace anything, and a saved plan of that name stays as it was.
- A file that's damaged, out of range or too large, or has an unknown field, is refused. It's left
  alone, and so is the plan on the screen.
- The list of saved plans starts at the one that's open.
- Unsaved changes don't outlive a signal or a closed window.

### Small screens
- A question or a line that's being typed gets its room first, then the lamp's order or the warning
  about dodges or a strip, and then any other message. A line that's cut short ends in an ellipsis.
- In the plan, only the selected step gets its room before the gap. A strip's setup leaves out the
  keys, and then its last patches.
- A lead-in's words are never cut to read as an order. Where "Switch the lamp on in" doesn't fit, it
  says "Wait: lamp on in", or just "Wait". The words about a late OFF get shorter too.
- A countdown with no row of its own goes after the lamp's order. On one row, the dodge or what to
  cover follows them, if that leaves it 13 columns.
- On a short screen, a dodge or a gap has just its line. On a narrow one, the name after MOVE TO
  gives way to the gap's seconds.
- If a burn's heading doesn't fit, it loses the exposure's number, then what's past the 40th column
  of "burn NAME", then its time, and last more of the name.

### Darkness
- Starting the program erases what the shell had on the screen. NO_COLOR is ignored.
- Any ending but a quit leaves the terminal dark, until the program is started again and quit.
- There's no sound, since a terminal's bell may be a flash.
- Emoji, and other symbols that might have colors of their own, are shown as ? but saved as typed.
