# Notes

## Open questions
None.

## Rules that must always hold
1. Nothing bright ever appears, not even an error message.
2. A one-stop burn adds as much time again as the base, and a one-stop dodge shades its area for
   half the base. Every time but the gap follows the base when it changes.
3. If my dodges can't fit one after another inside the base, with the gaps between them, I'm told
   before I start.
4. Each exposure counts down for just the time that was planned, and none starts until I press
   Space.
5. A saved plan comes back as I saved it, and is never replaced unless I say so. Two names never
   share one.
6. No time is counted as given to the paper before the terminal has taken LAMP ON, however freezes,
   stops and keys fall together.
7. A paused exposure's place is only lost if I answer `y`.
8. Any plan that the program saves, it can open again.
9. In a finished test strip, each patch has been counted exactly its listed time, to the
   millisecond, by either method.
10. Choosing a patch gives the base exactly that time, whatever I've changed since.
11. Every rule about brightness, Space and LAMP ON holds for strips too.
12. A gap never changes the seconds of the base, a dodge or a burn.
13. With a gap of 0, every plan runs just as it did before there were gaps.
14. After LAMP ON, the next order is always OFF, and it stays for at least half a second from when
    the terminal takes it.
15. Holding Space down starts one exposure at most.

## Other rules
- A dodge of n stops shades its area for base × (1 − 2^−n), and a burn adds base × (2^n − 1). Each
  is measured from the base alone, even if two burns cover the same area.
- Dodges and gaps that take exactly the whole base fit. If they don't fit, it says so at once, and
  the plan doesn't run. Space then suggests a shorter gap, if they'd fit with none.
- A gap that's refused stays on its line to be corrected, as a base does.
- The plan shows any gap but 0, even with fewer than two dodges, and even if it rounds to 0.0. Only
  the selected step gets its room before it.
- On a narrow screen, the name after MOVE TO gives way to the gap's seconds. On a short one, a gap
  has just that line, as a dodge does.
- A gap of 0 is left out of the plan's file.
- A base is from 1 to 9,999 seconds, and within 10 stops of the time that was typed. A dodge or a
  burn is from 1/12 to 10 stops. A key that would go outside those is refused, with a message.
- A new plan has a base of 10 seconds. `d` and `b` add an area that's one step size strong. A new
  area is called "area 1" and so on if it isn't given a name.
- Times are kept to the millisecond, and shown to the nearest tenth of a second.
- An exposure and its dodges get their whole time from when the terminal takes LAMP ON. A stall
  after that follows the clock, since the lamp is on.
- If a stall would make LAMP ON half a second late or more, it isn't ordered. The screen shows OFF,
  says that the lead-in was interrupted, and waits for Space. The exposure keeps its place.
- A terminal that stops taking output before it has taken LAMP ON counts as such a stall. If that
  very frame was being written, it can't be called back, so it shows for an instant before OFF.
- The terminal isn't asked to confirm LAMP ON. If it takes that frame but shows it late, the delay
  counts as light.
- During a lead-in or a countdown, only the keys that pause it have any effect on it.
- Any key that's pressed between a countdown's end, pause or interruption and the end of OFF's half
  second is ignored, and isn't kept for later. Pausing a lead-in has no such half second.
- A key doesn't say when it was pressed. So if a stall begins in that half second, all the keys that
  waited through it are ignored, and OFF is held for at least a tenth of a second more.
- A pause's OFF is said to be late too, if it comes half a second or more after the exposure would
  have ended. An interrupted lead-in's never is.
- The words about a late OFF stay until I start a lead-in, go back, skip or leave the run.
- If a print's waiting exposure has had part of its time, Left asks before it begins it again, and
  Right before it skips the rest. Both say how many seconds it has to go. Otherwise they act at once.
- It also asks before it quits, replaces a saved plan, drops unsaved changes or abandons a print or
  a strip that's under way. Any key but `y` means no, and does nothing else, except that a Ctrl key
  other than Ctrl-H isn't an answer.
- On a small screen, a question or a line that's being typed gets its room first, then the lamp's
  order or the warning about dodges or a strip, and then any other message. A line that's cut short
  ends in an ellipsis.
- A lead-in's words are never cut to read as an order. Where "Switch the lamp on in" doesn't fit, it
  says "Wait: lamp on in", or just "Wait". The words about a late OFF get shorter too.
- A countdown with no row of its own goes after the lamp's order. On one row, the dodge or what to
  cover follows them, if that leaves it 13 columns.
- If a burn's heading doesn't fit, it loses the exposure's number, then what's past the 40th column
  of "burn NAME", then its time, and last more of the name.
- Ctrl-C is the same as `q`, Ctrl-H is the same as Backspace, and Ctrl-Z does nothing.
- Any ending but a quit leaves the terminal dark, until the program is started again and quit.
- Unsaved changes don't outlive a signal or a closed window.
- Starting the program erases what the shell had on the screen. NO_COLOR is ignored.
- There's no sound, since a terminal's bell may be a flash.
- Emoji, and other symbols that might have colors of their own, are shown as ? but saved as typed.
- A plan is saved as NAME.json, with %2F for a slash, %252F for a typed %2F, %25252F for that, and
  so on. Any other % is kept as it is.
- A plan whose dodges don't fit can be saved. A file that's damaged, out of range or has an unknown
  field is refused, and left alone.
- A file of more than 10,000,000 bytes is refused as too large, without being read whole. It's left
  alone, and so is the plan on the screen.
- A plan whose file would be larger than that isn't saved. It says so without asking to replace
  anything, and a saved plan of that name stays as it was.
- Each row that keeps a strip from running is marked, and the warning names the first. A patch that's
  more than 10 stops from the typed time has ? for its time.
- The count of patches stops at 3 and at 9. It and the method are kept until I quit.
- On a short screen, a strip's setup leaves out the keys, and then its last patches.
- The warning about dodges isn't shown while a strip is set up, run or read.
- In a strip, Left and Right only say that they can't be used, even in a countdown or once it's
  finished.
- A strip is remembered from the moment that its last exposure ends, even if Esc then goes straight
  to the plan. Space does nothing in the reading.
- The reading gives each patch's stops from the base that the strip was made with.
- `a` measures from the present base's time to the patch's, and rounds to a twelfth before it refuses
  zero or more than 10 stops. Its name is asked for over the plan, and Esc there adds nothing and
  stays at the plan.
- Only Enter and `a`, in the reading, let a strip change the plan.
