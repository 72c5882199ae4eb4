# Notes

## Open questions
- **Should the program ask the terminal to confirm LAMP ON?** A terminal that refuses output is
  noticed, but one that takes the frame and shows it late, as over a stalled network, isn't. That
  delay counts as light. Confirming would need a terminal that answers queries.

## Rules that must always hold
1. Nothing bright ever appears, not even an error message.
2. A one-stop burn adds as much time again as the base, and a one-stop dodge shades its area for
   half the base. Every time follows the base when it changes.
3. If my dodges can't fit one after another inside the base, I'm told before I start.
4. Each exposure counts down for just the time that was planned, and none starts until I press
   Space.
5. A saved plan comes back as I saved it, and is never replaced unless I say so. Two names never
   share one.
6. No time is counted as given to the paper before I've been told LAMP ON.
7. A paused exposure's place is only lost if I answer `y`.
8. Any plan that the program saves, it can open again.

## Other rules
- A dodge of n stops shades its area for base × (1 − 2^−n), and a burn adds base × (2^n − 1). Each
  is measured from the base alone, even if two burns cover the same area.
- Dodges that take exactly the whole base fit. If they don't fit, it says so at once, and the plan
  doesn't run.
- A base is from 1 to 9,999 seconds, and within 10 stops of the time that was typed. A dodge or a
  burn is from 1/12 to 10 stops. A key that would go outside those is refused, with a message.
- A new plan has a base of 10 seconds. A new dodge or burn is one step size strong, and is called
  "area 1" and so on if it isn't given a name.
- Times are kept to the millisecond, and shown to the nearest tenth of a second.
- An exposure and its dodges get their whole time from when LAMP ON is ordered. A stall after that
  follows the clock, since the lamp is on.
- If a stall would make LAMP ON half a second late or more, it isn't ordered. The screen shows OFF,
  says that the lead-in was interrupted, and waits for Space. The exposure keeps its place.
- A terminal that stops taking output before it has taken LAMP ON counts as such a stall. If that
  very frame was being written, it can't be called back, so it shows for an instant before OFF.
- During a lead-in or a countdown, only the keys that pause it have any effect on it. Every key is
  ignored for half a second after the lamp's time ends or is paused, or a lead-in is interrupted, so
  that OFF is always seen.
- If the waiting exposure has had part of its time, Left asks before it begins it again, and Right
  before it skips the rest. Both say how many seconds it has to go. Otherwise they act at once.
- It also asks before it quits, replaces a saved plan, drops unsaved changes or abandons a print
  that's under way. Any key but `y` means no, and does nothing else, except that a Ctrl key other
  than Ctrl-H isn't an answer.
- On a small screen, a question or a line that's being typed gets its room first, then the warning
  about dodges, and then any other message. A line that's cut short ends in an ellipsis.
- Ctrl-C is the same as `q`, Ctrl-H is the same as Backspace, and Ctrl-Z does nothing.
- Any ending but a quit leaves the terminal dark, until the program is started again and quit.
- Unsaved changes don't outlive a signal or a closed window.
- Starting the program erases what the shell had on the screen. NO_COLOR is ignored.
- There's no sound, since a terminal's bell may be a flash.
- Emoji, and other symbols that might have colors of their own, are shown as ? but saved as typed.
- A plan is saved as NAME.json, with %2F for a slash, %252F for a typed %2F, %25252F for that, and
  so on. Any other % is kept as it is.
- A plan whose dodges don't fit can be saved. A file that's damaged, out of range or has an unknown
  field is refused, and left alone.
- A file of more than 10,000,000 bytes is refused as too large, without being read whole. It's left
  alone, and so is the plan on the screen.
- A plan whose file would be larger than that isn't saved. It says so without asking to replace
  anything, and a saved plan of that name stays as it was.
