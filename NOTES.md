# Notes

## Open questions
- **Should a plan whose dodges don't fit still run?** The spec says "tell me before I start". The
  program says so as soon as it happens, and refuses to start, since the print would be wrong.
- **What may appear when the program ends?** The shell may be bright, and isn't ours to control. So
  quitting asks first, and any other ending leaves the terminal dark.

## Rules that must always hold
1. Nothing bright ever appears, not even an error message.
2. A one-stop burn adds as much time again as the base, and a one-stop dodge shades its area for
   half the base. Every time follows the base when it changes.
3. If my dodges can't fit one after another inside the base, I'm told before I start.
4. Each exposure counts down for just the time that was planned, and none starts until I press
   Space.
5. A saved plan comes back as I saved it, and is never replaced unless I say so.
