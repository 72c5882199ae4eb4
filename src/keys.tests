// What the tests type, on the bench and on the rig.

pub const up = "\x1b[A"
pub const down = "\x1b[B"
pub const right = "\x1b[C"
pub const left = "\x1b[D"
pub const escape = "\x1b"
pub const backspace = "\x7f"
pub const delete = "\x1b[3~"

// These change a new plan's step size.
pub const twelfth_steps = "fff"
pub const whole_steps = "ffff"

// A base of 16 seconds, with dodges of one stop and a third, and a burn of two stops.
pub const portrait = "t16\rdface\r++dhands\rbsky\r+++++"

// A base of 16 seconds, with dodges of one stop and a third, and a gap of 2 seconds.
pub const face_and_hand = "t16\rdface\r++dhand\rg2\r"

// Sets up patches of 2, 4 and 8 seconds.
pub const short_strip = "t4\re{whole_steps}{left}{left}"

// A generated test presses the key that each number picks from a list, such as `every_key`.
pub type Presses = List<u8> where it.size <= 100

pub const every_key = [
  "s",
  "o",
  "c",
  "y",
  " ",
  "p",
  up,
  down,
  left,
  right,
  escape,
  "\r",
  backspace,
  "f",
  "t",
  "d",
  "b",
  "n",
  "x",
  "q",
  "e",
  "m",
  "r",
  "a",
  "g",
  "7",
  "空",
]
