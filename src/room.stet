// The rows of a screen that haven't been given out yet. A screen that may be too short for
// everything asks for each thing's rows in order of importance, so the last to ask give way first.
pub type Room { pub readonly rows: Size }

pub fn Room.new(rows: Size) -> Room { Room { rows } }

// Gives out the rows that are wanted, or all that are left, and returns how many that is.
pub fn Room.give(edit self, wanted: Size) -> Size {
  claim result == min(wanted, old @rows) and @rows == old @rows - result

  given = min(wanted, @rows)
  @rows -= given
  given
}
