// Helpers that play the program's output on an emulated terminal.
import extra/tui { Pane, Style }

// Returns whether this is red or black on red or black, and no brighter than #870000.
pub fn is_dim(style: Style) -> Bool {
  [style.color, style.background].all(color => color is :numbered(16 | 52 | 88)) and not style.bold
}

pub fn play(output: [u8]) -> Pane {
  var pane = Pane.new(80, 24, 0)
  _ = pane.push(output)
  pane
}

// Returns whether every cell is dim and the cursor is hidden. A cell in the terminal's own colors
// counts as bright, even if it's blank.
pub fn is_dark(pane: Pane) -> Bool {
  frame = pane.frame(0)
  frame.cursor is none and frame.runs().all(row => {
    tui.row_width(row) == frame.columns
      and row.all(
        run => is_dim(run.style) or run.text.is_blank() and run.style.background is :numbered(16)
      )
  })
}
