// Seven-segment digits of any size. They're measured in dots, and a cell is two dots high.
import extra/tui { Frame }
import ./paint
import ./safelight { Ink }

// The smallest digit that has a gap between its bars.
const min_height = 5

// The segments have their usual letters: a to f go clockwise from the top, and g is in the middle.
table segments(char: Char) -> Str {
  '0' or 'O' => "abcdef"
  '1'        => "bc"
  '2'        => "abdeg"
  '3'        => "abcdg"
  '4'        => "bcfg"
  '5'        => "acdfg"
  '6'        => "acdefg"
  '7'        => "abc"
  '8'        => "abcdefg"
  '9'        => "abcdfg"
  'F'        => "aefg"
  else       => ""
}

data Font { height: Int, width: Int, stroke: Int }

// The strokes are thin, so that even huge digits give off little light.
fn Font.new(height: Int) -> Font {
  Font { height, width: height / 2 + 1, stroke: height / 11 + 1 }
}

fn Font.width_of(self, char: Char) -> Int {
  if char is '.' | ' ' { @stroke } else { @width }
}

fn Font.gap(self) -> Int { @stroke + @height / 16 }

fn Font.text_width(self, text: Str) -> Int {
  text.char_list().sum(char => @width_of(char) + @gap()) - @gap()
}

// A block is drawn solid, and > as a solid arrowhead.
fn Font.has_dot(self, char: Char, x: Int, y: Int) -> Bool {
  if y >= @height { return false }
  if char == '█' { return true }
  if char == '>' { return x <= min(y, @height - 1 - y) }
  if char == '.' { return y >= @height - @stroke }

  middle = (@height - @stroke) / 2
  (is_left, is_right) = (x < @stroke, x >= @width - @stroke)
  (is_upper, is_lower) = (y < middle + @stroke, y >= middle)
  segments(char).bytes.any(segment => match segment {
    'a' => y < @stroke
    'b' => is_right and is_upper
    'c' => is_right and is_lower
    'd' => y >= @height - @stroke
    'e' => is_left and is_lower
    'f' => is_left and is_upper
    else => is_upper and is_lower
  })
}

table cell(has_top: Bool, has_bottom: Bool) -> Str {
  true  | true  => "█"
  true  | false => "▀"
  false | true  => "▄"
  false | false => " "
}

fn Font.row(self, text: Str, row: Int) -> Text {
  text.char_list()
    .map(
      char => List
        .filled_by(@width_of(char), x => {
          Text(cell(@has_dot(char, x, 2 * row), @has_dot(char, x, 2 * row + 1)))
        })
        .join("")
    )
    .join(" ".repeat(@gap()))
}

// Draws the text in the middle of some rows of the frame, at the largest size at which `widest`
// would fit, so that a countdown keeps its size. Where nothing fits, it's drawn as plain text.
pub fn draw(edit frame: Frame, top: Int, rows: Int, text: Str, widest: Str, ink: Ink) {
  for height in reverse min_height..=2 * rows {
    font = Font(height)
    if font.text_width(widest) > frame.columns - 2 { continue }

    used = height.ceil_div(2)
    for row in 0..used {
      paint.centered(edit frame, top + (rows - used) / 2 + row, font.row(text, row), ink)
    }

    return
  }

  if rows > 0 { paint.centered(edit frame, top + rows / 2, text, ink) }
}
