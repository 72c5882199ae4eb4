import ./emulator { is_dark, play }

test "the emulator tells dark from bright" {
  expect is_dark(play(lights_out()))
  expect not is_dark(play(""))
  expect not is_dark(
    play(lights_out() + each("\x1b[0m\x1b[2K", "\x1b[37mx", "\x1b[1mx", "\x1b[?25h"))
  )
}

test "each ink and the layout get through" {
  ink = each(Ink.all)
  var frame = tui.Frame.new((80, 24)), display = tui.Display.new(tui.Modes { palette: :ansi256 })
  frame.put(3, 2, "Zoë's 空 ▀▄█", ink.style())
  shown = play(lights_out() + filter(display.draw(frame))).frame(0)
  expect shown.text() == frame.text()
  expect shown.runs()[2].any(run => run.text.contains("Zoë") and run.style == ink.style())
}

test "bells, emoji, reverse video and changes of palette don't" {
  expect filter("a\x07b") == "a?b"
  expect filter("☀️🌙⭐©1\u{20e3}") == "?????1?"
  expect filter("\x1b[?5h\x1b[?25h\x1b[?1049l\x1b[!") == ""
  expect not filter("\x1b]11;#ffffff\x07\x1bc\u{9b}0m").contains("\x1b")
}

test "an accent can't land on a cell that was erased" {
  expect is_dark(play(lights_out() + filter("a") + filter("\x1b[0m\x1b[2J") + filter("\u{301}")))
}

type Output = text(Text) | style(List<u8>) | command(u8, u8) | mode(u8, Bool) | escape | erase

fn Output.written(self) -> Text {
  match self {
    :text(text) => text
    :style(codes) => "\x1b[{codes.map(code => "{code}").join(";")}m"
    :command(number, letter) => "\x1b[{number}{Char(letter)}"
    :mode(number, is_on) => "\x1b[?{number}{if is_on { "h" } else { "l" }}"
    :escape => "\x1b"
    :erase => "\x1b[0m\x1b[2J"
  }
}

test "no output can light up the terminal" (draws: List<List<Output>>) {
  var pane = play(lights_out())
  for draw in draws {
    _ = pane.push(filter(draw.map(output => output.written()).join("")))
    expect is_dark(pane)
  }
}

test "no character lights up the erased cell before it" {
  erased = lights_out() + "\x1b[1;2H"
  for code in 0..=0xffff {
    char = Char.of(u32(code)) else continue
    var pane = tui.Pane.new(8, 1, 0)
    _ = pane.push(erased + filter("{char}\u{301}") + filter("\x1b[1;6H{char}\u{301}"))
    expect is_dark(pane)
  }
}
