// All that the view draws is dim. src/main.tests and test/dark.py check what reaches the terminal.
import system { FakeDisk }
import extra/term_ui as ui
import ../bench { Bench, screen_after }
import ../keys { Presses, escape, every_key }
import ./strips { after_a_strip }

with Fs, Disk, FileInfo, FileControl = FakeDisk.new()

test "an emoji in a name is never drawn" { expect screen_after("bsun🌞\r").contains("Burn sun? +") }

test "any keys on a screen of any size draw only in dim red" (keys: List<u8>, size: (u8, u8)) {
  var bench = Bench { session: ui.Session.new((Int(size.0 % 100), Int(size.1 % 30))) }
  for key in keys {
    _ = bench.press(every_key[key % every_key.size])
    _ = bench.wait(20ms * Int(key))
  }

  expect bench.is_dim()
}

test "any keys in a strip's setup, run or reading draw only in dim red" (
  keys: Presses,
  size: (u8, u8),
) {
  set_time_limit(120s)
  var bench = after_a_strip()
  bench.session.resize((Int(size.0 % 100), Int(size.1 % 30)))
  _ = bench.press(each(" ", "{escape}e", "{escape}e  "))
  for key in keys {
    expect bench.is_dim()
    _ = bench.press(every_key[key % every_key.size])
    _ = bench.wait(20ms * Int(key))
  }
}
