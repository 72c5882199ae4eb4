// Keeps track of whether the terminal is behind. The view goes on running while a frame waits to be
// written, so having drawn LAMP ON doesn't mean that the printer has been told.
import screen_io { ScreenIo }

pub shared port Backlog = Frames { add, remove, is_empty }

default Backlog = Frames {}

// The frames that the terminal has yet to take.
pub type Frames { count: Size = 0 }

pub fn Frames.add(edit self) { @count += 1 }

pub fn Frames.remove(edit self) { @count -= 1 }

pub fn Frames.is_empty(self) -> Bool { @count == 0 }

// Stands between the interface library and the real screen.
pub data Watched {}

pub Watched is ScreenIo {
  fn draw(self, text: Str) -> ScreenIo.draw {
    Backlog.add()
    outcome = ScreenIo.draw(text)
    Backlog.remove()
    outcome
  }

  forward size, palette, is_full_screen, hold, release, write, read, wait_for_resize, suspend
}
