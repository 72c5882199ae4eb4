// Plays generated steps on a bench, and works out from the screen alone how long LAMP ON was up.
import ./bench { Bench }

pub type StallMs = Int where 20 <= it <= 4_000
pub type Step = space | pause | stop(StallMs) | freeze(StallMs)
pub type Steps = List<Step> where it.size <= 100

pub type Onlooker {
  pub bench: Bench,
  pub readonly screen: Text,
  pause_keys: Text,
  has_taken_lamp_on: Bool = false,
}

// Types the setup on the bench. `pause_keys` are what a :pause step types.
pub fn Onlooker.new(take bench: Bench, setup: Str, pause_keys: Str = "p") -> Onlooker {
  screen = bench.press(setup)
  Onlooker { bench, screen, pause_keys }
}

// Returns for how many milliseconds of the step the terminal had LAMP ON up.
pub fn Onlooker.play(edit self, step: Step) -> Int {
  // It only takes a new frame in a stop, since a key can be read before the frame is written.
  @has_taken_lamp_on = @screen.contains("LAMP ON") and (@has_taken_lamp_on or step is :stop(_))
  @screen = match step {
    :space => @bench.press(" ")
    :pause => @bench.press(@pause_keys)
    :stop(ms) => @bench.stop(Duration.from_ms(ms))
    :freeze(ms) => @bench.freeze(Duration.from_ms(ms))
  }

  if @has_taken_lamp_on and step is :stop(ms) | :freeze(ms) { ms } else { 0 }
}

// Returns a step that brings the run nearer its end. Space has to wait for OFF's hold, which
// it would otherwise begin again.
pub fn Onlooker.finishing_step(self) -> Step {
  if @bench.app.mode is :running(run) and run.is_waiting() { :space } else { :stop(1_700) }
}
