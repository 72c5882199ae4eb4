import ./plan { Area, Base, BaseMs, Strength }
import ./strip { Layout, Method }

fn plan_of(base: BaseMs, dodges: [Strength], burns: [Strength]) -> Plan {
  Plan {
    base: Base { start_ms: base },
    dodges: dodges.map(twelfths => Area { name: "dodge", twelfths }),
    burns: burns.map(twelfths => Area { name: "burn", twelfths }),
  }
}

// Lets time pass on a terminal that takes each order at once.
fn Run.pass(edit self, ms: Size) { @advance(ms, Taken { order: @order(), age_ms: ms }) }

test "dodges that don't fit are refused" {
  expect Run.new(plan_of(8_000, [12, 12, 12], [])) fails DodgesDontFit {}
}

test "the dodges follow one another inside the base, and then it waits for the burn" {
  var run = Run.new(plan_of(16_000, [12, 6], [12]))
  run.start()
  run.pass(2_999)
  expect run.phase == :lead_in(1)
  run.pass(1)
  expect run.phase is :exposing(_) and run.shading() == Shading { index: 0, left_ms: 8_000 }
  run.pass(8_000)
  expect run.shading() == Shading { index: 1, left_ms: 4_686 }
  run.pass(4_686)
  expect run.shading() is none and run.left_ms() == 3_314
  run.pass(3_600_000)
  expect not run.is_counting() and run.exposure == 1 and run.left_ms() == 16_000
}

test "Space can't hide the end of an exposure" {
  var run = Run.new(plan_of(1_000, [], [12]))
  run.start()
  run.pass(3_000)
  run.pass(1_000)
  run.start()
  expect not run.is_counting()
  for _ in 0..25 { run.pass(20) }
  run.start()
  expect run.phase == :lead_in(3_000)
}

test "going back restarts a paused exposure, and then goes to the one before" {
  var run = Run.new(plan_of(8_000, [], [12, 24]))
  run.skip()
  run.start()
  run.pass(3_000)
  run.pass(1_000)
  run.skip()
  run.go_back()
  expect run.exposure == 1 and run.left_ms() == 7_000
  run.pause()
  run.go_back()
  expect run.exposure == 1 and run.left_ms() == 7_000
  for _ in 0..25 { run.pass(20) }
  run.go_back()
  expect run.exposure == 1 and run.left_ms() == 8_000
  run.go_back()
  run.go_back()
  expect run.exposure == 0
}

type Press = space | pause | nothing

test "however it's paused, the lamp is on for just the planned times" (presses: List<Press>) {
  var run = Run.new(plan_of(2_000, [12], [12, 24])), lit = [0, 0, 0], step = 0
  while not run.is_finished() {
    match presses.get(step / 17) else :space {
      :space => run.start()
      :pause => run.pause()
      :nothing => {}
    }

    if run.phase is :exposing(_) { lit[run.exposure] += 100 }
    run.pass(100)
    step += 1
  }

  expect lit == [2_000, 2_000, 6_000]
}

type Move = space | pause | back | skip | wait(u8)

test "whatever is tried, each patch of a strip gets just its time" (
  method: Method,
  moves: List<Move>,
) {
  layout = Layout { base: Base { start_ms: 7_001 }, increment: :half, count: 3, method }
  var run = Run.of_strip(Strip(layout)), light = [0, 0, 0], step = 0
  while not run.is_finished() {
    match moves.get(step) else if step % 2 == 0 { :space } else { :wait(20) } {
      :space => run.start()
      :pause => run.pause()
      :back => run.go_back()
      :skip => run.skip()
      :wait(ticks) => for _ in 0..10 * Int(ticks) {
        if run.phase is :exposing(_) {
          last = if method is :covering { 2 } else { run.exposure }
          for patch in run.exposure..=last { light[patch] += 1 }
        }

        run.pass(1)
      }
    }

    step += 1
  }

  expect light == [4_950, 7_001, 9_901]
}
