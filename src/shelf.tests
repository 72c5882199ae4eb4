import sim
import system { FakeDisk }
import tasks
import ./plan { Area, Base }

with Fs, Disk, FileInfo, FileControl = FakeDisk.new()

const portrait = Plan {
  base: Base { start_ms: 12_500, twelfths: -4 },
  dodges: [Area { name: "face", twelfths: 6 }],
  burns: [Area { name: "sky", twelfths: 12 }],
}

test "any plan comes back as it was saved" (plan: Plan) {
  save("plans", "print", plan, may_replace: false)
  expect load("plans", "print") == plan
}

test "whatever its name, a plan that was saved is listed and opens" (name: Text) {
  save("plans", name, portrait, may_replace: false) catch io.Error(_) { return }
  expect names("plans") == [name] and load("plans", name) == portrait
}

test "the largest plan that's saved opens again, and one more byte isn't saved" {
  var largest = portrait
  largest.burns[0].name.add("y".repeat(10_000_000 - encode(portrait).size))
  save("plans", "print", largest, may_replace: false)

  var larger = copy largest
  larger.burns[0].name.add("y")
  expect save("plans", each("print", "other"), larger, each(false, true)) fails TooLarge {}
  expect load("plans", "print") == largest and names("plans") == ["print"]
}

test "a file from before there were gaps is read, and has none" {
  io.make_folders("plans")
  io.save(
    "plans/portrait.json",
    """
      \{
        "base": \{ "start_ms": 12500, "twelfths": -4 },
        "dodges": [\{ "name": "face", "twelfths": 6 }],
        "burns": [\{ "name": "sky", "twelfths": 12 }]
      }
      """,
  )
  expect load("plans", "portrait") == portrait and portrait.gap_ms == 0
}

test "a gap is written in milliseconds, and a plan with none is written as it always was" {
  without_gap = `{"base":{"start_ms":10000,"twelfths":0},"dodges":[],"burns":[]}`
  expect encode(Plan.new()) == json.pretty(without_gap) + "\n"
  expect encode(Plan { ..Plan.new(), gap_ms: 1_500 }).contains(`"gap_ms": 1500`)
}

test "a name stays inside the folder, and is listed as it was typed" {
  name = each("roll 12/7", "../up", "..", "100%", "Zoë.json")
  expect names("plans") == []
  save("plans", name, portrait, may_replace: false)
  io.save("plans/notes.txt", "not a plan")
  expect names("plans") == [name] and load("plans", name) == portrait
}

test "names that look alike each have a plan of their own" {
  alike = [
    "a/b", "A/b", "a%2Fb", "a%2fb", "a%252Fb", "a%25252Fb", "a%/b", "a%25/b", "a\\b", "a/b.json",
  ]
  plans =
    List.filled_by(alike.size, index => Plan { ..portrait, base: Base { start_ms: 1_000 + index } })
  for index, name in alike { save("plans", name, plans[index], may_replace: false) }
  expect names("plans").sorted() == alike.map(name => Text(name)).sorted()
  expect alike.map(name => load("plans", name)) == plans
}

test "a file that's damaged or out of range is refused" {
  io.make_folders("plans")
  io.save(
    "plans/bad.json",
    each(
      "",
      "\{}",
      `{"dodges":[],"burns":[]}`,
      `{"base":{},"dodges":[],"burns":[]}`,
      encode(portrait).replace("burns", "bruns"),
      encode(portrait).replace("12500", "0"),
      encode(portrait).replace("-4", "120"),
      encode(portrait).replace("6", "-6"),
      encode(Plan { ..portrait, gap_ms: 777 }).replace("777", "10001"),
      encode(Plan { ..portrait, gap_ms: 777 }).replace("777", "-1"),
    ),
  )
  expect load("plans", "bad") fails json.Error { .. }
}

test "of two saves under one new name, just one succeeds, and its plan is kept" {
  plans = [portrait, Plan.new()]
  were_saved = tasks.map(plans, plan => {
    save("plans", "print", plan, may_replace: false) catch NameTaken(_) { return false }

    true
  })

  expect were_saved.count(was_saved => was_saved) == 1
  expect load("plans", "print") == plans[were_saved.find(true) else panic("one was saved")]
}

test "a crash or a failing disk leaves the old plan or the new one" {
  save("plans", "print", portrait, may_replace: false)
  simulate(() => sim.with_crashes(() => {
    save("plans", "print", Plan.new(), may_replace: true) catch _ {}
  }))

  Disk.restart(Sim.below(9))
  expect [portrait, Plan.new()].has(load("plans", "print")) and names("plans") == ["print"]
}
