test "a dodge goes above the burns, and each new row is selected" {
  var editor = Editor.new()
  editor.add(editor.area_of_one_step(:burn), "sky")
  editor.next_increment()
  editor.add(editor.area_of_one_step(:dodge), "face")
  expect editor.selected_area() == Area { name: "face", twelfths: 3 }
  editor.select_next()
  editor.select_next()
  expect editor.selected_area() == Area { name: "sky", twelfths: 4 }
}

test "adjusting changes only the selected row, and can't take a burn to nothing" {
  var editor = Editor.new()
  editor.adjust(is_longer: false)
  editor.add(editor.area_of_one_step(:burn), "sky")
  expect editor.adjust(is_longer: false) fails OutOfRange {}
  editor.adjust(is_longer: true)
  expect editor.plan == Plan {
    base: Base { start_ms: 10_000, twelfths: -4 },
    dodges: [],
    burns: [Area { name: "sky", twelfths: 8 }],
  }
}

test "rows can be renamed and removed, but not the base" {
  var editor = Editor.new()
  for name in ["a", "b", "c"] { editor.add(editor.area_of_one_step(:dodge), name) }
  editor.select_previous()
  editor.remove()
  editor.rename("eyes")
  expect editor.plan.dodges.map(dodge => dodge.name) == ["eyes", "c"]
  editor.select_previous()
  editor.remove()
  expect editor.row_count() == 3 and editor.selected == 0
}

fn area_for(base: BaseMs, patch: BaseMs) -> NewArea {
  var editor = Editor.new()
  editor.set_base(base)
  editor.area_lit_for(patch)
}

test "an area's stops are rounded before zero, or more than 10, is refused" {
  expect area_for(10_000, each(9_716, 10_000, 10_293)) fails :too_close
  expect area_for(10_000, 9_715) == NewArea { kind: :dodge, twelfths: 1 }
  expect area_for(10_000, 10_294) == NewArea { kind: :burn, twelfths: 1 }
  expect area_for(1_000, 1_054_005) == NewArea { kind: :burn, twelfths: 120 }
  expect area_for(1_054_005, 1_000) == NewArea { kind: :dodge, twelfths: 120 }
  expect area_for(1_000, 1_054_006) fails :too_far
  expect area_for(1_054_006, 1_000) fails :too_far
}
