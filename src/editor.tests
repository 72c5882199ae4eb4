test "a dodge goes above the burns, and each new row is selected" {
  var editor = Editor.new()
  editor.add(:burn, "sky")
  editor.next_increment()
  editor.add(:dodge, "face")
  expect editor.selected_area() == Area { name: "face", twelfths: 3 }
  editor.select_next()
  editor.select_next()
  expect editor.selected_area() == Area { name: "sky", twelfths: 4 }
}

test "adjusting changes only the selected row, and can't take a burn to nothing" {
  var editor = Editor.new()
  editor.adjust(is_longer: false)
  editor.add(:burn, "sky")
  expect editor.adjust(is_longer: false) fails OutOfRange {}
  editor.adjust(is_longer: true)
  expect editor.plan == Plan {
    base: Base { start_ms: 10_000, twelfths: -4 },
    dodges: [],
    burns: [Area { name: "sky", twelfths: 8 }],
  }
}

test "rows can be renamed and removed, but not the base" {
  var editor = Editor.new()
  for name in ["a", "b", "c"] { editor.add(:dodge, name) }
  editor.select_previous()
  editor.remove()
  editor.rename("eyes")
  expect editor.plan.dodges.map(dodge => dodge.name) == ["eyes", "c"]
  editor.select_previous()
  editor.remove()
  expect editor.row_count() == 3 and editor.selected == 0
}
