// The keys that edit the plan, and that lead from it to the other modes.
part of app

fn App.press_planning(edit self, key: Key, folder: Path) {
  proved require @mode is :planning

  match key {
    :up => @editor.select_previous()
    :down => @editor.select_next()
    :left | :char('-') => @adjust(is_longer: false)
    :right | :char('+' | '=') => @adjust(is_longer: true)
    :char('f') => @editor.next_increment()
    :char('t') => @enter(:typing(Entry { field: :base_seconds }))
    :char('g') => @enter(:typing(Entry { field: :gap_seconds }))
    :char('d') => @ask_for_name(@editor.area_of_one_step(:dodge))
    :char('b') => @ask_for_name(@editor.area_of_one_step(:burn))
    :char('n') => if @editor.selected_area() is some(area) {
      @enter(:typing(Entry { field: :area_name, text: area.name }))
    }
    :char('x') | :delete => @editor.remove()
    :char(' ') => @begin_run()
    :char('e') => @enter(:setting_up)
    :char('r') => @begin_reading()
    :char('s') => @enter(:typing(Entry { field: :plan_name, text: @original.name }))
    :char('o') => @list_saved(folder)
    :char('c') => @ask_to_switch(Original {})
    :char('q') => @ask_to_quit()
    else => {}
  }
}

fn App.adjust(edit self, is_longer: Bool) {
  @editor.adjust(is_longer) catch _ {
    @notice = if @editor.selected_area() is none {
      "{base_range}, and within {max_stops} stops of the time that was typed."
    } else {
      "A dodge or a burn is from 1/12 to {max_stops} stops."
    }
  }
}
