const eight_hours = Span { start: 6 * clock.hour, end: 14 * clock.hour }

test "zooming keeps the cursor's time and column, and stops at the whole shift" {
  var view = Viewport.new(eight_hours, 60)
  expect view.step == 8 * clock.minute and view.window() == eight_hours
  view.move_by(20)
  view.zoom_in()
  expect view.step == 5 * clock.minute and view.column_of(view.cursor) == 20
  expect view.cursor == eight_hours.start + 160 * clock.minute
  view.zoom_in()
  view.zoom_out()
  expect view.step == 5 * clock.minute
  for _ in 0..3 { view.zoom_out() }
  expect view.step == 8 * clock.minute and view.window() == eight_hours
}

test "a long shift is cut at whole seconds" {
  expect Viewport.new(eight_hours, 66).step == 437 * clock.second
}

test "the next page begins where this one ends" {
  var view = Viewport.new(eight_hours, 60)
  for _ in 0..3 { view.zoom_in() }
  end = view.window().end
  view.page_by(1)
  expect view.window().start == end
}

test "a span is shown whole, at a round scale" {
  var view = Viewport.new(eight_hours, 60)
  span = Span { start: 9 * clock.hour + 777, end: 9 * clock.hour + 7 * clock.minute }
  view.show(span)
  expect view.step == 10 * clock.second and view.window().overlap(span) == span.length()
  expect view.column_of(span.start) == 9  // It takes 42 of the 60 columns.
}

test "a view of the whole shift stays one after a resize" {
  var view = Viewport.new(eight_hours, 60)
  view.resize(each(1, 30, 200))
  expect view.window() == eight_hours and view.slots().size == view.columns
}

test "any other view keeps its scale" {
  var view = Viewport.new(eight_hours, 60)
  for _ in 0..3 { view.zoom_in() }
  view.resize(each(30, 200))
  expect view.step == clock.minute
}

type Width = Int where 1 <= it <= 200
type Move = by(i8) | page(i8) | to(i32) | closer | farther | whole | frame(i32, u32) | resize(Width)

test "the cursor stays in sight, and the columns skip no time" (
  start: i32,
  more: u32,
  moves: List<Move>,
) {
  shift = Span { start, end: Int(start) + more + 1 }
  var view = Viewport.new(shift, 60)
  for move in moves {
    match move {
      :by(columns) => view.move_by(columns)
      :page(screens) => view.page_by(screens)
      :to(instant) => view.go_to(instant)
      :closer => view.zoom_in()
      :farther => view.zoom_out()
      :whole => view.show_all()
      :frame(from, longer) => view.show(Span { start: from, end: Int(from) + longer + 1 })
      :resize(columns) => view.resize(columns)
    }

    (window, slots) = (view.window(), view.slots())
    expect slots.size <= view.columns and slots[view.column_of(view.cursor)].has(view.cursor)
    expect shift.overlap(window) == window.length()
    expect slots.map(slot => slot.start) + [window.end]
      == [window.start] + slots.map(slot => slot.end)
  }
}
