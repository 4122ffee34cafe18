const eight_hours = Span { start: 6 * clock.hour, end: 14 * clock.hour }

test "zooming keeps the cursor's time and column, and stops at the whole shift" {
  var viewport = Viewport.new(eight_hours, 60)
  expect viewport.step == 8 * clock.minute and viewport.in_view() == eight_hours
  viewport.move_by(20)
  viewport.zoom_in()
  expect viewport.step == 5 * clock.minute and viewport.column_of(viewport.cursor) == 20
  expect viewport.cursor == eight_hours.start + 160 * clock.minute
  viewport.zoom_in()
  viewport.zoom_out()
  expect viewport.step == 5 * clock.minute
  for _ in 0..3 { viewport.zoom_out() }
  expect viewport.step == 8 * clock.minute and viewport.in_view() == eight_hours
}

test "a long shift is cut at whole seconds" {
  expect Viewport.new(eight_hours, 66).step == 437 * clock.second
}

test "the next page begins where this one ends" {
  var viewport = Viewport.new(eight_hours, 60)
  for _ in 0..3 { viewport.zoom_in() }
  end = viewport.in_view().end
  viewport.page_by(1)
  expect viewport.in_view().start == end
}

test "a span is shown whole, at a round scale" {
  var viewport = Viewport.new(eight_hours, 60)
  span = Span { start: 9 * clock.hour + 777, end: 9 * clock.hour + 7 * clock.minute }
  viewport.show(span)
  expect viewport.step == 10 * clock.second and viewport.in_view().overlap(span) == span.length()
  expect viewport.column_of(span.start) == 9  // It takes 42 of the 60 columns.
}

test "a view of the whole shift stays one after a resize" {
  var viewport = Viewport.new(eight_hours, 60)
  viewport.resize(each(1, 30, 200))
  expect viewport.in_view() == eight_hours and viewport.slots().size == viewport.columns
}

test "a view that's zoomed in keeps its scale after a resize" {
  var viewport = Viewport.new(eight_hours, 60)
  for _ in 0..3 { viewport.zoom_in() }
  viewport.resize(each(30, 200))
  expect viewport.step == clock.minute
}

type Width = Int where 1 <= it <= 200
type Move = by(i8) | page(i8) | to(i32) | closer | farther | whole | frame(i32, u32) | resize(Width)

test "the cursor stays in sight, and the columns skip no time" (
  start: i32,
  more: u32,
  moves: List<Move>,
) {
  hours = Span { start, end: Int(start) + more + 1 }
  var viewport = Viewport.new(hours, 60)
  for move in moves {
    match move {
      :by(columns) => viewport.move_by(columns)
      :page(screens) => viewport.page_by(screens)
      :to(instant) => viewport.go_to(instant)
      :closer => viewport.zoom_in()
      :farther => viewport.zoom_out()
      :whole => viewport.show_all()
      :frame(from, longer) => viewport.show(Span { start: from, end: Int(from) + longer + 1 })
      :resize(columns) => viewport.resize(columns)
    }

    (in_view, slots) = (viewport.in_view(), viewport.slots())
    expect slots.size <= viewport.columns
      and slots[viewport.column_of(viewport.cursor)].has(viewport.cursor)
    expect hours.overlap(in_view) == in_view.length()
    expect slots.map(slot => slot.start) + [in_view.end]
      == [in_view.start] + slots.map(slot => slot.end)
  }
}
