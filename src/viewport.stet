// The stretch of a shift that's on the screen, and the cursor in it.
import ./clock
import ./span { Instant, Span }

pub type Positive = Int where it >= 1

// The `hours` are all the time that may be shown. They're cut into slots of `step` milliseconds,
// counted from their start so that scrolling doesn't change what a slot holds. The screen's first
// column shows the slot `first`.
pub type Viewport {
  pub readonly hours: Span,
  pub readonly columns: Positive,
  pub readonly step: Positive,
  first: Size = 0,
  pub readonly cursor: Instant,
} where hours.has(cursor)
  claim every method { @hours == old @hours }

// Shows all of `hours`.
pub fn Viewport.new(hours: Span, columns: Positive) -> Viewport {
  claim result.holds_all_of(hours)

  Viewport { hours, columns, step: step_to_fit(hours, columns), cursor: hours.start }
}

pub spec fn Viewport.holds_all_of(self, hours: Span) -> Bool {
  @hours == hours and @first == 0 and @columns * @step >= hours.end - hours.start
}

pub fn Viewport.in_view(self) -> Span {
  claim @hours.start <= result.start and result.end <= @hours.end
  claim (result == @hours) == @holds_all_of(@hours)

  start = @hours.start + @first * @step
  Span { start, end: min(start + @columns * @step, @hours.end) }
}

// Returns the time that each column stands for, as far as the end of the hours.
pub fn Viewport.slots(self) -> List<Span> {
  // They fit on the screen, and no instant in view falls between two of them.
  claim 1 <= result.size <= @columns
  claim result[0].start == @in_view().start and result[result.size - 1].end == @in_view().end
  claim every i in 1..result.size { result[i - 1].end == result[i].start }

  in_view = @in_view()
  List.filled_by(in_view.length().ceil_div(@step), column => {
    start = in_view.start + column * @step
    Span { start, end: min(start + @step, in_view.end) }
  })
}

pub fn Viewport.column_of(self, instant: Int) -> Int {
  (instant - @hours.start).floor_div(@step) - @first
}

// Moves the cursor as near to `instant` as the hours allow, and centers it if it leaves the
// screen.
pub fn Viewport.go_to(edit self, instant: Int) {
  @cursor = instant.clamp(@hours.start, @hours.end - 1)
  if not @in_view().has(@cursor) { @scroll_cursor_to(@columns / 2) }
}

pub fn Viewport.move_by(edit self, columns: Int) { @go_to(@cursor + columns * @step) }

pub fn Viewport.page_by(edit self, screens: Int) {
  column = @column_of(@cursor)
  @move_by(screens * @columns)
  @scroll_cursor_to(column)
}

pub fn Viewport.zoom_in(edit self) {
  if clock.round_lengths.last_where(step => step < @step) is some(finer) { @set_step(finer) }
}

pub fn Viewport.zoom_out(edit self) {
  @set_step(clock.round_lengths.first_where(step => step > @step) else @widest_step())
}

pub fn Viewport.show_all(edit self) {
  claim @holds_all_of(old @hours)

  @set_step(@widest_step())
}

// Zooms to `span` with a margin on each side, and puts the cursor at its start.
pub fn Viewport.show(edit self, span: Span) {
  margin = @columns / 8
  @set_step(clock.round_up(span.length().ceil_div(@columns - 2 * margin)))
  @go_to(span.start)
  @scroll_cursor_to(max(@columns - span.length().ceil_div(@step), 0) / 2)
}

// A view of everything stays one, and any other keeps its scale.
pub fn Viewport.resize(edit self, columns: Positive) {
  claim if (old self).holds_all_of(old @hours) { @holds_all_of(old @hours) }

  if columns == @columns { return }
  showed_all = @in_view() == @hours
  @columns = columns
  @step = if showed_all { @widest_step() } else { min(@step, @widest_step()) }
  @scroll_cursor_to(columns / 2)
}

fn Viewport.widest_step(self) -> Positive { step_to_fit(@hours, @columns) }

// It's a whole number of seconds, where that wastes little of the screen.
fn step_to_fit(hours: Span, columns: Positive) -> Positive {
  exact = hours.length().ceil_div(columns)
  if exact < 10 * clock.second { exact } else { exact.round_up(clock.second) }
}

// The cursor keeps its column, as far as the hours allow.
fn Viewport.set_step(edit self, step: Positive) {
  column = @column_of(@cursor)
  @step = min(step, @widest_step())
  @scroll_cursor_to(column)
}

fn Viewport.scroll_cursor_to(edit self, column: Int) {
  last_first = max(@hours.length().ceil_div(@step) - @columns, 0)
  @first = ((@cursor - @hours.start) / @step - column).clamp(0, last_first)
}
