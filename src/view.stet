// How the screen is laid out, and what each key does.
import extra/term_ui as ui
import extra/tui { Style }
import ./app { App }
import ./clock
import ./help
import ./listing
import ./look
import ./story
import ./summary
import ./timeline

// The heading, the legend, two for the story, and the keys. If the story needs a third, the table
// gives it up, so that the lanes don't move with the cursor.
const text_rows = 5

pub fn show(edit app: App) {
  // The view is always within the hours, so no key or resize can take it outside.
  claim app.hours() == (old app).hours()

  ui.with_size((columns, rows) => {
    app.viewport.resize(max(columns - timeline.margin(app, columns), 1))
    ui.label(heading(app), style: Style { bold: true })
    warning = story.warning(app, columns)
    if warning is some(text) { ui.label(text, style: Style { reverse: true }) }
    ui.canvas(
      height: :fixed(timeline_rows(app, if warning is none { rows } else { rows - 1 })),
      (edit frame) => timeline.draw(edit frame, app),
    )
    ui.label(help.legend(app.shift.has_plan()), style: look.muted, align: :right)
    for line in story.lines(app, columns) { ui.label(line) }
    ui.canvas((edit frame) => summary.draw(edit frame, app))
    ui.label(help.main_keys, style: look.muted)
  })

  handle_keys(edit app)
  if app.shows_help { help.dialog(edit app.shows_help) }
}

// The table keeps a row for each machine, unless that would take over half of the room.
fn timeline_rows(app: App, rows: Int) -> Size {
  machines = app.lanes.value.size
  room = max(rows - text_rows, 0)
  table_rows = machines + listing.fixed_rows(app.shift.has_plan())
  timeline.height(machines, room - min(table_rows, room / 2))
}

fn heading(app: App) -> Text {
  "{app.shift.span_text(app.viewport.in_view())} · {clock.length_text(app.viewport.step)} a column"
}

fn handle_keys(edit app: App) {
  if ui.is_pressed(:left) { app.move_across(-1) }
  if ui.is_pressed(:right) { app.move_across(1) }
  if ui.is_pressed(:up) { app.move_down(-1) }
  if ui.is_pressed(:down) { app.move_down(1) }
  if ui.is_pressed(:page_up) { app.viewport.page_by(-1) }
  if ui.is_pressed(:page_down) { app.viewport.page_by(1) }
  if ui.is_pressed(:home) { app.viewport.go_to(app.hours().start) }
  if ui.is_pressed(:end) { app.viewport.go_to(app.hours().end) }
  if ui.is_pressed(:char('+')) or ui.is_pressed(:char('=')) { app.viewport.zoom_in() }
  if ui.is_pressed(:char('-')) { app.viewport.zoom_out() }
  if ui.is_pressed(:char('0')) { app.viewport.show_all() }
  if ui.is_pressed(:char('n')) { app.next_stop() }
  if ui.is_pressed(:char('p')) { app.previous_stop() }
  if ui.is_pressed(:char('c')) { app.follow_link() }
  if ui.is_pressed(:enter) and app.selected()?.origin is some(origin) { app.show_origin(origin) }
  if ui.is_pressed(:char('t')) { app.switch_grouping() }
  for rank, digit in "123456789".char_list() {
    if ui.is_pressed(:char(digit)) { app.show_ranked(rank) }
  }

  if ui.is_pressed(:char('?')) { app.shows_help = true }
  if ui.is_pressed(:char('q')) { ui.quit() }
}
