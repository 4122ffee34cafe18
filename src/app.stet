// A traced shift, and where the user is in it.
import ./blame { Origin, Loss }
import ./lane
import ./shift { Halt, Shift }
import ./span { Instant, Span }
import ./tally { Cause, Grouping, Row }
import ./viewport { Viewport }

// The state is copied for each key, so the parts that can be large are shared.
pub type App {
  pub readonly shift: Frozen<Shift>,
  pub readonly lanes: Frozen<List<List<Loss>>>,
  pub readonly machine: Size,
  pub readonly grouping: Grouping = :by_machine,
  pub viewport: Viewport,
  pub shows_help: Bool = false,
} where machine < lanes.value.size
  // Whatever keys are pressed, the lanes that are shown are the ones that the rules hold for.
  claim blame.is_traced(@shift.value, @lanes.value)

// Starts on the last machine, since that's the one that gets the blame. The whole shift is traced
// even if only some `hours` of it are to be shown, since a wait's cause may come before them.
pub fn App.new(take shift: Shift, hours: Span? = none) -> App {
  claim result.viewport.holds_all_of(hours else (old shift).span)

  lanes = blame.lanes_of(shift)
  App {
    machine: lanes.size - 1,
    viewport: Viewport.new(hours else shift.span, 1),
    lanes: Frozen.of(lanes),
    shift: Frozen.of(shift),
  }
}

// Returns the part of the shift that the user asked for, which the view never leaves.
pub fn App.hours(self) -> Span { @viewport.hours }

fn App.losses_in_hours(self, machine: Size) -> [Loss] {
  lane.during(@lanes.value[machine], @hours())
}

// Returns the loss that's under the cursor.
pub fn App.selected(self) -> Loss? { lane.loss_at(@lanes.value[@machine], @viewport.cursor) }

pub fn App.move_across(edit self, columns: Int) {
  @viewport.move_by(columns)
  @snap_to_mark()
}

pub fn App.move_down(edit self, lanes: Int) {
  @machine = (@machine + lanes).clamp(0, @lanes.value.size - 1)
  @snap_to_mark()
}

// Puts the cursor on the loss that its column shows, so that zooming in finds it, however brief.
fn App.snap_to_mark(edit self) {
  slot = @viewport.slots()[@viewport.column_of(@viewport.cursor)]
  match lane.mark(@lanes.value[@machine], slot) {
    :brief(loss) | :solid(loss) =>
      @viewport.go_to(@viewport.cursor.clamp(loss.span.start, loss.span.end - 1))
    :clear => {}
  }
}

pub fn App.next_stop(edit self) {
  cursor = @viewport.cursor
  if @losses_in_hours(@machine).first_where(loss => loss.span.start > cursor) is some(next) {
    @viewport.go_to(next.span.start)
  }
}

pub fn App.previous_stop(edit self) {
  cursor = @viewport.cursor
  if @losses_in_hours(@machine).last_where(loss => loss.span.end <= cursor) is some(previous) {
    @viewport.go_to(previous.span.start)
  }
}

// Steps from a wait to the neighbor's stop that brought it on, unless that was before the hours.
pub fn App.follow_link(edit self) {
  wait = @selected() else return
  via = wait.via?.part_in(@hours()) else return
  neighbor = @shift.waited_for(@machine, wait.halt) else panic("a linked wait has a neighbor")

  // What's left of that stop may be the neighbor's own fault, which isn't this wait's cause.
  stops = lane.during(@lanes.value[neighbor], via)
  if stops.first_where(loss => loss.origin == wait.origin) is some(stop) {
    @machine = neighbor
    @viewport.go_to(max(stop.span.start, via.start))
  } else if wait.origin is some(origin) {
    @go_back_to(origin, neighbor, wait.halt, via.end)
  }
}

// Goes to a machine's last loss from this origin before `end`, if it has time in the hours. With a
// plan, a machine may have none, having been faulted whenever it passed that on, and is skipped.
fn App.go_back_to(edit self, origin: Origin, nearest: Size, wait: Halt, end: Instant) {
  var machine = nearest
  loop {
    losses = @lanes.value[machine]
    if losses.last_where(loss => loss.origin == origin and loss.span.start < end) is some(last) {
      part = last.span.part_in(@hours()) else return
      @machine = machine
      return @viewport.go_to(part.start)
    }

    machine = @shift.waited_for(machine, wait) else panic("an origin has a loss of its own")
  }
}

// Zooms to all that a fault or a planned stop cost within the hours, and selects it if it's there.
pub fn App.show_origin(edit self, origin: Origin) { @show_losses(loss => loss.origin == origin) }

// Zooms to these losses' time in the hours, and selects the first that isn't a wait, or else the
// first wait. A tie goes to the furthest upstream.
fn App.show_losses(edit self, is_shown: fn(Loss) -> Bool) {
  var firsts = List<(Bool, Instant, Size)>(), start = @hours().end, end = @hours().start
  for machine in 0..@lanes.value.size {
    losses = @losses_in_hours(machine)
    first = losses.find_where(is_shown) else continue
    last = losses.find_last_where(is_shown) else panic("there's a first")
    start = min(start, losses[first].span.start)
    end = max(end, losses[last].span.end)

    own = losses[first..last + 1].first_where(loss => is_shown(loss) and not loss.halt.is_wait())
    firsts.push((own is none, own?.span.start else losses[first].span.start, machine))
  }

  (_, selected, machine) = firsts.min() else panic("a cause in view has a loss in the hours")
  @machine = machine
  @viewport.show(Span { start: max(start, @hours().start), end: min(end, @hours().end) })
  @viewport.go_to(selected)
}

pub fn App.waits_from(self, origin: Origin) -> List<Loss> {
  @lanes.value.flat_map(
    losses => losses.filter(loss => loss.origin == origin and loss.halt.is_wait())
  )
}

pub fn App.tally(self, grouping: Grouping) -> List<Row> {
  // The table adds up to the time that the logs have the machines standing.
  claim result.sum(row => row.cost.total)
    == @shift.histories.sum(history => blame.stopped_time(history.stops, @viewport.in_view()))
  claim every row in result {
    tally.Account { cause: row.cause, grouping, in_view: @viewport.in_view() }.comes_to(
      row.cost, @lanes.value, @machine,
    )
  }

  claim every i in 0..result.size, j in 0..i {
    result[j].cause != result[i].cause and result[j].cost.total >= result[i].cost.total
  }

  prove every machine, losses in @lanes.value { blame.has_faults_in_order(losses) } by {
    blame.traced_faults_are_in_order(@shift.value, @lanes.value, machine)
  }

  var rows = tally.rows(@lanes.value, @viewport.in_view(), grouping, @machine)
  if grouping is :by_window {
    rows.sort_by(row => (-row.cost.total, @tie_break(row.cause)))
  }

  rows
}

// The Totals of two views that touch add up to the Total of the two together, in any of the lists.
pub proof fn totals_add_up(early: App, late: App, both: App) {
  require early.shift.histories == both.shift.histories,
    late.shift.histories == both.shift.histories
  require early.viewport.in_view().start == both.viewport.in_view().start
  require early.viewport.in_view().end == late.viewport.in_view().start
  require late.viewport.in_view().end == both.viewport.in_view().end
  claim if early.tally(early.grouping) returns first {
    if late.tally(late.grouping) returns second {
      if both.tally(both.grouping) returns whole {
        first.sum(row => row.cost.total) + second.sum(row => row.cost.total)
          == whole.sum(row => row.cost.total)
      }
    }
  }

  blame.stopped_time_adds_up(
    both.shift.histories,
    early.viewport.in_view(),
    late.viewport.in_view(),
    both.viewport.in_view(),
  )
}

// Of windows that cost the same, the earliest is first, and then the furthest upstream.
fn App.tie_break(self, cause: Cause) -> (Int, Int) {
  :window(position) = cause else return (0, 0)  // The unplanned time is listed apart.
  window = @shift.window(position)
  (window.span.start, window.place())
}

pub fn App.switch_grouping(edit self) {
  @grouping = match @grouping {
    :by_machine => :by_fault
    :by_fault if @shift.has_plan() => :by_window
    :by_fault | :by_window => :by_machine
  }
}

// Shows the stoppage at this rank in the table. For a machine, that's the worst of those in view,
// and for a window it's all of its lost time.
pub fn App.show_ranked(edit self, rank: Size) {
  ranked = @tally(@grouping).filter(row => row.cause.is_ranked())
  chosen = ranked.get(rank)?.cause else return
  if chosen is :window(window) { return @show_losses(loss => loss.origin?.window == window) }

  for row in @tally(:by_fault) {
    if row.cause is :fault(fault) and (chosen == row.cause or chosen == :machine(fault.machine)) {
      return @show_origin(fault)
    }
  }
}
