// A traced shift, and where the user is in it.
import ./blame { Loss }
import ./shift { Shift }
import ./viewport { Viewport }

// The state is copied for each key, so the parts that can be large are shared.
pub type App {
  pub readonly shift: Frozen<Shift>,
  pub readonly lanes: Frozen<List<List<Loss>>>,
  pub readonly machine: Size,
  pub viewport: Viewport,
} where machine < lanes.value.size

// Starts on the last machine, since that's the one that gets the blame.
pub fn App.new(take shift: Shift) -> App {
  lanes = blame.lanes_of(shift)
  App {
    machine: lanes.size - 1,
    viewport: Viewport.new(shift.span, 1),
    lanes: Frozen.of(lanes),
    shift: Frozen.of(shift),
  }
}

pub fn App.move_across(edit self, columns: Int) { @viewport.move_by(columns) }

pub fn App.move_down(edit self, lanes: Int) {
  @machine = (@machine + lanes).clamp(0, @lanes.value.size - 1)
}
