// What the screen says about its own marks and keys.
import extra/term_ui as ui
import extra/tui { Style }
import ./look
import ./shift { Halt }

pub const main_keys =
  "arrows move  +/- zoom  0 all  n next  c cause  1-9 go  t table  ? help  q quit"

const all_keys = [
  ("← →", "Move the cursor through time"),
  ("↑ ↓", "Select a machine"),
  ("PgUp PgDn", "Scroll by a screen"),
  ("Home End", "Go to either end of the shift or span"),
  ("+ - 0", "Zoom in, zoom out, or show the whole shift or span"),
  ("n p", "Go to this machine's next or previous stop"),
  ("c", "Follow a wait one machine toward its cause"),
  ("Enter", "Zoom to the original stop and all that it caused"),
  ("t", "List causes by machine, stoppage or planned window"),
  ("1 to 9", "Zoom to that row's worst stoppage, or its window"),
  ("Esc q", "Close this help, after which q quits"),
]

pub fn legend(has_plan: Bool) -> Text {
  possible = Halt.all.filter(halt => has_plan or halt != :planned)
  halts = possible.map(halt => "{look.shape(halt)} {halt.name}").join("  ")
  "{halts}  {look.brief} brief  color: the cause"
}

pub fn dialog(edit is_open: Bool) {
  ui.dialog("help", "Who Stopped the Line", width: :fixed(70), gap: 1, () => {
    ui.text(
      "Bottles flow from the top lane down. Each stop has the color of the machine whose fault "
        + "began it, or no color if it's unexplained. The table adds up every machine's lost time in "
        + "the part of the shift that's in view. With --plan FILE, a stop in one of the plan's "
        + "windows is planned ({look.shape(:planned)}), and it and its waits are underlined. "
        + "With --from TIME or --to TIME, written as in the logs, the view and the keys keep to "
        + "that span."
    )
    ui.column(() => {
      for (keys, action) in all_keys {
        ui.row(() => {
          ui.label(keys, style: Style { bold: true }, width: :fixed(12))
          ui.label(action)
        })
      }
    })

    if ui.is_pressed(:escape) or ui.is_pressed(:char('?')) or ui.is_pressed(:char('q')) {
      is_open = false
    }
  })
}
