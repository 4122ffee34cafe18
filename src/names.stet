// Shortens the machines' names to fit, and keeps them apart.
import unicode
import extra/tui { Frame, Style }

// How many letters of a word are kept before the one where names differ.
const lead_in = 3

// Some text that may have a machine's name in it, which is filled in once its room is known.
pub data Label { before: Text = "", machine: Size? = none, after: Text = "" }

pub fn Label.text(self, names: [Text]) -> Text {
  name: Str = if @machine is some(machine) { names[machine] } else { "" }
  "{@before}{name}{@after}"
}

// Returns how many columns it takes if a name that's wider than `room` is shortened to just that.
pub fn Label.width(self, name_widths: [Size], room: Size) -> Size {
  name = if @machine is some(machine) { min(name_widths[machine], room) } else { 0 }
  tui.display_width(@before) + name + tui.display_width(@after)
}

// Returns the names as they're shown, where no two read alike. Each takes at most `width` columns,
// if that's enough for its machine's number.
pub fn fitted(names: [Text], width: Size) -> List<Text> {
  var shown = names.map(name => tui.truncate(name, width))
  for group in alike(shown) {
    at = first_difference(group.map(machine => copy names[machine]))
    for machine in group {
      if shown[machine] != names[machine] { shown[machine] = around(names[machine], at, width) }
    }
  }

  // Numbers always differ, but a numbered name may read like another machine's.
  loop {
    groups = alike(shown)
    if groups.is_empty() { return shown }
    for machine in groups.flat_map(group => group) {
      number = "#{machine + 1}"
      shown[machine] = tui.truncate(names[machine], max(width - number.size, 0)) + number
    }
  }
}

// Returns each group of machines whose names read alike.
fn alike(shown: [Text]) -> List<List<Size>> {
  machines = List.filled_by(shown.size, machine => Size(machine))
  machines.group_by(machine => as_read(shown[machine])).values().filter(group => group.size > 1)
}

// Control characters are all drawn the same, and neither case nor spacing tells two names apart.
fn as_read(name: Str) -> Text {
  var frame = Frame.new((tui.display_width(name), 1))
  frame.put(0, 0, name, Style {})
  unicode.name_key(frame.text().words().list().join(" "))
}

// Returns how many bytes the names all begin with.
fn first_difference(names: [Text]) -> Size {
  var at = 0
  while names.all(name => at < name.size and name[at] == names[0][at]) { at += 1 }
  at
}

// Keeps the name's beginning, and gives up to half of the room to what's at the byte `at`.
fn around(name: Str, at: Size, width: Size) -> Text {
  word = name.bytes[..at].find_last(' ').map(space => space + 1) else 0
  start = unicode.grapheme_start(name, max(word, at - lead_in))
  tail = tui.truncate(name[start..], width.ceil_div(2))
  tui.truncate(name, width - tui.display_width(tail)) + tail
}
