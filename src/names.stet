// Shortens the machines' names to fit, and keeps them apart.
import unicode
import extra/tui { Frame, Style }

// How many letters of a word are kept before the one where names differ.
const lead_in = 3

// Returns a label for each name, and no two read alike. Each takes at most `width` columns, if
// that's enough for its machine's number.
pub fn fitted(names: [Text], width: Size) -> List<Text> {
  var labels = names.map(name => tui.truncate(name, width))
  for group in alike(labels) {
    at = first_difference(group.map(machine => copy names[machine]))
    for machine in group {
      if labels[machine] != names[machine] { labels[machine] = around(names[machine], at, width) }
    }
  }

  // Numbers always differ, but a numbered label may read like another machine's name.
  loop {
    groups = alike(labels)
    if groups.is_empty() { return labels }
    for machine in groups.flat_map(group => group) {
      number = "#{machine + 1}"
      labels[machine] = tui.truncate(names[machine], max(width - number.size, 0)) + number
    }
  }
}

// Returns each group of machines whose labels read alike.
fn alike(labels: [Text]) -> List<List<Size>> {
  machines = List.filled_by(labels.size, machine => Size(machine))
  machines.group_by(machine => as_read(labels[machine])).values().filter(group => group.size > 1)
}

// Control characters are all drawn the same, and neither case nor spacing tells two names apart.
fn as_read(label: Str) -> Text {
  var frame = Frame.new((tui.display_width(label), 1))
  frame.put(0, 0, label, Style {})
  unicode.name_key(frame.text().words().list().join(" "))
}

// Returns how many bytes the names all begin with.
fn first_difference(names: [Text]) -> Size {
  var at = 0
  while names.all(name => at < name.size and name[at] == names[0][at]) { at += 1 }
  at
}

// Keeps the name's beginning, and gives up to half of the room to what's at the byte `at`.
fn around(name: Str, at: Size, width: Size) -> Text {
  word = name.bytes[..at].find_last(' ').map(space => space + 1) else 0
  start = unicode.grapheme_start(name, max(word, at - lead_in))
  tail = tui.truncate(name[start..], width.ceil_div(2))
  tui.truncate(name, width - tui.display_width(tail)) + tail
}
