// Short ways to write a hall or a place by hand.
import ../geometry { Rect }
import ../hall_file
import ../layout { Layout }

// A hall with just its confirmed booths in place. `rows` has a space between one row of the floor
// and the next, and each of `booths` and `zones` is a line of the file without its first word.
pub fn layout_of(
  rows: Str,
  booths: [Str] = [],
  zones: [Str] = [],
  smallest: Str? = none,
) -> Layout {
  var text = if smallest is some(size) { "smallest {size}\n" } else { "" }
  text.add("floor\n{rows.replace(" ", "\n")}\nend\n")
  for booth in booths { text.add("booth {booth}\n") }
  for zone in zones { text.add("zone {zone}\n") }
  Layout.confirmed(hall_file.parse(text))
}

// The place that has a name such as "B2:D3".
pub fn rect(name: Str) -> Rect {
  geometry.parse_rect(name) else panic("a test's rectangle is well formed")
}
