// Writes halls and places as text, without the program's help.
import random
import ../floor { Square, Zone }
import ../geometry { Rect }
import ../hall { Hall, Kind, Request, Separation }

// Writes a hall in the format that README.md gives.
pub fn file_of(hall: Hall) -> Text {
  var text = "smallest {hall.smallest.width}x{hall.smallest.height}\nfloor\n"
  for row in hall.floor.rows { text.add("{row.map(square => symbol(square)).join("")}\n") }
  text.add("end\n")
  for booth, request in hall.requests {
    Request { name, kind: Kind { shape, opening, .. }, confirmed, .. } = request
    text.add("booth {name}; {shape.width}x{shape.height}; open {opening.sides}")
    if opening.or_more { text.add("+") }
    if request.is_sponsor { text.add("; sponsor") }
    for Separation { asker, rival, distance } in hall.separations {
      if asker == booth { text.add("; {distance} from {hall.requests[rival].name}") }
    }

    for zone in reverse request.kind.zones { text.add("; in {hall.floor.zones[zone].name}") }
    if confirmed is some(place) { text.add("; at {place_name(place)}") }
    text.add("\n")
  }

  for zone in hall.floor.zones { text.add(zone_line(zone)) }
  text
}

pub fn zone_line(zone: Zone) -> Text {
  rects = zone.rects.map(rect => place_name(rect)).join("; ")
  "zone {zone.name}; {rects}{if zone.is_reserved { "; reserved" } else { "" }}\n"
}

pub table symbol(square: Square) -> Str {
  :floor   => "."
  :aisle   => "="
  :blocked => "#"
}

pub fn column_name(x: Int) -> Text {
  letters = "ABCDEFGHIJKLMNOPQRSTUVWXYZ"
  if x < 26 { copy letters[x..x + 1] } else { "A{letters[x - 26..x - 25]}" }
}

pub fn place_name(place: Rect) -> Text {
  "{column_name(place.left)}{place.top + 1}:{column_name(place.right - 1)}{place.bottom}"
}

// All that Unicode calls white space, but for LF.
const spaces = "\t\u{B}\u{C}\r \u{85}\u{A0}\u{1680}\u{2000}\u{2001}\u{2002}\u{2003}\u{2004}\u{2005}"
  + "\u{2006}\u{2007}\u{2008}\u{2009}\u{200A}\u{2028}\u{2029}\u{202F}\u{205F}\u{3000}"

// Puts some space before and after each of the booths' lines, which is the same for the same seed.
pub fn with_margins(text: Str, seed: u64) -> Text {
  var rng = random.new(seed)
  letters = spaces.char_list()
  lines = text.lines().map(line => {
    margins = List.filled_by(2, _ => {
      List.filled_by(rng.below(4), _ => "{letters[rng.below(letters.size)]}").join("")
    })

    if line.starts_with("booth") { "{margins[0]}{line}{margins[1]}" } else { copy line }
  })

  lines.join("\n")
}
