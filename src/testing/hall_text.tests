// Writes halls and places as text, without the program's help.
import ../floor { Square, Zone }
import ../geometry { Rect }
import ../hall { Hall, Request, Separation }

// Writes a hall in the format that README.md gives.
pub fn file_of(hall: Hall) -> Text {
  var text = "smallest {hall.smallest.width}x{hall.smallest.height}\nfloor\n"
  for row in hall.floor.rows { text.add("{row.map(square => symbol(square)).join("")}\n") }
  text.add("end\n")
  for booth, request in hall.requests {
    Request { name, shape, opening, confirmed, .. } = request
    text.add("booth {name}; {shape.width}x{shape.height}; open {opening.sides}")
    if opening.or_more { text.add("+") }
    if request.is_sponsor { text.add("; sponsor") }
    for Separation { asker, rival, distance } in hall.separations {
      if asker == booth { text.add("; {distance} from {hall.requests[rival].name}") }
    }

    for zone in reverse request.zones { text.add("; in {hall.floor.zones[zone].name}") }
    if confirmed is some(place) { text.add("; at {place_name(place)}") }
    text.add("\n")
  }

  for zone in hall.floor.zones { text.add(zone_line(zone)) }
  text
}

pub fn zone_line(zone: Zone) -> Text {
  rects = zone.rects.map(rect => place_name(rect)).join("; ")
  "zone {zone.name}; {rects}{if zone.is_reserved { "; reserved" } else { "" }}\n"
}

pub table symbol(square: Square) -> Str {
  :floor   => "."
  :aisle   => "="
  :blocked => "#"
}

pub fn column_name(x: Int) -> Text {
  letters = "ABCDEFGHIJKLMNOPQRSTUVWXYZ"
  if x < 26 { copy letters[x..x + 1] } else { "A{letters[x - 26..x - 25]}" }
}

pub fn place_name(place: Rect) -> Text {
  "{column_name(place.left)}{place.top + 1}:{column_name(place.right - 1)}{place.bottom}"
}
