// Draws a layout as text.
import ./geometry
import ./layout { Layout }
import ./usable { UsableFloor }

const key = "Each booth's squares show its number.  = aisle  # column  . usable  x scrap"

pub fn draw(layout: Layout, usable: UsableFloor) -> Text {
  floor = layout.hall.floor
  names = List.filled_by(floor.width, x => geometry.column_name(x))
  widest = max("{layout.places.size}".size, names.last()?.size else 0)
  margin = "{floor.height()}".size

  var text = line("", margin, names, widest)
  for y in 0..floor.height() {
    symbols = List.filled_by(floor.width, x => symbol(layout, usable, x, y))
    text.add(line("{y + 1}", margin, symbols, widest))
  }

  "{text}\n{key}\n"
}

fn line(label: Str, margin: Int, cells: [Text], width: Int) -> Text {
  "{label.pad_start(margin)}  {cells.map(cell => cell.pad_start(width)).join(" ")}\n"
}

fn symbol(layout: Layout, usable: UsableFloor, x: Size, y: Size) -> Text {
  if layout.owner(x, y) is some(booth) { return "{booth + 1}" }
  if layout.is_free(x, y) and not usable.has(x, y) {
    "x"
  } else {
    "{layout.hall.floor.at(x, y).symbol}"
  }
}
