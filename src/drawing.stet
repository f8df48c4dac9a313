// Draws a layout as text.
import ./floor_use
import ./geometry
import ./layout { Layout }
import ./usable { UsableFloor }

const key = "Each booth's squares show its number.  = aisle  # column  . usable  x scrap"

pub fn draw(layout: Layout, usable: UsableFloor) -> Text {
  proved require usable.measures(layout)

  floor = layout.hall.floor
  names = List.filled_by(floor.width, x => geometry.column_name(x))
  widest = max("{layout.places.size}".size, names.last()?.size else 0)
  margin = "{floor.height()}".size

  var text = line("", margin, names, widest)
  for y in 0..floor.height() {
    symbols = List.filled_by(floor.width, x => symbol(layout, usable, x, y))
    text.add(line("{y + 1}", margin, symbols, widest))
  }

  "{text}\n{key}\n"
}

fn line(label: Str, margin: Int, cells: [Text], width: Int) -> Text {
  "{label.pad_start(margin)}  {cells.map(cell => cell.pad_start(width)).join(" ")}\n"
}

fn symbol(layout: Layout, usable: UsableFloor, x: Size, y: Size) -> Text {
  proved require usable.measures(layout)

  match floor_use.of_square(layout, usable, x, y) {
    some(:booked(booth)) => "{booth + 1}"
    some(:scrap) => "x"
    some(:usable) | none => "{layout.hall.floor.at(x, y).symbol}"
  }
}
