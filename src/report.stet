// The tables that the commands print.
import unicode
import ./floor { Floor, Side }
import ./geometry { Rect }
import ./hall { Booth, Request }
import ./layout { Layout }
import ./ranking
import ./usable { UsableFloor }

// Lists the best `top` places for a booth.
pub fn options(layout: Layout, booth: Booth, top: Int) -> Text {
  var usable = UsableFloor.of(layout)
  candidates = ranking.rank(layout, edit usable, booth)
  var rows: List<List<Text>> = [["Rank", "Place", "Usable left", "New scrap", "Frontage"]]
  for index, candidate in candidates.first_items(top) {
    rows.push([
      "{index + 1}",
      candidate.place.text(),
      candidate.usable_left.with_commas(),
      (usable.squares - usable.count_in(candidate.place) - candidate.usable_left).with_commas(),
      frontage(layout.hall.floor, candidate.place),
    ])
  }

  shown = if top < candidates.size { ", of which the best {top}" } else { "" }
  "{describe(layout.hall.requests[booth])} has {candidates.size.with_noun("valid place")}{shown}:\n\n"
    + unicode.format_table(rows, [:right, :left, :right, :right])
}

fn describe(request: Request) -> Text {
  "{request.name} ({request.shape.text()}, {request.opening.text()})"
}

// The total length of a booth's open sides, and then each of them, as in "5 (north 3, east 2)".
fn frontage(floor: Floor, place: Rect) -> Text {
  open = Side.all.filter(side => floor.is_open(place, side))
  lengths = open.map(side => "{side.name} {side.length(place)}")
  "{open.sum(side => side.length(place))} ({lengths.join(", ")})"
}
