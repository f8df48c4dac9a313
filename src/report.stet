// What the commands print.
import unicode
import ./drawing
import ./floor { Floor, Side, Zone }
import ./floor_use { Totals }
import ./geometry { Rect }
import ./hall { Booth, Hall, Request }
import ./layout { Layout }
import ./planner { MovedSponsor, Plan }
import ./ranking
import ./refusal
import ./scorer { Scorer }
import ./usable { UsableFloor }

pub fn plan(planned: Plan) -> Text {
  proved require planned.layout.keeps_confirmations()
  proved require planned.layout.turns_nobody_away_needlessly()
  proved require planned.layout.turns_nobody_away_for_a_rival()

  layout = planned.layout
  usable = UsableFloor.of(layout)
  var totals = hall_totals(layout, Totals.of(layout, usable))
  for id, zone in layout.hall.floor.zones {
    totals.add(zone_totals(zone, Totals.of(layout, usable, id)))
  }

  sections = [
    drawing.draw(layout, usable),
    placed(layout),
    moved_for_a_rival(planned),
    not_placed(layout),
    totals,
  ]
  sections.filter(section => not section.is_empty()).join("\n")
}

fn placed(layout: Layout) -> Text {
  var rows: List<List<Text>> = [["No.", "Exhibitor", "Size", "Place", "Status", "Frontage"]]
  for booth, request in layout.hall.requests {
    place = layout.places[booth] else continue
    rows.push([
      "{booth + 1}",
      request.name,
      "{place.width()}x{place.height()}",
      place.text(),
      status(request),
      frontage(layout.hall.floor, place),
    ])
  }

  if rows.size == 1 { "" } else { unicode.format_table(rows, [:right]) }
}

fn status(request: Request) -> Str {
  if request.confirmed is not none {
    "confirmed"
  } else if request.is_sponsor {
    "sponsor"
  } else {
    "new"
  }
}

fn moved_for_a_rival(planned: Plan) -> Text {
  var text = ""
  for MovedSponsor { booth, chosen, place } in planned.moved {
    name = planned.layout.hall.requests[booth].name
    text.add("  {booth + 1}. {name} chose {chosen.text()}, and is now at {place.text()}.\n")
  }

  if text.is_empty() { "" } else { "Moved for a rival:\n{text}" }
}

fn not_placed(layout: Layout) -> Text {
  proved require layout.turns_nobody_away_needlessly()

  var text = ""
  for (booth, reason) in refusal.of_all_unplaced(layout) {
    text.add("  {booth + 1}. {describe(layout.hall, booth)}\n    {reason}\n")
  }

  if text.is_empty() { "" } else { "Not placed:\n{text}" }
}

fn hall_totals(layout: Layout, totals: Totals) -> Text {
  count = layout.places.count(place => place is not none)
  "Placed {count.with_commas()} of {layout.places.size.with_noun("booth")}.\n"
    + "Of {totals.floor().with_noun("square")} of floor: {by_use(totals)} "
    + "(no use to a booth of {layout.hall.smallest.text()} or more).\n"
}

fn zone_totals(zone: Zone, totals: Totals) -> Text {
  title = if zone.is_reserved { "{zone.name} (reserved)" } else { zone.name }
  "Zone {title}: {totals.floor().with_noun("square")} of floor, {by_use(totals)}.\n"
}

fn by_use(totals: Totals) -> Text {
  Totals { booked, usable, scrap } = totals
  "{booked.with_commas()} booked, {usable.with_commas()} usable, {scrap.with_commas()} scrap"
}

// Lists the best `top` places for a booth.
pub fn options(layout: Layout, booth: Booth, top: Int) -> Text {
  proved require layout.keeps_confirmations()

  var scorer = Scorer.of(layout)
  candidates = ranking.rank(layout, edit scorer, booth)
  var rows: List<List<Text>> = [["Rank", "Place", "Usable left", "New scrap", "Frontage"]]
  for index, candidate in candidates.first_items(top) {
    rows.push([
      "{index + 1}",
      candidate.place.text(),
      scorer.usable_left(candidate.score).with_commas(),
      (candidate.score.cost - scorer.usable.count_in(candidate.place)).with_commas(),
      frontage(layout.hall.floor, candidate.place),
    ])
  }

  shown = if top < candidates.size { ", of which the best {top}" } else { "" }
  "{describe(layout.hall, booth)} has {candidates.size.with_noun("valid place")}{shown}:\n\n"
    + unicode.format_table(rows, [:right, :left, :right, :right])
}

fn describe(hall: Hall, booth: Booth) -> Text {
  request = hall.requests[booth]
  zones = if request.kind.zones.is_empty() {
    ""
  } else {
    ", in {refusal.zone_names(hall, request.kind.zones, "and")}"
  }

  "{request.name} ({request.kind.shape.text()}, {request.kind.opening.text()}{zones})"
}

// The total length of a booth's open sides, and then each of them, as in "5 (north 3, east 2)".
fn frontage(floor: Floor, place: Rect) -> Text {
  open = Side.all.filter(side => floor.is_open(place, side))
  lengths = open.map(side => "{side.name} {side.length(place)}")
  "{open.sum(side => side.length(place))} ({lengths.join(", ")})"
}
