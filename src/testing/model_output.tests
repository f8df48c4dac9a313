// What the commands should print, worked out from the model. It doesn't line up a table's columns,
// so compare it by `words_by_line`.
import ../geometry { Rect }
import ../hall { Hall, Kind, Request }
import ./hall_text
import ./model

pub fn words_by_line(text: Str) -> List<Text> {
  text.lines().map(line => line.words().list().join(" "))
}

// Unlike the tables, this is exact.
pub fn drawing(hall: Hall, places: [Rect?]) -> Text {
  usable = model.usable_squares(hall, places)
  width = if places.size >= 10 or hall.floor.width > 26 { 2 } else { 1 }
  margin = if hall.floor.rows.size >= 10 { 2 } else { 1 }
  var text = " ".repeat(margin + 1)
  for x in 0..hall.floor.width { text.add(" {hall_text.column_name(x).pad_start(width)}") }
  for y, row in hall.floor.rows {
    text.add("\n{"{y + 1}".pad_start(margin)} ")
    for x, square in row {
      shown = if model.owner(places, x, y) is some(booth) {
        "{booth + 1}"
      } else if square == :floor and not usable.has((x, y)) {
        "x"
      } else {
        "{hall_text.symbol(square)}"
      }

      text.add(" {shown.pad_start(width)}")
    }
  }

  "{text}\n\nEach booth's squares show its number.  = aisle  # column  . usable  x scrap\n"
}

// `chosen` has the places once the sponsors had chosen, and `reason` explains a request that has no
// place.
pub fn plan(hall: Hall, chosen: [Rect?], places: [Rect?], reason: fn(Size) -> Text) -> Text {
  var placed = "", moved = "", refused = ""
  for booth, request in hall.requests {
    if places[booth] is some(place) {
      size = "{place.right - place.left}x{place.bottom - place.top}"
      unconfirmed = if request.is_sponsor { "sponsor" } else { "new" }
      status = if request.confirmed == place { "confirmed" } else { unconfirmed }
      placed.add("{booth + 1} {request.name} {size} {hall_text.place_name(place)} {status} ")
      placed.add("{frontage(hall, place)}\n")
      if request.is_sponsor and chosen[booth] is some(choice) and choice != place {
        moved.add("{booth + 1}. {request.name} chose {hall_text.place_name(choice)}, ")
        moved.add("and is now at {hall_text.place_name(place)}.\n")
      }
    } else {
      refused.add("{booth + 1}. {describe(hall, request)}\n{reason(booth)}\n")
    }
  }

  var text = drawing(hall, places)
  if placed != "" {
    text.add("\nNo. Exhibitor Size Place Status Frontage\n{placed}")
  }

  if moved != "" { text.add("\nMoved for a rival:\n{moved}") }
  if refused != "" { text.add("\nNot placed:\n{refused}") }
  "{text}\n{totals(hall, places)}{zone_totals(hall, places)}"
}

fn zone_totals(hall: Hall, places: [Rect?]) -> Text {
  (all_usable, all_scrap) = (model.usable_squares(hall, places), scrap_squares(hall, places))
  var text = ""
  for zone in hall.floor.zones {
    squares = Set.of(zone.rects.flat_map(rect => model.squares(rect))).keys()
    floor = squares.count(((x, y)) => hall.floor.rows[y][x] == :floor)
    booked = squares.count(((x, y)) => model.owner(places, x, y) is not none)
    (usable, scrap) =
      (squares.count(each => all_usable.has(each)), squares.count(each => all_scrap.has(each)))
    text.add("Zone {zone.name}{if zone.is_reserved { " (reserved)" } else { "" }}: ")
    text.add(
      "{counted(floor, "square")} of floor, {booked} booked, {usable} usable, {scrap} scrap.\n"
    )
  }

  text
}

fn totals(hall: Hall, places: [Rect?]) -> Text {
  (booked, usable) = (model.booked(places), model.usable_squares(hall, places).size)
  scrap = scrap_squares(hall, places).size
  "Placed {places.count(place => place is not none)} of {counted(places.size, "booth")}.\n"
    + "Of {counted(booked + usable + scrap, "square")} of floor: "
    + "{booked} booked, {usable} usable, {scrap} scrap "
    + "(no use to a booth of {hall.smallest.width}x{hall.smallest.height} or more).\n"
}

// `ranked` has all of the booth's valid places, best first.
pub fn options(hall: Hall, booth: Size, ranked: [Rect], top: Int) -> Text {
  confirmed = model.confirmed_places(hall)
  old_scrap = scrap_squares(hall, confirmed)
  var text = "{describe(hall, hall.requests[booth])} has {counted(ranked.size, "valid place")}"
  if ranked.size > top { text.add(", of which the best {top}") }
  text.add(":\n\nRank Place Usable left New scrap Frontage\n")
  for index, place in ranked.first_items(top) {
    after = confirmed + [some(place)]
    left = model.usable_squares(hall, after).size
    new_scrap = scrap_squares(hall, after).difference(old_scrap).size
    text.add(
      "{index + 1} {hall_text.place_name(place)} {left} {new_scrap} {frontage(hall, place)}\n"
    )
  }

  text
}

fn scrap_squares(hall: Hall, places: [Rect?]) -> Set<(Int, Int)> {
  var free = Set<(Int, Int)>()
  for y, row in hall.floor.rows {
    for x, square in row {
      if square == :floor and model.owner(places, x, y) is none { free.add((x, y)) }
    }
  }

  free.difference(model.usable_squares(hall, places))
}

fn frontage(hall: Hall, place: Rect) -> Text {
  var total = 0, sides = List<Text>()
  for (name, dx, dy) in [("north", 0, -1), ("east", 1, 0), ("south", 0, 1), ("west", -1, 0)] {
    beside = model.squares_beside(place, dx, dy)
    if beside.all(((x, y)) => model.is_aisle(hall, x, y)) {
      total += beside.size
      sides.push("{name} {beside.size}")
    }
  }

  "{total} ({sides.join(", ")})"
}

fn describe(hall: Hall, request: Request) -> Text {
  Request { name, kind: Kind { shape, opening, .. }, .. } = request
  at_least = if opening.or_more { "at least " } else { "" }
  var zones = ""
  for at, zone in request.kind.zones {
    zones.add(
      if at == 0 { ", in " } else if at == request.kind.zones.size - 1 { " and " } else { ", " }
    )
    zones.add(hall.floor.zones[zone].name)
  }

  "{name} ({shape.width}x{shape.height}, {at_least}{counted(opening.sides, "open side")}{zones})"
}

fn counted(count: Int, noun: Str) -> Text {
  if count == 1 { "1 {noun}" } else { "{count} {noun}s" }
}
