// Goes back over the requests that were left out, and moves a rival where that lets one in.
part of planner

fn make_room(take layout: Layout) -> Layout {
  var usable = UsableFloor.of(layout)
  loop {
    var has_let_in = false
    for booth in 0..layout.places.size {
      if layout.places[booth] is not none { continue }

      take_turn(edit layout, edit usable, booth)
      if layout.places[booth] is none { move_a_rival(edit layout, edit usable, booth) }
      if layout.places[booth] is not none { has_let_in = true }
    }

    if not has_let_in { return layout }
  }
}

// Lets `booth` in by moving the first of its rivals for which that works, if there is one.
fn move_a_rival(edit layout: Layout, edit usable: UsableFloor, booth: Booth) {
  for rival in rivals_in_the_way(layout, booth) {
    try_moving(edit layout, edit usable, booth, rival)
    if layout.places[booth] is not none { return }
  }
}

// The rivals that may move for `booth`, in the file's order. It leaves out one whose leaving would
// plainly free no place, so that a request with many rivals doesn't search the hall for each.
fn rivals_in_the_way(layout: Layout, booth: Booth) -> List<Booth> {
  separations = layout.hall.separations_of(booth)
  movable = Set.of(separations.filter_map(each => each.other_than(booth)).filter(rival => {
    layout.places[rival] is not none and layout.hall.requests[rival].confirmed is none
  }))

  if movable.is_empty() { return [] }

  var found = Set<Booth>()
  for place in layout.suitable[booth].value {
    rival = first_obstacle(layout, separations, booth, place) else continue
    if not movable.has(rival) or found.has(rival) { continue }

    is_alone = separations.all(each => {
      each.other_than(booth) == rival or not layout.would_break(each, booth, place)
    })

    if is_alone { found.add(rival) }
  }

  found.keys().sorted()
}

// Returns a booth that stands on `place`, or else a rival that's too near it.
fn first_obstacle(layout: Layout, separations: [Separation], booth: Booth, place: Rect) -> Booth? {
  layout.occupant(place)
    else separations.first_where(each => layout.would_break(each, booth, place))?.other_than(booth)
}

// Places `booth` and moves `rival`, or else changes nothing.
fn try_moving(edit layout: Layout, edit usable: UsableFloor, booth: Booth, rival: Booth) {
  home = layout.remove(rival)
  places = places_that_leave_room(layout, booth, rival)
  if places.is_empty() {
    layout.add(rival, home) catch _ { panic("the rival's place is as it left it") }
    return
  }

  usable = UsableFloor.of(layout)
  take_best_of(edit layout, edit usable, booth, places)
  take_turn(edit layout, edit usable, rival)
}

// The valid places for `booth` that leave one for `rival`, where neither has a place. Booths that
// are any distance apart can't overlap, so the distance is all that matters between the two.
fn places_that_leave_room(layout: Layout, booth: Booth, rival: Booth) -> List<Rect> {
  distance = layout.hall.distance_between(booth, rival)
  spacing.apart_from_any(layout.valid_places(booth), layout.valid_places(rival), distance)
}
