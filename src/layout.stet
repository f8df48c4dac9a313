// Where the booths stand. Only this module can change a Layout, and every Layout keeps the rules.
part proofs/layout

import ./clearance { Clearance, Clearances, is_barred }
import ./floor { ZoneId }
import ./geometry { Length, Rect, are_apart, share_a_square }
import ./ground { Ground }
import ./hall { Booth, Hall, Separation, is_increasing }
import ./sites { has_no_repeats, suits }

pub type Layout {
  pub readonly hall: Hall,
  pub readonly places: List<Rect?>,                  // one for each request
  pub readonly suitable: List<Frozen<List<Rect>>>,   // each request's places in the empty hall
  pub readonly separations: List<List<Separation>>,  // those that bind each request
  owners: List<List<Booth?>>,                        // who has each square, by row and column
}
  claim @places.size == @hall.requests.size
  claim @owners.size == @hall.floor.rows.size
  claim every row in @owners { row.size == @hall.floor.width }

  claim @suitable.size == @hall.requests.size
  claim every places in @suitable { has_no_repeats(places.value) }
  claim every booth, places in @suitable {
    every place: Rect {
      places.value.has(place) == suits(@hall.floor, @hall.requests[booth].kind, place)
    }
  }

  claim @separations.size == @hall.requests.size
  claim every booth, separations in @separations { @hall.binds(booth, separations) }

  // Each booth is on plain floor, with the size, the open sides and the zones that were asked for.
  claim every booth, place in @places {
    if place is some(rect) { suits(@hall.floor, @hall.requests[booth].kind, rect) }
  }

  // A square is covered by its owner and by no other booth, so no two booths overlap.
  claim every y in 0..@owners.size {
    every x in 0..@hall.floor.width {
      (if @owners[y][x] is some(owner) { owner < @places.size }) and every booth, place in @places {
        (@owners[y][x] == booth) == (place is some(rect) and rect.covers(x, y))
      }
    }
  }

  // Every promised separation is kept.
  claim every separation in @hall.separations {
    if @places[separation.asker] is some(asker) and @places[separation.rival] is some(rival) {
      are_apart(asker, rival, separation.distance)
    }
  }

// Why a booth can't stand in a place.
pub type Objection =
  | wrong_size
  | off_floor
  | wrong_opening(open_count: Int)
  | outside_zone(ZoneId)
  | reserved_for(ZoneId)
  | in_the_way(Obstacle)

// Another booth, which keeps a booth out of a place that would suit it.
pub type Obstacle = overlaps(Booth) | too_near(rival: Booth, distance: Length)

pub fn Obstacle.booth(self) -> Booth {
  match self {
    :overlaps(other) | :too_near(other, _) => other
  }
}

pub spec fn Layout.ground(self) -> Ground {
  Ground { floor: @hall.floor, smallest: @hall.smallest, places: @places }
}

// How many squares of the hall would be usable with one more booth, at `place`.
pub spec fn Layout.usable_left_by(self, place: Rect) -> Int {
  @ground().adding(place).usable_squares()
}

pub spec fn Layout.is_vacant(self, place: Rect) -> Bool {
  every other in @places {
    if other is some(rect) { not share_a_square(rect, place) }
  }
}

pub spec fn Layout.keeps(self, separation: Separation, booth: Booth, place: Rect) -> Bool {
  (if separation.asker == booth and @places.get(separation.rival) is some(some(rival)) {
    are_apart(place, rival, separation.distance)
  })
    and (if separation.rival == booth and @places.get(separation.asker) is some(some(asker)) {
      are_apart(asker, place, separation.distance)
    })
}

// The whole rule for where a new booth may stand.
pub spec fn Layout.is_valid(self, booth: Booth, place: Rect) -> Bool {
  @hall.requests.get(booth) is some(request)
    and suits(@hall.floor, request.kind, place)
    and @is_vacant(place)
    and every separation in @hall.separations { @keeps(separation, booth, place) }
}

// Whether `other` stands on `place`, or is a rival of `booth`'s that's too near it.
pub spec fn Layout.is_obstacle(self, other: Booth, booth: Booth, place: Rect) -> Bool {
  @places.get(other) is some(some(rect))
    and (share_a_square(rect, place) or not @hall.are_far_enough(booth, place, other, rect))
}

pub spec fn Layout.has_no_obstacle_but(self, rival: Booth, booth: Booth, place: Rect) -> Bool {
  every other in 0..@places.size { other == rival or not @is_obstacle(other, booth, place) }
}

// Whether `place` is valid, and no valid place leaves more usable floor.
pub spec fn Layout.is_best(self, booth: Booth, place: Rect) -> Bool {
  @is_valid(booth, place) and every other: Rect {
    if @is_valid(booth, other) { @usable_left_by(other) <= @usable_left_by(place) }
  }
}

pub spec fn Layout.is_best_of(self, places: [Rect], place: Rect) -> Bool {
  places.has(place) and every other in places { @usable_left_by(other) <= @usable_left_by(place) }
}

pub spec fn Layout.has_no_room_for(self, booth: Booth) -> Bool {
  every place: Rect { not @is_valid(booth, place) }
}

pub spec fn Layout.turns_nobody_away_needlessly(self) -> Bool {
  every booth, place in @places {
    if place is none { @has_no_room_for(booth) }
  }
}

// Whether `rival` is a rival of `booth`'s that has a place, and isn't confirmed.
pub spec fn Layout.may_move_for(self, booth: Booth, rival: Booth) -> Bool {
  @hall.are_rivals(booth, rival)
    and @places[rival] is not none
    and @hall.requests[rival].confirmed is none
}

// Whether this has places for both `booth` and `rival`, and is otherwise the same as `earlier`.
pub spec fn Layout.fits_both(self, earlier: Layout, booth: Booth, rival: Booth) -> Bool {
  identical(@hall, earlier.hall) and every each, place in @places {
    if each == booth or each == rival { place is not none } else { place == earlier.places[each] }
  }
}

// Every Layout keeps the rules, so this covers each valid way to place the two.
pub spec fn Layout.has_no_room_by_moving(self, booth: Booth, rival: Booth) -> Bool {
  every other: Layout { not other.fits_both(self, booth, rival) }
}

pub spec fn Layout.has_no_rival_to_move(self, booth: Booth) -> Bool {
  every rival in 0..@places.size {
    if @may_move_for(booth, rival) { @has_no_room_by_moving(booth, rival) }
  }
}

// Whether nobody is left out who'd fit if just one of their unconfirmed rivals moved.
pub spec fn Layout.turns_nobody_away_for_a_rival(self) -> Bool {
  every booth, place in @places {
    if place is none { @has_no_rival_to_move(booth) }
  }
}

// Whether each confirmed booth stands where it was confirmed.
pub spec fn Layout.keeps_confirmations(self) -> Bool {
  every booth, request in @hall.requests {
    if request.confirmed is not none { @places[booth] == request.confirmed }
  }
}

// Whether the confirmed booths stand where they were confirmed, and no other has a place.
pub spec fn Layout.has_only_confirmations(self) -> Bool {
  every booth, request in @hall.requests { @places[booth] == request.confirmed }
}

// Whether this is the same hall as `earlier`, with each of its booths still in the same place.
pub spec fn Layout.builds_on(self, earlier: Layout) -> Bool {
  identical(@hall, earlier.hall) and every booth, place in earlier.places {
    if place is not none { @places[booth] == place }
  }
}

// Whether each booth of `earlier` still has a place, and the same one if it's confirmed.
pub spec fn Layout.takes_nothing_from(self, earlier: Layout) -> Bool {
  identical(@hall, earlier.hall) and every booth, place in earlier.places {
    (if place is not none { @places[booth] is not none })
      and if place is not none and @hall.requests[booth].confirmed is not none {
        @places[booth] == place
      }
  }
}

// Whether this is `full` with one booth off the floor.
pub spec fn Layout.is_without(self, full: Layout, booth: Booth) -> Bool {
  identical(@hall, full.hall) and every each, place in @places {
    place == if each == booth { none } else { full.places[each] }
  }
}

pub proof fn more_booths_make_no_room(earlier: Layout, later: Layout) {
  require later.builds_on(earlier)
  claim every booth in 0..earlier.places.size {
    if earlier.has_no_room_for(booth) { later.has_no_room_for(booth) }
  }
}

pub proof fn booths_never_overlap(layout: Layout, first: Booth, second: Booth, x: Int, y: Int) {
  require first < layout.places.size and second < layout.places.size
  require layout.places[first] is some(rect) and rect.covers(x, y)
  require layout.places[second] is some(rect) and rect.covers(x, y)
  claim first == second
}

// No square of a booth is outside a zone that it named, or reserved for one that it didn't.
pub proof fn booths_keep_to_their_zones(layout: Layout, booth: Booth, id: ZoneId, x: Int, y: Int) {
  require booth < layout.places.size and id < layout.hall.floor.zones.size
  require layout.places[booth] is some(rect) and rect.covers(x, y)

  spec zone = layout.hall.floor.zones[id]
  spec is_inside = any rect in zone.rects { rect.covers(x, y) }
  claim if layout.hall.requests[booth].kind.zones.has(id) { is_inside }
  claim if zone.is_reserved and is_inside { layout.hall.requests[booth].kind.zones.has(id) }
}

fn Layout.empty(take hall: Hall) -> Layout {
  claim result.hall == old hall
  claim every place in result.places { place is none }

  places: List<Rect?> = List.filled(hall.requests.size, none)
  row: List<Booth?> = List.filled(hall.floor.width, none)
  owners = List.filled(hall.floor.height(), row)
  suitable = sites.for_each_request(hall.floor, hall.requests)
  separations = hall.separations_by_booth()
  Layout { hall, places, suitable, separations, owners }
}

// A confirmed booth that breaks a rule.
pub data BadConfirmation { booth: Booth, objection: Objection }

spec fn confirmations_keep_the_rules(hall: Hall) -> Bool {
  (every booth, request in hall.requests {
    if request.confirmed is some(place) {
      suits(hall.floor, request.kind, place) and every earlier in 0..booth {
        not (hall.requests[earlier].confirmed is some(other) and share_a_square(other, place))
      }
    }
  })
    and every separation in hall.separations {
      if hall.requests[separation.asker].confirmed is some(asker)
          and hall.requests[separation.rival].confirmed is some(rival) {
        are_apart(asker, rival, separation.distance)
      }
    }
}

// Returns the layout that has just the confirmed booths.
pub fn Layout.confirmed(hall: Hall) -> Layout {
  claim succeeds == confirmations_keep_the_rules(hall)
  claim if succeeds {
    result.hall == hall
      and every booth, request in hall.requests { result.places[booth] == request.confirmed }
  }

  var layout = Layout.empty(hall)
  for booth, request in hall.requests {
    invariant layout.hall == hall and every each, place in layout.places {
      place == if each < booth { hall.requests[each].confirmed } else { none }
    }

    invariant every later in 0..booth {
      every earlier in 0..later {
        not (layout.places[earlier] is some(a)
          and layout.places[later] is some(b)
          and share_a_square(a, b))
      }
    }

    place = request.confirmed else continue
    layout.add(booth, place) catch objection { fail BadConfirmation { booth, objection } }
  }

  layout
}

pub fn Layout.owner(self, x: Size, y: Size) -> Booth? { @owners[y][x] }

pub fn Layout.is_free(self, x: Int, y: Int) -> Bool {
  @hall.floor.at(x, y) == :floor and @owners[y][x] is none
}

pub spec fn Layout.booked_area(self) -> Int {
  @places.sum(place => if place is some(rect) {
    (rect.right - rect.left) * (rect.bottom - rect.top)
  } else {
    0
  })
}

pub fn Layout.booked_squares(self) -> Int {
  claim result == @booked_area()

  @places.sum(place => place?.area() else 0)
}

pub fn Layout.is_complete(self) -> Bool { @places.all(place => place is not none) }

// The requests that have no place, in the file's order.
pub fn Layout.left_out(self) -> List<Booth> {
  claim is_increasing(result) and every booth in result { booth < @places.size }
  claim every booth, place in @places { result.has(booth) == (place is none) }

  var booths = List<Booth>()
  for booth, place in @places {
    if place is none { booths.push(booth) }
  }

  booths
}

// Places a booth that has no place yet.
pub fn Layout.add(edit self, booth: Booth, place: Rect) fails Objection {
  require booth < @places.size and @places[booth] is none
  claim succeeds == (old self).is_valid(booth, place)
  claim @hall == old @hall
  claim if succeeds { @ground().is_like((old self).ground().adding(place)) }
  claim if succeeds { @places[booth] == place } else { identical(self, old self) }
  claim every other in 0..@places.size {
    if other != booth { @places[other] == (old @places)[other] }
  }

  if @objection(booth, place) is some(objection) { fail objection }
  set_owner(edit @owners, place, booth)
  @places[booth] = place
}

// Takes a booth that isn't confirmed off the floor, and returns where it stood.
pub fn Layout.remove(edit self, booth: Booth) -> Rect {
  require booth < @places.size and @hall.requests[booth].confirmed is none
  claim @is_without(old self, booth) and (old @places)[booth] == result
  claim identical(@suitable, old @suitable) and identical(@separations, old @separations)

  place = @places[booth] else panic("the booth has a place")
  set_owner(edit @owners, place, none)
  @places[booth] = none
  place
}

fn set_owner(edit owners: List<List<Booth?>>, place: Rect, booth: Booth?) {
  claim has_new_owner(old owners, owners, place, booth, place.bottom)

  for y in place.top..place.bottom { set_owner_in_row(edit owners[y], place, booth) }
}

fn set_owner_in_row(edit row: List<Booth?>, place: Rect, booth: Booth?) {
  claim row.size == (old row).size
  claim every x, owner in row {
    owner == if place.left <= x < place.right { booth } else { (old row)[x] }
  }

  for x in place.left..place.right { row[x] = booth }
}

// Whether `after` is `before`, with the rows of `place` that are above `end` given to `booth`.
spec fn has_new_owner(
  before: [List<Booth?>],
  after: [List<Booth?>],
  place: Rect,
  booth: Booth?,
  end: Int,
) -> Bool {
  after.size == before.size and every y, row in after {
    row.size == before[y].size and every x, owner in row {
      owner == if y < end and place.covers(x, y) { booth } else { before[y][x] }
    }
  }
}

fn Layout.objection(self, booth: Booth, place: Rect) -> Objection? {
  claim (result is none) == @is_valid(booth, place)

  kind = @hall.requests[booth].kind
  if not place.has_shape(kind.shape) { return :wrong_size }
  if not @hall.floor.can_hold(place) { return :off_floor }
  open_count = @hall.floor.open_count(place)
  if not kind.opening.allows(open_count) { return :wrong_opening(open_count) }
  if @hall.floor.missed_zone(kind.zones, place) is some(zone) { return :outside_zone(zone) }
  if @hall.floor.barring_zones(kind.zones, place).min() is some(zone) { return :reserved_for(zone) }

  var clearances = @clearances(booth)
  :in_the_way(try @obstacle(booth, place, edit clearances))
}

// Returns a booth that stands on `place`, or else a rival that's too near it.
pub fn Layout.obstacle(self, booth: Booth, place: Rect, edit clearances: Clearances) -> Obstacle? {
  proved require booth < @places.size and @suitable[booth].value.has(place)
  proved require @has_clearances(booth, clearances.all)
  claim clearances.all == old clearances.all
  claim (result is none) == @is_valid(booth, place)
  claim if result is some(found) { @is_obstacle(found.booth(), booth, place) }

  if @occupant(place) is some(other) { return :overlaps(other) }
  broken = try clearances.barring(place)
  :too_near(broken.rival, broken.distance)
}

// Returns a booth that has some of `place`, if any does.
pub fn Layout.occupant(self, place: Rect) -> Booth? {
  require place.right <= @hall.floor.width and place.bottom <= @hall.floor.rows.size
  claim (result is none) == @is_vacant(place)

  for y in place.top..place.bottom {
    for x in place.left..place.right {
      if @owners[y][x] is some(owner) {
        prove @places[owner] is some(rect) and rect.covers(x, y)
        return owner
      }
    }
  }

  prove every y in place.top..place.bottom {
    every x in place.left..place.right { @owners[y][x] is none }
  }

  // Two rectangles that overlap both have the north-west square of their overlap.
  prove every other in @places {
    if other is some(rect) and share_a_square(rect, place) {
      @owners[max(rect.top, place.top)][max(rect.left, place.left)] is not none
    }
  }

  none
}

// The greatest distance that either of two rivals asks from the other.
pub fn Layout.distance_between(self, a: Booth, b: Booth) -> Length {
  proved require @hall.are_rivals(a, b)
  claim any each in @hall.separations { each.is_between(a, b) and each.distance == result }
  claim every each in @hall.separations {
    if each.is_between(a, b) { each.distance <= result }
  }

  between = @separations[a].filter(each => each.other_than(a) == b)
  between.max_by(each => each.distance)?.distance else panic("the two are rivals")
}

// Returns every place where a booth could be added.
pub fn Layout.valid_places(self, booth: Booth) -> List<Rect> {
  require booth < @places.size
  claim every place: Rect { result.has(place) == @is_valid(booth, place) }
  claim has_no_repeats(result)

  @valid_among(booth, @suitable[booth].value)
}

// Returns those of some suitable places where a booth could be added.
pub fn Layout.valid_among(self, booth: Booth, places: [Rect]) -> List<Rect> {
  proved require booth < @places.size
    and every place in places { @suitable[booth].value.has(place) }
  claim every place: Rect {
    result.has(place) == (places.has(place) and @is_valid(booth, place))
  }

  claim if has_no_repeats(places) { has_no_repeats(result) }

  var valid = List<Rect>(), clearances = @clearances(booth)
  for place in places {
    if @obstacle(booth, place, edit clearances) is none { valid.push(place) }
  }

  valid
}

// Whether `clearances` bar a booth from just the places that are too near each of its rivals.
pub spec fn Layout.has_clearances(self, booth: Booth, clearances: [Clearance]) -> Bool {
  every place: Rect, rival: Booth {
    is_barred(clearances, place, rival)
      == (@places.get(rival) is some(some(rect))
        and not @hall.are_far_enough(booth, place, rival, rect))
  }
}

// One for each separation between `booth` and a rival that has a place, in the file's order.
pub fn Layout.clearances(self, booth: Booth) -> Clearances {
  require booth < @places.size
  claim @has_clearances(booth, result.all)

  Clearances.of(@separations[booth].filter_map(separation => {
    rival = try separation.other_than(booth)
    Clearance { rival, place: try @places[rival], distance: separation.distance }
  }))
}
