// A hall, and all that its exhibitors have asked for.
import unicode
import ./floor { Floor, ZoneId }
import ./geometry { Length, Rect, Shape, are_apart }

pub type SideCount = Int where 1 <= it <= 4

// How many sides of a booth have to be open.
pub data Opening { sides: SideCount, or_more: Bool }

pub fn Opening.allows(self, open_count: Int) -> Bool {
  open_count == @sides or (@or_more and open_count > @sides)
}

pub fn Opening.text(self) -> Text {
  sides = @sides.with_noun("open side")
  if @or_more { "at least {sides}" } else { sides }
}

// All that a request asks of a place, whatever other booths the hall has. Requests of one kind
// share their searches and their reasons, which is why those are given a Kind and not a Request. So
// a new requirement goes here.
pub data Kind {
  shape: Shape,
  opening: Opening,
  zones: List<ZoneId>,  // those that it has to lie in, each once and in the file's order
}

pub fn Kind.without_zones(self) -> Kind { Kind { ..self, zones: [] } }

pub data Request {
  name: Text,
  kind: Kind,
  is_sponsor: Bool,
  confirmed: Rect?,
  line: Int,  // where the hall's file has it
}

// A request's position in the hall's list. Its booth's number on the plan is one more.
pub type Booth = Size

pub spec fn is_increasing(booths: [Booth]) -> Bool {
  every later in 0..booths.size {
    every earlier in 0..later { booths[earlier] < booths[later] }
  }
}

// The asker asked for it, but it binds both booths.
pub data Separation { asker: Booth, rival: Booth, distance: Length }

// Returns the booth that `booth` has to keep away from, or none if this doesn't concern it.
pub fn Separation.other_than(self, booth: Booth) -> Booth? {
  if @asker == booth { @rival } else if @rival == booth { @asker } else { none }
}

pub spec fn Separation.is_between(self, a: Booth, b: Booth) -> Bool {
  (@asker == a and @rival == b) or (@asker == b and @rival == a)
}

pub data Hall {
  floor: Floor,
  smallest: Shape,  // Floor that's no use to a booth of this size or larger is scrap.
  requests: List<Request>,
  separations: List<Separation>,
}
  where every each in separations {
    each.asker < requests.size and each.rival < requests.size and each.asker != each.rival
  },
    every request in requests {
      every zone in request.kind.zones { zone < floor.zones.size }
    }

pub fn Hall.is_sponsor(self, booth: Booth) -> Bool {
  require booth < @requests.size
  claim never panics

  @requests[booth].is_sponsor
}

// Sponsors have their turns first, and otherwise it's the file's order.
pub spec fn Hall.goes_before(self, a: Booth, b: Booth) -> Bool {
  if @is_sponsor(a) == @is_sponsor(b) { a < b } else { @is_sponsor(a) }
}

// Sponsors are moved last, and otherwise it's the file's order.
pub spec fn Hall.moves_before(self, a: Booth, b: Booth) -> Bool {
  if @is_sponsor(a) == @is_sponsor(b) { a < b } else { @is_sponsor(b) }
}

pub spec fn Hall.are_rivals(self, a: Booth, b: Booth) -> Bool {
  any each in @separations { each.is_between(a, b) }
}

pub spec fn Hall.has_a_rival(self, booth: Booth) -> Bool {
  any each in @separations { each.asker == booth or each.rival == booth }
}

// Whether booth `a` at `place` and booth `b` at `spot` would keep all that they ask of each other.
pub spec fn Hall.are_far_enough(self, a: Booth, place: Rect, b: Booth, spot: Rect) -> Bool {
  every each in @separations {
    if each.is_between(a, b) { are_apart(place, spot, each.distance) }
  }
}

// Whether `separations` are those that bind a booth, whoever asked for them.
pub spec fn Hall.binds(self, booth: Booth, separations: [Separation]) -> Bool {
  every each: Separation {
    separations.has(each)
      == (@separations.has(each) and (each.asker == booth or each.rival == booth))
  }
}

// Lists each booth's separations, in the file's order.
pub fn Hall.separations_by_booth(self) -> List<List<Separation>> {
  claim result.size == @requests.size
  claim every booth, separations in result { @binds(booth, separations) }

  var by_booth = List.filled(@requests.size, List<Separation>())
  for at, separation in @separations {
    invariant by_booth.size == @requests.size and every booth, found in by_booth {
      every each: Separation {
        found.has(each)
          == (@separations[..at].has(each) and (each.asker == booth or each.rival == booth))
      }
    }

    by_booth[separation.asker].push(separation)
    by_booth[separation.rival].push(separation)
  }

  by_booth
}

pub fn Hall.find(self, name: Str) -> Booth? {
  key = unicode.name_key(name)
  @requests.find_where(request => unicode.name_key(request.name) == key)
}
