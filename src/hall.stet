// A hall, and all that its exhibitors have asked for.
import unicode
import ./floor { Floor, ZoneId }
import ./geometry { Length, Rect, Shape, are_apart }

pub type SideCount = Int where 1 <= it <= 4

// How many sides of a booth have to be open.
pub data Opening { sides: SideCount, or_more: Bool }

pub fn Opening.allows(self, open_count: Int) -> Bool {
  open_count == @sides or (@or_more and open_count > @sides)
}

pub fn Opening.text(self) -> Text {
  sides = @sides.with_noun("open side")
  if @or_more { "at least {sides}" } else { sides }
}

pub data Request {
  name: Text,
  shape: Shape,
  opening: Opening,
  zones: List<ZoneId>,  // those that it has to lie in, each once and in the file's order
  is_sponsor: Bool,
  confirmed: Rect?,
  line: Int,  // where the hall's file has it
}

// A request's position in the hall's list. Its booth's number on the plan is one more.
pub type Booth = Size

// The asker asked for it, but it binds both booths.
pub data Separation { asker: Booth, rival: Booth, distance: Length }

// Returns the booth that `booth` has to keep away from, or none if this doesn't concern it.
pub fn Separation.other_than(self, booth: Booth) -> Booth? {
  if @asker == booth { @rival } else if @rival == booth { @asker } else { none }
}

pub spec fn Separation.is_between(self, a: Booth, b: Booth) -> Bool {
  (@asker == a and @rival == b) or (@asker == b and @rival == a)
}

pub data Hall {
  floor: Floor,
  smallest: Shape,  // Floor that's no use to a booth of this size or larger is scrap.
  requests: List<Request>,
  separations: List<Separation>,
}
  where every each in separations {
    each.asker < requests.size and each.rival < requests.size and each.asker != each.rival
  },
    every request in requests {
      every zone in request.zones { zone < floor.zones.size }
    }

pub fn Hall.is_sponsor(self, booth: Booth) -> Bool { @requests[booth].is_sponsor }

// Sponsors have their turns first, and otherwise it's the file's order.
pub spec fn Hall.goes_before(self, a: Booth, b: Booth) -> Bool {
  if @is_sponsor(a) == @is_sponsor(b) { a < b } else { @is_sponsor(a) }
}

// Sponsors are moved last, and otherwise it's the file's order.
pub spec fn Hall.moves_before(self, a: Booth, b: Booth) -> Bool {
  if @is_sponsor(a) == @is_sponsor(b) { a < b } else { @is_sponsor(b) }
}

pub spec fn Hall.are_rivals(self, a: Booth, b: Booth) -> Bool {
  any each in @separations { each.is_between(a, b) }
}

pub spec fn Hall.has_a_rival(self, booth: Booth) -> Bool {
  any each in @separations { each.asker == booth or each.rival == booth }
}

// Whether booth `a` at `place` and booth `b` at `spot` would keep all that they ask of each other.
pub spec fn Hall.are_far_enough(self, a: Booth, place: Rect, b: Booth, spot: Rect) -> Bool {
  every each in @separations {
    if each.is_between(a, b) { are_apart(place, spot, each.distance) }
  }
}

// The separations that bind a booth, whoever asked for them.
pub fn Hall.separations_of(self, booth: Booth) -> List<Separation> {
  @separations.filter(separation => separation.other_than(booth) is not none)
}

// The greatest distance that either of two rivals asks from the other.
pub fn Hall.distance_between(self, a: Booth, b: Booth) -> Length {
  proved require @are_rivals(a, b)
  claim any each in @separations { each.is_between(a, b) and each.distance == result }
  claim every each in @separations {
    if each.is_between(a, b) { each.distance <= result }
  }

  between = @separations.filter(each => each.other_than(a) == b)
  between.max_by(each => each.distance)?.distance else panic("the two are rivals")
}

pub fn Hall.find(self, name: Str) -> Booth? {
  key = unicode.name_key(name)
  @requests.find_where(request => unicode.name_key(request.name) == key)
}
