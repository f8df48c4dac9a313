// Tells booked, usable and scrap floor apart, for the drawing and for all of the totals.
import ./floor { ZoneId }
import ./hall { Booth }
import ./layout { Layout }
import ./usable { UsableFloor }

pub type Use = booked(Booth) | usable | scrap

// It's none for an aisle or a column.
pub fn of_square(layout: Layout, usable: UsableFloor, x: Size, y: Size) -> Use? {
  proved require usable.measures(layout)
  claim (result is some(:usable)) == usable.ground.is_usable(x, y)

  if layout.hall.floor.at(x, y) != :floor { return none }
  if usable.has(x, y) { return :usable }
  if layout.owner(x, y) is some(booth) { :booked(booth) } else { :scrap }
}

// How many squares have each use.
pub data Totals { booked: Int = 0, usable: Int = 0, scrap: Int = 0 }

pub fn Totals.floor(self) -> Int { @booked + @usable + @scrap }

// Counts a zone's floor, whoever holds it, or the whole hall's if `zone` is none.
pub fn Totals.of(layout: Layout, usable: UsableFloor, zone: ZoneId? = none) -> Totals {
  proved require usable.measures(layout)
  claim if zone is none { result.usable == usable.ground.usable_squares() }

  floor = layout.hall.floor
  var totals = Totals {}
  for y in 0..floor.height() {
    spec above = totals.usable
    for x in 0..floor.width {
      invariant if zone is none {
        totals.usable == above + usable.ground.usable_in_row(y, 0, x)
      }

      if zone is some(id) and not floor.is_in_zone(id, x, y) { continue }
      match of_square(layout, usable, x, y) {
        some(:booked(_)) => totals.booked += 1
        some(:usable) => totals.usable += 1
        some(:scrap) => totals.scrap += 1
        none => {}
      }
    }
  }

  totals
}
