// Why the lanes of one side reach just the squares that a booth could cover from that side.
part of approach

// A lane can only meet a booth at the booth's top, since there's no aisle inside it to start from.
proof fn a_booth_ends_a_lane(
  ground: Ground,
  view: View,
  place: Rect,
  turned: Rect,
  mouth: Size,
  column: Size,
  before: Size,
  after: Size,
) {
  require view.is_of(ground.floor) and ground.floor.is_all_floor(place)
  require every across: Int, down: Int {
    turned.covers(across, down) == place.covers(view.x_of(across, down), view.y_of(across, down))
  }

  require is_depth(ground.floor, ground.places, view, mouth, column, before)
  require after
    == if turned.left <= column < turned.right and mouth <= turned.top < mouth + before {
      turned.top - mouth
    } else {
      before
    }

  claim is_depth(ground.floor, ground.adding(place).places, view, mouth, column, after)
}

// A lane reaches a square exactly if a booth that opens on this side could cover it.
pub proof fn reached_means_rentable(
  approach: Approach,
  ground: Ground,
  side: Side,
  x: Int,
  y: Int,
) {
  require approach.describes(ground, side) and approach.is_measured()
  claim (approach.share(x, y) > 0) == ground.is_usable_from(side, x, y)

  prove every booth: Rect {
    if booth.covers(x, y) and ground.has_room_for(booth) and ground.floor.meets_aisle(booth, side) {
      approach.share(x, y) > 0
    }
  } by {
    a_booth_is_a_bundle(approach, ground, booth, x, y)
  }

  (column, row) = (approach.view.column_of(x, y), approach.view.row_of(x, y))
  if approach.share(x, y) > 0 and approach.mouths[row][column] is some(mouth) {
    prove every bundle: Bundle {
      if bundle.serves(approach.depths[mouth], approach.reserved[mouth], approach.smallest, column)
          and row < mouth + bundle.depth {
        ground.is_usable_from(side, x, y)
      }
    } by {
      a_bundle_is_a_booth(approach, ground, mouth, bundle, x, y)
    }
  }
}

proof fn a_booth_is_a_bundle(approach: Approach, ground: Ground, booth: Rect, x: Int, y: Int) {
  require approach.describes(ground, approach.view.side) and approach.is_measured()
  require booth.covers(x, y)
    and ground.has_room_for(booth)
    and ground.floor.meets_aisle(booth, approach.view.side)
  claim approach.share(x, y) > 0

  view = approach.view
  turned = view.turn(booth)
  a_booth_is_the_same_in_any_view(view, ground, turned, booth)

  // The lanes under the booth are a bundle, so the square's lane reaches the booth's far end.
  bundle = Bundle { first: turned.left, end: turned.right, depth: turned.bottom - turned.top }
  prove bundle.serves(
    approach.depths[turned.top],
    approach.reserved[turned.top],
    approach.smallest,
    view.column_of(x, y),
  )
}

proof fn a_bundle_is_a_booth(
  approach: Approach,
  ground: Ground,
  mouth: Size,
  bundle: Bundle,
  x: Int,
  y: Int,
) {
  require approach.describes(ground, approach.view.side) and mouth < approach.view.rows()
  require bundle.serves(
    approach.depths[mouth],
    approach.reserved[mouth],
    approach.smallest,
    approach.view.column_of(x, y),
  )
  require mouth <= approach.view.row_of(x, y) < mouth + bundle.depth
  claim ground.is_usable_from(approach.view.side, x, y)

  view = approach.view
  turned = Rect { left: bundle.first, top: mouth, right: bundle.end, bottom: mouth + bundle.depth }
  booth = view.turn_back(turned)
  a_booth_is_the_same_in_any_view(view, ground, turned, booth)
}
