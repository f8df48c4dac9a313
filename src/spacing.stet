// Finds the places that are far enough from some other place, without comparing every pair.
import ./geometry { Length, Rect, are_apart, wider_gaps_keep_apart }

pub spec fn is_apart_from_any(place: Rect, others: [Rect], distance: Int) -> Bool {
  any other in others { are_apart(place, other, distance) }
}

// Returns the `places` that are at least `distance` from one or more of `others`.
pub fn apart_from_any(places: [Rect], others: [Rect], distance: Length) -> List<Rect> {
  claim every place: Rect {
    result.has(place) == (places.has(place) and is_apart_from_any(place, others, distance))
  }

  outer = outermost(places)
  ends = outermost(others)
  far = ends.filter(other => outer.any(place => other.is_apart(place, distance)))

  // What's far enough from some place is far enough from an outer one, so `far` misses none.
  prove every place in places {
    every other in ends {
      if are_apart(place, other, distance) { far.has(other) }
    }
  } by {
    prove are_apart(other, place, distance)
    prove is_apart_from_any(other, places, distance)
    prove is_apart_from_any(other, outer, distance)
  }

  prove every place in places {
    if is_apart_from_any(place, others, distance) { is_apart_from_any(place, far, distance) }
  } by {
    prove is_apart_from_any(place, ends, distance)
  }

  places.filter(place => far.any(other => place.is_apart(other, distance)))
}

// Whether `few` are some of `places`, and include the farthest of them from anywhere.
spec fn reach_as_far(few: [Rect], places: [Rect]) -> Bool {
  (every place in few { places.has(place) }) and every from: Rect, distance: Length {
    if is_apart_from_any(from, places, distance) { is_apart_from_any(from, few, distance) }
  }
}

// Keeps the two ends of each row of places, and then of each column. It leaves out the most if
// `places` come row by row, as a layout's do.
pub fn outermost(places: [Rect]) -> List<Rect> {
  claim reach_as_far(result, places)

  ends_of_lines(ends_of_lines(places).sorted_by(place => (place.left, place.right)))
}

// Leaves out each place that's in line between its neighbors in the list.
fn ends_of_lines(places: [Rect]) -> List<Rect> {
  claim reach_as_far(result, places)

  var ends = List<Rect>()
  for place in places {
    if ends is [.., first, middle] and is_between(first, middle, place) { _ = ends.pop() }
    ends.push(place)
  }

  ends
}

fn is_between(first: Rect, middle: Rect, last: Rect) -> Bool {
  // If so, then `first` or `last` is at least as far as `middle` from anywhere.
  claim every from: Rect, distance: Length {
    if result and are_apart(from, middle, distance) {
      are_apart(from, first, distance) or are_apart(from, last, distance)
    }
  } by {
    wider_gaps_keep_apart(from, middle, first, distance)
    wider_gaps_keep_apart(from, middle, last, distance)
  }

  is_in_row = first.top == middle.top == last.top and first.bottom == middle.bottom == last.bottom
  is_in_column =
    first.left == middle.left == last.left and first.right == middle.right == last.right
  (is_in_row and first.right <= middle.right and middle.left <= last.left)
    or (is_in_column and first.bottom <= middle.bottom and middle.top <= last.top)
}
