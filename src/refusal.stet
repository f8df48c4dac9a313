// Explains why a booth can't be placed.
import ./hall { Hall }
import ./layout { BadConfirmation }

pub fn of_confirmation(hall: Hall, bad: BadConfirmation) -> Text {
  request = hall.requests[bad.booth]
  reason = match bad.objection {
    :wrong_size => "that isn't {request.shape.text()}"
    :off_floor => "that's on an aisle or a column, or outside the hall"
    :wrong_opening(count) =>
      "that has {count.with_noun("open side")}, but it asks for {request.opening.text()}"
    :overlaps(other) => "that overlaps {hall.requests[other].name}"
    :too_near(separation) => {
      rival = separation.other_than(bad.booth) else panic("a booth only breaks its own separations")
      "that's less than {separation.distance} from {hall.requests[rival].name}"
    }
  }

  "{request.name} can't stand where it's confirmed: {reason}"
}
