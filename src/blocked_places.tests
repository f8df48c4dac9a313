import ./testing/sketch { layout_of }

test "a rival is only searched if its leaving might free a place" {
  booths = [
    "West; 1x1; open 1",
    "Middle; 1x1; open 1",
    "East; 1x1; open 1",
    "New; 1x1; open 1; 3 from East; 1 from Middle; 5 from West",
  ]
  var layout = layout_of("========== ..........", booths)
  for booth, left in [0, 2, 8] {
    layout.add(booth, Rect { left, top: 1, right: left + 1, bottom: 2 })
  }

  // All that's too near Middle is too near West as well.
  blocked = rivals_in_the_way(layout, 3)
  expect blocked.map((rival, places) => (rival, places.map(place => place.text()).join(" ")))
    == [(0, "A2:A2 E2:E2"), (2, "G2:G2 H2:H2 I2:I2 J2:J2")]
}
