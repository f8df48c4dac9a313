import random
import ./testing/hall_text
import ./testing/model
import ./testing/random_halls { Scale, random_hall }

const sample = """
  # A comment.
  smallest 3x1

  floor
    ====
    #...
  end
  booth Acme, Inc.; 3x1; open 1; 4 from  GLOBEX ; at B2:D2
  booth Globex ;2x5;open 2+
  """

fn mistake_in(text: Str) -> Text {
  _ = parse(text) catch e { return "{e.line else 0}: {e.message}" }
  "none"
}

test "reads every part of a file" {
  hall = parse(each(copy sample, "\u{FEFF}" + sample.replace("\n", "\r\n")))
  expect hall.smallest == Shape { width: 3, height: 1 }
  expect hall.floor.rows == [[:aisle, :aisle, :aisle, :aisle], [:blocked, :floor, :floor, :floor]]
  expect hall.separations == [Separation { asker: 0, rival: 1, distance: 4 }]
  expect hall.requests == [
    Request {
      name: "Acme, Inc.",
      kind: Kind {
        shape: Shape { width: 3, height: 1 },
        opening: Opening { sides: 1, or_more: false },
        zones: [],
      },
      is_sponsor: false,
      confirmed: Rect { left: 1, top: 1, right: 4, bottom: 2 },
      line: 8,
    },
    Request {
      name: "Globex",
      kind: Kind {
        shape: Shape { width: 2, height: 5 },
        opening: Opening { sides: 2, or_more: true },
        zones: [],
      },
      is_sponsor: false,
      confirmed: none,
      line: 9,
    },
  ]
}

test "a random hall reads back as it was written" (seed: u64, scale: Scale) {
  hall = random_hall(seed, scale)
  expect parse(hall_text.file_of(hall)) == hall
}

expect parse("floor\n.\nend").smallest == Shape { width: 2, height: 2 }

test "a mistake in the floor is named, with its line" {
  expect mistake_in("") == "0: there's no `floor`"
  expect mistake_in("\nfloor\n..") == "2: this floor has no `end`"
  expect mistake_in("floor\nend") == "2: the floor is empty"
  expect mistake_in("floor\n\nend") == "2: a row of the floor can't be blank"
  expect mistake_in("floor\n..\n...\nend") == "3: this row is 3 long, but the first is 2"
  expect mistake_in("floor\n.é\nend").ends_with("but found `é`")
  expect mistake_in("floor\n.\nend\nfloor") == "4: there's already a floor"
  expect mistake_in("smallest 1x1\nsmallest 1x1") == "2: `smallest` is given twice"
  expect mistake_in("flor").starts_with("1: expected `floor`")
}

test "a mistake in a booth is named, with its line" {
  (details, message) = each(
    ("A; 1x1", "expected a booth such as"),
    ("; 1x1; open 1", "a booth needs a name"),
    ("A\u{1B}[0m; 1x1; open 1", "a name can't have a control character"),
    ("globex; 1x1; open 1", "line 9 already has a booth named globex"),
    ("A; 0x1; open 1", "expected a size"),
    ("A; 1x1; open 0", "expected `open 1`"),
    ("A; 1x1; open 5", "expected `open 1`"),
    ("A; 1x1; open 1++", "expected `open 1`"),
    ("A; 1x1; open 1; 0 from Globex", "expected a part"),
    ("A; 1x1; open 1; 2 from", "expected a part"),
    ("A; 1x1; open 1; 2 from Globx", "there's no booth named Globx"),
    ("A; 1x1; open 1; 2 from a", "a booth can't be its own rival"),
    ("A; 1x1; in Food; open 1", "expected `open 1`"),
    ("A; 1x1; open 1; in", "expected a zone's name"),
    ("A; 1x1; open 1; in Globex", "there's no zone named Globex"),
    ("A; 1x1; open 1; at B2", "expected the north-west"),
    ("A; 1x1; open 1; at B2:B2; at B2:B2", "`at` is given twice"),
    ("A; 1x1; sponsor; open 1", "expected `open 1`"),
    ("A; 1x1; open 1; sponsor Globex", "expected a part"),
    ("A; 1x1; open 1; sponsor; at B2:B2; sponsor", "`sponsor` is given twice"),
  )
  expect mistake_in("{sample}\nbooth {details}").starts_with("10: {message}")
}

test "of several mistakes, those in a line come first, then unknown rivals, then unknown zones" {
  booths = "{sample}\nbooth A; 1x1; open 1; in Fod\nbooth B; 1x1; open 1; 2 from Globx"
  expect mistake_in(booths) == "11: there's no booth named Globx"
  expect mistake_in("{booths}\nbooth C; 1x1; open 1; at B2:B2; at B") == "12: `at` is given twice"
}

test "a damaged file is read or refused, and never panics" (position: u16, symbol: Char?) {
  at = Int(position) % sample.size
  rest = if symbol is some(new) { "{new}{sample[at + 1..]}" } else { "" }
  _ = mistake_in("{sample[..at]}{rest}")
}

test "a row that's drawn further in isn't slid back under the others" {
  // As drawn, only half of the floor's north side meets the aisle.
  expect mistake_in("floor\n====\n  ....\n  ....\nend\nbooth A; 4x2; open 1")
    == "3: this row isn't indented like the first; draw what's outside the hall as #"
}

const margins: List<Text> = ["", " ", "  ", "\t", " \t", "\u{A0}", "\u{3000}"]

test "a floor is read exactly if its rows line up" (seed: u64, usual: u8, picks: [(u8, u8); 8]) {
  floor = random_hall(seed, :small).floor
  var text = "floor\n", indents = Set<Text>()
  for y, row in floor.rows {
    // One row in eight is drawn with a margin of its own.
    (before, after) = picks[y]
    indent = margins[Int(if before % 8 == 7 { before } else { usual }) % margins.size]
    squares = row.map(square => hall_text.symbol(square)).join("")
    text.add("{indent}{squares}{margins[Int(after) % margins.size]}\n")
    indents.add(indent)
  }

  if indents.size == 1 {
    expect parse("{text}end").floor == floor
  } else {
    expect parse("{text}end") fails Mistake { .. }
  }
}

test "a comment can't hide the confirmed booth on the next line" {
  expect mistake_in("floor\n==\n..\n..\nend\n# Paid.\rbooth A; 2x2; open 1; at A2:B3\n")
    == "6: this line has a line break in it; end each line with LF or CR LF"
}

test "no line is lost after a comment, however that ends" (seed: u64, pick: u8) {
  // These are all that Unicode's rules for breaking lines say must end one.
  ending = each("\n", "\r\n", "\r", "\u{B}", "\u{C}", "\u{85}", "\u{2028}", "\u{2029}")
  var hall = random_hall(seed, :small)
  booth = Int(pick) % hall.requests.size
  start = "booth {hall.requests[booth].name};"
  text = hall_text.file_of(hall).replace(start, "# Paid;\tsee the file.{ending}{start}")
  if ending.ends_with("\n") {
    for edit request in hall.requests[booth..] { request.line += 1 }
    expect parse(text) == hall
  } else {
    expect parse(text) fails Mistake { .. }
  }
}

test "a zone may come before or after the floor" {
  zones = "zone  Wet Floor ; a1:B2;B2:D2 ; reserved\nzone reserved; C1:C1\n"
  (first, second) =
    (Rect { left: 0, top: 0, right: 2, bottom: 2 }, Rect { left: 1, top: 1, right: 4, bottom: 2 })
  expect parse(each("{zones}{sample}", "{sample}\n{zones}")).floor.zones == [
    Zone { name: "Wet Floor", rects: [first, second], is_reserved: true },
    Zone {
      name: "reserved",
      rects: [Rect { left: 2, top: 0, right: 3, bottom: 1 }],
      is_reserved: false,
    },
  ]
}

test "a mistake in a zone is named, with its line" {
  (details, message) = each(
    ("", "expected a zone such as"),
    ("Toys", "expected a zone such as"),
    ("Toys; reserved", "expected a zone such as"),
    ("; A1:A1", "a zone needs a name"),
    ("A\u{1B}[0m; A1:A1", "a name can't have a control character"),
    ("FOOD; A1:A1", "line 1 already has a zone named FOOD"),
    ("Toys; A1", "expected a rectangle"),
    ("Toys; B2:A1", "expected a rectangle"),
    ("Toys; A1:A1;", "expected a rectangle"),
    ("Toys; reserved; A1:A1", "expected a rectangle"),
    ("Toys; A1:A1; reserved; reserved", "expected a rectangle"),
    ("Toys; A1:A1; A1:E2", "A1:E2 reaches outside the drawing"),
    ("Toys; A1:D3", "A1:D3 reaches outside the drawing"),
    ("Toys; A1:A999999999999999", "A1:A999999999999999 reaches outside the drawing"),
    ("Toys; B1:D2; reserved", "B2 is already reserved for Food"),
  )
  expect mistake_in("zone Food; A1:B2; reserved\nzone {details}\n{sample}")
    .starts_with("2: {message}")
}

test "reserved zones may share aisles and columns, and a zone may have a booth's name" {
  expect mistake_in("zone Food; A1:B2; reserved\nzone Globex; A1:D1; A2:A2; reserved\n{sample}")
    == "none"
}

test "zones are refused exactly if two reserve the same floor, at the later line" (seed: u64) {
  hall = random_hall(seed, :small)
  var rng = random.new(seed)
  zones = List.filled_by(4, id => random_halls.random_zone(edit rng, hall.floor, "Z{id}"))
  text = zones.map(zone => hall_text.zone_line(zone)).join("") + hall_text.file_of(hall)
  for later, zone in zones {
    if zones[..later].any(earlier => model.clash(hall.floor, earlier, zone)) {
      expect mistake_in(text).starts_with("{later + 1}: ")
      return
    }
  }

  expect parse(text).floor.zones == zones
}

test "a request has each of its zones once, in the order of the zone lines" {
  booth = "booth A; 1x1; open 1; in toys; at B2:B2; in  WET FLOOR; 2 from Globex; in Toys"
  hall = parse("zone Wet Floor; A1:B2\nzone Food; A1:B2\n{sample}\n{booth}\nzone Toys; A1:B2")
  expect hall.requests[2].kind.zones == [0, 2]
}

test "`sponsor` goes anywhere after `open`, and may also be a name" {
  parts = each(
    "sponsor; in sponsor; 2 from sponsor; at B2:B2",
    "in sponsor;  sponsor ; 2 from sponsor; at B2:B2",
    "in sponsor; 2 from sponsor; at B2:B2;sponsor",
  )
  others = "zone sponsor; A1:B2\nbooth sponsor; 1x1; open 1; in sponsor"
  hall = parse("{sample}\nbooth A; 1x1; open 1; {parts}\n{others}")
  expect hall.requests.map(request => request.is_sponsor) == [false, false, true, false]
}
