import ./model

const sample = """
  # A comment.
  smallest 3x1

  floor
    ====
    #...
  end
  booth Acme, Inc.; 3x1; open 1; 4 from  GLOBEX ; at B2:D2
  booth Globex ;2x5;open 2+
  """

fn mistake_in(text: Str) -> Text {
  _ = parse(text) catch e { return "{e.line else 0}: {e.message}" }
  "none"
}

test "reads every part of a file" {
  hall = parse(each(copy sample, "\u{FEFF}" + sample.replace("\n", "\r\n")))
  expect hall.smallest == Shape { width: 3, height: 1 }
  expect hall.floor.rows == [[:aisle, :aisle, :aisle, :aisle], [:blocked, :floor, :floor, :floor]]
  expect hall.separations == [Separation { asker: 0, rival: 1, distance: 4 }]
  expect hall.requests == [
    Request {
      name: "Acme, Inc.",
      shape: Shape { width: 3, height: 1 },
      opening: Opening { sides: 1, or_more: false },
      confirmed: Rect { left: 1, top: 1, right: 4, bottom: 2 },
      line: 8,
    },
    Request {
      name: "Globex",
      shape: Shape { width: 2, height: 5 },
      opening: Opening { sides: 2, or_more: true },
      confirmed: none,
      line: 9,
    },
  ]
}

test "a random hall reads back as it was written" (seed: u64, scale: model.Scale) {
  hall = model.random_hall(seed, scale)
  expect parse(model.file_of(hall)) == hall
}

expect parse("floor\n.\nend").smallest == Shape { width: 2, height: 2 }

test "a mistake in the floor is named, with its line" {
  expect mistake_in("") == "0: there's no `floor`"
  expect mistake_in("\nfloor\n..") == "2: this floor has no `end`"
  expect mistake_in("floor\nend") == "2: the floor is empty"
  expect mistake_in("floor\n\nend") == "2: a row of the floor can't be blank"
  expect mistake_in("floor\n..\n...\nend") == "3: this row is 3 long, but the first is 2"
  expect mistake_in("floor\n.é\nend").ends_with("but found `é`")
  expect mistake_in("floor\n.\nend\nfloor") == "4: there's already a floor"
  expect mistake_in("smallest 1x1\nsmallest 1x1") == "2: `smallest` is given twice"
  expect mistake_in("flor").starts_with("1: expected `floor`")
}

test "a mistake in a booth is named, with its line" {
  (details, message) = each(
    ("A; 1x1", "expected a booth such as"),
    ("; 1x1; open 1", "a booth needs a name"),
    ("A\u{1B}[0m; 1x1; open 1", "a name can't have a control character"),
    ("globex; 1x1; open 1", "line 9 already has a booth named globex"),
    ("A; 0x1; open 1", "expected a size"),
    ("A; 1x1; open 0", "expected `open 1`"),
    ("A; 1x1; open 5", "expected `open 1`"),
    ("A; 1x1; open 1++", "expected `open 1`"),
    ("A; 1x1; open 1; 0 from Globex", "expected a part"),
    ("A; 1x1; open 1; 2 from", "expected a part"),
    ("A; 1x1; open 1; 2 from Globx", "there's no booth named Globx"),
    ("A; 1x1; open 1; 2 from a", "a booth can't be its own rival"),
    ("A; 1x1; open 1; at B2", "expected the north-west"),
    ("A; 1x1; open 1; at B2:B2; at B2:B2", "`at` is given twice"),
  )
  expect mistake_in("{sample}\nbooth {details}").starts_with("10: {message}")
}

test "a damaged file is read or refused, and never panics" (position: u16, symbol: Char?) {
  at = Int(position) % sample.size
  rest = if symbol is some(new) { "{new}{sample[at + 1..]}" } else { "" }
  _ = mistake_in("{sample[..at]}{rest}")
}

test "a row that's drawn further in isn't slid back under the others" {
  // As drawn, only half of the floor's north side meets the aisle.
  expect mistake_in("floor\n====\n  ....\n  ....\nend\nbooth A; 4x2; open 1")
    == "3: this row isn't indented like the first; draw what's outside the hall as #"
}

const margins: List<Text> = ["", " ", "  ", "\t", " \t", "\u{A0}", "\u{3000}"]

test "a floor is read exactly if its rows line up" (seed: u64, usual: u8, picks: [(u8, u8); 8]) {
  floor = model.random_hall(seed, :small).floor
  var text = "floor\n", indents = Set<Text>()
  for y, row in floor.rows {
    // One row in eight is drawn with a margin of its own.
    (before, after) = picks[y]
    indent = margins[Int(if before % 8 == 7 { before } else { usual }) % margins.size]
    squares = row.map(square => model.symbol(square)).join("")
    text.add("{indent}{squares}{margins[Int(after) % margins.size]}\n")
    indents.add(indent)
  }

  if indents.size == 1 {
    expect parse("{text}end").floor == floor
  } else {
    expect parse("{text}end") fails Mistake { .. }
  }
}

test "a comment can't hide the confirmed booth on the next line" {
  expect mistake_in("floor\n==\n..\n..\nend\n# Paid.\rbooth A; 2x2; open 1; at A2:B3\n")
    == "6: this line has a line break in it; end each line with LF or CR LF"
}

test "no line is lost after a comment, however that ends" (seed: u64, pick: u8) {
  // These are all that Unicode's rules for breaking lines say must end one.
  ending = each("\n", "\r\n", "\r", "\u{B}", "\u{C}", "\u{85}", "\u{2028}", "\u{2029}")
  var hall = model.random_hall(seed, :small)
  booth = Int(pick) % hall.requests.size
  start = "booth {hall.requests[booth].name};"
  text = model.file_of(hall).replace(start, "# Paid;\tsee the file.{ending}{start}")
  if ending.ends_with("\n") {
    for edit request in hall.requests[booth..] { request.line += 1 }
    expect parse(text) == hall
  } else {
    expect parse(text) fails Mistake { .. }
  }
}
