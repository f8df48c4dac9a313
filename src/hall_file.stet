// Reads and updates the text file that describes a hall. README.md gives the format.
part booth_line, names

import unicode
import ./floor { Floor, Square, Zone }
import ./geometry { Length, Rect, Shape }
import ./hall { Hall, Kind, Opening, Request, Separation, SideCount }
import ./layout { Layout }

// `line` is none for a mistake in the file as a whole.
pub data Mistake { line: Int?, message: Text }

pub fn Mistake.text(self) -> Text {
  if @line is some(line) { "line {line}: {@message}" } else { @message }
}

// A floor whose `end` hasn't come yet. `indent` is the space before each of its rows.
data Drawing { line: Int, indent: Text = "", rows: List<List<Square>> = [] }

// A zone whose floor may be further down the file.
data ZoneLine { zone: Zone, line: Int }

// What the lines so far have said.
data Draft {
  drawing: Drawing? = none,
  floor: Floor? = none,
  smallest: Shape? = none,
  booths: List<BoothLine> = [],
  booth_names: Names = Names { noun: "booth" },
  zones: List<ZoneLine> = [],
  zone_names: Names = Names { noun: "zone" },
}

pub fn parse(text: Str) -> Hall {
  var draft = Draft {}
  for index, line in text.trim_prefix("\u{FEFF}").lines() { draft.read_line(line, index + 1) }

  if draft.drawing is some(drawing) {
    fail Mistake { line: drawing.line, message: "this floor has no `end`" }
  }

  floor = draft.zoned_floor()
  separations = draft.separations()
  requests = draft.booths.map(booth => booth.request(draft.zone_names))
  smallest = draft.smallest else default_smallest(requests)
  Hall { floor, smallest, requests, separations }
}

// The shortest of the booths' long sides by the shortest of their short sides, with neither
// below 2.
fn default_smallest(requests: [Request]) -> Shape {
  claim result.width >= result.height >= 2

  // Floor that one of the booths could use isn't scrap, unless that booth is one square wide.
  claim every request in requests {
    (a, b) = (max(request.kind.shape.width, 2), max(request.kind.shape.height, 2))
    (a >= result.width and b >= result.height) or (b >= result.width and a >= result.height)
  }

  long =
    requests.map(request => max(request.kind.shape.width, request.kind.shape.height)).min() else 2
  short =
    requests.map(request => min(request.kind.shape.width, request.kind.shape.height)).min() else 2
  Shape { width: max(long, 2), height: max(short, 2) }
}

// Returns `text`, the file that `layout`'s hall came from, with an `at` added for each new booth.
pub fn with_confirmations(text: Str, layout: Layout) -> Text {
  proved require layout.keeps_confirmations() and layout.turns_nobody_away_needlessly()
  proved require layout.turns_nobody_away_for_a_rival()

  var lines: List<Text> = text.split('\n').map(line => copy line)
  for booth, request in layout.hall.requests {
    if request.confirmed is not none { continue }

    place = layout.places[booth] else continue
    edit line = lines[request.line - 1]
    end = unicode.split_suffix_where(line, letter => letter.is_space()).0.size
    line.insert(end, "; at {place.text()}")
  }

  lines.join("\n")
}

fn Draft.read_line(edit self, untrimmed: Str, line: Int) {
  (indent, rest) = unicode.split_prefix_where(untrimmed, letter => letter.is_space())
  text = unicode.trim(rest)
  if text.char_list().any(letter => is_line_break(letter)) {
    fail Mistake {
      line,
      message: "this line has a line break in it; end each line with LF or CR LF",
    }
  }

  if edit @drawing is some(drawing) {
    if text != "end" { return drawing.add_row(indent, text, line) }
    @floor = Floor.of_rows(drawing.rows) else fail Mistake { line, message: "the floor is empty" }
    @drawing = none
    return
  }

  if text.is_empty() or text.starts_with("#") { return }
  match first_word(text) {
    ("floor", "") => {
      if @floor is not none { fail Mistake { line, message: "there's already a floor" } }
      @drawing = Drawing { line }
    }
    ("smallest", size) => {
      if @smallest is not none { fail Mistake { line, message: "`smallest` is given twice" } }
      @smallest = read_shape(size, line)
    }
    ("booth", details) => @booths.push(BoothLine.parse(details, line, edit @booth_names))
    ("zone", details) => @read_zone(details, line)
    else => fail Mistake {
      line,
      message: "expected `floor`, `smallest SIZE`, `zone NAME; ...` or `booth NAME; ...`",
    }
  }
}

fn Drawing.add_row(edit self, indent: Str, text: Str, line: Int) {
  row = text.char_list().map(symbol => {
    Square.all.first_where(square => square.symbol == symbol) else fail Mistake {
      line,
      message: "expected `end`, or a row of . (floor), = (aisle) and # (column), but found `{symbol}`",
    }
  })

  if row.is_empty() {
    fail Mistake { line, message: "a row of the floor can't be blank" }
  }

  if @rows.is_empty() { @indent = indent }
  if indent != @indent {
    fail Mistake {
      line,
      message: "this row isn't indented like the first; draw what's outside the hall as #",
    }
  }

  if @rows.first() is some(first) and first.size != row.size {
    fail Mistake { line, message: "this row is {row.size} long, but the first is {first.size}" }
  }

  @rows.push(row)
}

fn Draft.read_zone(edit self, text: Str, line: Int) {
  parts = text.split(';').map(part => unicode.trim(part))
  is_reserved = parts.last() == "reserved"
  end = if is_reserved { parts.size - 1 } else { parts.size }
  if end < 2 {
    fail Mistake { line, message: "expected a zone such as `zone Food; A4:H6`" }
  }

  name = parts[0]
  @zone_names.add(name, line)
  rects = parts[1..end].map(part => geometry.parse_rect(part) else fail Mistake {
    line,
    message: "expected a rectangle such as `A4:H6`, or `reserved` at the end, but found `{part}`",
  })

  @zones.push(ZoneLine { zone: Zone { name, rects, is_reserved }, line })
}

fn Draft.zoned_floor(self) -> Floor {
  var floor = @floor else fail Mistake { line: none, message: "there's no `floor`" }
  for ZoneLine { zone, line } in @zones {
    floor.add_zone(zone) catch fault {
      message = match fault {
        :outside(rect) => "{rect.text()} reaches outside the drawing"
        :clashes(other, x, y) =>
          "{geometry.square_name(x, y)} is already reserved for {floor.zones[other].name}"
      }

      fail Mistake { line, message }
    }
  }

  floor
}

// An unknown rival is refused, or a slip in its name would silently cancel the promise.
fn Draft.separations(self) -> List<Separation> {
  var separations = List<Separation>()
  for asker, booth in @booths {
    for (name, distance) in booth.rivals {
      rival = @booth_names.find(name)
      if rival == asker {
        fail Mistake { line: name.line, message: "a booth can't be its own rival" }
      }

      separations.push(Separation { asker, rival, distance })
    }
  }

  separations
}

fn read_shape(text: Str, line: Int) -> Shape {
  geometry.parse_shape(text)
    else fail Mistake { line, message: "expected a size such as 3x2, but found `{text}`" }
}

// An editor may start a new line at any of these, so what follows one wouldn't look like a comment.
fn is_line_break(letter: Char) -> Bool {
  letter is '\r' | '\u{B}' | '\u{C}' | '\u{85}' | '\u{2028}' | '\u{2029}'
}

// Returns the first word, and the text after it.
fn first_word(text: Str) -> (Str, Str) {
  end = text.bytes.find_where(byte => byte.is_space()) else text.size
  (text[..end], text[end..].trim())
}
