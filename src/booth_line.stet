// Reads a line such as `booth Acme; 3x2; open 1; in Food; 5 from Globex`.
part of hall_file

// The fields that have defaults come from the line's optional parts.
data BoothLine {
  line: Int,
  name: Text,
  shape: Shape,
  opening: Opening,
  confirmed: Rect? = none,
  zones: List<Name> = [],
  is_sponsor: Bool = false,
  rivals: List<(Name, Length)> = [],
}

// Reads what follows the word `booth`, and adds the booth's name to `names`.
fn BoothLine.parse(text: Str, line: Int, edit names: Names) -> BoothLine {
  parts = text.split(';').map(part => unicode.trim(part))
  [name, size, open, ..] = parts
    else fail Mistake { line, message: "expected a booth such as `booth Acme; 3x2; open 1`" }

  names.add(name, line)
  shape = read_shape(size, line)
  opening = parse_opening(open) else fail Mistake {
    line,
    message: "expected `open 1` to `open 4`, or one such as `open 2+`, but found `{open}`",
  }

  var booth = BoothLine { line, name, shape, opening }
  for part in parts[3..] {
    match first_word(part) {
      ("at", place) => booth.read_place(place)
      ("in", zone) => booth.read_zone(zone)
      ("sponsor", "") => booth.read_sponsor()
      else => booth.read_rival(part)
    }
  }

  booth
}

fn BoothLine.read_place(edit self, text: Str) {
  if @confirmed is not none { fail @mistake("`at` is given twice") }
  @confirmed = geometry.parse_rect(text)
    else fail @mistake("expected the north-west and south-east squares, as in `at B2:D3`")
}

fn BoothLine.read_zone(edit self, text: Str) {
  if text.is_empty() { fail @mistake("expected a zone's name, as in `in Food`") }
  @zones.push(Name { text, line: @line })
}

fn BoothLine.read_sponsor(edit self) {
  if @is_sponsor { fail @mistake("`sponsor` is given twice") }
  @is_sponsor = true
}

fn BoothLine.read_rival(edit self, text: Str) {
  (distance, rival) = parse_distance_from(text)
    else fail @mistake("expected a part such as `5 from Acme` or `at B2:D3`, but found `{text}`")
  @rivals.push((Name { text: rival, line: @line }, distance))
}

fn BoothLine.mistake(self, message: Str) -> Mistake { Mistake { line: @line, message } }

fn BoothLine.request(self, zone_names: Names) -> Request {
  var zones = @zones.map(name => zone_names.find(name))
  zones.sort()
  zones.dedup()
  kind = Kind { shape: @shape, opening: @opening, zones }
  Request { name: @name, kind, is_sponsor: @is_sponsor, confirmed: @confirmed, line: @line }
}

fn parse_opening(text: Str) -> Opening? {
  ("open", count) = first_word(text) else return none
  sides = try SideCount.of(try count.trim_suffix("+").parse_digits(10))
  Opening { sides, or_more: count.ends_with("+") }
}

// Splits "5 from Acme" into its distance and its name.
fn parse_distance_from(text: Str) -> (Length, Str)? {
  (number, rest) = first_word(text)
  ("from", rival) = first_word(rest) else return none
  if rival.is_empty() { return none }
  (try geometry.parse_length(number), rival)
}
