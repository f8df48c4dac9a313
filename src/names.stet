// The names of booths and zones. A line may use one that's declared further down, so each is kept
// as a Name until the whole file has been read.
part of hall_file

// A name as some line of the file has it.
data Name { text: Text, line: Int }

// The file's booths or its zones, as `noun` says. `lines` has the line that declares each.
data Names { noun: Text, positions: Map<Text, Size> = Map(), lines: List<Int> = [] }

fn Names.add(edit self, text: Str, line: Int) {
  if text.is_empty() { fail Mistake { line, message: "a {@noun} needs a name" } }
  if text.char_list().any(letter => letter.is_unsafe_to_print()) {
    fail Mistake { line, message: "a name can't have a control character" }
  }

  key = unicode.name_key(text)
  if @positions.get(key) is some(other) {
    fail Mistake { line, message: "line {@lines[other]} already has a {@noun} named {text}" }
  }

  @positions[key] = @lines.size
  @lines.push(line)
}

// Returns the position, in the file's order, of the booth or the zone that has this name.
fn Names.find(self, name: Name) -> Size {
  @positions.get(unicode.name_key(name.text))
    else fail Mistake { line: name.line, message: "there's no {@noun} named {name.text}" }
}
