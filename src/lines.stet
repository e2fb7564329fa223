// Cuts a text into lines. `Str.lines` won't do, as it passes over a lone carriage return, and drops
// the line breaks and a byte order mark.

const line_ends = ascii_set("\r\n")

// `line_break` is only empty at the end of a text.
pub data WrittenLine { text: Str, line_break: Str }

pub fn of(text: Str) -> List<WrittenLine> {
  var lines = List<WrittenLine>(), rest = text
  while not rest.is_empty() {
    line = first(rest)
    rest = rest[line.text.size + line.line_break.size..]
    lines.push(line)
  }

  lines
}

fn first(text: Str) -> WrittenLine {
  end = text.find_in(line_ends) else return WrittenLine { text, line_break: "" }
  size = if text[end..].starts_with("\r\n") { 2 } else { 1 }
  WrittenLine { text: text[..end], line_break: text[end..end + size] }
}
