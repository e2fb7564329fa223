// Cuts a text into lines. `Str.lines` won't do, as it passes over a lone carriage return, and drops
// the line breaks and a byte order mark.

const line_ends = ascii_set("\r\n")

// `line_break` is only empty at the end of a text.
pub data WrittenLine { text: Str, line_break: Str }

pub spec fn bytes_of(lines: [WrittenLine]) -> [u8] {
  lines.flat_map(line => line.text.bytes + line.line_break.bytes)
}

// Whether a line runs up to the first line break and has all of it, with `after` still to come.
spec fn is_whole(line: WrittenLine, after: [u8]) -> Bool {
  (every byte in line.text.bytes { byte != '\r' and byte != '\n' })
    and (line.line_break == "\n"
      or line.line_break == "\r\n"
      or (line.line_break == "\r" and after.first() != '\n')
      or (line.line_break == "" and after.size == 0 and line.text.size > 0))
}

pub fn of(text: Str) -> List<WrittenLine> {
  claim terminates
  claim bytes_of(result) == text.bytes
  claim every at, line in result { is_whole(line, bytes_of(result[at + 1..])) }

  var lines = List<WrittenLine>(), rest = text
  while not rest.is_empty() {
    decreases rest.size
    invariant every at, found in lines { is_whole(found, bytes_of(lines[at + 1..]) + rest.bytes) }

    line = first(rest)
    rest = rest[line.text.size + line.line_break.size..]
    lines.push(line)
  }

  lines
}

fn first(text: Str) -> WrittenLine {
  spec size = result.text.size + result.line_break.size
  claim size <= text.size and text.bytes[..size] == result.text.bytes + result.line_break.bytes
  claim text.size == 0 or (size > 0 and is_whole(result, text.bytes[size..]))

  end = text.find_in(line_ends) else return WrittenLine { text, line_break: "" }
  break_size = if text[end..].starts_with("\r\n") { 2 } else { 1 }
  WrittenLine { text: text[..end], line_break: text[end..end + break_size] }
}
