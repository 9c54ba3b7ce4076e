// Finds the part of a line that isn't a comment.
import json { Json }

// The text that begins a comment, such as # or //.
pub type Marker = Text
  where not it.is_empty() and it.bytes.all(byte => byte > ' '), "can't be empty or have spaces"

pub type Placement =
  | own_line  // only a line that begins with the marker is a comment
  | inline    // a comment may also follow a value, after a blank

pub data Style is Json { marker: Marker, placement: Placement }

fn is_blank(byte: u8) -> Bool { byte == ' ' or byte == '\t' }

// The line from `start` on is a comment that has its marker at `at`.
spec fn is_comment(line: [u8], marker: [u8], start: Int, at: Int) -> Bool {
  0 <= start <= at < line.size
    and line[at..].starts_with(marker)
    and every i in start..at { line[i] == ' ' or line[i] == '\t' }
}

// Returns the line without its comment, or none if the whole line is a comment.
pub fn Style.strip(self, line: [u8]) -> [u8]? {
  // Nothing is left out but blanks, and then the marker and the rest of its line.
  claim (result is none) == any at in 0..line.size { is_comment(line, @marker, 0, at) }
  claim if result is some(code) and code != line {
    @placement is :inline
      and line.starts_with(code)
      and any at in 0..line.size { is_comment(line, @marker, code.size, at) }
  }

  indent = line.find_where(byte => not is_blank(byte)) else return line
  if line[indent..].starts_with(@marker) { return none }
  match @placement {
    :own_line => line
    :inline => line[..value_end(line, @marker)]
  }
}

// Returns where the blanks before a comment begin, or the line's size if it has no comment. In
// doubt, as after an inch mark that looks like an open quote, the text isn't a comment.
fn value_end(line: [u8], marker: [u8]) -> Size {
  claim result == line.size or any at in 0..line.size { is_comment(line, marker, result, at) }

  var end: Size = 0, quote: u8? = none, is_escaped = false
  for at, byte in line {
    invariant end <= at and every i in end..at { is_blank(line[i]) }

    if quote is some(closing) {
      if byte == closing and not is_escaped { quote = none }
      is_escaped = byte == '\\' and not is_escaped
    } else if is_blank(byte) {
      continue
    } else if end < at and line[at..].starts_with(marker) {
      return end
    } else if byte == '"' or byte == '\'' {
      quote = byte
    }

    end = at + 1
  }

  line.size
}
