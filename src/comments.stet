// Finds the part of a line that isn't a comment.
import json { Json }

// The text that begins a comment, such as # or //.
pub type Marker = Text
  where not it.is_empty() and it.bytes.all(byte => byte > ' '), "can't be empty or have spaces"

pub type Placement =
  | own_line  // only a line that begins with the marker is a comment
  | inline    // a comment may also follow a value, after a blank

pub data Style is Json { marker: Marker, placement: Placement }

fn is_blank(byte: u8) -> Bool { byte == ' ' or byte == '\t' }

// Returns the line without its comment, or none if the whole line is a comment.
pub fn Style.strip(self, line: [u8]) -> [u8]? {
  indent = line.find_where(byte => not is_blank(byte)) else return line
  if line[indent..].starts_with(@marker) { return none }
  match @placement {
    :own_line => line
    :inline => line[..value_end(line, @marker)]
  }
}

// Returns where the blanks before a comment begin, or the line's size if it has no comment. In
// doubt, as after an inch mark that looks like an open quote, the text isn't a comment.
fn value_end(line: [u8], marker: [u8]) -> Size {
  var end: Size = 0, quote: u8? = none, is_escaped = false
  for at, byte in line {
    if quote is some(closing) {
      if byte == closing and not is_escaped { quote = none }
      is_escaped = byte == '\\' and not is_escaped
    } else if is_blank(byte) {
      continue
    } else if end < at and line[at..].starts_with(marker) {
      return end
    } else if byte == '"' or byte == '\'' {
      quote = byte
    }

    end = at + 1
  }

  line.size
}
