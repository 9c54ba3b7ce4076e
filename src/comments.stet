// Finds the part of a line that isn't a comment.
import json { Json }

// The text that begins a comment, such as # or //.
pub type Marker = Text
  where not it.is_empty() and it.bytes.all(byte => byte > ' '), "can't be empty or have spaces"

pub type Placement =
  | own_line  // only a line that begins with the marker is a comment
  | inline    // a comment may also follow a value, after a blank

pub data Style is Json { marker: Marker, placement: Placement }

fn is_blank(byte: u8) -> Bool { byte == ' ' or byte == '\t' }
fn is_quote(byte: u8) -> Bool { byte == '"' or byte == '\'' }

// The line from `start` on is a comment that has its marker at `at`.
spec fn is_comment(line: [u8], marker: [u8], start: Int, at: Int) -> Bool {
  0 <= start <= at < line.size
    and line[at..].starts_with(marker)
    and every i in start..at { line[i] == ' ' or line[i] == '\t' }
}

// In a tab-separated sheet, there are cells both before and after the one that has `at`.
spec fn is_inner_cell(line: [u8], at: Int) -> Bool {
  (any i in 0..at { line[i] == '\t' }) and any i in at..line.size { line[i] == '\t' }
}

spec fn is_meaningless(line: [u8], marker: [u8], start: Int) -> Bool {
  (every i in start..line.size { line[i] == ' ' })
    or any at in 0..line.size { is_comment(line, marker, start, at) }
}

spec fn has_no_quotes(line: [u8], from: Int, to: Int) -> Bool {
  every i in from..to { line[i] != '"' and line[i] != '\'' }
}

// Any quote before `to` follows a letter or a digit, as an apostrophe or an inch mark does.
spec fn has_only_marks(line: [u8], to: Int) -> Bool {
  every i in 0..to {
    if line[i] == '"' or line[i] == '\'' {
      i > 0 and (line[i - 1].is_letter() or line[i - 1].is_digit())
    }
  }
}

spec fn is_plain_comment(line: [u8], marker: [u8], at: Int) -> Bool {
  is_comment(line, marker, at - 1, at)
    and has_only_marks(line, at)
    and (has_no_quotes(line, 0, at) or has_no_quotes(line, at, line.size))
}

spec fn has_only_double_quotes(line: [u8]) -> Bool {
  every byte in line { byte != '\'' and byte != '\\' }
}

// The double quotes before `at` are in pairs, or there's none after it to close the last.
spec fn is_outside_quotes(line: [u8], at: Int) -> Bool {
  line[..at].count(byte => byte == '"') % 2 == 0 or every i in at..line.size { line[i] != '"' }
}

// Returns the line without its comment, or none if the whole line is a comment.
pub fn Style.strip(self, line: [u8]) -> [u8]? {
  // A line that begins with the marker is a comment, unless it may be a row with empty cells first.
  claim (result is none) == any at in 0..line.size {
    is_comment(line, @marker, 0, at) and (@placement is :inline or not is_inner_cell(line, at))
  }

  // Nothing else is left out but blanks, the marker and the rest of its line, or spaces at its end.
  claim if result is some(code) and code != line {
    @placement is :inline and line.starts_with(code) and is_meaningless(line, @marker, code.size)
  }

  // A marker after a blank always begins a comment if no quote comes before it, or if only
  // apostrophes and inch marks do, and none comes after it.
  claim if @placement is :inline and result is some(code) {
    every at in 1..line.size {
      if is_plain_comment(line, @marker, at) { code.size < at }
    }
  }

  // It never does between double quotes, in a line that has no other kind and no backslash.
  claim if result is some(code) and has_only_double_quotes(line) {
    is_outside_quotes(line, code.size)
  }

  indent = line.find_where(byte => not is_blank(byte)) else return line
  if line[indent..].starts_with(@marker) {
    is_row = @placement is :own_line and line[..indent].has('\t') and line[indent..].has('\t')
    return if is_row { line } else { none }
  }

  match @placement {
    :own_line => line
    :inline => line[..value_end(line, @marker)]
  }
}

// Returns where the blanks before a comment begin, or else the spaces at the end of the line. In
// doubt, as between two inch marks that look like a pair of quotes, the text isn't a comment.
fn value_end(line: [u8], marker: Marker) -> Size {
  claim result <= line.size and is_meaningless(line, marker, result)
  claim every at in 1..line.size {
    if is_plain_comment(line, marker, at) { result < at }
  }

  claim if has_only_double_quotes(line) { is_outside_quotes(line, result) }

  var end: Size = 0, quote: u8? = none, is_escaped = false
  var is_in_doubt = false, data_until: Size = 0
  for at, byte in line {
    invariant end <= at and every i in end..at { is_blank(line[i]) }
    invariant if has_only_marks(line, at) {
      quote is none and (end == 0 or not is_blank(line[end - 1]))
    }

    invariant if has_no_quotes(line, 0, at) { not is_in_doubt and data_until == 0 }
    invariant data_until == 0 or (data_until <= line.size and is_quote(line[data_until - 1]))
    invariant if has_only_double_quotes(line) and not is_in_doubt {
      not is_escaped
        and (quote is none or quote == '"')
        and line[..at].count(byte => byte == '"') % 2 == (if quote is none { 0 } else { 1 })
        and line[..end].count(byte => byte == '"') == line[..at].count(byte => byte == '"')
    }

    if quote is some(closing) {
      if byte == closing {
        if is_escaped or not is_separator(line.get(at + 1)) { is_in_doubt = true }
        if not is_escaped { quote = none }
      }

      is_escaped = byte == '\\' and not is_escaped
    } else if is_blank(byte) {
      continue
    } else if end < at and data_until <= at and line[at..].starts_with(marker) {
      if not is_in_doubt { return end }
      data_until = end_of_quotes_around(line, at) else return end
    } else if is_quote(byte) {
      if is_separator(line.get(at - 1)) { quote = byte } else { is_in_doubt = true }
    }

    end = at + 1
  }

  // Deleting a comment often leaves the space before it. A tab may stand for an empty last field.
  if quote is not none { return line.size }
  line.find_last_where(byte => byte != ' ').map(last => Size(last + 1)) else 0
}

const separators = ascii_set(" \t,;:=()[]\{\}\"'")

// A quote with anything else on its outer side may be an apostrophe or an inch mark, and then the
// quotes after it may have been paired up wrongly.
fn is_separator(neighbor: u8?) -> Bool { neighbor.map(byte => separators.has(byte)) else true }

// If a kind of quote comes both before and after `at`, returns where the last one ends.
fn end_of_quotes_around(line: [u8], at: Size) -> Size? {
  has_double = line[..at].has('"')
  has_single = line[..at].has('\'')
  last = try line.find_last_where(byte => {
    (has_double and byte == '"') or (has_single and byte == '\'')
  })

  if last >= at { last + 1 } else { none }
}

// Whether the next line goes on with a field in double quotes, as it does after a line break in a
// spreadsheet's cell. `code` is a line without its comment. In a sheet, a backslash escapes
// nothing.
pub fn leaves_field_open(code: [u8], is_sheet: Bool) -> Bool {
  var rest: Size = 0, is_open = false
  while code[rest..].find('"') is some(offset) {
    at = rest + offset
    is_doubled = is_open and code.get(at + 1) == '"' and (is_sheet or code.get(at - 1) != '\\')
    if not is_doubled { is_open = not is_open and begins_field(code, at) }
    rest = if is_doubled { at + 2 } else { at + 1 }
  }

  is_open
}

const field_starts = ascii_set("\t,;|:=([\{")
const cell_ends = ascii_set(" \t,;|")

// Whether a spreadsheet could have written this line after a line break in a cell.
pub fn may_continue_cell(line: [u8]) -> Bool {
  undoubled = line.replace(`""`, "")
  closing = undoubled.find('"') else return true
  undoubled.get(closing + 1).map(byte => cell_ends.has(byte)) else true
}

// A quote that stands alone after a space is an inch mark or a ditto mark.
fn begins_field(code: [u8], at: Size) -> Bool {
  before = code.get(at - 1) else return true
  after = code.get(at + 1)
  if before == ' ' { after == '"' or not is_separator(after) } else { field_starts.has(before) }
}
