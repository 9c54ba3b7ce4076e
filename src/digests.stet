// Hashes a file's bytes, and what they mean once its comments are left out.
import codec
import sha256 { Sha256 }
import ./comments

// Both hashes are SHA-256, in hex. They're the same for a file that isn't marked as commented.
pub data Digest { size: Int, sha256: Text, meaning: Text }

// Takes a file in pieces, and holds at most one line of it.
pub type Digester { bytes: Sha256, code: CodeHash? }

pub fn Digester.new(style: comments.Style?) -> Digester {
  Digester {
    bytes: Sha256.new(),
    code: style.map(marked => CodeHash { style: marked, usual: Lines { hash: Sha256.new() } }),
  }
}

pub fn Digester.add(edit self, piece: [u8]) {
  @bytes.add(piece)
  if edit @code is some(code) { code.add(piece) }
}

pub fn Digester.finish(edit self) -> Digest {
  exact = codec.hex(@bytes.digest())
  meaning = if edit @code is some(code) { code.finish() } else { exact }
  Digest { size: @bytes.size(), sha256: exact, meaning }
}

// Splits a file into lines, to hash those that aren't comments.
type CodeHash {
  style: comments.Style,
  usual: Lines,
  as_sheet: Lines? = none,  // from a `\""` on, for as long as the file may be a spreadsheet's
  line: List<u8> = [],
  is_first_line: Bool = true,
  follows_return: Bool = false,
  has_backslash: Bool = false,  // most files have none, which saves searching each line
}

// A lone CR ends a line too, or a file of such lines could be taken for one long comment.
const line_ends = ascii_set("\r\n")
const byte_order_mark: [u8; 3] = [0xef, 0xbb, 0xbf]

fn CodeHash.add(edit self, piece: [u8]) {
  @has_backslash = @has_backslash or piece.has('\\')
  var rest = piece
  while rest.find_in(line_ends) is some(end) {
    completes_crlf = @follows_return and end == 0 and @line.is_empty() and rest[end] == '\n'
    @line.extend(rest[..end])
    if not completes_crlf { @end_line() }
    @follows_return = rest[end] == '\r'
    rest = rest[end + 1..]
  }

  @line.extend(rest)
}

fn CodeHash.text_start(self) -> Size {
  if @is_first_line and @line.starts_with(byte_order_mark) { 3 } else { 0 }
}

// `\""` may end a string, or be a backslash and a doubled quote in a spreadsheet's cell. So a file
// that has one is read both ways, and a comment has to be one in both.
fn CodeHash.end_line(edit self) {
  line = @line[@text_start()..]
  if @as_sheet?.is_in_field == true and not comments.may_continue_cell(line) { @as_sheet = none }
  if @as_sheet is none and @has_backslash and line.contains(`\""`) {
    @as_sheet = Lines { ..@usual, is_sheet: true }
  }

  @usual.add(@style, line)
  if edit @as_sheet is some(lines) { lines.add(@style, line) }
  @line.clear()
  @is_first_line = false
}

fn CodeHash.finish(edit self) -> Text {
  if @line.size > @text_start() { @end_line() }
  if @as_sheet is some(lines) and not lines.is_in_field {
    if lines.hash.digest() != @usual.hash.digest() { @usual.hash.add(lines.hash.digest()) }
  }

  codec.hex(@usual.hash.digest())
}

// A hash of the lines that aren't comments. Each counts as ending in LF, since adding a comment
// after the last line gives that line an ending.
type Lines {
  hash: Sha256,
  is_sheet: Bool = false,     // a backslash escapes nothing
  is_in_field: Bool = false,  // an earlier line opened a quoted field
}

inline fn Lines.add(edit self, style: comments.Style, line: [u8]) {
  if @is_in_field {
    // The rest of a field is read as if it began on this line. That quote is never a marker.
    reopened = concat([`"`, line])
    @add_code(reopened, style.strip(reopened) else reopened)
  } else if style.strip(line) is some(code) {
    @add_code(line, code)
  }
}

inline fn Lines.add_code(edit self, line: [u8], code: [u8]) {
  // No comment begins inside a field.
  is_cut_in_field = comments.leaves_field_open(code, @is_sheet)
  @hash.add(if is_cut_in_field { line } else { code })
  @hash.add("\n")
  @is_in_field = is_cut_in_field and comments.leaves_field_open(line, @is_sheet)
}
