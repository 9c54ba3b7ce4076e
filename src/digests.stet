// Hashes a file's bytes, and what they mean once its comments are left out.
import codec
import sha256 { Sha256 }
import ./comments

// Both hashes are SHA-256, in hex. They're the same for a file that isn't marked as commented.
pub data Digest { size: Int, sha256: Text, meaning: Text }

// Takes a file in pieces, and holds at most one line of it.
pub type Digester { bytes: Sha256, code: CodeHash? }

pub fn Digester.new(style: comments.Style?) -> Digester {
  Digester {
    bytes: Sha256.new(),
    code: style.map(marked => CodeHash { style: marked, hash: Sha256.new() }),
  }
}

pub fn Digester.add(edit self, piece: [u8]) {
  @bytes.add(piece)
  if edit @code is some(code) { code.add(piece) }
}

pub fn Digester.finish(edit self) -> Digest {
  exact = codec.hex(@bytes.digest())
  meaning = if edit @code is some(code) { code.finish() } else { exact }
  Digest { size: @bytes.size(), sha256: exact, meaning }
}

// A hash of the lines that aren't comments. Each counts as ending in LF, since adding a comment
// after the last line gives that line an ending.
type CodeHash {
  style: comments.Style,
  hash: Sha256,
  line: List<u8> = [],
  is_first_line: Bool = true,
  follows_return: Bool = false,
  is_in_field: Bool = false,  // an earlier line opened a quoted field
}

// A lone CR ends a line too, or a file of such lines could be taken for one long comment.
const line_ends = ascii_set("\r\n")
const byte_order_mark: [u8; 3] = [0xef, 0xbb, 0xbf]

fn CodeHash.add(edit self, piece: [u8]) {
  var rest = piece
  while rest.find_in(line_ends) is some(end) {
    completes_crlf = @follows_return and end == 0 and @line.is_empty() and rest[end] == '\n'
    @line.extend(rest[..end])
    if not completes_crlf { @end_line() }
    @follows_return = rest[end] == '\r'
    rest = rest[end + 1..]
  }

  @line.extend(rest)
}

fn CodeHash.text_start(self) -> Size {
  if @is_first_line and @line.starts_with(byte_order_mark) { 3 } else { 0 }
}

fn CodeHash.end_line(edit self) {
  // The rest of a quoted field is read as if it began on this line, with a quote that's no marker.
  if @is_in_field { @line.insert(0, '"') }
  line = @line[@text_start()..]
  stripped = @style.strip(line)
  if stripped is not none or @is_in_field {
    code = stripped else line
    @hash.add(code)
    @hash.add("\n")
    @is_in_field = comments.leaves_field_open(code)
  }

  @line.clear()
  @is_first_line = false
}

fn CodeHash.finish(edit self) -> Text {
  if @line.size > @text_start() { @end_line() }
  codec.hex(@hash.digest())
}
