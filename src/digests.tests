const hash_comments = comments.Style { marker: "#", placement: :inline }

fn digest(text: [u8], style: comments.Style?, piece_size: Size = 4096) -> Digest {
  var digester = Digester.new(style)
  for piece in text.chunks(piece_size) { digester.add(piece) }
  digester.finish()
}

fn meaning(text: [u8], placement: comments.Placement = :inline) -> Text {
  digest(text, comments.Style { ..hash_comments, placement }).meaning
}

test "an unmarked file means its exact bytes" {
  abc = "ba7816bf8f01cfea414140de5dae2223b00361a396177a9cb410ff61f20015ad"
  expect digest("abc", none) == Digest { size: 3, sha256: abc, meaning: abc }
  expect digest("abc", hash_comments).sha256 == abc
}

test "comments don't change the meaning" {
  edited = each("# a\n1\n2", "1\n2\n# a", "1 # a\r\n2\r\n", "# a\r1\r2", "\u{feff}# a\n1\n2")
  expect meaning(edited) == meaning("1\n2")
}

test "values, blank lines and lines that are commented out do" {
  expect meaning(each("1\n3", "12", "1\n\n2", "1\n#2", "2\n1", "1\t\n2", "")) != meaning("1\n2")
}

table Line | text: Str  | code: Str? {
  value    | "1"        | "1"
  other    | " 2"       | " 2"
  blank    | ""         | ""
  comment  | " # 1"     | none
  trailing | "1  # 2"   | "1"
  quoted   | `"a #1" #` | `"a #1"`
}

table Ending | text: Str {
  lf         | "\n"
  crlf       | "\r\n"
  cr         | "\r"
}

test "the meaning is the hash of the code, however the file is cut up" (
  lines: List<Line>,
  ending: Ending,
  cut: u8,
) {
  text = lines.map(line => "{line.text}{ending.text}").join("")
  var code = ""
  for line in lines {
    if line.code is some(kept) { code.add("{kept}\n") }
  }

  expect digest(text, hash_comments, Int(cut) + 1).meaning == codec.hex(sha256.sha256(code))
}

table Piece | text: Str {
  value     | "1"
  marker    | "#"
  blank     | " "
  tab       | "\t"
  lf        | "\n"
  cr        | "\r"
  mark      | "\u{feff}"
}

fn is_plain_comment(line: Str) -> Bool {
  (before, some(after)) = line.cut('#') else return false
  before.trim().is_empty() and not (before.has('\t') and after.has('\t'))
}

// The lines that aren't comments, as README.md and NOTES.md have the rules.
fn plain_code(text: Str) -> Text {
  var lines = text.trim_prefix("\u{feff}")
    .replace("\r\n", "\n")
    .replace("\r", "\n")
    .split('\n')
    .map(line => Text(line))
  if lines.last() == "" { _ = lines.pop() }
  lines.filter(line => not is_plain_comment(line)).map(line => "{line}\n").join("")
}

test "any mix of line endings, marks and comments means what a plain version says" (
  pieces: List<Piece>,
  cut: u8,
) {
  text = pieces.map(piece => piece.text).join("")
  style = comments.Style { marker: "#", placement: :own_line }
  expect digest(text, style, Int(cut) % 5 + 1).meaning == codec.hex(sha256.sha256(plain_code(text)))
}

test "a byte-order mark is all that's left when the only comment is removed" {
  expect meaning("\u{feff}") == meaning("\u{feff}# a")
}

test "a marker is data on any line of a quoted field" {
  expect meaning("\"Hall\nRoom #3\",45\n") != meaning("\"Hall\nRoom #3\",46\n")
}

// What a spreadsheet's cell may hold.
table CellPart | text: Str {
  word         | "a"
  blank        | " "
  marker       | "#"
  comma        | ","
  quote        | `"`
  apostrophe   | "'"
  line_break   | "\n"
  marked_line  | "\n#a"
}

fn quoted_cell(parts: [CellPart]) -> Text {
  text = parts.map(part => part.text).join("")
  "\"{text.replace(`"`, `""`)}\""
}

test "all of a quoted cell matters, and no comment around it does" (
  before: List<CellPart>,
  after: List<CellPart>,
  delimiter: Delimiter,
) {
  rows = ["1", "2"].map(value => {
    cell = quoted_cell(before + [:word] + after)
    "7{delimiter.text}{cell}{delimiter.text}{value}"
  })

  expect meaning(rows[0]) != meaning(rows[1])
  expect meaning(quoted_cell(before + [:word] + after)) != meaning(quoted_cell(before + after))
  expect meaning("# \"a\n{rows[0]} # \"b\n# c\n{rows[1]}") == meaning("{rows[0]}\n{rows[1]}")
}

table Delimiter | text: Str {
  comma         | ","
  semicolon     | ";"
  tab           | "\t"
}

test "a stray quote doesn't turn the comments on later lines into data" {
  line = each(`6" slab`, `6 " slab`, `6 "`, `6""`, `"6\""`, `"C:\"`, `""`, `'"'`, "Bob's", "'90s")
  expect meaning("{line}\n# a\n1 # b") == meaning("{line}\n1")
  expect meaning("{line}\n# a\n1", :own_line) == meaning("{line}\n1", :own_line)
}

test "a string in triple quotes may have line breaks too" {
  quotes = `"""`
  expect meaning("a = {quotes}\n# 1\n{quotes} # c") != meaning("a = {quotes}\n# 2\n{quotes} # c")
  expect meaning("a = {quotes}\nb\n{quotes} # c") == meaning("a = {quotes}\nb\n{quotes}")
}

test "an inch mark doesn't hide the start of a quoted field" {
  expect meaning("6\" slab,\"Room #3\nwest\",45") != meaning("6\" slab,\"Room #4\nwest\",45")
}

type Cell = number | inches | apostrophe | quoted(List<CellPart>)
type SheetLine = row(List<Cell>) | comment(List<CellPart>)
type Sheet = List<SheetLine> where it.size <= 6

fn Cell.text(self) -> Text {
  match self {
    :number => "a"
    :inches => `a6" slab`
    :apostrophe => "Mary's"
    :quoted(parts) => quoted_cell(parts)
  }
}

fn SheetLine.text(self, delimiter: Str) -> Text {
  match self {
    :row(cells) => cells.map(cell => cell.text()).join(delimiter)
    :comment(parts) => "#{parts.map(part => part.text).join("").replace("\n", "")}"
  }
}

test "retyping any letter of a sheet changes its meaning, unless it's in a comment line" (
  sheet: Sheet,
  ending: Ending,
  placement: comments.Placement,
  has_backslashes: Bool,
) {
  delimiter = each(",", ";", "\t", "|")
  lines = sheet.map(line => {
    written = line.text(delimiter).replace("\n", ending.text) + ending.text
    if has_backslashes { written.replace("'", `\`) } else { written }
  })

  text = lines.join("")
  before = meaning(text, placement)
  var start: Size = 0
  for number, line in lines {
    for at in start..start + line.size {
      if text[at] != 'a' { continue }
      retyped = concat([text.bytes[..at], "b", text.bytes[at + 1..]])
      is_ignored = meaning(retyped, placement) == before
      if sheet[number] is :row(_) { expect not is_ignored }

      // These three may end a string or be part of a cell, which leaves later comments in doubt.
      if sheet[number] is :comment(_) and not text.contains(`\""`) { expect is_ignored }
    }

    start += line.size
  }
}

table Label | text: Str {
  empty     | ""
  space     | " "
  word      | "a"
  marked    | "#3 a"
  indented  | " #a"
  quoted    | `"#a, a"`
  two_lines | "\"a\n#a\""
}

type Labels = List<Label> where it.size <= 5

test "a row's last value matters with tabs just when it does with commas" (labels: Labels) {
  matters = [",", "\t"].map(delimiter => {
    row = labels.map(label => "{label.text}{delimiter}").join("")
    meaning("{row}45\n", :own_line) != meaning("{row}52\n", :own_line)
  })

  expect matters[0] == matters[1]
}

test "a field's later lines are data, even if the marker is a double quote" {
  style = comments.Style { marker: `"`, placement: each(comments.Placement.all) }
  line = each("west", `" west`)
  expect digest("1,\"Hall\n{line}\",45", style).meaning
    != digest("1,\"Hall\n{line}\",52", style).meaning
}

test "a backslash or a bar doesn't hide a cell that goes on to the next line" {
  row = each(`"C:\""` + "\n#3\",45", `"C:\","Room #3` + "\nwest\",45", "1|\"Hall\n#3\"|45")
  placement = each(comments.Placement.all)
  expect meaning(row, placement) != meaning(row.replace("#3", "#4"), placement)
}

test "in any two short cells, a marker and the rest of its row are data" {
  start = each(`\`, `""`, ",", " ") + each(`\`, `""`, "a")
  first = "\"{start}{each(`\`, `""`, ",", "\n")}\""
  second = "\"{start}{each(" ", "\n")}#a\n\""
  row = [first, second, "1"].join(each(",", ";", "\t", "|"))
  placement = each(comments.Placement.all)
  expect meaning(row, placement) != meaning(row.replace("#a", "#b"), placement)
  expect meaning(row, placement) != meaning(row.replace("1", "2"), placement)
}

test "comments after a string that ends in an escaped quote are still comments" {
  size = `size = "6\""`
  rest = each("", "1", `name = "Hall"`, size)
  expect meaning("{size} # a\n# b\n{rest}\n") == meaning("{size}\n{rest}\n")
  expect meaning("{size}\n# b\n{rest}\n", :own_line) == meaning("{size}\n{rest}\n", :own_line)
}
