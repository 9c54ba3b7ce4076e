fn stripped(placement: Placement, line: Str, marker: Marker = "#") -> Text? {
  Style { marker, placement }.strip(line)?.utf8_lossy()
}

test "a line that begins with the marker is a comment" {
  expect stripped(each(Placement.all), each("#", "# hall", " \t#hall")) is none
  expect stripped(each(Placement.all), "// hall", "//") is none
}

test "a line with no comment is kept exactly" {
  line = each("", "  ", " 0.35\t", "/ 2", "http://lab", "room#3")
  expect stripped(each(Placement.all), line, each("#", "//")) == line
}

test "spaces at the end of a line matter inside quotes, or without inline comments" {
  expect stripped(:inline, `1,"Hall `) == `1,"Hall `
  expect stripped(:own_line, "0.35 ") == "0.35 "
}

test "a marker after a value is data, unless inline comments were asked for" {
  expect stripped(:own_line, "Room #3,45") == "Room #3,45"
  expect stripped(:inline, "rt60 = 0.8 \t# measured # twice") == "rt60 = 0.8"
}

test "a marker inside quotes is data" {
  line = each(`"Room #3",45`, `'Room #3'`, `"a \" #3"`, `"it's #3"`, `"Room #3`)
  expect stripped(:inline, line) == line
  expect stripped(:inline, `"Room #3",45 # note`) == `"Room #3",45`
  expect stripped(:inline, `"C:\\" # note`) == `"C:\\"`
}

test "an apostrophe, an inch mark or a backslash doesn't turn a quoted marker into a comment" {
  line = each(`Bob's,"Ann's room #3",45`, `6" slab,"Room #3",45`, `"C:\","Room #3",45`)
  expect stripped(:inline, line) == line
}

test "a comment may follow those, or have quotes of its own" {
  expect stripped(:inline, `6" x 8" slab # Bob's`) == `6" x 8" slab`
  expect stripped(:inline, `r"Room #3" # note`) == `r"Room #3"`
  expect stripped(:inline, `"Room 1",45 # was "Room 2", 6" off`) == `"Room 1",45`
  expect stripped(:inline, `"a ""b"" c" # say "d"`) == `"a ""b"" c"`
}

// A field of a row, as someone might write it. None of these has a comment.
table Field  | text: Str      | is_clear: Bool {
  number     | "0.35"         | true
  joined     | "room#3"       | true
  quoted     | `"Room #3"`    | true
  single     | `'Room #3'`    | true
  nested     | `"Ann's #3"`   | true
  doubled    | `"a ""b"" #3"` | true
  marked     | `"#2 and #3"`  | true
  escaped    | `"a \" #3"`    | false
  folder     | `"C:\"`        | false
  inches     | `6"`           | false
  spaced     | `6 "`          | false
  apostrophe | "Bob's"        | false
  plural     | "halls'"       | false
}

test "no field of a row is ever left out, and a comment after clear ones always is" {
  fields = [each(Field.all), each(Field.all), each(Field.all)]
  row = fields.map(field => field.text).join(each(",", " "))
  expect stripped(:inline, row) == row
  kept = stripped(:inline, "{row} # {each("note", `"it's"`)}") else panic("it's all left out")
  expect kept.starts_with(row)
  if fields.all(field => field.is_clear) { expect kept == row }
}

test "a row means the same with or without a comment, however it's spaced" {
  clear = Field.all.filter(field => field.is_clear or field is :inches | :apostrophe | :plural)
  row = "{each(clear).text},{each(clear).text}"
  expect stripped(:inline, row + each(" ", "   ", " #", "  # note ", "\t# note")) == row
}

expect Marker.of("") is none
expect Marker.of("# ") is none

test "a comment may follow a single apostrophe or inch mark" {
  value = each("St Mary's,0.35", `6" slab,0.35`)
  expect stripped(:inline, "{value} # checked") == value
}

test "a comment can be deleted without the space before it" {
  expect stripped(:inline, "0.35 ") == stripped(:inline, "0.35 # old")
}
