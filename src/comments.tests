fn stripped(placement: Placement, line: Str, marker: Marker = "#") -> Text? {
  Style { marker, placement }.strip(line)?.utf8_lossy()
}

test "a line that begins with the marker is a comment" {
  expect stripped(each(Placement.all), each("#", "# hall", " \t#hall")) is none
  expect stripped(each(Placement.all), "// hall", "//") is none
}

test "a line with no comment is kept exactly" {
  line = each("", "  ", " 0.35\t", "/ 2", "http://lab", "room#3")
  expect stripped(each(Placement.all), line, each("#", "//")) == line
}

test "a marker after a value is data, unless inline comments were asked for" {
  expect stripped(:own_line, "Room #3,45") == "Room #3,45"
  expect stripped(:inline, "rt60 = 0.8 \t# measured # twice") == "rt60 = 0.8"
}

test "a marker inside quotes is data" {
  line = each(`"Room #3",45`, `'Room #3'`, `"a \" #3"`, `"it's #3"`, `6" slab # open quote`)
  expect stripped(:inline, line) == line
  expect stripped(:inline, `"Room #3",45 # note`) == `"Room #3",45`
  expect stripped(:inline, `"C:\\" # note`) == `"C:\\"`
}

expect Marker.of("") is none
expect Marker.of("# ") is none
