fn declare(paths: [Str], argument: Str) -> List<Input> {
  var declared = paths.map(path => Input { path })
  assign_places(edit declared, [Text(argument)])
  declared
}

fn filled(argument: Str, pattern: Str, members: [Str]) -> List<Text> {
  declared = declare(["walls", pattern, pattern, "other*"], argument)
  expect mistake_in(argument, declared) is none
  starting = [Input { path: "walls" }, Input { path: "others", pattern: "other*" }]
    + members.flat_map(path => List.filled(2, Input { path, pattern }))
  fill_in(argument, declared, starting, "/draft", "/out")
}

test "only the inputs that are asked for are copied" {
  argument = `--rooms={copy:site/rooms.csv}`
  var inputs = [Input { path: "walls" }, Input { path: "site/rooms.csv" }]
  assign_places(edit inputs, ["walls", argument])
  expect inputs[0].copied_to is none
  expect fill_in(argument, inputs, inputs, "/draft", "/out")
    == ["--rooms=/draft/inputs/2/rooms.csv"]
  expect mistake_in(argument, inputs) is none
  expect mistake_in(`{copy:doors}`, inputs) == :unknown_input
}

test "each member is one argument, in byte order, whatever its name has in it" {
  stray = system.decode_file_name([0x80])
  expect filled(`{files:**/*}`, "**/*", ["é", "a/b", `{out} x`, stray, "a-b", "B"])
    == ["B", "a-b", "a/b", `{out} x`, stray, "é"]
}

test "copies are laid out as the members are below the base" {
  members = ["../site/f2/./a", "../site/f1/./a"]
  expect filled(`{copy:../site/*/./a}`, "../site/*/./a", members)
    == ["/draft/inputs/2/f1/a", "/draft/inputs/2/f2/a"]
  expect filled(`{out},{folder:{a}*},{copy:walls}`, `{a}*`, [`{a}`])
    == ["/out,/draft/inputs/2,/draft/inputs/1/walls"]
}

table Case     | argument: Str            | mistake: Mistake? {
  joined       | `--rooms={files:r/*}`    | :not_whole
  followed     | `{copy:r/*}.bak`         | :not_whole
  twice        | `{files:r/*}{files:r/*}` | :not_whole
  respelled    | `{files:./r/*}`          | :unknown_pattern
  base         | `--in={folder:r}`        | :unknown_pattern
  named        | `{folder:walls}`         | :unknown_pattern
  other_copies | `{copy:s/*}`             | :unknown_input
  member       | `{copy:r/a}`             | :unknown_input
  upward       | `{folder:*/../a}`        | :no_layout
  upward_files | `{files:*/../a}`         | none
}

test "a list has to be a whole argument, and name a pattern as it was declared" {
  case = each(Case.all)
  declared = declare(["walls", "r/*", "*/../a"], case.argument)
  expect mistake_in(case.argument, declared) == case.mistake
}

test "with no pattern, such text is left alone unless it names a pattern or an input" {
  declared = [Input { path: "walls" }]
  expect mistake_in(each(`{files:r/*}`, `{folder:walls}`), declared) == :unknown_pattern
  expect mistake_in(`{files: .names} | {folder:x} * 2`, declared) is none
}
