// The placeholders in the calculation's arguments. They're checked once, before the run begins, and
// filled in for each attempt.
import system
import ./copies
import ./manifest { Input }
import ./patterns

// Apart from {out}, each placeholder names a file or a pattern exactly as it was declared.
table Placeholder | opening: Str {
  paths           | `{files:`
  copies          | `{copy:`
  folder          | `{folder:`
}

fn Placeholder.naming(self, declared: Str) -> Text { "{@opening}{declared}\}" }

// The placeholders that become one argument for each member.
fn list_placeholders(pattern: Str) -> List<Text> {
  [Placeholder.paths.naming(pattern), Placeholder.copies.naming(pattern)]
}

// The placeholder that becomes one path, of a file's copy or of the folder of a pattern's copies.
fn place_placeholder(declared: Str) -> Text {
  kind: Placeholder = if patterns.is_pattern(declared) { :folder } else { :copies }
  kind.naming(declared)
}

fn are_copies_wanted(declared: Str, arguments: [Text]) -> Bool {
  whole = Placeholder.copies.naming(declared)
  place = place_placeholder(declared)
  arguments.any(argument => argument == whole or argument.contains(place))
}

// Gives a place in the result to each input whose copies the arguments ask for. A copy keeps its
// file's name, since a calculation may go by the extension. A pattern gets one folder, however
// often it was declared.
pub fn assign_places(edit inputs: [Input], arguments: [Text]) {
  claim every at, input in inputs {
    input.path == (old inputs)[at].path and input.comments == (old inputs)[at].comments
  }

  var folders = Map<Text, Text>()
  for at, edit input in inputs {
    if not are_copies_wanted(input.path, arguments) { continue }
    if patterns.is_pattern(input.path) {
      input.copied_to = folders.get_or_insert(input.path, "inputs/{at + 1}")
    } else {
      (whole, last) = input.path.cut_last('/')
      input.copied_to = "inputs/{at + 1}/{last else whole}"
    }
  }
}

pub table Mistake | message: LogLine {
  not_whole       | "has a list of members in it, which has to be a whole argument"
  unknown_input   | "asks for a copy of a file that isn't a declared input"
  unknown_pattern | "names a pattern that wasn't declared"
  no_layout       | "asks for copies of a pattern that has .. after a star"
}

// `declared` has to have been through `assign_places`.
pub fn mistake_in(argument: Str, declared: [Input]) -> Mistake? {
  known_patterns = declared.map(input => input.path).filter(path => patterns.is_pattern(path))
  for pattern in known_patterns {
    if are_copies_wanted(pattern, [Text(argument)]) and not copies.can_lay_out(pattern) {
      return :no_layout
    }
  }

  lists = known_patterns.flat_map(pattern => list_placeholders(pattern))
  if lists.has(argument) { return none }
  if lists.any(list => argument.contains(list)) { return :not_whole }

  // Any placeholder that's left once the known ones are filled in is unknown. There's no draft yet,
  // and its path wouldn't matter.
  rest = fill_in_places(argument, declared, draft: "")
  if rest.contains(Placeholder.copies.opening) { return :unknown_input }

  // In a run with no pattern, the other two may well be text for the calculation itself.
  for kind in [Placeholder.paths, :folder] {
    for after in rest.split_text(kind.opening).list()[1..] {
      (name, some(_)) = after.cut('}') else continue
      is_meant = patterns.is_pattern(name) or declared.any(input => input.path == name)
      if is_meant or not known_patterns.is_empty() { return :unknown_pattern }
    }
  }

  none
}

// Returns what one argument becomes. `starting` are the inputs that the attempt begins with, and
// `draft` and `out` are the real paths of its draft and of the folder for its output.
pub fn fill_in(
  argument: Str,
  declared: [Input],
  starting: [Input],
  draft: Str,
  out: Str,
) -> List<Text> {
  for input in declared {
    if not patterns.is_pattern(input.path) { continue }
    if argument == Placeholder.paths.naming(input.path) { return members_of(input.path, starting) }
    if argument == Placeholder.copies.naming(input.path) {
      return members_of(input.path, starting).map(path => {
        "{draft}/{copies.place_of_member(input, path) else panic("its copies were asked for")}"
      })
    }
  }

  [fill_in_places(argument.replace(`{out}`, out), declared, draft)]
}

fn fill_in_places(argument: Str, declared: [Input], draft: Str) -> Text {
  var filled = copy argument
  for input in declared {
    if input.copied_to is some(place) {
      filled = filled.replace(place_placeholder(input.path), "{draft}/{place}")
    }
  }

  filled
}

// The paths, in byte order. A pattern that's declared twice has two inputs for each.
pub fn members_of(pattern: Str, starting: [Input]) -> List<Text> {
  // No member is left out, and nothing else is handed over.
  claim every input in starting {
    if input.pattern == pattern { result.has(input.path) }
  }

  claim every path in result {
    any input in starting { input.pattern == pattern and input.path == path }
  }

  var paths = starting.filter(input => input.pattern == pattern).map(input => Text(input.path))
  paths.sort_by(path => system.raw_name_bytes(path))
  paths.dedup()
  paths
}
