// Fills in the calculation's arguments for each attempt, with its folders, copies and members.
import system
import ./copies
import ./manifest { Input }
import ./patterns

pub table Mistake | message: LogLine {
  not_whole       | "has a list of members in it, which has to be a whole argument"
  unknown_input   | "asks for a copy of a file that isn't a declared input"
  unknown_pattern | "names a pattern that wasn't declared"
  no_layout       | "asks for copies of a pattern that has .. after a star"
}

pub fn mistake_in(argument: Str, declared: [Input]) -> Mistake? {
  texts = declared.map(input => input.path).filter(path => patterns.is_pattern(path))
  for pattern in texts {
    wants_copies = copies.are_wanted(pattern, argument)
    if wants_copies and not copies.can_lay_out(pattern) { return :no_layout }
  }

  if texts.any(pattern => lists_of(pattern).has(argument)) { return none }
  if texts.any(pattern => lists_of(pattern).any(list => argument.contains(list))) {
    return :not_whole
  }

  if copies.names_unknown_input(argument, declared) { return :unknown_input }

  // In a run with no pattern, such text may well be meant for the calculation itself.
  rest = copies.fill_in(argument, declared, "")
  for opening in [`{files:`, `{folder:`] {
    for after in rest.split_text(opening).list()[1..] {
      (name, some(_)) = after.cut('}') else continue
      is_meant = patterns.is_pattern(name) or declared.any(input => input.path == name)
      if is_meant or not texts.is_empty() { return :unknown_pattern }
    }
  }

  none
}

fn lists_of(pattern: Str) -> List<Text> { ["\{files:{pattern}\}", "\{copy:{pattern}\}"] }

// Returns what one argument becomes. `starting` are the inputs that the attempt begins with, and
// `draft` and `out` are the real paths of its draft and of the folder for its output.
pub fn fill_in(
  argument: Str,
  declared: [Input],
  starting: [Input],
  draft: Str,
  out: Str,
) -> List<Text> {
  for input in declared {
    if not patterns.is_pattern(input.path) { continue }
    if argument == "\{files:{input.path}\}" { return members_of(input.path, starting) }
    if argument == "\{copy:{input.path}\}" {
      return members_of(input.path, starting).map(path => {
        "{draft}/{copies.place_of_member(input, path) else panic("its copies were asked for")}"
      })
    }
  }

  [copies.fill_in(argument.replace(`{out}`, out), declared, draft)]
}

// The paths, in byte order. A pattern that's declared twice has two inputs for each.
pub fn members_of(pattern: Str, starting: [Input]) -> List<Text> {
  // No member is left out, and nothing else is handed over.
  claim every input in starting {
    if input.pattern == pattern { result.has(input.path) }
  }

  claim every path in result {
    any input in starting { input.pattern == pattern and input.path == path }
  }

  var paths = starting.filter(input => input.pattern == pattern).map(input => Text(input.path))
  paths.sort_by(path => system.raw_name_bytes(path))
  paths.dedup()
  paths
}
