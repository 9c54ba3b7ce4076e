// Names each result, and decides which names count as a result's. That's asked for three purposes,
// and the answers have to differ, since a wrong one does different harm in each.
//
//                          exact_number   number_of   begins_as_result
//     result-0007          7              7           yes
//     result-0007-stale    7              7           yes
//     result-00007         none           7           yes
//     result-7             none           7           no
//     result-0007-issued   none           none        yes

const prefix = "result-"
const stale_suffix = "-stale"
const min_digits = 4

fn name_for(number: Int, is_current: Bool) -> Text {
  "{prefix}{number.zero_pad(min_digits)}{if is_current { "" } else { stale_suffix }}"
}

// Names a new result, given the names that the results folder has.
pub fn next(names: [Text], is_current: Bool) -> Text {
  name_for(Int(names.filter_map(name => number_of(name)).max() else 0) + 1, is_current)
}

// For --keep. A removal can't be undone, so a name that freshrun wouldn't have given is the user's.
pub fn exact_number(name: Str) -> u32? {
  number = try number_of(name)
  if name == name_for(number, true) or name == name_for(number, false) { number } else { none }
}

// For the results folder, where a new result goes above every such number, and nothing with such a
// name is a member of a pattern. The padding doesn't matter, so result-0007 never joins a result-7.
pub fn number_of(name: Str) -> u32? {
  digits = try name.trim_suffix(stale_suffix).strip_prefix(prefix)
  u32.of(try digits.parse_digits(10))
}

// For `**`, in any folder. A result has copies of inputs in it, wherever it is and whatever has
// been added to its name. But a folder with fewer digits is the user's, and may well have rooms in
// it.
pub fn begins_as_result(name: Str) -> Bool {
  rest = name.strip_prefix(prefix) else return false
  rest.size >= min_digits and rest.bytes[..min_digits].all(byte => byte.is_digit())
}
