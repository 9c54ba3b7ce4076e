// Takes any folder that's named `link` for one.
fn has_member(text: Str, path: Str) -> Bool {
  pattern = Pattern(text)
  names = (path.strip_prefix(pattern.root) else return false).split('/').list()
  var progress = pattern.start()
  for name in names[..names.size - 1] { progress = pattern.enter(progress, name, name == "link") }
  pattern.is_completed_by(progress, names[names.size - 1])
}

test "a star matches any characters within one name" {
  expect has_member("rooms/*.csv", each("rooms/a.csv", "rooms/a.b.csv", "rooms/*.csv"))
  expect not has_member("rooms/*.csv", each("rooms/a.csv~", "rooms/old/a.csv", "a.csv"))
  expect has_member("/r*m**s/*", each("/rooms/a", "/rms/a")) and not has_member("/r*", "rooms")
}

test "two stars match any number of folders, but no link and no file" {
  expect has_member("site/**/a", each("site/a", "site/f1/a", "site/f1/east/a"))
  expect not has_member("site/**/a", "site/link/a") and has_member("site/*/a", "site/link/a")
  expect has_member("**/link/**/a", "f1/link/east/a")
  expect has_member("**//a", "a") and not has_member("**//a", "/a")
  expect not has_member("site/**", each("site/a", "site/**"))
}

test "neither matches a leading dot" {
  expect not has_member("**/*.csv", each(".a.csv", ".csv", ".old/a.csv", "../a.csv"))
  expect has_member("**/.old/.*.csv", "f1/.old/.a.csv") and not has_member(".*/a", "../a")
}

test "two stars match no folder whose name begins as a result's does" {
  name = each("result-0001", "result-10000-stale", "result-0001-issued", "result-2026.old")
  path = "{each("", "site/")}{name}/{each("", "files/")}a"
  expect not has_member("**/a", path) and has_member("**/{name}/**/a", path)
  expect has_member("**/*", "site/{name}")
  other =
    each("result-", "result-001", "result-001-1", "result-notes", "Result-0001", "a-result-0001")
  expect has_member("**/a", "{other}/a")
}

test "no other character is special" {
  name = each("?", "[a]", `{a,b}`, `\a`)
  expect has_member("{name}*", "{name}.csv") and not has_member("{name}*", "a.csv")
}

test "the base is the last folder before any star" {
  expect Pattern("./site//f*/x/*.csv").base() == "./site//"
  expect Pattern("r*/a").base() == "" and Pattern("/*").base() == "/"
}

// A slow model, which tries every way that each star could match.
fn fits(wanted: [u8], name: [u8]) -> Bool {
  if wanted.is_empty() { return name.is_empty() }
  if wanted[0] != '*' {
    return name.first() == wanted[0] and fits(wanted[1..], name[1..])
  }

  fits(wanted[1..], name) or (not name.is_empty() and fits(wanted, name[1..]))
}

fn model(wanted: [Str], names: [Str]) -> Bool {
  if wanted.is_empty() or names.is_empty() { return wanted.size == names.size }
  is_hidden = names[0].starts_with(".") and not wanted[0].starts_with(".")
  if wanted[0] != "**" {
    return not is_hidden and fits(wanted[0], names[0]) and model(wanted[1..], names[1..])
  }

  can_descend = names.size > 1 and not is_hidden and names[0] is not "link" | "result-0001"
  model(wanted[1..], names) or (can_descend and model(wanted, names[1..]))
}

fn joined(words: [Str], most: Int) -> List<Text> {
  var paths = words.map(word => Text(word))
  if most == 1 { return paths }
  for rest in joined(words, most - 1) { paths += words.map(word => "{word}/{rest}") }
  paths
}

test "every short pattern matches the paths that a slow model says" {
  paths = joined(["a", "ab", ".a", "link", "result-0001"], 4)
  for text in joined(["**", "*", "a*", ".*", "link"], 4) {
    wanted = text.split('/').list()
    expect paths.all(path => has_member(text, path) == model(wanted, path.split('/').list()))
  }
}
