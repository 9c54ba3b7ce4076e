// Finds the members of a pattern on the disk.
import io
import ./patterns { Pattern, Progress }
import ./results
import ./routes

// `output` is this run's results folder.
pub type Search {
  pub readonly pattern: Pattern,
  output: io.Stat?,
  pub readonly problem: io.Error? = none,  // why the latest scan may have missed a member
}

// What a name leads to. A broken link counts as a file, and a result or a draft as `other`.
type Kind = file | folder | other

type Entry { kind: Kind, is_link: Bool }

pub fn Search.new(pattern: Str, output: io.Stat?) -> Search {
  Search { pattern: Pattern(pattern), output }
}

// Returns all of the members.
pub fn Search.scan(edit self) -> List<Text> {
  var found = List<Text>()
  @problem = none
  @enter(Text(@pattern.root), @pattern.start(), edit found)
  found
}

// A folder is spelled as in its members' paths, so it's empty or ends in a slash.
fn Search.enter(edit self, folder: Str, progress: Progress, edit found: List<Text>) {
  is_output = @is_output(folder) catch error { return @note(error) }
  if is_output { return }

  var listed = List<Text>()
  if @pattern.has_star_next(progress) {
    listed = io.list_names(path_of(folder)) catch error {
      @note(error)
      []
    }
  }

  plain = @pattern.plain_names(progress).filter(name => not listed.has(name))
  for name in listed { @visit(folder, progress, name, true, edit found) }
  for name in Set.of(plain) { @visit(folder, progress, name, false, edit found) }
}

fn Search.visit(
  edit self,
  folder: Str,
  progress: Progress,
  name: Str,
  is_listed: Bool,
  edit found: List<Text>,
) {
  is_match = @pattern.is_completed_by(progress, name)
  if not is_match and @pattern.enter(progress, name, is_link: false).is_empty() { return }

  path = "{folder}{name}"
  looked_up = @look_up(folder, name) catch error {
    if is_match and is_listed and not leads_nowhere(error) { found.push(path) }
    return @note(error)
  }

  entry = looked_up else return
  if is_match and entry.kind is :file { found.push(path) }
  inside = @pattern.enter(progress, name, entry.is_link)
  if entry.kind is :folder and not inside.is_empty() { @enter("{path}/", inside, edit found) }
}

// What has just gone has no members, and what this user may not see is passed over, as in a shell.
fn Search.note(edit self, error: io.Error) {
  if error.reason is :canceled { fail error }
  if not leads_nowhere(error) and error.reason is not :denied { @problem = error }
}

fn leads_nowhere(error: io.Error) -> Bool { error.reason is :missing | :not_folder | :invalid }

// Whether a path that was found is still a member. One that can't be looked up is an unreadable
// one.
pub fn Search.has(self, path: Str) -> Bool {
  @leads_to_member(path) catch error { not leads_nowhere(error) }
}

fn Search.leads_to_member(self, path: Str) -> Bool {
  var folder = Text(@pattern.root), progress = @pattern.start()
  var rest = path[folder.size..]
  while rest.cut('/') is (name, some(after)) {
    entry = @look_up(folder, name) else return false
    progress = @pattern.enter(progress, name, entry.is_link)
    folder.add("{name}/")
    rest = after
  }

  @pattern.is_completed_by(progress, rest)
    and @look_up(folder, rest)?.kind is some(:file)
    and not @is_output(folder)
}

fn Search.look_up(self, folder: Str, name: Str) -> Entry? {
  path = routes.path_of("{folder}{name}")
  own = try io.stat_no_follow(path)
  if @is_own(folder, name) { return Entry { kind: :other, is_link: false } }

  is_link = own.kind is :link
  target = if is_link {
    io.stat(path) catch io.Error { reason: :denied | :invalid, .. } { none }
  } else {
    own
  }

  kind: Kind = match target?.kind {
    none | some(:file) => :file
    some(:folder) => :folder
    some(_) => :other
  }

  Entry { kind, is_link }
}

// Whether a folder is inside a result or a draft, where a link may have led.
fn Search.is_output(self, folder: Str) -> Bool {
  var above = "/"
  for name in io.real_path(path_of(folder)).trim_prefix("/").split('/') {
    if @is_own(above, name) { return true }
    above.add("{name}/")
  }

  false
}

fn Search.is_own(self, folder: Str, name: Str) -> Bool {
  results.is_own_name(name)
    and @output is some(output)
    and io.stat(path_of(folder))?.is_same_file(output) == true
}

fn path_of(folder: Str) -> Path {
  routes.path_of(if folder.is_empty() { "." } else { folder })
}
