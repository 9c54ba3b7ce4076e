// Finds the members of a pattern on the disk, and watches each folder where one could turn up.
import io
import system
import unix
import ./events { Events }
import ./patterns { Pattern, Progress }
import ./results
import ./routes { Step }

// A folder is spelled as in its members' paths, so it's empty or ends in a slash. `output` is this
// run's results folder.
pub type Search {
  pub readonly pattern: Pattern,
  output: io.Stat?,
  pub readonly problem: io.Error? = none,  // why the latest scan may have missed a member
  sighted: Set<Text> = Set(),  // the members that it found, and those that have arrived since
  folders: Map<Text, Folder> = Map(),
  watches: Map<Int, Set<Text>> = Map(),  // the folders that each watch reports on
  links: Map<Step, Set<Text>> = Map(),   // the links whose routes have each step
  arrivals: List<Arrival> = [],
  denied: Set<Text> = Set(),  // the folders that it has passed over, until they're taken
  needs_scan: Bool = false,
  scans: Int = 0,
}

// `scan` is the number of the last one that came here.
type Folder { watch: Int?, progress: Progress, scan: Int, children: Set<Text> = Set() }

// A name that was created or moved here, and may have gone again.
type Arrival { folder: Text, name: Text, is_match: Bool }

// What a name leads to. A broken link counts as a file, and a result or a draft as `other`.
type Kind = file | folder | other

// `is_denied` means that it's a link, and this user may not see what it leads to.
type Entry { kind: Kind, is_link: Bool, is_denied: Bool = false }

pub fn Search.new(pattern: Str, output: io.Stat?) -> Search {
  Search { pattern: Pattern(pattern), output }
}

// Returns all of the members.
pub fn Search.scan(edit self, events: Events) -> List<Text> {
  // A folder that has gone is kept for one more scan, since its last events may still be queued.
  for folder in @folders.keys() {
    if @folders.get(folder)?.scan != @scans { @forget(folder) }
  }

  @scans += 1
  @links.clear()
  @needs_scan = false
  @problem = none
  var found = List<Text>()
  @enter(events, Text(@pattern.root), @pattern.start(), edit found)
  @sighted = Set.of(found)
  found
}

// Events come in order, so each is judged by where its folder was at the time.
pub fn Search.hear(edit self, change: unix.Change) {
  if change.kind is :events_lost { @needs_scan = true }
  if change.kind is not :created | :moved_here | :removed | :moved_away { return }
  if @links.get(Step { watch: change.id, name: change.name }) is some(links) {
    for link in links.keys() { @forget("{link}/") }
    @needs_scan = true
  }

  name = system.decode_file_name(change.name)
  for folder in (@watches.get(change.id) else return).keys() {
    if change.kind is not :created { @forget("{folder}{name}/") }
    if change.kind is :created | :moved_here and @folders.get(folder) is some(here) {
      is_match = not change.is_folder and @pattern.is_completed_by(here.progress, name)
      @arrivals.push(Arrival { folder, name, is_match })
    }
  }
}

// Returns each file that has become a member by the events so far, even if it has gone again. It
// may return some that were members already.
pub fn Search.take_arrivals(edit self, events: Events) -> List<Text> {
  var found = List<Text>()
  for arrival in replace(edit @arrivals, []) {
    Arrival { folder, name, is_match } = arrival
    if is_match and @may_have_been_file(folder, name) { found.push("{folder}{name}") }
    if @folders.get(folder) is some(here) {
      @visit(events, folder, here.progress, name, true, edit found)
    }
  }

  @sighted.extend(found)
  if @needs_scan { found += @scan(events) }
  found
}

// Returns the folders that this user wasn't allowed to search, since the last call.
pub fn Search.take_denied(edit self) -> List<Text> {
  replace(edit @denied, Set()).map(folder => {
    Text(if folder == "/" { "/" } else { spelled(folder).trim_suffix("/") })
  })
}

// An event only says that it wasn't a folder. It may still be there, as a pipe or a link to one.
fn Search.may_have_been_file(self, folder: Str, name: Str) -> Bool {
  entry = (@look_up(folder, name) catch _ { none }) else return true
  entry.kind is :file or (entry.kind is :folder and not entry.is_link)
}

fn Search.forget(edit self, folder: Str) {
  gone = @folders.swap_remove(folder) else return
  if gone.watch is some(id) and edit @watches.get(id) is some(folders) {
    _ = folders.swap_remove(folder)
    if folders.is_empty() { _ = @watches.swap_remove(id) }
  }

  for child in gone.children { @forget(child) }
}

// The folder is watched before it's listed, so no file can arrive between the two.
fn Search.enter(
  edit self,
  events: Events,
  folder: Str,
  progress: Progress,
  edit found: List<Text>,
) {
  is_output = @is_output(folder) catch error { return @note(folder, error) }
  if is_output { return }

  watch = events.watch(spelled(folder))
  if @folders.get(folder) is some(known) and (known.watch != watch or known.progress != progress) {
    @forget(folder)
  }

  edit here = @folders.get_or_insert(folder, Folder { watch, progress, scan: @scans })
  here.scan = @scans
  if watch is some(id) { @watches.get_or_insert(id, Set()).add(folder) }

  var listed = List<Text>()
  if @pattern.has_star_next(progress) {
    listed = io.list_names(path_of(folder)) catch error {
      @note(folder, error)
      []
    }
  }

  plain = @pattern.plain_names(progress).filter(name => not listed.has(name))
  for name in listed { @visit(events, folder, progress, name, true, edit found) }
  for name in Set.of(plain) { @visit(events, folder, progress, name, false, edit found) }
}

// `was_seen` means that a listing or an event had this name.
fn Search.visit(
  edit self,
  events: Events,
  folder: Str,
  progress: Progress,
  name: Str,
  was_seen: Bool,
  edit found: List<Text>,
) {
  is_match = @pattern.is_completed_by(progress, name)
  if not is_match and @pattern.enter(progress, name, is_link: false).is_empty() { return }

  path = "{folder}{name}"
  looked_up = @look_up(folder, name) catch error {
    if is_match and was_seen and not leads_nowhere(error) { found.push(path) }
    return @note(folder, error)
  }

  entry = looked_up else return
  if is_match and entry.kind is :file { found.push(path) }
  inside = @pattern.enter(progress, name, entry.is_link)
  if entry.is_denied and not inside.is_empty() { @denied.add("{path}/") }

  // Far from here, a change to where a link leads could bring members, or make it one.
  if entry.is_link and (not inside.is_empty() or (is_match and entry.kind is not :file)) {
    for step in events.follow(path).steps { @links.get_or_insert(step, Set()).add(path) }
  }

  if entry.kind is :folder and not inside.is_empty() {
    if edit @folders.get(folder) is some(parent) { parent.children.add("{path}/") }
    @enter(events, "{path}/", inside, edit found)
  }
}

// What has just gone has no members, and what this user may not see is passed over, as in a shell.
fn Search.note(edit self, folder: Str, error: io.Error) {
  match error.reason {
    :canceled => fail error
    :denied => @denied.add(folder)
    else => if not leads_nowhere(error) { @problem = error }
  }
}

fn leads_nowhere(error: io.Error) -> Bool { error.reason is :missing | :not_folder | :invalid }

// Whether a path that was found is still a member. One that can't be looked up is an unreadable
// one.
pub fn Search.has(self, path: Str) -> Bool {
  @leads_to_member(path) catch error { not leads_nowhere(error) }
}

// Whether a path that was found has stopped being a member, as the latest scan suggests.
pub fn Search.has_lost(self, path: Str) -> Bool { not @sighted.has(path) and not @has(path) }

fn Search.leads_to_member(self, path: Str) -> Bool {
  is_in_doubt = not @sighted.has(path)
  var folder = Text(@pattern.root), progress = @pattern.start()
  var rest = path[folder.size..]
  while rest.cut('/') is (name, some(after)) {
    entry = @look_up(folder, name) else return false
    if is_in_doubt and not @is_spelled(folder, progress, name) { return false }
    progress = @pattern.enter(progress, name, entry.is_link)
    folder.add("{name}/")
    rest = after
  }

  @pattern.is_completed_by(progress, rest)
    and @look_up(folder, rest)?.kind is some(:file)
    and (not is_in_doubt or @is_spelled(folder, progress, rest))
    and not @is_output(folder)
}

// On a disk that ignores case, a renamed file may still answer to its old name, and would be two
// members.
fn Search.is_spelled(self, folder: Str, progress: Progress, name: Str) -> Bool {
  @pattern.plain_names(progress).has(name) or io.list_names(path_of(folder)).has(name)
}

fn Search.look_up(self, folder: Str, name: Str) -> Entry? {
  path = routes.path_of("{folder}{name}")
  own = try io.stat_no_follow(path)
  if @is_own(folder, name) { return Entry { kind: :other, is_link: false } }

  is_link = own.kind is :link
  target = if is_link {
    io.stat(path) catch error {
      if error.reason is not :denied | :invalid { fail error }
      return Entry { kind: :file, is_link, is_denied: error.reason is :denied }
    }
  } else {
    own
  }

  kind: Kind = match target?.kind {
    none | some(:file) => :file
    some(:folder) => :folder
    some(_) => :other
  }

  Entry { kind, is_link }
}

// Whether a folder is inside a result or a draft, where a link may have led.
fn Search.is_output(self, folder: Str) -> Bool {
  var above = "/"
  for name in io.real_path(path_of(folder)).trim_prefix("/").split('/') {
    if @is_own(above, name) { return true }
    above.add("{name}/")
  }

  false
}

fn Search.is_own(self, folder: Str, name: Str) -> Bool {
  results.is_own_name(name)
    and @output is some(output)
    and io.stat(path_of(folder))?.is_same_file(output) == true
}

fn spelled(folder: Str) -> Str {
  if folder.is_empty() { "." } else { folder }
}

fn path_of(folder: Str) -> Path { routes.path_of(spelled(folder)) }
