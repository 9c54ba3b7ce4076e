import clock { FakeRandom }
import file_details
import system { Disks, FakeDisk }
import unix { FakeWatch }
import ./results { Results }

with Fs, Disk, Disks, FileInfo, FileControl = FakeDisk.new(), Watch = FakeWatch.new()
with Random = FakeRandom.new()

fn create(paths: Str) {
  for path in paths.words() {
    if path.cut_last('/') is (folder, some(_)) { io.make_folders(routes.path_of(folder)) }
    io.save(routes.path_of(path), "1\n")
  }
}

fn search_for(pattern: Str, output: Path = "out") -> Search {
  Search(pattern, Results.open(output).identity())
}

fn open_events() -> Events {
  io.make_folders("/tmp/scratch")
  Events.open("/tmp/scratch")
}

// Also checks that the two ways of finding a member agree.
fn members(pattern: Str, output: Path = "out") -> Text {
  var search = search_for(pattern, output)
  found = search.scan(open_events())
  expect found.all(path => search.has(path)) and search.problem is none
  found.sorted().join(" ")
}

test "members are spelled as the pattern spells its folders" {
  create("rooms/a.csv rooms/b.csv rooms/notes.txt rooms/.draft.csv rooms/old/d.csv")
  base = each("rooms/", "./rooms//", "/here/rooms/", "rooms/old/../", "../here/rooms/")
  expect members("{base}*.csv") == "{base}a.csv {base}b.csv"
  expect members("gone/*.csv") == "" and members("rooms/a.csv/*") == "" and members("r*/") == ""
}

test "each member is found once, at any depth" {
  create("site/hall.csv site/f1/r.csv site/f1/f1/r.csv site/.old/r.csv")
  expect members("site/**/*.csv") == "site/f1/f1/r.csv site/f1/r.csv site/hall.csv"
  expect members(each("**/f1/**/r.csv", "**/**/r.csv")) == "site/f1/f1/r.csv site/f1/r.csv"
  expect members("s*/f1/r.csv") == "site/f1/r.csv"
}

test "links to files are members, even broken ones, and folders and pipes aren't" {
  create("rooms/file rooms/folder/x")
  file_details.make_pipe("rooms/pipe", 0o644)
  for name in ["file", "folder", "pipe", "nothing", "to-loop"] {
    file_details.make_symlink(routes.path_of(name), "rooms/to-{name.trim_prefix("to-")}")
  }

  expect members("rooms/*") == "rooms/file rooms/to-file rooms/to-loop rooms/to-nothing"
  expect not search_for("rooms/*").has(each("rooms/folder", "rooms/to-pipe", "rooms/gone"))
}

test "only two stars don't follow a link" {
  create("site/f1/r.csv")
  file_details.make_symlink("f1", "site/latest")
  file_details.make_symlink("..", "site/f1/up")
  expect members("site/**/r.csv") == "site/f1/r.csv"
  expect members("site/*/r.csv") == "site/f1/r.csv site/latest/r.csv"
  expect members("site/latest/**/*.csv") == "site/latest/r.csv"
  expect not search_for("site/**/r.csv").has("site/latest/r.csv")
}

test "results and drafts are never members, however they're reached" {
  create("out/mine.csv out/result-0001/files/a.csv out/result-0002-stale/a.csv")
  create("other/result-0001/a.csv")
  file_details.make_symlink("result-0001", "out/last-good")
  file_details.make_symlink("out/last-good/files", "shortcut")
  expect members("**/*.csv") == "out/mine.csv"
  expect members("*/*/a.csv") == "other/result-0001/a.csv"
  expect members(each("out/last-good/*/*", "shortcut/*", "out/.*/*", "*/a.csv")) == ""
  expect not search_for("*/a.csv").has("shortcut/a.csv")
}

test "nor are they if the results are kept among the rooms, or moved" {
  create("rooms/a.csv rooms/result-0001/a.csv")
  file_details.make_symlink("result-0009", "rooms/last-good")
  expect members("rooms/**/*", output: "rooms") == "rooms/a.csv"
  var search = search_for("**/*.csv", output: "rooms")
  io.rename("rooms", "moved")
  expect search.scan(open_events()) == ["moved/a.csv"]
}

test "a folder that may not be listed is passed over, and a file that may not be read isn't" {
  create("site/private/a site/shut/b site/c")
  file_details.chmod("site/private", 0)
  file_details.chmod("site/shut", 0o644)
  file_details.chmod("site/c", 0)
  expect members("site/**/*") == "site/c site/shut/b"
  expect members("site/*/a") == ""
}

table Barrier | pattern: Str     | mode: Int | denied: Str {
  unlisted    | "site/**/*.csv"  | 0o311     | "site/f1"
  shut        | "site/**/*.csv"  | 0         | "site/f1"
  not_entered | "site/**/*.csv"  | 0o644     | "site/f1"
  base        | "site/f1/*/*"    | 0         | "site/f1"
  above_base  | "site/f1/east/*" | 0         | "site/f1"
  plain_name  | "site/*/a.csv"   | 0         | "site/f1"
  behind_link | "l*/*.csv"       | 0         | "latest"
  looked_up   | "site/*/a.csv"   | 0o311     | ""
  too_deep    | "site/*"         | 0         | ""
  only_a_link | "l*"             | 0         | ""
  read_only   | "**/*.csv"       | 0o555     | ""
}

test "a folder that's passed over is named, but only if a member could be in it" {
  create("site/f1/east/a.csv site/.old/a.csv")
  file_details.make_symlink("site/f1/east", "latest")
  barrier = each(Barrier.all)
  file_details.chmod("site/f1", barrier.mode)
  file_details.chmod("site/.old", 0)
  var search = search_for(barrier.pattern)
  _ = search.scan(open_events())
  expect search.take_denied().join(" ") == barrier.denied and search.problem is none
  expect search.take_denied().is_empty()
}

test "a folder that fails to be listed isn't taken for an empty one" {
  create("rooms/a")
  var search = search_for("rooms/*")
  Fs.list.answer_next(each(:failed(:other), :timed_out))
  expect search.scan(open_events()).is_empty() and search.problem is not none
  expect search.scan(open_events()) == ["rooms/a"] and search.problem is none
}

type Watching { search: Search, events: Events }

fn watching(pattern: Str) -> Watching {
  var search = search_for(pattern)
  events = open_events()
  _ = search.scan(events)
  Watching { search, events }
}

fn Watching.arrivals(edit self) -> Text {
  @events.catch_up((change, _) => @search.hear(change))
  Set.of(@search.take_arrivals(@events)).keys().sorted().join(" ")
}

type Way = created | renamed | hard_link | link | broken_link

test "a file arrives however it comes, and even if it has gone again" {
  create("rooms/notes")
  var rooms = watching("rooms/*.csv")
  match each(Way.all) {
    :created => io.create_new("rooms/a.csv", none).close()
    :renamed => io.rename("rooms/notes", "rooms/a.csv")
    :hard_link => file_details.make_hard_link("rooms/notes", "rooms/a.csv")
    :link => file_details.make_symlink("notes", "rooms/a.csv")
    :broken_link => file_details.make_symlink("nothing", "rooms/a.csv")
  }

  if each(false, true) { io.remove("rooms/a.csv") }
  if each(false, true) { io.rename("rooms", "away") }
  expect rooms.arrivals() == "rooms/a.csv" and rooms.arrivals() == ""
}

test "nothing else arrives" {
  var rooms = watching("**/*.csv")
  create("a.csv~ .a.csv .old/a.csv old.csv/notes out/result-0001/a.csv")
  file_details.make_pipe("pipe.csv", 0o644)
  file_details.make_symlink(".old", "link.csv")
  io.make_folders("brief.csv")
  io.remove("brief.csv")
  expect rooms.arrivals() == ""
}

test "a new folder brings its members, and is watched until it leaves" {
  create("site/hall spare/f2/east/a")
  var site = watching("site/**/*")
  io.rename("spare/f2", "site/f2")
  expect site.arrivals() == "site/f2/east/a"
  create("site/f2/east/b")
  io.rename(each("site/f2", "site"), "spare/f2")
  create("spare/f2/east/c spare/f2/f2/east/c")
  expect site.arrivals() == "site/f2/east/b"
}

test "a base that's made later is found" {
  var rooms = watching("site/rooms/*")
  create("site/rooms/a")
  expect rooms.arrivals() == "site/rooms/a"
}

test "a link on the way is followed to its new target, and its old one no longer matters" {
  create("may/a june/b")
  file_details.make_symlink("may", "month")
  file_details.make_symlink("month", "latest")
  var latest = watching(each("latest/*", "l*/*"))
  file_details.make_symlink("june", "new")
  io.rename("new", "month")
  create("may/c")
  expect latest.arrivals() == "latest/b"
}

test "a folder that leaves with no event no longer matters after two scans" {
  create("site/f1/notes")
  var site = watching("site/*/*.csv")
  io.rename("site/f1", "f1")
  site.events.catch_up((_, _) => {})
  for _ in 0..2 { _ = site.search.scan(site.events) }
  create("f1/a.csv")
  expect site.arrivals() == ""
}

test "if events are lost, all of the members are found again" {
  var rooms = watching("**/*.csv")
  create("rooms/a.csv")
  rooms.events.catch_up((_, _) => {})
  Watch.emit(-1, :events_lost, false, 0, [])
  expect rooms.arrivals() == "rooms/a.csv"
}
