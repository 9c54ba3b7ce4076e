// Follows an input's path one name at a time, as Linux does, and watches each name on the way.
// That's how a replaced file, a retargeted link and a swapped folder are all noticed.
import file_details
import system { FileTime }
import unix

// A name in a watched folder. With an empty name it's the watched file itself, which also reports
// writes through its other hard links.
pub data Step { watch: Int, name: List<u8> }

// Changes whenever its file does. Unlike `modified`, `changed` can't be set back.
pub data Stamp { device: Int, inode: Int, size: Int, modified: FileTime, changed: FileTime }

// A route that leads nowhere ends at the name that's in the way, so its repair is noticed too.
pub data Route { steps: List<Step> = [], links: List<Stamp> = [] }

pub data CannotWatch { path: Text, reason: system.FsError }

const max_links = 40  // Linux gives up after this many.

fn stamp_from(found: unix.Metadata) -> Stamp {
  unix.Metadata { device, inode, size, modified, changed, .. } = found
  Stamp { device, inode, size, modified, changed }
}

// Returns none if the path leads nowhere. Reading the file then says why.
pub fn stamp_of(path: Path) -> Stamp? {
  stamp_from(try (file_details.metadata(path, follow: true) catch _ { none }))
}

// The user declared the input, and so trusts wherever its links lead.
pub fn path_of(text: Str) -> Path { system.any_path(text) }

// Each folder is watched before its entry is looked at, so no change can fall between the two.
pub fn follow(watcher: unix.Watcher, input: Str) -> Route {
  var route = Route {}
  var reached = if input.starts_with("/") { "/" } else { "." }  // It never has a link in it.
  var names = names_last_first(input)
  while names.pop() is some(name) {
    if watch(watcher, reached) is some(id) {
      route.steps.push(Step { watch: id, name: system.raw_name_bytes(name) })
    }

    next = "{reached.trim_suffix("/")}/{name}"
    entry = file_details.metadata(path_of(next), follow: false) catch _ { return route }
    found = entry else return route
    if found.kind is not :link {
      reached = next
      continue
    }

    if route.links.size == max_links { return route }
    route.links.push(stamp_from(found))
    target = file_details.link_target(path_of(next)) catch _ { return route }
    if target.starts_with("/") { reached = "/" }
    names.append(names_last_first(system.decode_file_name(target)))
  }

  if watch(watcher, reached) is some(id) { route.steps.push(Step { watch: id, name: [] }) }
  route
}

fn names_last_first(path: Str) -> List<Text> {
  var names = List<Text>()
  for name in path.split('/') {
    if name is not "" | "." { names.push(name) }
  }

  names.reversed()
}

// Returns none if the path has just gone, which the step before it reports, or if this user may
// not list it, which leaves it to polling.
pub fn watch(watcher: unix.Watcher, path: Str) -> Int? {
  match Watch.add(watcher, path_of(path)) {
    :ok(id) => id
    :failed(:missing | :not_folder | :invalid | :denied) => none
    :failed(reason) => fail CannotWatch { path, reason }
  }
}
