import system { Disks, FakeDisk }
import tasks
import unix { FakeWatch }

with Fs, Disk, Disks, FileInfo, FileControl = FakeDisk.new(), Watch = FakeWatch.new()

// The names that are watched, in order. The file itself is a *.
fn watched(input: Str) -> Text {
  :ok(watcher) = Watch.open() else panic("the fake always opens")
  steps = follow(watcher, input).steps
  steps.map(step => if step.name.is_empty() { "*" } else { step.name.utf8_lossy() }).join(" ")
}

test "every name on the way is watched, through relative and absolute links" {
  Fs.files["site/may/rooms"] = []
  file_details.make_symlink("may", "site/latest")
  file_details.make_symlink("/here/site/latest/rooms", "rooms")
  expect watched("./site//may/rooms") == "site may rooms *"
  expect watched("rooms") == "rooms here site latest may rooms *"
  expect watched("/here/site/may/rooms") == "here site may rooms *"
}

test "a parent is taken from where a link led" {
  Fs.files["site/may/rooms"] = []
  Fs.files["site/walls"] = []
  file_details.make_symlink("site/may", "latest")
  expect watched("latest/../walls") == "latest site may .. walls *"
}

test "a route that leads nowhere ends at the missing name" {
  file_details.make_symlink("site/rooms", "rooms")
  expect watched("rooms") == "rooms site"
  expect stamp_of("rooms") is none
}

test "a loop of links ends" {
  file_details.make_symlink("loop", "loop")
  expect watched("loop").words().count() == 41
}

test "running out of watches is a failure" {
  Fs.files["site/rooms"] = []
  Fs.max_watches = 1
  expect watched("site/rooms") fails CannotWatch { reason: :full, .. }
}

test "a folder that this user may not watch is passed over" {
  Fs.files["site/rooms"] = []
  Watch.add.answer_next(:failed(:denied))
  expect watched("site/rooms") == "rooms *"
}

test "a stamp tells apart files of the same size and date, and a date that was set back" {
  Fs.files["rooms"] = []
  Fs.files["twin"] = []
  first = stamp_of("rooms") else panic("it's there")
  expect stamp_of("twin") != first
  _ = tasks.sleep(1s)
  file_details.set_times("rooms", first.modified, first.modified)
  expect stamp_of("rooms") != first
}
