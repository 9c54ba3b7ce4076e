// Members that come and go. The shared helpers are in watcher.tests.
import file_details
import system { Disks, FakeDisk }
import unix { FakeWatch }
import ./slow_disk { SlowDisk }

with Fs, Disk, Disks, FileInfo, FileControl = FakeDisk.new(), Watch = FakeWatch.new()

// Watches the files below site/ and a survey, which takes three seconds to read on a slow disk.
fn start_with_pattern() -> Watcher {
  _ = start_exactly()
  io.save("survey", "0.35\n".repeat(600))
  io.make_folders("spare")
  io.save("spare/new", "1\n")
  Watcher.start([Input { path: "site/**/*" }, survey], "scratch")
}

// Each file that joined or left, as in "+site/new -site/rooms".
fn moves(watcher: Watcher, seen: [(Size, Sighting)]) -> Text {
  seen
    .filter_map(((at, sighting)) => {
      sign = if sighting.has_joined {
        "+"
      } else if sighting.version is none {
        "-"
      } else {
        return none
      }

      "{sign}{watcher.input(at).path}"
    })
    .join(" ")
}

test "a member that sends no event is found by polling, and by the last look" {
  var watcher = start_with_pattern()
  Fs.files["site/f1/new"] = copy "1\n".bytes
  seen = if each(true, false) { seen_within(edit watcher, 600ms) } else { watcher.read_all() }
  expect moves(watcher, seen) == "+site/f1/new" and seen[0].1.version?.size == 2
}

test "a file that's gone before its event is read still joined" {
  var watcher = start_with_pattern()
  io.save("site/new", "1\n")
  io.remove("site/new")
  pause(each(0s, 5s))
  seen = seen_within(edit watcher, 5ms)
  expect moves(watcher, seen) == "+site/new" and seen[0].1.version is none
  expect watcher.line_up()?.inputs.map(input => input.path)
    == ["site/other", "site/rooms", "survey"]
}

test "members that come and go are seen in time, whether or not the watch is busy" {
  var watcher = start_with_pattern()
  if each(false, true) { touch("survey") }

  absence = each(300ms, 700ms)
  (seen, _) = tasks.all(
    () => with Disk = SlowDisk { crawls: true } { seen_within(edit watcher, 5s) },
    () => {
      pause(each(5ms, 450ms, 1s))
      move_away("site/rooms", absence)
      io.rename("spare", "site/f1")
      pause(50ms)
      io.rename("site/f1", "spare")
    },
  )

  expect moves(watcher, seen).words().list().sorted().join(" ")
    == if absence > 500ms {
      "+site/f1/new +site/rooms -site/f1/new -site/rooms"
    } else {
      "+site/f1/new -site/f1/new"
    }
}

test "a file that's seen to join during the last look is reported, though there's no time to read it" {
  var watcher = start_with_pattern()
  (seen, writers) = tasks.all(
    () => with Disk = SlowDisk { delay: 100ms } { watcher.read_all() },
    () => {
      // The last look waits for this save, and the new file comes meanwhile.
      pause(each(0..10) * 100ms + 50ms)
      held = io.open_to_write("site/rooms")
      held.write_at(0, "1")
      pause(400ms)
      (held, io.open_to_write("site/new"))
    },
  )

  was_seen = watcher.inputs.any(watched => watched.input.path == "site/new")
  expect moves(watcher, seen) == if was_seen { "+site/new" } else { "" }
  _ = writers
}

test "a busy pipe in a member's place doesn't hold up a restart" {
  var watcher = start_with_pattern()
  io.remove("site/rooms")
  file_details.make_pipe("site/rooms", 0o644)
  _ = seen_within(edit watcher, 1s)
  folder = watcher.events.watch("site") else panic("it's there")
  Watch.emit(folder, :written, false, 0, "rooms")
  watcher.catch_up()
  expect watcher.line_up()?.inputs.map(input => input.path) == ["site/other", "survey"]
}
