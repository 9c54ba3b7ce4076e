import sim
import system { Disks, FakeDisk }
import unix { FakeWatch }

with Fs, Disk, Disks, FileInfo, FileControl = FakeDisk.new(), Watch = FakeWatch.new()

fn watch_rooms() -> Events {
  sim.set_max_delay(0ms)  // The tests compare exact dates.
  io.make_folders("scratch")
  io.save("rooms", "1")
  events = Events.open("scratch")
  _ = events.follow("rooms")
  events
}

// Returns how long ago each save of the file may have been.
fn saves_heard(edit events: Events) -> List<Duration> {
  var heard = List<Duration>()
  events.catch_up((change, date) => {
    if change.kind is :moved_here and change.name == "rooms".bytes {
      heard.push(Clock.monotonic() - date)
    }
  })

  heard
}

test "catching up passes on all that has happened, once, and leaves no file" {
  var events = watch_rooms()
  for value in ["2", "3"] { io.save("rooms", value) }
  expect saves_heard(edit events) == [0s, 0s]
  expect saves_heard(edit events).is_empty()
  expect io.list_names("scratch").is_empty()
}

test "events are dated from the start of a lapse, until the queue has been caught up with" {
  var events = watch_rooms()
  io.save("rooms", "2")
  _ = tasks.sleep(2s)
  expect saves_heard(edit events) == [2s]
  io.save("rooms", "3")
  expect saves_heard(edit events) == [0s]
}

test "a wait with no events ends at its limit" {
  var events = watch_rooms()
  expect events.next(500ms).is_empty() and not events.is_behind()
}

test "a fence is only passed at its own event" {
  var events = watch_rooms()
  Watch.emit(events.scratch_watch, :removed, false, 0, "fence-0")
  folder = events.follow("rooms").steps[0].watch
  Watch.emit(folder, :created, false, 0, "fence-1")
  early = events.next(100ms)
  for change in early { Watch.read.answer_next(:ok([change])) }
  io.save("rooms", "2")
  expect early.size == 2 and saves_heard(edit events) == [0s]
}

test "a fence that was lost is made again" {
  var events = watch_rooms()
  Watch.read.answer_next(:ok([unix.Change { id: -1, kind: :events_lost }]))
  expect saves_heard(edit events).is_empty() and events.fences == 2
}

test "if the queue keeps overflowing, catching up ends with a loss, until it's time to read again" {
  var events = watch_rooms()
  for _ in 0..2 {
    Watch.read.answer_next(:ok([unix.Change { id: -1, kind: :events_lost }]))
  }

  io.save("rooms", "2")
  var kinds = List<unix.ChangeKind>()
  for _ in 0..2 { events.catch_up((change, _) => kinds.push(change.kind)) }
  expect kinds == [:events_lost, :events_lost, :events_lost] and Watch.read.calls.size == 2
  _ = tasks.sleep(250ms)
  expect saves_heard(edit events) == [0s]
  io.save("rooms", "3")
  expect saves_heard(edit events) == [0s]
}

test "catching up slowly is a lapse too" {
  var events = watch_rooms()
  io.save("rooms", "2")
  events.catch_up((_, _) => _ = tasks.sleep(2s))
  expect events.is_behind()
}
