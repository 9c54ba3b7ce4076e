// Saves that get in the way of a reading. The shared helpers are in watcher.tests.
import system { Disks, FakeDisk }
import unix { FakeWatch }

with Fs, Disk, Disks, FileInfo, FileControl = FakeDisk.new(), Watch = FakeWatch.new()

test "the middle of a short save isn't a change" {
  var watcher = start()
  file = io.open_to_write("site/rooms")
  file.resize(0)
  expect watch(edit watcher, 400ms).is_empty() and watcher.versions() is none
  file.add("# note\n1\n")
  file.close()
  expect watch(edit watcher) == [:comments_only]

  io.rename("site/rooms", "site/rooms~")
  expect watch(edit watcher, 400ms).is_empty()
  io.save("site/rooms", "1\n")
  expect watch(edit watcher) == [:comments_only]
}

test "a save of another user's file lasts until the event for its close" {
  var watcher = start()
  Fs.user = 1000
  expect readings.has_writer(rooms) is none
  file = io.open_to_write("site/rooms")
  file.resize(0)
  expect watch(edit watcher, 400ms).is_empty()
  file.add("# note\n1\n")
  file.close()
  expect watch(edit watcher, 50ms) == [:comments_only]
}

test "a file that's kept open is read as it stands" {
  var watcher = start()
  file = io.open_to_write("site/rooms")
  file.write_at(0, "7")
  expect watch(edit watcher, 600ms) == [:changed]
  file.close()
}

test "half of a save that overlaps a reading isn't a version" {
  var watcher = start_exactly()
  touch("site/rooms")
  kinds = watch_slowly(edit watcher, () => {
    pause(50ms)
    file = io.open_to_write("site/rooms")
    file.resize(0)
    file.add("# note\n")
    pause(each(70ms, 300ms))  // It ends during that reading, or after it.
    file.add("1\n")
    file.close()
  })

  expect kinds == [:comments_only]
}

test "nor is half of a save that only its new size gives away" {
  var watcher = start_exactly()
  touch("site/rooms")
  kinds = watch_slowly(edit watcher, () => {
    pause(50ms)
    Fs.files["site/rooms"] = copy "# note\n".bytes
    pause(70ms)
    Fs.files["site/rooms"] = copy "# note\n1\n".bytes
  })

  expect kinds == [:comments_only]
}

// Dates are coarse, so a quick save in place can leave them as they were.
test "nor is half of a save that only its events give away" {
  var watcher = start_exactly()
  io.save("site/rooms", "#\n1\n")
  stamp = routes.stamp_of("rooms")
  (seen, _) = tasks.all(
    () => read_ready_slowly(edit watcher, 400us),
    () => {
      pause(200us)
      file = io.open_to_write("site/rooms")
      file.write_at(0, "1\n")
      pause(400us)
      file.write_at(2, "#\n")
      file.close()
    },
  )

  expect routes.stamp_of("rooms") == stamp and seen.is_empty()
  expect watch(edit watcher) == [:comments_only]
}

// The writer comes just after the watcher has asked, and Linux hasn't yet sent its event.
test "nor is half of a save that only its open file gives away" {
  var watcher = start_exactly()
  touch("site/rooms")
  watcher.catch_up()
  Fs.files["site/rooms"] = []
  file = io.open_to_write("site/rooms")
  FileInfo.has_writer_in.answer_next(:no)
  expect watcher.read_ready().is_empty()
  file.add("#\n1\n")
  file.close()
  expect watch(edit watcher) == [:comments_only]
}

// The same file is there before and after, so only the events show this.
test "a change that's made and undone during a reading counts" {
  var watcher = start_exactly()
  is_overdue = each(false, true)
  held = if is_overdue { some(io.open_to_write("site/rooms")) } else { none }
  touch("site/rooms")
  kinds = watch_slowly(edit watcher, () => {
    pause(if is_overdue { 650ms } else { 150ms })
    retarget("site/other")
    retarget("site/rooms")
  })

  expect kinds.has(:unread) and (held is not none) == is_overdue
}

test "a save that comes during an overdue reading is read next, and no version is given till then" {
  var watcher = start_exactly()
  file = io.open_to_write("site/rooms")
  file.write_at(0, "1\n#\n")
  expect watch(edit watcher, 495ms).is_empty()
  pause(100ms)
  (seen, _) = tasks.all(
    () => read_ready_slowly(edit watcher),
    () => {
      pause(150ms)
      io.save("site/rooms", "2\n")
    },
  )

  expect seen.size == 1 and watcher.versions() is none
  expect watch(edit watcher, 5ms) == [:changed] and watcher.versions() is not none
  file.close()
}

test "comment edits that overlap every reading are ignored, however long they go on" {
  var watcher = start_exactly()
  kinds = watch_slowly(
    edit watcher,
    () => for number in 0..200 {
      io.save("site/rooms", "# {number}\n1\n")
      pause(15ms)
    },
    delay: 20ms,
  )

  expect kinds.size > 3 and kinds.all(kind => kind is :comments_only)
}

test "a change that was read counts, though it was replaced before the reading ended" {
  var watcher = start_exactly()
  io.save("site/rooms", "2\n")
  kinds = watch_slowly(edit watcher, () => {
    pause(150ms)
    io.save("site/rooms", "#\n1\n")
  })

  expect kinds == [:changed, :changed]
}

type Replacement = renamed | with_backup | relinked | folder_swapped

fn Replacement.make(self, text: Str) {
  match self {
    :renamed => io.save("site/rooms", text)
    :with_backup => {
      io.rename("site/rooms", "backup")
      io.open_to_write("site/rooms").add(text)
    }
    :relinked => {
      io.save("site/other", text)
      retarget("site/other")
    }
    :folder_swapped => swap_in_folder(text)
  }
}

test "a version that's replaced while it's read is reported if it's a change, and only then" {
  var watcher = start_exactly()
  is_change = each(false, true)
  text = if is_change { "22\n" } else { "#\n1\n" }
  io.save("site/rooms", text)
  (seen, _) = tasks.all(
    () => read_ready_slowly(edit watcher),
    () => {
      pause(each(1ms, 99ms, 101ms, 199ms))
      each(Replacement.all).make("##\n1\n")
    },
  )

  expect seen.map(((_, sighting)) => (sighting.version?.size, sighting.version?.file))
    == if is_change { [(some(3), some("/here/site/rooms"))] } else { [] }
  expect watch(edit watcher) == [if is_change { :changed } else { :comments_only }]
}

// Rewrites rooms in place, with a new comment.
fn save_slowly(time: Duration) {
  file = io.open_to_write("site/rooms")
  file.resize(0)
  pause(time)
  file.add("#\n1\n")
  file.close()
}

test "a touch of a file that's kept open doesn't use up the time for its next save" {
  var watcher = start_exactly()
  held = io.open_to_write("site/rooms")
  touch("site/rooms")
  kinds = watch_slowly(edit watcher, () => {
    pause(450ms)
    save_slowly(100ms)
  }, delay: 1ms)

  expect kinds == [:comments_only]
  held.close()
}

test "a save gets its half second, whenever it begins after a touch" {
  var watcher = start_exactly()
  held = if each(false, true) { some(io.open_to_write("site/rooms")) } else { none }
  touch("site/rooms")
  kinds = watch_slowly(edit watcher, () => {
    pause(50ms * each(0..16) + 5ms)
    save_slowly(each(10ms, 200ms, 450ms))
  })

  expect kinds.filter(kind => kind is not :touched) == [:comments_only]
  _ = held
}

// A read's time limit runs on while the run is suspended.
test "a read that times out isn't a change, even if its file has no time left" {
  var watcher = start_exactly()
  held = io.open_to_write("site/rooms")
  touch("site/rooms")
  Disk.read_at_yielding.answer_next(:timed_out)
  expect watch(edit watcher) == [:touched]
  held.close()
}
