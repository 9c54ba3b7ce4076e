// Takes one reading of an input, and judges whether it can be used or a save got in its way.
part of watcher

// A reading that's under way, with how things stood as it began.
type Pass { at: Size, input: Input, began: MonotonicTime, earlier: Activity, marks: Marks }

// The watch's own trouble in the middle of a reading, which mustn't be blamed on the input.
type WatchFailure { error: io.Error }

// Returns false if the input seems to be in the middle of a save, which still has time to finish.
// Calls `meanwhile` after each piece that's read.
fn Watcher.try_reading<E>(
  edit self,
  at: Size,
  meanwhile: fn(edit Watcher, Pass) fails E | io.Error | WatchFailure,
) -> Bool {
  pass = @begin(at) else return false
  if not @is_input(at) { return @conclude(pass, :absent) }
  reading = take_reading(
    pass.input,
    () => meanwhile(edit self, pass),
  ) catch WatchFailure { error } {
    fail error
  }

  @conclude(pass, reading)
}

// Returns none if the reading is put off.
fn Watcher.begin(edit self, at: Size) -> Pass? {
  claim if succeeds { @unread.has(at) }
  claim if succeeds and result is some(pass) {
    pass.at == at
      and pass.earlier == ((old @unread).get(at) else Activity())
      and any routes.stamp_of returned stamp { stamp == pass.marks.file }
  }

  // Until a save has run out of time, no reading begins while the file has a writer.
  claim if succeeds and result is some(pass) and not pass.earlier.is_overdue(pass.began) {
    any readings.has_writer returned answer { answer != true }
  }

  if tasks.is_canceled() {
    fail io.error(routes.path_of(@inputs[at].input.path), :canceled)
  }

  earlier = copy @unread.get_or_insert(at, Activity())
  route = @follow(at)
  input = copy @inputs[at].input
  began = Clock.monotonic()
  if not earlier.is_overdue(began) and is_being_written(input, earlier) {
    @put_off(at)
    return none
  }

  marks = marks_of(input, route)
  Pass { at, input, began, earlier, marks }
}

fn is_being_written(input: Input, heard: Activity) -> Bool {
  readings.has_writer(input) else heard.is_writing
}

fn take_reading<E>(input: Input, meanwhile: fn() fails E | io.Error) -> Reading {
  Reading.found(readings.find(input, _ => meanwhile())) catch io.Error(error) {
    if error.reason is :canceled { fail error }
    Reading.failed(error)
  }
}

// Reads the other small inputs in the middle of a long reading. If this one is being saved, the
// reading fails, so that the save is timed like any other.
fn Watcher.read_others_during(edit self, pass: Pass) {
  if Clock.monotonic() < max(pass.began + retry_interval, @next_small_reading) { return }
  @read_small_meanwhile(except: pass.at) catch io.Error(error) { fail WatchFailure { error } }
  heard = @unread[pass.at]
  if heard.upsets == pass.earlier.upsets or heard.is_overdue(pass.began) { return }
  path = routes.path_of(pass.input.path)
  if routes.stamp_of(path) is none or is_being_written(pass.input, heard) {
    fail io.error(path, :busy)
  }
}

// After it was read, the file had the same stamp as before, and no writer was found.
spec fn was_steady(pass: Pass) -> Bool {
  (any routes.stamp_of returned stamp { stamp == pass.marks.file })
    and any readings.has_writer returned answer { answer != true }
}

// The reading is of a whole version with a new meaning, which has been replaced since.
fn Watcher.is_past_change(self, at: Size, reading: Reading) -> Bool {
  reading is :found(found)
    and found.was_replaced
    and @inputs[at].known is some(was)
    and was.reading.version()?.meaning != found.version.meaning
}

// Accepts the reading, or else puts it off and returns false.
fn Watcher.conclude(edit self, pass: Pass, take reading: Reading) -> Bool {
  // Until a save has run out of time, a reading is only used if nothing disturbed it, or if it
  // shows a change that would otherwise be lost. Such a change is always used.
  claim before Watcher.accept(_, _, _, heard, _) {
    heard.is_overdue(pass.began)
      or (heard.upsets == pass.earlier.upsets and was_steady(pass))
      or (old self).is_past_change(pass.at, reading)
  }

  claim if succeeds and (old self).is_past_change(pass.at, reading) {
    any Watcher.accept(_, input, now, _, _) returned _ {
      input == pass.at and now.reading.version() == reading.version()
    }
  }

  // A reading is judged by every event so far, or else as if events had been lost.
  claim before Watcher.accept(watcher, input, _, _, _) {
    watcher.inputs[input].doubt.has_lost_events() or Watcher.catch_up returned _
  }

  // An input is only up to date after a reading that no save overlapped.
  claim if succeeds and not @unread.has(pass.at) {
    result
      and any Watcher.accept(_, input, _, heard, _) returned _ {
        input == pass.at and heard.upsets == pass.earlier.upsets
      }
  }

  Pass { at, input, began, earlier, marks } = pass
  is_past_change = @is_past_change(at, reading)

  // A writer empties a file before the event is sent, so ask about writers before catching up.
  is_steady =
    readings.has_writer(input) != true and routes.stamp_of(routes.path_of(input.path)) == marks.file

  // Once events have been lost, the input is judged by its marks, so the rest needn't be awaited.
  if not @inputs[at].doubt.needs_inspection { @catch_up() }
  heard = copy (@unread.get(at) else panic("only an accepted reading removes an entry"))
  has_vanished = match reading {
    :found(_) => false
    :failed(_) => not @is_awaited(at)
    :absent => not @inputs[at].is_absent()
  }

  is_disturbed = not is_steady or heard.upsets != earlier.upsets or has_vanished
  if is_disturbed and not heard.is_overdue(began) and not is_past_change {
    @put_off(at)
    return false
  }

  @accept(at, Known { reading, marks }, heard, began)

  // Whatever has taken its name is no input, so its events mustn't hold up a restart.
  if @inputs[at].is_absent() { @set_steps(at, []) }
  overlap = heard.since(earlier, began)
  @inputs[at].doubt.note_reading(was_overlapped: overlap is not none)
  if overlap is some(rest) { @unread[at] = rest } else { _ = @unread.swap_remove(at) }

  true
}

fn Watcher.put_off(edit self, at: Size) {
  @unread.get_or_insert(at, Activity()).put_off(Clock.monotonic())
}
