// The queue of events from the system, and a way to be sure that it has been read to its end.
import io
import tasks
import unix
import ./activity { max_lapse }
import ./routes { CannotWatch, Route }

// A queue that keeps overflowing is slow to read, so `catch_up` leaves it for this long after each.
const flood_pause = 250ms

pub type Events {
  watcher: unix.Watcher,
  scratch: io.Folder,
  scratch_watch: Int,
  fences: Int = 0,
  last_read: MonotonicTime,
  behind_since: MonotonicTime? = none,  // from a lapse in reading until the next `catch_up`
  overflows: Int = 0,                   // since a fence last arrived
  last_overflow: MonotonicTime? = none,
}

// `scratch` is a folder that only this run writes to.
pub fn Events.open(scratch: Path) -> Events {
  watcher = match Watch.open() {
    :ok(opened) => opened
    :failed(reason) => fail CannotWatch { path: scratch.display(), reason }
  }

  scratch_watch = match Watch.add(watcher, scratch) {
    :ok(id) => id
    :failed(reason) => fail CannotWatch { path: scratch.display(), reason }
  }

  Events {
    watcher,
    scratch: io.Folder.open_to_edit(scratch),
    scratch_watch,
    last_read: Clock.monotonic(),
  }
}

pub fn Events.follow(self, input: Str) -> Route { routes.follow(@watcher, input) }

pub fn Events.watch(self, folder: Str) -> Int? { routes.watch(@watcher, folder) }

pub fn Events.is_behind(self) -> Bool { @behind_since is not none }

// Whether the queue keeps overflowing, so that no fence may ever get through.
fn Events.is_flooded(self) -> Bool {
  @overflows > 1 and @last_overflow is some(time) and Clock.monotonic() - time < flood_pause
}

// Events have no time of their own. They're dated when they're read, unless they may have waited.
pub fn Events.date(self) -> MonotonicTime { @behind_since else @last_read }

// Returns no events if the time runs out or the task is canceled, and loses none.
pub fn Events.next(edit self, limit: Duration) -> List<unix.Change> {
  result = tasks.limit_waits(limit, () => Watch.read(@watcher))
  now = Clock.monotonic()
  if now - @last_read > max_lapse { @behind_since = @date() }
  @last_read = now
  match take result {
    :ok(changes) => {
      if changes.any(change => change.kind is :events_lost) {
        @overflows += 1
        @last_overflow = now
      }

      changes
    }
    :timed_out | :canceled => []
    :failed(reason) => fail @scratch.error("", reason)
    :malformed => fail @scratch.error("", :other)
  }
}

// Passes on every event that happened before this call, with its date. Events come in
// order, so it makes one of its own, a fence, and reads until that arrives. A short wait that finds
// nothing would prove nothing on a busy machine.
//
// In a flood it gives up, and reports the rest as lost, though some of them may still come later.
pub fn Events.catch_up(edit self, handle: fn(unix.Change, MonotonicTime)) {
  if @is_flooded() {
    return handle(unix.Change { id: -1, kind: :events_lost }, @date())
  }

  began = Clock.monotonic()
  var fence = @make_fence(), is_done = false
  while not is_done {
    if tasks.is_canceled() { fail @scratch.error("", :canceled) }
    for change in @next(forever) {
      handle(change, @date())
      if change.id == @scratch_watch and change.name == fence.bytes {
        @overflows = 0
        is_done = true
      } else if change.kind is :events_lost {
        // The fence may be among them.
        if @overflows > 1 { is_done = true } else { fence = @make_fence() }
      }
    }
  }

  @behind_since = if Clock.monotonic() - began > max_lapse { began } else { none }
}

fn Events.make_fence(edit self) -> Text {
  @fences += 1
  name = "fence-{@fences}"
  @scratch.create_new(name, none).close()
  @scratch.remove(name, durable: false)
  name
}
