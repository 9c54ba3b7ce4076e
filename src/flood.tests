// A queue of events that other files keep full, so that it overflows again as soon as it's read.
import tasks
import unix

// Which of the real events are dropped.
pub type Loss = everything | fences | every_other | nothing

// Each read takes as long as a full queue does on a busy machine, and ends with an overflow.
pub data Flood { loss: Loss, until: MonotonicTime }

pub Flood is unix.Watch {
  forward open, add, add_tree, remove, close

  fn read(self, watcher: unix.Watcher) -> Watch.read {
    if Clock.monotonic() >= @until { return Watch.read(watcher) }
    _ = tasks.uncanceled(forever, () => tasks.sleep(200ms))
    var changes = List<unix.Change>()
    if tasks.uncanceled(1ms, () => Watch.read(watcher)) is :ok(real) {
      for number, change in real {
        is_dropped = match @loss {
          :everything => true
          :fences => change.name.starts_with("fence")
          :every_other => number % 2 == 0
          :nothing => false
        }

        if not is_dropped { changes.push(change) }
      }
    }

    :ok(changes + [unix.Change { id: -1, kind: :events_lost }])
  }
}
