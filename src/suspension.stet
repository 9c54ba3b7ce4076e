// Suspends the calculation along with freshrun. It has a process group of its own, so the
// terminal's Ctrl-Z doesn't reach it.
import exec
import io
import sockets { SignalQueue }
import tasks
import unix

shared port Job = JobState { set_child, child, add_pause, paused }

default Job = JobState {}

type Child = nothing | starting | started(exec.ChildId)

type JobState { latest: Child = :nothing, pauses: Duration = 0s }

fn JobState.set_child(edit self, child: Child) { @latest = child }
fn JobState.child(self) -> Child { @latest }
fn JobState.add_pause(edit self, time: Duration) { @pauses += time }
fn JobState.paused(self) -> Duration { @pauses }

// Runs `work`, which is suspended at each SIGTSTP along with the child that it has started.
pub fn allow<R: Owned>(work: fn() -> R) -> R {
  if not can_be_resumed() { return work() }
  sockets.receive_signals([:tstp, :cont], signals => tasks.cancel_when(work, () => obey(signals)))
}

// Ctrl-Z has to do nothing where no shell would offer `fg`, as with any other program. That's so
// if it was ignored at the start, as inside $(…), or if this job leads its terminal's session.
fn can_be_resumed() -> Bool {
  stat = io.read("/proc/self/stat") catch _ { return true }
  (_, some(after_name)) = stat.cut_last(')') else return true
  fields = after_name.words().list()
  [_, _, group, session, terminal, ..] = fields else return true
  ignored = fields.get(30)?.to_int() else return true  // It has a bit for each signal.
  is_ignored = (ignored >> (unix.SignalKind.tstp.number - 1)) & 1 == 1
  not is_ignored and (terminal == "0" or group != session)
}

// Nothing would undo a stop that came after its SIGCONT, so this gives one a moment to arrive. It
// also waits for a child that's being started, which can't be signaled yet.
fn obey(signals: SignalQueue) {
  var is_asked = false
  while not tasks.is_canceled() {
    wait = if is_asked { 10ms } else { forever }
    match signals.next(wait) else signals.next(wait: 0s) {
      some(:tstp) => is_asked = true
      some(_) => {
        // The queue has each signal once, so a SIGTSTP behind this may have had a SIGCONT too.
        _ = signals.next(wait: 0s)
        is_asked = false
      }
      none => if is_asked and Job.child() is not :starting {
        suspend()

        // This takes the SIGCONT that resumed it, unless a new SIGTSTP has replaced that.
        is_asked = signals.next(wait: 0s) is some(:tstp)
      }
    }
  }
}

// Returns once freshrun is resumed. It has no wait, so no other task runs in between.
fn suspend() {
  began = Clock.monotonic()
  signal_child(:stop)
  _ = ProcessControl.signal(Process.pid(), :stop)
  signal_child(:cont)
  Job.add_pause(Clock.monotonic() - began)
}

fn signal_child(kind: unix.SignalKind) {
  if Job.child() is :started(child) { _ = Exec.signal(child, kind, true) }
}

// Like `exec.start`, for a child that leads a group, and that's to be suspended with freshrun.
pub fn start(command: Command, options: exec.Start) -> exec.StartResult {
  Job.set_child(:starting)
  started = exec.start(command, options)
  Job.set_child(if started is :started(child) { :started(child.id()) } else { :nothing })
  started
}

// A clock that stands still while the run is suspended.
pub fn running_time() -> MonotonicTime { Clock.monotonic() - Job.paused() }

// Sleeps by that clock, and returns false if the task is canceled.
pub fn sleep(time: Duration) -> Bool {
  end = running_time() + time
  while running_time() < end {
    if tasks.sleep(end - running_time()) is not :woke { return false }
  }

  true
}
