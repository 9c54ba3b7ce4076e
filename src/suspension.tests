import exec { FakeExec, FakeStreams, Script, Scripts }
import sim
import sockets { FakeSignals }
import system { Disks, FakeDisk }
import unix { FakeProcess }

// Looks at how things stand at the moment that freshrun would be suspended.
data CheckedControl {}

CheckedControl is unix.ProcessControl {
  forward signal_group, signal_exact, wait_for_exit, set_resource_limit, nice, set_affinity
  forward lock_memory, umask

  fn signal(self, pid: Int, what: unix.SignalKind) -> ProcessControl.signal {
    expect pid == Process.pid() and what == :stop
    expect Exec.calls.is_empty() or Exec.signals.last() == :stop
    ProcessControl.signal(pid, what)
  }
}

with Fs, Disk, Disks, FileInfo, FileControl = FakeDisk.new()
with Exec, Scripts = FakeExec.new(), Net = FakeStreams.new(), Signals = FakeSignals.new()
with Process, ProcessControl = FakeProcess {}

// Starts a child after 100ms, and keeps it for a second.
fn run_child() {
  Exec.register("calc", Script { steps: [:sleep(1m)] })
  with ProcessControl = CheckedControl {} {
    allow(() => {
      _ = tasks.sleep(100ms)
      _child = start("calc", exec.Start { group: :tree(0s) })
      _ = tasks.sleep(1s)
    })
  }
}

test "whenever Ctrl-Z comes, no child is left running, or left stopped afterward" {
  sim.set_max_delay(50ms)  // A start takes a while.
  Signals.after(2ms * each(0..100), :tstp)
  run_child()
  expect Process.sent_signals.size == 1
  expect Exec.signals.count(kind => kind is :stop) == Exec.signals.count(kind => kind is :cont)
}

test "of several quick signals, the last one counts" {
  sim.set_max_delay(0ms)
  kinds = [:tstp, each(unix.SignalKind.tstp, :cont), each(unix.SignalKind.tstp, :cont)]
  for at, kind in kinds { Signals.after(500ms + 1ms * at, kind) }
  run_child()
  expect Process.sent_signals.size == if kinds[2] is :tstp { 1 } else { 0 }
}

test "a sleep doesn't count the time suspended" {
  sim.set_max_delay(0ms)
  began = Clock.monotonic()
  _ = tasks.all(
    () => sleep(5s),
    () => for _ in 0..2 {
      _ = tasks.sleep(4s)
      Job.add_pause(3s)
    },
  )

  expect Clock.monotonic() - began == 11s and running_time() - began == 5s
}
