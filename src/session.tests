import cli
import clock { FakeRandom }
import sim
import system { Disks, FakeDisk, FakeEnv }
import unix { FakeWatch }
import ./comments
import ./slow_disk { SlowDisk }

with Fs, Disk, Disks, FileInfo, FileControl = FakeDisk.new(), Watch = FakeWatch.new()
with Random = FakeRandom.new(), Env = FakeEnv { arguments: ["calc"], trusts_arguments: true }

data Command { program: cli.Setting }

Command is cli.Cli { program as "PROGRAM" }

// The calculation asks for a copy of walls.
fn copying_plan() -> Plan {
  sim.set_max_delay(0ms)  // The tests aim edits at exact moments.
  io.save("walls", "1\n")
  io.save("rooms", "1\n")
  Plan {
    inputs: [
      Input { path: "walls", copied_to: "inputs/1/walls" },
      Input { path: "rooms", comments: comments.Style { marker: "#", placement: :own_line } },
    ],
    calculation: Calculation {
      program: cli.read<Command>("freshrun").program,
      arguments: [],
      grace: 5s,
    },
    restarts: 3,
    settle: 2s,
    max_wait: 1m,
  }
}

data Settled { after: Duration, sizes: List<Int>, unlisted: List<Int?> }

// Saves rooms while the copy for a restart is being made, from 2s to 2.4s.
fn settle_with_late_save(text: Str) -> Settled {
  plan = copying_plan()
  store = Results.open("out")
  draft = store.new_draft()
  began = Clock.monotonic()
  var inputs = Watcher.start(plan.inputs, store.scratch())
  (lineup, _) = tasks.all(
    () => with Disk = SlowDisk { delay: 200ms } { settle(plan, draft, edit inputs, plan.settle) },
    () => {
      _ = tasks.sleep(2100ms)
      io.save("rooms", text)
    },
  )

  Settled {
    after: Clock.monotonic() - began,
    sizes: lineup.versions.map(version => version.size),
    unlisted: inputs.read_ready().map(((_, sighting)) => sighting.version?.size),
  }
}

test "a change while the copies are being made starts the wait over" {
  settled = settle_with_late_save("22\n")
  expect settled.after >= 4100ms and settled.sizes == [2, 3] and settled.unlisted.is_empty()
}

test "a comment edit then doesn't, and is kept for the attempt to list" {
  settled = settle_with_late_save("#\n1\n")
  expect settled.after < 3s and settled.sizes == [2, 2] and settled.unlisted == [some(4)]
}

test "comment edits while the first copies are being made are ignored" {
  plan = copying_plan()
  io.save("walls", "0.35\n".repeat(600))
  store = Results.open("out")
  draft = store.new_draft()
  var inputs = Watcher.start(plan.inputs, store.scratch())
  (lineup, _) = tasks.all(
    () => with Disk = SlowDisk { crawls: true } { settle(plan, draft, edit inputs, 0s) },
    () => for text in ["#\n1\n", "##\n1\n"] {
      _ = tasks.sleep(1s)
      io.save("rooms", text)
    },
  )

  var attempt = Attempt.new(lineup.versions, 1)
  seen = inputs.read_all()
  record(inputs, seen, edit attempt)
  expect attempt.verdict() == :current and not attempt.inputs[1].edits.is_empty()
}

test "a restart doesn't begin from a version that changed early in a long copy" {
  plan = copying_plan()
  io.save("walls", "0.35\n".repeat(600))
  store = Results.open("out")
  draft = store.new_draft()
  var inputs = Watcher.start(plan.inputs, store.scratch())
  (lineup, _) = tasks.all(
    () => with Disk = SlowDisk { crawls: true } { settle(plan, draft, edit inputs, plan.settle) },
    () => {
      _ = tasks.sleep(2100ms)
      io.save("rooms", "22\n")
    },
  )

  expect lineup.versions[1].size == 3 and inputs.read_ready().is_empty()
}

test "a change that only the copy shows is read, and copied again" {
  plan = copying_plan()
  store = Results.open("out")
  draft = store.new_draft()
  var inputs = Watcher.start(plan.inputs, store.scratch())
  Fs.files["walls"] = copy "22\n".bytes
  expect settle(plan, draft, edit inputs, 0s).versions[0].size == 3
  expect io.read_text("{draft.path}/inputs/1/walls") == "22\n"
}
