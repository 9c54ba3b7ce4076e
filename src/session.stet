// Runs the calculation while its inputs are watched, and publishes what it makes.
import io
import tasks
import ./attempts { Attempt }
import ./calculation { Calculation, Ending, Process }
import ./edits { Sighting }
import ./manifest { Input, Manifest }
import ./results { Results }
import ./watcher { Watcher }

pub data Plan { inputs: List<Input>, calculation: Calculation }

pub type Outcome = current(Path) | stale(Path) | failed(Ending, draft: Path)

pub fn run(plan: Plan, store: Results) -> Outcome {
  var inputs = Watcher.start(plan.inputs, store.scratch())
  if inputs.problem() is some(error) { fail error }
  versions = inputs.versions() else fail io.error(store.scratch(), :busy)

  draft = store.new_draft()
  var attempt = Attempt.new(versions, 0)
  started = Clock.now()
  process = plan.calculation.start(draft)
  ending = supervise(plan, process, edit inputs, edit attempt) catch error {
    process.stop()
    fail error
  }

  if ending is not :succeeded { return :failed(ending, draft.path) }
  listed = Manifest(attempt, plan.inputs, manifest.Run {
    command: plan.calculation.words(),
    folder: io.real_path("."),
    attempt: 1,
    started,
    checked: Clock.now(),
  })

  // A signal mustn't come between a result and its link.
  path = tasks.uncanceled(forever, () => store.publish(draft, listed))
  if listed.label is :current { :current(path) } else { :stale(path) }
}

pub data Interrupted {}

// Records the edits until the calculation has ended, and then reads every input once more.
fn supervise(plan: Plan, process: Process, edit inputs: Watcher, edit attempt: Attempt) -> Ending {
  while not process.has_ended() {
    tasks.cancel_when(() => inputs.wait(), () => process.wait())
    if tasks.is_canceled() { fail Interrupted {} }
    record(plan, inputs.look(), edit attempt)
  }

  ending = process.finish() else fail Interrupted {}
  record(plan, inputs.read_all(), edit attempt)
  ending
}

fn record(plan: Plan, sightings: [(Size, Sighting)], edit attempt: Attempt) {
  for (at, sighting) in sightings {
    kind = attempt.record(at, sighting)
    effect: LogLine = if not kind.is_meaningful {
      "ignored"
    } else if attempt.verdict() is :restart {
      "restarting"
    } else {
      "no restart is left, so the result will be stale"
    }

    Log.line("freshrun: {plan.inputs[at].path}: {kind.description}; {effect}")
  }
}
