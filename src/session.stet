// Runs the calculation while its inputs are watched, restarts it when they change, and publishes
// what it makes.
import io
import tasks
import ./attempts { Attempt }
import ./calculation { Calculation, Ending, Process }
import ./copies
import ./edits { Sighting, Version }
import ./history
import ./manifest { Input, Manifest }
import ./results { Draft, Results }
import ./routes
import ./suspension
import ./watcher { Lineup, Watcher }

pub data Plan {
  inputs: List<Input>,
  calculation: Calculation,
  restarts: Size,
  settle: Duration,    // how long the inputs have to go unchanged before a restart
  max_wait: Duration,  // how much longer than that to wait for it
}

pub type Outcome = current(Path) | stale(Path) | failed(Ending, draft: Path)

pub data Interrupted {}

// The results folder has left the path that the calculation was given, so output may be elsewhere.
pub data Moved {}

// `problem` is none if the inputs could be read, but kept changing.
pub data Unsettled { problem: io.Error? }

pub fn run(plan: Plan, store: Results) -> Outcome {
  claim Calculation.start.calls.size <= plan.restarts + 1

  // Each attempt starts from what a wait of its own returned, and only the first wait is short.
  claim before settle(_, _, _, quiet) { quiet == plan.settle or not run_attempt called }
  claim before run_attempt(_, _, _, _, starting, fresh) {
    settle.calls.size == run_attempt.calls.size + 1
      and last settle returned lineup
      and starting == lineup.inputs
      and fresh.starts_from(lineup.versions)
  }

  // Each attempt gets a new draft, so no result has any output of an abandoned one.
  claim before run_attempt(_, _, draft, _, _, _) {
    Results.new_draft.calls.size == run_attempt.calls.size + 1
      and last Results.new_draft returned made
      and identical(made, draft)
  }

  // It may be restarted as long as the allowance lasts.
  claim before run_attempt(_, _, _, _, _, fresh) {
    fresh.restarts_left == plan.restarts - run_attempt.calls.size
  }

  claim never uses Calculation.start except [run_attempt]
  claim never uses Results.publish except [run_attempt]
  claim never uses Results.point_last_good except [Results.publish]

  // Each attempt ends by looking for a move of the results folder. But one that comes between
  // attempts, or is to another disk, only shows as some file operation's failure.
  attempt_until_done(plan, store) catch io.Error(error) {
    if error.reason is not :canceled and store.is_known_to_have_moved() { fail Moved {} }
    fail error
  }
}

fn attempt_until_done(plan: Plan, store: Results) -> Outcome {
  var inputs = Watcher.start(plan.inputs, store.scratch(), store.identity())
  if inputs.problem() is some(error) { fail error }

  var restarts: Size = 0
  loop {
    invariant restarts <= plan.restarts and Calculation.start.calls.size <= restarts
    invariant Results.new_draft.calls.size == restarts and run_attempt.calls.size == restarts

    draft = store.new_draft()
    lineup = settle(plan, draft, edit inputs, if restarts == 0 { 0s } else { plan.settle })
    attempt = Attempt.new(lineup.versions, plan.restarts - restarts)
    if run_attempt(plan, store, draft, edit inputs, lineup.inputs, attempt) is some(outcome) {
      return outcome
    }

    restarts += 1
    Log.line("freshrun: restart {restarts} of {plan.restarts}, once the edits have settled")
  }
}

// Waits until every input can be read and none has changed for `quiet`, and returns them as they
// are. The draft then has the copies that were asked for.
fn settle(plan: Plan, draft: Draft, edit inputs: Watcher, quiet: Duration) -> Lineup {
  // By the time that it returns, the last change that was seen is at least `quiet` ago.
  claim if succeeds and quiet > 0s {
    any Clock.monotonic returned now { now - inputs.last_change >= quiet }
  }

  // The copies are of the versions that it returns.
  claim if succeeds {
    last copies.make(_, copied, versions, _) returned true
      and copied == result.inputs
      and versions == result.versions
  }

  deadline = suspension.running_time() + quiet + plan.max_wait
  var empty_patterns = List<Text>()
  loop {
    inputs.catch_up()

    // Nothing is running, so these edits spoil nothing.
    for (at, sighting) in inputs.read_ready() {
      path = inputs.input(at).path
      if sighting.has_joined { Log.line("freshrun: {path}: {edits.Kind.added.description}") }
      if sighting.version is none and inputs.is_awaited(at) {
        Log.line("freshrun: waiting for {path}")
      }
    }

    logged = replace(edit empty_patterns, inputs.empty_patterns())
    for pattern in empty_patterns {
      if not logged.has(pattern) { Log.line("freshrun: waiting for {pattern}") }
    }

    now = Clock.monotonic()
    is_late = suspension.running_time() >= deadline
    left = inputs.last_change + quiet - now
    if left <= 0s and inputs.line_up() is some(lineup) {
      if not copies.make(
        draft,
        lineup.inputs,
        lineup.versions,
        () => inputs.read_small_meanwhile(),
      ) {
        _ = inputs.read_all()
      } else if quiet == 0s or is_still_quiet(edit inputs, now - quiet) {
        return lineup
      }
    }

    if is_late { fail Unsettled { problem: inputs.problem() } }
    inputs.wait(if left > 0s { left } else { forever })
  }
}

// Large copies take a while, and only the small inputs are read meanwhile.
fn is_still_quiet(edit inputs: Watcher, since: MonotonicTime) -> Bool {
  inputs.read_all_edited()
  inputs.last_change <= since and inputs.search_failure is none
}

spec fn no_change_was_seen() -> Bool {
  every Attempt.record returned kind { not kind.is_meaningful }
}

// The list has each version that was seen, and is only current if they all mean the same.
spec fn reflects(listed: Manifest, seen: [(Size, Sighting)]) -> Bool {
  every (at, sighting) in seen {
    listed.inputs.get(at) is some(entry)
      and (listed.label is not :current or history.agrees(entry.first(), sighting))
      and if sighting.version is some(version) {
        history.is_listed(entry.first(), entry.edits, version)
      }
  }
}

// Returns none if the attempt was abandoned for a restart.
fn run_attempt(
  plan: Plan,
  store: Results,
  draft: Draft,
  edit inputs: Watcher,
  starting: [Input],
  take fresh: Attempt,
) -> Outcome? {
  require starting.size == fresh.inputs.size
  claim Calculation.start.calls.size <= 1
  claim if succeeds and result is none { fresh.restarts_left > 0 and Results.publish never called }

  // Only a calculation that ran to its end and succeeded makes a result.
  claim before Results.publish(_, _, listed) {
    listed.label is not :restart
      and Process.stop never called
      and last Process.finish returned some(:succeeded)
  }

  // That result is the draft that the calculation wrote to.
  claim before Calculation.start(_, given, _, _) { identical(given, draft) }
  claim before Results.publish(_, given, _) { identical(given, draft) }

  // Unless the results folder is found in its place once the calculation is over, there's no result
  // and no restart, and the draft is kept.
  claim before Results.is_at(_, _) { Process.stop called or Process.finish returned some(_) }
  claim before Results.publish(_, _, _) { last Results.is_at returned true }
  claim before Results.discard(_, _) { last Results.is_at returned true }
  claim if succeeds { last Results.is_at returned true }

  // The inputs that it's started with come first in the list, and no other has a starting version.
  claim before Calculation.start(_, _, _, given) { given == starting }
  claim before Results.publish(_, _, listed) {
    every at, entry in listed.inputs {
      if at < starting.size {
        entry.path == starting[at].path and entry.pattern == starting[at].pattern
      } else {
        entry.first() is none
      }
    }
  }

  // It's only called current if no edit during the run was found to be meaningful.
  claim before Results.publish(_, _, listed) {
    if listed.label is :current { no_change_was_seen() }
  }

  // The result accounts for the starting versions, and for all that the watcher reported.
  claim before Results.publish(_, _, listed) {
    listed.inputs.size >= fresh.inputs.size
      and every at, entry in listed.inputs { entry.first() == fresh.inputs.get(at)?.first }
      and Watcher.read_all returned _
      and every Watcher.read_ready returned seen { reflects(listed, seen) }
      and every Watcher.read_all returned seen { reflects(listed, seen) }
  }

  // Without a meaningful edit, nothing is restarted or made stale.
  claim if succeeds and result is none | some(:stale(_)) {
    fresh.verdict() is not :current or not no_change_was_seen()
  }

  // A failure is final only if no restart was called for.
  claim if succeeds and result is some(:failed(_, _)) {
    fresh.restarts_left == 0 or no_change_was_seen()
  }

  // However it ends, the calculation has finished or been told to stop.
  claim Calculation.start never returned _ or Process.stop called or Process.finish returned some(_)

  // The outcome has the label that was published.
  claim if succeeds {
    (result is some(:current(_)))
      == any Results.publish(_, _, listed) returned _ { listed.label is :current }
  }

  var attempt = fresh
  home = routes.path_of(store.real_path())
  started = Clock.now()
  process = plan.calculation.start(draft, plan.inputs, starting)
  ended = process.limit_leftovers(() => supervise(process, edit inputs, edit attempt)) catch error {
    process.stop()
    fail error
  }

  if ended is none { process.stop() }
  if not store.is_at(home) { fail Moved {} }

  // A change may be why the calculation failed, so this comes before its ending.
  if attempt.verdict() is :restart {
    store.discard(draft)
    return none
  }

  ending = ended else fail Interrupted {}
  if ending is not :succeeded { return :failed(ending, draft.path) }
  if attempt.verdict() is :current and inputs.search_failure is some(error) { fail error }

  known = List.filled_by(attempt.inputs.size, at => copy (starting.get(at) else inputs.input(at)))
  listed = Manifest(attempt, known, manifest.Run {
    command: plan.calculation.words(),
    folder: io.real_path("."),
    attempt: plan.restarts - attempt.restarts_left + 1,
    started,
    checked: inputs.checked,
  })

  // A signal mustn't come between a result and its link.
  path = tasks.uncanceled(forever, () => store.publish(draft, listed))
  if listed.label is :current { :current(path) } else { :stale(path) }
}

spec fn remembers_changes(earlier: Attempt, later: Attempt) -> Bool {
  (later.verdict() is :current) == (earlier.verdict() is :current and no_change_was_seen())
}

spec fn extends(earlier: Attempt, later: Attempt) -> Bool {
  later.inputs.size >= earlier.inputs.size and every at, now in later.inputs {
    if at < earlier.inputs.size {
      now.first == earlier.inputs[at].first
        and earlier.inputs[at].sightings.is_prefix_of(now.sightings)
    } else {
      now.first is none
    }
  }
}

spec fn has_recorded(attempt: Attempt, seen: [(Size, Sighting)]) -> Bool {
  every (at, sighting) in seen {
    at < attempt.inputs.size and attempt.inputs[at].sightings.has(sighting)
  }
}

// Records the edits until the calculation has ended, and then reads every input once more. Returns
// none, with the calculation still running, if a restart is called for or the task is canceled.
fn supervise(process: Process, edit inputs: Watcher, edit attempt: Attempt) -> Ending? {
  claim remembers_changes(old attempt, attempt)
  claim extends(old attempt, attempt)
  claim every Watcher.read_ready returned seen { has_recorded(attempt, seen) }
  claim every Watcher.read_all returned seen { has_recorded(attempt, seen) }
  claim if succeeds and result is not none {
    after Process.finish returned _ { Watcher.read_all returned _ }
  }

  while not process.has_ended() {
    tasks.cancel_when(() => inputs.wait(), () => process.wait())
    if tasks.is_canceled() { return none }
    seen = inputs.read_ready()
    record(inputs, seen, edit attempt)
    if attempt.verdict() is :restart { return none }
  }

  ending = try process.finish()
  seen = inputs.read_all()
  record(inputs, seen, edit attempt)
  ending
}

fn record(inputs: Watcher, sightings: [(Size, Sighting)], edit attempt: Attempt) {
  claim remembers_changes(old attempt, attempt)
  claim Attempt.record.calls.size == sightings.size
  claim extends(old attempt, attempt) and has_recorded(attempt, sightings)

  for (at, sighting) in sightings {
    attempt.make_room(at)
    kind = attempt.record(at, sighting)
    effect: LogLine = if not kind.is_meaningful {
      "ignored"
    } else if attempt.verdict() is :restart {
      "abandoning this attempt"
    } else {
      "no restart is left, so the result will be stale"
    }

    Log.line("freshrun: {inputs.input(at).path}: {kind.description}; {effect}")
  }
}
