// freshrun --results FOLDER --input FILE... PROGRAM [ARGUMENT...]
import cli
import io
import sockets
import tasks
import ./calculation { Calculation, Ending }
import ./comments { Marker, Placement }
import ./manifest { Input }
import ./placeholders
import ./results { Results }
import ./retention
import ./session { Outcome, Plan }
import ./routes
import ./suspension

// Runs a calculation, and watches its input files for edits. The calculation writes to standard
// output, or to the folder that {out} stands for in its arguments. There, {copy:FILE} stands for a
// private copy of an input. A FILE with * or ** in it is a pattern, whose members are handed over
// by {files:PATTERN}, or as copies by {copy:PATTERN} or {folder:PATTERN}. With --keep, a run that
// makes a result then removes the older ones, current or stale, but never the last good one.
data Options {
  results: cli.File,                    // where to keep the results
  input: List<cli.File>,                // an input in which every byte matters
  commented: List<(Marker, cli.File)>,  // an input whose lines that begin with MARKER are comments
  inline: List<(Marker, cli.File)>,     // the same, and a comment may also follow a value
  restarts: u32 = 3,                    // how many times the calculation may be restarted
  settle: Duration = 2s,                // how long the inputs have to go unchanged before a restart
  max_wait: Duration = 10m,             // how much longer than that to wait before giving up
  grace: Duration = 5s,                 // how long the calculation gets to stop before it's killed
  keep: retention.Count?,               // keep only the N newest results, and remove the rest
  program: cli.Setting,
  arguments: cli.Rest,
} where input.size + commented.size + inline.size > 0, "at least one input is needed"

Options is cli.Cli {
  results as "-o --results FOLDER"
  input as "-i --input FILE"
  commented as "--commented MARKER FILE"
  inline as "--inline-commented MARKER FILE"
  program as "PROGRAM"
  arguments as "ARGUMENT"
}

table Exit  | code: u8 {
  current   | 0
  failed    | 1
  trouble   | 2
  stale     | 3
  unsettled | 4
}

fn marked_inputs(files: [(Marker, cli.File)], placement: Placement) -> List<Input> {
  files.map(((marker, file)) => Input {
    path: file.text(),
    comments: comments.Style { marker, placement },
  })
}

spec fn is_marked(input: Input, declared: (Marker, cli.File), placement: Placement) -> Bool {
  input.path == declared.1.text()
    and input.comments is some(style)
    and style.marker == declared.0
    and style.placement == placement
}

fn plan_of(options: Options) -> Plan {
  // Each declaration becomes an input, with just the kind of comments that it asked for.
  claim result.inputs.size == options.input.size + options.commented.size + options.inline.size
  claim every at, file in options.input {
    result.inputs[at].path == file.text() and result.inputs[at].comments is none
  }

  claim every at, declared in options.commented {
    is_marked(result.inputs[options.input.size + at], declared, :own_line)
  }

  claim every at, declared in options.inline {
    is_marked(result.inputs[options.input.size + options.commented.size + at], declared, :inline)
  }

  claim result.restarts == options.restarts and result.settle == options.settle
  claim result.max_wait == options.max_wait and result.calculation.grace == options.grace

  var inputs = options.input.map(file => Input { path: file.text() })
  inputs += marked_inputs(options.commented, :own_line)
  inputs += marked_inputs(options.inline, :inline)
  placeholders.assign_places(edit inputs, options.arguments.texts())
  Plan {
    inputs,
    calculation: Calculation {
      program: options.program,
      arguments: options.arguments.texts(),
      grace: options.grace,
    },
    restarts: options.restarts,
    settle: options.settle,
    max_wait: options.max_wait,
  }
}

fn describe(ending: Ending) -> LogLine {
  match ending {
    :succeeded => "succeeded"
    :exited(code) => "failed with exit code {code}"
    :killed(signal) => "was killed by signal {signal}"
    :left_processes => "left processes running, which were killed"
  }
}

fn report(outcome: Outcome) -> u8 {
  claim result == match outcome {
    :current(_) => 0
    :failed(_, _) => 1
    :stale(_) => 3
  }

  match outcome {
    :current(path) => {
      Console.print("current {path.display()}")
      Exit.current.code
    }
    :stale(path) => {
      Console.print("stale {path.display()}")
      Exit.stale.code
    }
    :failed(ending, draft) => io.report(
      Exit.failed.code,
      "freshrun: the calculation {describe(ending)}; until the next run, its output is in {draft}",
    )
  }
}

fn report_trouble(message: LogLine) -> u8 { io.report(Exit.trouble.code, "freshrun: {message}") }

fn report_unsettled(problem: io.Error?) -> u8 {
  reason: LogLine = if problem is some(error) { "{error}" } else { "they kept changing" }
  io.report(Exit.unsettled.code, "freshrun: gave up waiting for the inputs: {reason}")
}

fn run(options: Options) -> u8 {
  // Results are only removed under --keep, with its number, by a run that has made one.
  claim before Results.remove_old(_, keep) {
    options.keep == keep and last session.run returned :current(_) | :stale(_)
  }

  claim after session.run returned :current(_) | :stale(_) {
    options.keep is none or Results.remove_old called
  }

  claim never uses Results.retire except [Results.remove_old]

  // However that goes, such a run exits with its result's code.
  claim if session.run returned :current(_) { result == 0 }
  claim if session.run returned :stale(_) { result == 3 }

  plan = plan_of(options)
  for argument in plan.calculation.arguments {
    if placeholders.mistake_in(argument, plan.inputs) is some(mistake) {
      return report_trouble("{argument} {mistake.message}")
    }
  }

  store = Results.open(options.results.path()) catch error {
    if error.reason is :busy {
      return report_trouble("another run is using {options.results}")
    }

    return report_trouble("{error}")
  }

  outcome = session.run(plan, store) catch failure {
    return report_trouble(match failure {
      session.Unsettled { problem } => return report_unsettled(problem)
      session.Interrupted(_) | io.Error { reason: :canceled, .. } => "interrupted"
      session.Moved(_) => "the results folder was moved, so there's no result; any output is in its .freshrun/scratch/"
      io.Error(error) => "{error}"
      calculation.CannotStart(error) => "can't start {options.program.text()}: {error.reason}"
      routes.CannotWatch { path, reason: :full | :too_many } =>
        "can't watch {path}: the system's limit on inotify watches or instances was reached"
      routes.CannotWatch { path, reason } => "can't watch {path}: {reason}"
    })
  }

  if options.keep is some(keep) and outcome is :current(_) | :stale(_) {
    store.remove_old(keep) catch error { Log.line("freshrun: can't remove old results: {error}") }
  }

  report(outcome)
}

fn main() -> u8 {
  options = cli.read<Options>("freshrun") catch error { return cli.report(error) }

  // A signal cancels the run, which then needs long enough to stop the calculation.
  (code, received) = suspension.allow(() => {
    sockets.until_signal([:int, :term, :hup], options.grace + 5s, () => run(options))
  })

  if received is some(signal) { Signals.exit_with_signal(signal) }
  code
}
