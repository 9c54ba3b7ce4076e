// Starts and stops the user's program.
import cli
import exec
import io
import tasks
import unix
import ./manifest { Input }
import ./placeholders
import ./results { Draft }
import ./suspension

// `grace` is how long its processes get to exit before they're killed.
pub data Calculation { program: cli.Setting, arguments: List<Text>, grace: Duration }

pub data CannotStart { reason: LogLine }

pub type Ending =
  | succeeded
  | exited(Int)
  | killed(Int)
  | left_processes  // they had to be killed, so the output may be incomplete

pub type Process { child: exec.Child, grace: Duration }

pub fn Calculation.words(self) -> List<Text> { [Text(@program.text())] + @arguments }

pub fn Calculation.start(self, draft: Draft, declared: [Input], starting: [Input]) -> Process {
  out = io.real_path(draft.files())
  options = exec.Start {
    output: :file(draft.stdout(), :truncate),  // As with a shell's >, so that it can seek.
    error: :inherit,
    group: :tree(forever),  // Its time would run on in a suspension, so `limit_leftovers` keeps it.
    env: [exec.Variable { name: "FRESHRUN_OUT", value: out }],
  }

  folder = io.real_path(draft.path)
  words = @arguments.flat_map(word => placeholders.fill_in(word, declared, starting, folder, out))
  match suspension.start(exec.any_program(@program.setting(), words), options) {
    :started(child) => Process { child, grace: @grace }
    :not_runnable => fail CannotStart { reason: "it isn't a program" }
    :failed(reason) => fail CannotStart { reason: "{reason}" }
  }
}

pub fn Process.has_ended(self) -> Bool { Exec.has_ended(@child) }

// Waits for the program and all that it started. It loses nothing if it's canceled.
pub fn Process.wait(self) { _ = Exec.wait_without_reaping(@child) }

// Runs `work`. Meanwhile, if any process outlives the program by the grace period, all are killed.
pub fn Process.limit_leftovers<R, E>(self, work: fn() -> R fails E) -> R fails E {
  tasks.cancel_when(work, () => {
    if @wait_for_program() and suspension.sleep(@grace) { _ = Exec.signal(@child, :kill, true) }
    _ = tasks.sleep(forever)
  })
}

// Waits for the program alone. Returns false if its end wasn't seen.
fn Process.wait_for_program(self) -> Bool {
  pid = Exec.pid(@child)
  match Machine.process(pid) {
    :ok(info) =>
      info.start_time is some(time) and ProcessControl.wait_for_exit(pid, time) is :exited
    :failed(reason) => reason is :missing
  }
}

// Returns how a process that has ended did so, or none if the task is canceled.
pub fn Process.finish(self) -> Ending? {
  claim if result is some(:succeeded) {
    exec.wait_for_end returned :exited(0) and exec.wait_and_kill_leftovers returned some(false)
  }

  had_leftovers = try exec.wait_and_kill_leftovers(@child)
  match exec.wait_for_end(@child) {
    :exited(0) => if had_leftovers { :left_processes } else { :succeeded }
    :exited(code) => :exited(code)
    :killed(signal) => :killed(signal)
    :timed_out => none
    :gone => panic("a process is only finished once")
  }
}

// However it then exits, its output is of no use.
pub fn Process.stop(self) {
  _ = Exec.signal(@child, :term, true)
  _ = Exec.signal(@child, :cont, true)  // Something else may have stopped it.
  tasks.uncanceled(
    forever,
    () => tasks.cancel_when(() => @wait(), () => _ = suspension.sleep(@grace)),
  )
  _ = exec.stop(@child, :kill, 0s)
}
