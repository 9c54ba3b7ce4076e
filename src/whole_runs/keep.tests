// Whole runs under --keep.
import exec { Script }
import io
import server/scenarios { CommandResult, main_host, run_command, start_command }
import ../main { with_tool }
import ./helpers {
  at_each_file_operation, contents, edit_files, hash, inputs, rooms_in, save, start,
  terminate_at_each_file_operation,
}

with scenarios

// The names in the results folder, but for .freshrun.
fn names_in_out() -> List<Text> {
  names = main_host().run_function(() => io.list_names("out") catch error { panic("{error}") })
  names.filter(name => name != ".freshrun")
}

test "each removal is logged, and only the new result is printed" {
  with_tool(() => {
    edit_files("put out/result-9998/a; put out/result-9999/a; put out/result-10000-stale/a")
    expect run_command("{inputs} --keep 2 calc") == CommandResult {
      stdout: "current out/result-10001\n",
      stderr: "freshrun: removed out/result-9998\nfreshrun: removed out/result-9999\n",
    }

    expect names_in_out() == ["last-good", "result-10000-stale", "result-10001"]
  })
}

test "a stale run keeps the last good result, and says why" {
  with_tool(() => {
    for _ in 0..2 { expect run_command("{inputs} calc").exit_code == 0 }
    process = start("--restarts 0 --keep 1")
    save("rooms", "5\n")
    expect process.wait_for_exit(1m) == 3 and process.stdout() == "stale out/result-0003-stale\n"
    expect process.stderr().contains("kept out/result-0002, since it's the last good result\n")
    expect names_in_out() == ["last-good", "result-0002", "result-0003-stale"]
    expect rooms_in("last-good") == [hash("1\n")]
  })
}

test "a run that gives up, is interrupted or finds the folder in use removes nothing" {
  with_tool(() => {
    edit_files("put out/result-0001/a; put out/result-0002/a")
    process = start("--keep 1 --max-wait 1s")
    expect run_command("{inputs} --keep 1 calc").exit_code == 2
    is_interrupted = each(true, false)
    if is_interrupted { process.signal(:term) } else { scenarios.remove_file("rooms") }
    expect process.wait_for_exit(1m) == if is_interrupted { 143 } else { 4 }
    expect names_in_out() == ["result-0001", "result-0002"]
  })
}

test "a removal that fails is logged, holds up nothing, and is tried again" {
  with_tool(() => {
    edit_files("put out/result-0001/disk/a; put out/result-0002/a")
    main_host().edit_disk(disk => disk.mount("out/result-0001/disk"))
    failure = "freshrun: can't remove out/result-0001: "
    first = run_command("{inputs} --keep 1 calc")
    expect first.exit_code == 0 and first.stdout == "current out/result-0003\n"
    expect first.stderr.starts_with(failure)
    expect first.stderr.ends_with("it's busy\nfreshrun: removed out/result-0002\n")
    expect run_command("{inputs} calc") == CommandResult { stdout: "current out/result-0004\n" }
    again = run_command("{inputs} --keep 9 calc")
    expect again.exit_code == 0 and again.stderr.starts_with(failure)
  })
}

type Keep = Int where 1 <= it <= 3
type KeepStep = current(Keep?) | stale(Keep?) | failed(Keep?) | issue(newest: Bool)
type KeepSteps = List<KeepStep> where it.size <= 8

// What the results folder should have. `results` are from the oldest to the newest.
data ResultsModel {
  results: List<(Int, Text)> = [],
  issued: List<Text> = [],
  last_good: Text? = none,
}

// Adds a result, and returns its name.
fn ResultsModel.add(edit self, is_stale: Bool, keep: Keep?) -> Text {
  number = (@results.last()?.0 else 0) + 1
  name = "result-{number.zero_pad(4)}{if is_stale { "-stale" } else { "" }}"
  @results.push((number, name))
  if not is_stale { @last_good = name }
  if keep is some(count) {
    newest = copy @results.last_items(count)
    @results = @results.filter(each => newest.has(each) or each.1 == @last_good)
  }

  name
}

fn KeepStep.run(self, edit model: ResultsModel) {
  match self {
    :current(keep) | :stale(keep) => {
      is_stale = self is :stale(_)
      process = start("--restarts 0 {keep_option(keep)}")
      if is_stale { save("rooms", "{Exec.calls.size}0\n") }
      expect process.wait_for_exit(1m) == if is_stale { 3 } else { 0 }
      expect process.stdout().ends_with(" out/{model.add(is_stale, keep)}\n")
    }
    :failed(keep) => expect run_command("{inputs} {keep_option(keep)} broken").exit_code == 1
    :issue(is_newest) => if not model.results.is_empty() {
      (_, name) = model.results.remove(if is_newest { model.results.size - 1 } else { 0 })
      issued = "{name}-issued-{model.issued.size}"
      edit_files("mv out/{name} out/{issued}")
      model.issued.push(issued)
    }
  }
}

fn keep_option(keep: Keep?) -> Text { keep.map(count => "--keep {count}") else "" }

test "any series of runs and renames leaves what a simple model says" (steps: KeepSteps) {
  set_time_limit(120s)
  with_tool(() => {
    Exec.register("calc", Script { steps: [:sleep(11s)] })
    Exec.register("broken", Script { code: 7 })
    edit_files("mkdir out")
    var model = ResultsModel {}
    for step in steps {
      step.run(edit model)
      expected = model.results.map(each => Text(each.1)) + model.issued
      expect names_in_out().filter(name => name != "last-good") == expected.sorted()
      expect expected.all(name => contents("out/{name}/inputs.json") is not none)
    }
  })
}

const old_files = "put out/result-0001/a; put out/result-0001/b; put out/result-0002/a"

// Whether a result that was first named result-0001 has all of its files.
fn is_whole(name: Str) -> Bool {
  ["a", "b"].all(file => contents("out/{name}/{file}") == "1\n")
}

test "whenever I save a result by renaming it, I get all of it, or find that it has gone" {
  set_time_limit(120s)
  with_tool(() => {
    Exec.register("quick", Script {})
    edit_files(old_files)
    (ran, is_saved) = at_each_file_operation(
      300,
      () => run_command("{inputs} --keep 1 quick"),
      () => {
        is_there = names_in_out().has("result-0001")
        if is_there { edit_files("mv out/result-0001 out/result-0001-issued") }
        is_there
      },
    )

    expect ran.exit_code == 0 and ran.stdout == "current out/result-0003\n"
    expect is_whole("result-0001-issued") == (is_saved == true)
    expect ran.stderr.contains("removed out/result-0001\n") == (is_saved != true)
    expect not names_in_out().has("result-0002")
  })
}

test "whenever a signal comes, old results only go if the new one is made and printed" {
  set_time_limit(120s)
  with_tool(() => {
    Exec.register("quick", Script {})
    edit_files(old_files)
    process = start_command("{inputs} --keep 1 quick")
    terminate_at_each_file_operation(300, process)
    is_made = names_in_out().has("result-0003")
    expect process.stdout() == if is_made { "current out/result-0003\n" } else { "" }
    if names_in_out().has("result-0001") {
      expect is_whole("result-0001")
    } else {
      expect is_made and process.stderr().contains("out/result-0001")
    }
  })
}
