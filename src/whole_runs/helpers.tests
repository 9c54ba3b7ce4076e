// Starts runs, edits their files and reads their results, inside `main.with_tool`.
import codec
import file_details
import io
import json
import sha256
import sim
import server/scenarios { HostProcess, main_host, start_command, wait }
import ../edits
import ../manifest
import ../routes

pub const inputs = "-o out --input walls --commented # rooms"

pub const site = "-o out --commented # site/**/*.csv"

pub fn start(options: Str = "") -> HostProcess {
  process = start_command("{inputs} {options} calc")
  wait(10s)
  process
}

pub fn start_site(options: Str = "", arguments: Str = "") -> HostProcess {
  edit_files("put site/b.csv; put site/f1/a.csv; put spare/f2/east/c.csv; put spare/d.csv")
  process = start_command("{site} {options} calc {arguments}")
  wait(10s)
  process
}

// Saves as an editor would, and leaves time for that to be seen.
pub fn save(name: Str, text: Str) {
  main_host().run_function(() => io.save("./{name}", text) catch error { panic("{error}") })
  wait(100ms)
}

// Does each of the commands, which are like "put a; mv a b", with no time between them.
pub fn edit_files(commands: Str) {
  main_host().run_function(
    () => for command in commands.split(';') {
      run_file_command(command.words().list()) catch error { panic("{command}: {error}") }
    }
  )
}

pub fn run_file_command(words: [Str]) {
  path = routes.path_of(words[words.size - 1])
  if words[words.size - 1].cut_last('/') is (folder, some(_)) {
    io.make_folders(routes.path_of(folder))
  }

  match words {
    ["put", _] => io.save(path, "1\n")
    ["put", text, _] => io.save(path, text.replace(",", "\n"))
    ["mv", from, _] => io.rename(routes.path_of(from), path)
    ["ln", target, _] => file_details.make_symlink(routes.path_of(target), path)
    ["rm", _] => io.remove_tree(path)
    ["mkdir", _] => io.make_folders(path)
    ["shut", _] => file_details.chmod(path, 0)
    ["mkfifo", _] => file_details.make_pipe(path, 0o644)
    else => panic("no such command")
  }
}

// Unlike the scene's own read_file, this follows links.
pub fn contents(path: Str) -> Text? {
  main_host().run_function(() => {
    some(io.read_text(routes.path_of(path))) catch io.Error { reason: :missing, .. } { none }
  })
}

pub fn hash(text: Str) -> Text { codec.hex(sha256.sha256(text)) }

pub fn manifest_in(result: Str) -> manifest.Manifest {
  json.decode<manifest.Manifest>(contents("out/{result}/inputs.json") else panic("no {result}"))
}

pub fn first_version(entry: manifest.Entry) -> edits.Version {
  entry.first() else panic("{entry.path} has no starting version")
}

// The hashes that a result lists for rooms.
pub fn rooms_in(result: Str) -> List<Text> {
  entry = copy manifest_in(result).inputs[1]
  [first_version(entry).sha256] + entry.edits.map(each => each.version?.sha256 else "gone")
}

// The paths that a result lists with a starting version.
pub fn started_with(result: Str) -> Text {
  entries = manifest_in(result).inputs.filter(entry => entry.first() is not none)
  entries.map(entry => entry.path).join(" ")
}

// Runs the test once for each file operation that freshrun makes during `work`, and does
// `interruption` just before that one. There have to be fewer than `limit`. In the runs that are
// left over, there's no interruption, and the second result is none.
pub fn at_each_file_operation<A, B>(
  limit: Int,
  work: concurrent fn() -> A,
  interruption: concurrent fn() -> B,
) -> (A, B?) {
  operation = each(1..=limit)
  both = sim.pause_at_file_operation(operation, 1m, work, _ => interruption())
  if operation == limit { expect both.1 is none }  // So no operation was left out.
  both
}

// Likewise sends SIGTERM to a run that would otherwise be current, and waits for it to end.
pub fn terminate_at_each_file_operation(limit: Int, process: HostProcess) {
  (code, signaled) = at_each_file_operation(
    limit,
    () => process.wait_for_exit(1m),
    () => {
      process.signal(:term)
      wait(10ms)
    },
  )

  expect code == if signaled is none { 0 } else { 143 }
}

// Makes a change while freshrun is paused, and returns its time, which none of freshrun's can
// equal.
pub fn time_of(change: fn()) -> Moment {
  wait(10ms)
  now = Clock.now()
  change()
  wait(10ms)
  now
}
