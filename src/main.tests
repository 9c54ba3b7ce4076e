// These tests run the real main on a simulated machine, where the calculation takes a minute.
import codec
import exec { Script }
import json
import sha256
import server/scenarios { CommandResult, HostProcess, main_host, run_command, start_command, wait }

const inputs = "-o out --input walls --commented # rooms"

with scenarios

fn with_tool(scene: fn()) {
  scenarios.run(main, autostart: false, files: [("rooms", "1\n"), ("walls", "2\n")], () => {
    Exec.register("calc", Script { steps: [:sleep(1m)] })
    scene()
  })
}

// Saves as an editor would, and leaves time for that to be seen.
fn save(name: Str, text: Str) {
  main_host().run_function(() => io.save("./{name}", text) catch error { panic("{error}") })
  wait(100ms)
}

// Unlike the scene's own read_file, this follows links.
fn contents(path: Str) -> Text? {
  main_host().run_function(() => {
    some(io.read_text(routes.path_of(path))) catch io.Error { reason: :missing, .. } { none }
  })
}

fn start(options: Str = "") -> HostProcess {
  process = start_command("{inputs} {options} calc")
  wait(10s)
  process
}

fn hash(text: Str) -> Text { codec.hex(sha256.sha256(text)) }

fn manifest_in(result: Str) -> manifest.Manifest {
  json.decode<manifest.Manifest>(contents("out/{result}/inputs.json") else panic("no {result}"))
}

// The hashes that a result lists for rooms.
fn rooms_in(result: Str) -> List<Text> {
  entry = copy manifest_in(result).inputs[1]
  [entry.version.sha256] + entry.edits.map(each => each.version?.sha256 else "gone")
}

test "an undisturbed run is current, and lists its inputs" {
  with_tool(() => {
    expect run_command("{inputs} calc -x") == CommandResult { stdout: "current out/result-0001\n" }
    listed = manifest_in("last-good")
    expect listed.label == :current and listed.run.command == ["calc", "-x"]
    expect listed.inputs.map(entry => entry.version.file) == ["/here/walls", "/here/rooms"]
    expect listed.inputs.map(entry => entry.version.sha256) == [hash("2\n"), hash("1\n")]
  })
}

test "comment edits and unchanged saves are ignored, and the comment edits are listed" {
  with_tool(() => {
    process = start()
    save("rooms", "# hall\n1\n")
    save("walls", "2\n")
    expect process.wait_for_exit(1m) == 0 and Exec.calls.size == 1
    expect rooms_in("last-good") == [hash("1\n"), hash("# hall\n1\n")]
  })
}

test "a comment in a file that isn't marked is a change" {
  with_tool(() => {
    process = start()
    save("walls", "# brick\n2\n")
    expect process.wait_for_exit(1m) == 3
  })
}

test "a change that's undone makes the result stale, and the last good one stays" {
  with_tool(() => {
    expect run_command("{inputs} calc").exit_code == 0
    process = start()
    save("rooms", "5\n")
    save("rooms", "1\n")
    expect process.wait_for_exit(1m) == 3 and process.stdout() == "stale out/result-0002-stale\n"
    expect rooms_in("result-0002-stale") == [hash("1\n"), hash("5\n"), hash("1\n")]
    expect contents("out/last-good/inputs.json") == contents("out/result-0001/inputs.json")
  })
}

test "a calculation that fails or is interrupted makes no result" {
  with_tool(() => {
    Exec.register("broken", Script { code: 7 })
    failed = run_command("{inputs} broken")
    expect failed.exit_code == 1 and failed.stderr.contains("failed with exit code 7")

    process = start()
    process.signal(:term)
    expect process.wait_for_exit(10s) == 143 and Exec.signals.has(:term)
    expect contents("out/result-0001/inputs.json") is none
  })
}

test "a second run can't use the same results folder" {
  with_tool(() => {
    process = start()
    expect run_command("{inputs} calc")
      == CommandResult { exit_code: 2, stderr: "freshrun: another run is using out\n" }
    expect process.wait_for_exit(1m) == 0
  })
}

table Mistake | arguments: Str         | message: Str {
  no_inputs   | "-o out calc"          | "at least one input is needed"
  missing     | "-o out -i doors calc" | "doors\": no such file or folder"
  folder      | "-o out -i . calc"     | "folder"
  no_program  | "-o out -i walls gone" | "can't start gone"
}

test "a run that can't begin says why" {
  with_tool(() => {
    Exec.only_scripts = true
    mistake = each(Mistake.all)
    result = run_command(mistake.arguments)
    expect result.exit_code == 2 and result.stderr.contains(mistake.message)
  })
}
