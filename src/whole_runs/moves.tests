// Whole runs whose results folder, or a folder on the way to their output, is moved.
import exec { Script }
import server/scenarios { HostProcess, main_host, run_command, start_command, wait }
import ../main { with_tool }
import ./helpers { contents, edit_files, run_file_command, save, start }

with scenarios

// Something that's done while the calculation runs. `home` is where the results folder is then.
table FolderMove | commands: Str                                    | home: Str   | is_moved: Bool {
  renamed        | "mv job/out old"                                 | "old"       | true
  job_renamed    | "mv job job-2"                                   | "job-2/out" | true
  replaced       | "mv job/out old; mkdir job/out"                  | "old"       | true
  blocked        | "mv job job-2; put job"                          | "job-2/out" | true
  looped         | "mv job/out old; ln out job/out"                 | "old"       | true
  put_back       | "mv job job-2; mv job-2 job"                     | "job/out"   | false
  linked         | "mv job/out old; ln ../old job/out"              | "old"       | false
  unlinked       | "rm shortcut; mkdir shortcut"                    | "job/out"   | false
  neighbor       | "mv job/out/result-0001 job/out/result-0001-old" | "job/out"   | false
}

// Starts a calculation that has printed a line, and returns the path that it got for {out}.
fn start_job(script: Script) -> (HostProcess, Text) {
  edit_files("mkdir job; ln job shortcut")
  expect run_command("-o job/out -i rooms calc").exit_code == 0
  Exec.register_once("calc", script)
  process = start_command("-o shortcut/out -i rooms calc \{out\}")
  wait(10s)
  (process, copy Exec.calls[1][1])
}

// Does what `mkdir -p` and a write would, if they can.
fn write_map(out: Str) {
  main_host().run_function(() => run_file_command(["put", "{out}/map.txt"]) catch _ {})
}

const printing: List<exec.ScriptStep> = [:stdout("45\n"), :sleep(1m)]

test "whatever is moved, there's a result with all of the output, or else none and no restart" {
  with_tool(() => {
    move = each(FolderMove.all)
    ending = each("succeeds", "fails", "is stopped")
    if ending != "succeeds" and not move.is_moved { return }
    (process, out) =
      start_job(Script { steps: printing, code: if ending == "fails" { 7 } else { 0 } })
    edit_files(move.commands)
    if not move.is_moved or each(true, false) { write_map(out) }
    if ending == "is stopped" { save("rooms", "5\n") }
    expect process.wait_for_exit(2m) == if move.is_moved { 2 } else { 0 }
    expect process.stderr().contains("was moved") == move.is_moved and Exec.calls.size == 2
    last_good = "{move.home}/last-good"
    if move.is_moved {
      expect process.stdout() == "" and contents("{last_good}/stdout.txt") == ""
      expect contents("{move.home}/result-0002/stdout.txt") is none
      draft = out.trim_prefix("/here/job/out/").trim_suffix("/files")
      expect contents("{move.home}/{draft}/stdout.txt") == "45\n"
    } else {
      expect contents("{last_good}/stdout.txt") == "45\n"
      expect contents("{last_good}/files/map.txt") == "1\n"
    }
  })
}

test "nor is there a result if any other folder on the way to the output is taken away" {
  with_tool(() => {
    (process, out) = start_job(Script { steps: printing })
    names = out.split('/').list()
    folder = names[..names.size - each(1..=4)].join("/")
    edit_files(each("mv {folder} away", "rm {folder}"))
    write_map(out)
    expect process.wait_for_exit(2m) == 2 and process.stdout() == ""
    expect contents("job/out/result-0002/inputs.json") is none
  })
}

test "a results folder that's moved between attempts is reported too" {
  with_tool(() => {
    process = start()
    save("rooms", "5\n")
    edit_files("mv out old")
    expect process.wait_for_exit(1m) == 2 and process.stderr().contains("was moved")
  })
}
