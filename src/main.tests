// These tests run the real main on a simulated machine, where the calculation takes a minute. This
// file has a plain run and those that can't begin. The rest are in whole_runs/, by subject.
import exec { Script }
import server/scenarios { CommandResult, run_command }
import ./whole_runs/helpers { first_version, hash, inputs, manifest_in, start }

with scenarios

// Runs the scene on a machine that has freshrun, the files rooms and walls, and a program calc.
pub fn with_tool(scene: fn()) {
  scenarios.run(main, autostart: false, files: [("rooms", "1\n"), ("walls", "2\n")], () => {
    Exec.register("calc", Script { steps: [:sleep(1m)] })
    scene()
  })
}

test "an undisturbed run is current, and lists its inputs" {
  with_tool(() => {
    expect run_command("{inputs} calc -x") == CommandResult { stdout: "current out/result-0001\n" }
    listed = manifest_in("last-good")
    expect listed.label == :current and listed.run.command == ["calc", "-x"]
    expect listed.inputs.map(entry => first_version(entry).file) == ["/here/walls", "/here/rooms"]
    expect listed.inputs.map(entry => first_version(entry).sha256) == [hash("2\n"), hash("1\n")]
  })
}

test "the list says how each input was declared, and when the calculation ran" {
  with_tool(() => {
    expect run_command("{inputs} calc \{copy:rooms\}").exit_code == 0
    listed = manifest_in("last-good")
    expect listed.inputs.map(entry => entry.comments?.marker) == [none, some("#")]
    expect listed.inputs.map(entry => entry.copied_to) == [none, some("inputs/2/rooms")]
    expect listed.run.checked - listed.run.started >= 1m
  })
}

test "a second run can't use the same results folder" {
  with_tool(() => {
    process = start()
    expect run_command("{inputs} calc")
      == CommandResult { exit_code: 2, stderr: "freshrun: another run is using out\n" }
    expect process.wait_for_exit(1m) == 0
  })
}

table BadCommand | arguments: Str                         | message: Str {
  no_inputs      | "-o out calc"                          | "at least one input is needed"
  missing        | "-o out -i doors calc"                 | "doors\": no such file or folder"
  folder         | "-o out -i . calc"                     | "folder"
  bad_copy       | `-o out -i walls calc {copy:doors}`    | "isn't a declared input"
  no_members     | "-o out -i walls -i doors/*.csv calc"  | "doors/*.csv\": no such file"
  part_list      | `-o out -i r* calc --rooms={files:r*}` | `--rooms={files:r*}`
  bad_pattern    | `-o out -i r* calc {folder:w*}`        | `{folder:w*}`
  keep_none      | "-o out -i walls --keep 0 calc"        | "--keep"
  keep_less      | "-o out -i walls --keep -1 calc"       | "--keep"
  keep_part      | "-o out -i walls --keep 1.5 calc"      | "--keep"
  keep_word      | "-o out -i walls --keep calc calc"     | "--keep"
  keep_blank     | "-o out -i walls --keep= calc"         | "--keep"
  no_program     | "-o out -i walls gone"                 | "can't start gone"
}

test "a run that can't begin says why" {
  with_tool(() => {
    Exec.only_scripts = true
    mistake = each(BadCommand.all)
    result = run_command(mistake.arguments)
    expect result.exit_code == 2 and result.stderr.contains(mistake.message)
  })
}
