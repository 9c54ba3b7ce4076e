// These tests run the real main on a simulated machine, where the calculation takes a minute.
import exec { Script }
import file_details
import unix
import server/scenarios { CommandResult, main_host, run_command, start_command, wait }
import ./whole_runs/helpers {
  at_each_file_operation, contents, first_version, hash, inputs, manifest_in, rooms_in, save, start,
  terminate_at_each_file_operation, time_of,
}

with scenarios

// Runs the scene on a machine that has freshrun, the files rooms and walls, and a program calc.
pub fn with_tool(scene: fn()) {
  scenarios.run(main, autostart: false, files: [("rooms", "1\n"), ("walls", "2\n")], () => {
    Exec.register("calc", Script { steps: [:sleep(1m)] })
    scene()
  })
}

test "an undisturbed run is current, and lists its inputs" {
  with_tool(() => {
    expect run_command("{inputs} calc -x") == CommandResult { stdout: "current out/result-0001\n" }
    listed = manifest_in("last-good")
    expect listed.label == :current and listed.run.command == ["calc", "-x"]
    expect listed.inputs.map(entry => first_version(entry).file) == ["/here/walls", "/here/rooms"]
    expect listed.inputs.map(entry => first_version(entry).sha256) == [hash("2\n"), hash("1\n")]
  })
}

test "the list says how each input was declared, and when the calculation ran" {
  with_tool(() => {
    expect run_command("{inputs} calc \{copy:rooms\}").exit_code == 0
    listed = manifest_in("last-good")
    expect listed.inputs.map(entry => entry.comments?.marker) == [none, some("#")]
    expect listed.inputs.map(entry => entry.copied_to) == [none, some("inputs/2/rooms")]
    expect listed.run.checked - listed.run.started >= 1m
  })
}

test "comment edits and unchanged saves are ignored, and the comment edits are listed" {
  with_tool(() => {
    process = start()
    save("rooms", "# hall\n1\n")
    save("walls", "2\n")
    expect process.wait_for_exit(1m) == 0 and Exec.calls.size == 1
    expect rooms_in("last-good") == [hash("1\n"), hash("# hall\n1\n")]
  })
}

test "a comment in a file that isn't marked is a change" {
  with_tool(() => {
    process = start("--restarts 0")
    save("walls", "# brick\n2\n")
    expect process.wait_for_exit(1m) == 3
  })
}

table Declaration | options: Str                                       | ignores: List<Text> {
  exact           | "-i doors"                                         | []
  own_line        | "--commented # doors"                              | ["# a\noffice #1"]
  inline          | "--inline-commented # doors"                       | ["# a\noffice #1", "office #2"]
  other_marker    | "--commented ; doors"                              | ["; a\noffice #1"]
  also_exact      | "--inline-commented # doors -i doors"              | []
  also_own_line   | "--inline-commented # doors --commented # ./doors" | ["# a\noffice #1"]
}

test "an input has only the comments that every declaration of it allows" {
  with_tool(() => {
    declared = each(Declaration.all)
    edited = each("# a\noffice #1", "; a\noffice #1", "office #2")
    save("doors", "office #1")
    process = start("--restarts 0 {declared.options}")
    save("doors", edited)
    expect process.wait_for_exit(1m) == if declared.ignores.has(edited) { 0 } else { 3 }
  })
}

// An edit of one word in rooms, which is declared with --commented.
table WordEdit | text: Str                           | is_change: Bool {
  rest_of_row  | "# site A\n\"Hall\n#3 east\",old\n" | true
  later_note   | "# site A\n\"Hall\n#3 east\",45\n# old note\nward,38\n" | false
  in_cell      | "hall,\"the \"\"big\"\" one\r\n# old door\r\nshut\",45\r\n" | true
  stray_quotes | "5/8\" gypsum,0.10\nSt Mary's,0.35\n# see,\"Table 2\n# old" | false
  never_closed | "\"Hall,45\n# old note\nward,38\n"  | true
  after_value  | "hall,45 # old note\n"              | true
  empty_cell   | "floor\troom\tdB\n\t#3 east\told\n" | true
  tabbed_notes | "# old note\t\t\n  # old\tnote\n\t# old note\n1\thall\t45\n" | false
}

test "a line that begins with the marker is a comment, unless it's in a row or a quoted cell" {
  with_tool(() => {
    case = each(WordEdit.all)
    restarts = each(0, 1)
    save("rooms", case.text)
    process = start("--restarts {restarts}")
    edited = case.text.replace("old", "new")
    save("rooms", edited)
    is_stale = case.is_change and restarts == 0
    expect process.wait_for_exit(2m) == if is_stale { 3 } else { 0 }
    expect process.stderr().contains("ignored") == not case.is_change
    expect Exec.calls.size == if case.is_change { restarts + 1 } else { 1 }
    expect rooms_in(if is_stale { "result-0001-stale" } else { "last-good" }).last() == hash(edited)
  })
}

test "unless options say otherwise, there are three restarts, each after two quiet seconds" {
  with_tool(() => {
    process = start()
    for restart in 1..=4 {
      save("rooms", "{restart}0\n")
      wait(1800ms)
      expect Exec.calls.size == restart
      wait(200ms)
      expect Exec.calls.size == min(restart, 3) + 1
    }

    expect process.wait_for_exit(2m) == 3
  })
}

test "a change that's undone makes the result stale, and the last good one stays" {
  with_tool(() => {
    expect run_command("{inputs} calc").exit_code == 0
    process = start("--restarts 0")
    save("rooms", "5\n")
    save("rooms", "1\n")
    expect process.wait_for_exit(1m) == 3 and process.stdout() == "stale out/result-0002-stale\n"
    expect rooms_in("result-0002-stale") == [hash("1\n"), hash("5\n"), hash("1\n")]
    expect contents("out/last-good/inputs.json") == contents("out/result-0001/inputs.json")
  })
}

test "a burst of edits causes one restart, once it has settled" {
  with_tool(() => {
    process = start("--settle 5s")
    for value in 5..=9 {
      save("rooms", "{value}\n")
      expect Exec.signals.has(:term)
      wait(4s)
      expect Exec.calls.size == 1
    }

    wait(2s)
    expect Exec.calls.size == 2 and process.wait_for_exit(2m) == 0
    expect rooms_in("result-0001") == [hash("9\n")] and manifest_in("last-good").run.attempt == 2
  })
}

table HarmlessSave | name: Str | text: Str {
  same_bytes       | "walls"   | "2\n"
  comment          | "rooms"   | "# hall\n5\n"
}

test "touches and comment edits don't lengthen the wait before a restart" {
  with_tool(() => {
    process = start("--settle 5s")
    save("rooms", "5\n")
    wait(4s)
    harmless = each(HarmlessSave.all)
    save(harmless.name, harmless.text)
    expect Exec.calls.size == 1
    wait(1s)
    expect Exec.calls.size == 2 and process.wait_for_exit(2m) == 0
    expect manifest_in("last-good").inputs
      .any(entry => first_version(entry).sha256 == hash(harmless.text))
  })
}

test "a change that's undone still causes a restart" {
  with_tool(() => {
    process = start()
    save("rooms", "5\n")
    save("rooms", "1\n")
    expect process.wait_for_exit(2m) == 0 and Exec.calls.size == 2
  })
}

test "once the restarts are used up, the calculation finishes and is stale" {
  with_tool(() => {
    process = start("--restarts 2")
    for value in 5..=9 {
      save("rooms", "{value}\n")
      wait(10s)
    }

    expect process.wait_for_exit(2m) == 3 and Exec.calls.size == 3
    expect rooms_in("result-0001-stale") == ["6\n", "7\n", "8\n", "9\n"].map(text => hash(text))
    expect contents("out/last-good/inputs.json") is none
  })
}

test "a calculation that ignores SIGTERM is killed, and edits meanwhile are waited for" {
  with_tool(() => {
    Exec.register_once("calc", Script { steps: [:sleep(1h)], ignores_signals: true })
    process = start()
    save("rooms", "5\n")
    wait(4s)
    save("rooms", "6\n")
    expect process.wait_for_exit(2m) == 0 and Exec.signals.has(:kill) and Exec.calls.size == 2
    expect rooms_in("last-good") == [hash("6\n")]
  })
}

test "a signal gives the calculation its whole grace period, and makes no result" {
  with_tool(() => {
    Exec.register("stubborn", Script { steps: [:sleep(1h)], ignores_signals: true })
    process = start_command("{inputs} --grace 30s stubborn")
    wait(10s)
    (signal, code) = each((unix.SignalKind.hup, 129), (:int, 130), (:term, 143))
    process.signal(signal)
    wait(29s)
    expect Exec.signals.has(:term) and not Exec.signals.has(:kill) and process.exit_code() is none
    expect process.wait_for_exit(2s) == code and Exec.signals.has(:kill)
    expect contents("out/result-0001/inputs.json") is none
  })
}

test "whenever a signal comes, there's no result, or else it's the last good one" {
  set_time_limit(120s)
  with_tool(() => {
    Exec.register("quick", Script {})
    process = start_command("{inputs} quick")
    terminate_at_each_file_operation(220, process)
    expect contents("out/last-good/inputs.json") == contents("out/result-0001/inputs.json")
  })
}

test "a calculation that fails is restarted if a change is only found after its end" {
  with_tool(() => {
    Exec.register_once("calc", Script { steps: [:sleep(10200ms)], code: 7 })
    process = start()
    scenarios.remove_file("rooms")
    wait(1s)
    save("rooms", "5\n")
    expect process.wait_for_exit(2m) == 0 and Exec.calls.size == 2
  })
}

test "the time to settle doesn't count against the longest wait" {
  with_tool(() => {
    process = start("--settle 20s --max-wait 5s")
    save("rooms", "5\n")
    wait(4s)
    save("rooms", "6\n")
    expect process.wait_for_exit(2m) == 0 and Exec.calls.size == 2
  })
}

test "a restart waits for a missing input, but not forever" {
  with_tool(() => {
    process = start("--max-wait 1m")
    scenarios.remove_file("rooms")
    wait(30s)
    expect Exec.calls.size == 1 and process.exit_code() is none
    if each(true, false) {
      save("rooms", "1\n")
      expect process.wait_for_exit(2m) == 0
    } else {
      expect process.wait_for_exit(1m) == 4 and process.stderr().contains("rooms\": no such file")
    }
  })
}

test "an input that goes missing before the restart is named" {
  with_tool(() => {
    process = start()
    save("rooms", "5\n")
    scenarios.remove_file("walls")
    wait(30s)
    expect process.stderr().ends_with("freshrun: waiting for walls\n")
  })
}

test "edits that never settle end the run" {
  with_tool(() => {
    process = start("--max-wait 5s")
    for value in 5..15 {
      save("rooms", "{value}\n")
      wait(1s)
    }

    expect process.exit_code() == 4 and process.stderr().contains("they kept changing")
  })
}

test "a calculation that fails or is interrupted makes no result" {
  with_tool(() => {
    Exec.register("broken", Script { code: 7 })
    failed = run_command("{inputs} broken")
    expect failed.exit_code == 1 and failed.stderr.contains("failed with exit code 7")

    process = start()
    process.signal(:term)
    expect process.wait_for_exit(10s) == 143 and Exec.signals.has(:term)
    expect contents("out/result-0001/inputs.json") is none
  })
}

test "a second run can't use the same results folder" {
  with_tool(() => {
    process = start()
    expect run_command("{inputs} calc")
      == CommandResult { exit_code: 2, stderr: "freshrun: another run is using out\n" }
    expect process.wait_for_exit(1m) == 0
  })
}

table BadCommand | arguments: Str                         | message: Str {
  no_inputs      | "-o out calc"                          | "at least one input is needed"
  missing        | "-o out -i doors calc"                 | "doors\": no such file or folder"
  folder         | "-o out -i . calc"                     | "folder"
  bad_copy       | `-o out -i walls calc {copy:doors}`    | "isn't a declared input"
  no_members     | "-o out -i walls -i doors/*.csv calc"  | "doors/*.csv\": no such file"
  part_list      | `-o out -i r* calc --rooms={files:r*}` | `--rooms={files:r*}`
  bad_pattern    | `-o out -i r* calc {folder:w*}`        | `{folder:w*}`
  keep_none      | "-o out -i walls --keep 0 calc"        | "--keep"
  keep_less      | "-o out -i walls --keep -1 calc"       | "--keep"
  keep_part      | "-o out -i walls --keep 1.5 calc"      | "--keep"
  keep_word      | "-o out -i walls --keep calc calc"     | "--keep"
  keep_blank     | "-o out -i walls --keep= calc"         | "--keep"
  no_program     | "-o out -i walls gone"                 | "can't start gone"
}

test "a run that can't begin says why" {
  with_tool(() => {
    Exec.only_scripts = true
    mistake = each(BadCommand.all)
    result = run_command(mistake.arguments)
    expect result.exit_code == 2 and result.stderr.contains(mistake.message)
  })
}

type SaveMethod = replaced | in_place | with_backup | relinked

// One save of rooms. There are only two values and two comments, so saves often repeat or undo.
data Save { way: SaveMethod, value: Bool, comment: Bool }

type Saves = List<Save> where it.size <= 6
type Allowance = Int where 0 <= it <= 2

fn Save.text(self) -> Text {
  "{if @comment { "# hall\n" } else { "" }}{if @value { 5 } else { 1 }}\n"
}

fn Save.make(self, number: Int) {
  match @way {
    :replaced => io.save("rooms", @text())
    :in_place => {
      file = io.open_to_write("rooms")
      file.resize(0)
      _ = tasks.sleep(100ms)
      file.add(@text())
      file.close()
    }
    :with_backup => {
      io.rename("rooms", "rooms~")
      _ = tasks.sleep(100ms)
      io.save("rooms", @text())
    }
    :relinked => {
      io.save("./rooms-{number}", @text())
      file_details.make_symlink_below(io.Folder.open_to_edit("."), "link", "rooms-{number}")
      io.rename("link", "rooms")
    }
  }
}

test "any series of saves ends as a simple model says" (saves: Saves, allowance: Allowance) {
  set_time_limit(120s)
  with_tool(() => {
    process = start("--restarts {allowance}")
    var value = false, changes = 0, reflected: List<Text> = [hash("1\n")]
    for number, next in saves {
      main_host().run_function(() => next.make(number) catch error { panic("{error}") })
      wait(3s)
      if next.value != value {
        changes += 1
        if changes <= allowance { reflected.clear() }
      }

      value = next.value
      reflected.push(hash(next.text()))
    }

    is_current = changes <= allowance
    expect process.wait_for_exit(2m) == if is_current { 0 } else { 3 }
    expect Exec.calls.size == min(changes, allowance) + 1
    expect (contents("out/last-good/inputs.json") is not none) == is_current
    var listed = rooms_in(if is_current { "last-good" } else { "result-0001-stale" })
    listed.dedup()
    reflected.dedup()
    expect listed == reflected
  })
}

test "whenever a change comes, a current result has it, or was checked before it" {
  set_time_limit(120s)
  with_tool(() => {
    Exec.register("quick", Script {})
    (ran, changed_at) = at_each_file_operation(
      300,
      () => run_command("{inputs} quick \{copy:walls\}"),
      () => time_of(() => scenarios.write_file("walls", "33\n")),
    )

    expect ran.exit_code == 0
    listed = manifest_in("last-good")
    is_too_late = changed_at.map(time => time > listed.run.checked) else true
    expected = if is_too_late { "2\n" } else { "33\n" }
    expect first_version(listed.inputs[0]).sha256 == hash(expected)
    expect contents("out/last-good/inputs/1/walls") == expected
  })
}

test "whatever fails, the last good result is whole, and isn't from an abandoned attempt" {
  set_time_limit(120s)
  with_tool(() => {
    Exec.register("quick", Script { steps: [:sleep(1s)] })
    command = "{inputs} --settle 100ms quick"
    expect run_command(command).exit_code == 0
    save("rooms", "5\n")
    var code: Int? = none
    simulate(() => {
      process = start_command(command)
      wait(500ms)
      scenarios.write_file("rooms", "6\n")
      code = process.wait_for_exit(1h)

      // A calculation that hangs looks just like a long one, so it's for the user to stop.
      if code is none {
        process.signal(:term)
        code = process.wait_for_exit(1m)
      }
    })

    listed = rooms_in("last-good")
    expect manifest_in("last-good").label == :current
    expect listed == [hash("6\n")] or (listed == [hash("1\n")] and code != 0)
    expect run_command(command).exit_code == 0
  })
}
