// These tests run the real main on a simulated machine, where the calculation takes a minute.
import exec { Script }
import file_details
import unix
import server/scenarios { CommandResult, main_host, run_command, start_command, wait }
import ./whole_runs/helpers {
  at_each_file_operation, contents, edit_files, first_version, hash, inputs, manifest_in, rooms_in,
  save, site, start, start_site, started_with, terminate_at_each_file_operation, time_of,
}

with scenarios

// Runs the scene on a machine that has freshrun, the files rooms and walls, and a program calc.
pub fn with_tool(scene: fn()) {
  scenarios.run(main, autostart: false, files: [("rooms", "1\n"), ("walls", "2\n")], () => {
    Exec.register("calc", Script { steps: [:sleep(1m)] })
    scene()
  })
}

test "an undisturbed run is current, and lists its inputs" {
  with_tool(() => {
    expect run_command("{inputs} calc -x") == CommandResult { stdout: "current out/result-0001\n" }
    listed = manifest_in("last-good")
    expect listed.label == :current and listed.run.command == ["calc", "-x"]
    expect listed.inputs.map(entry => first_version(entry).file) == ["/here/walls", "/here/rooms"]
    expect listed.inputs.map(entry => first_version(entry).sha256) == [hash("2\n"), hash("1\n")]
  })
}

test "the list says how each input was declared, and when the calculation ran" {
  with_tool(() => {
    expect run_command("{inputs} calc \{copy:rooms\}").exit_code == 0
    listed = manifest_in("last-good")
    expect listed.inputs.map(entry => entry.comments?.marker) == [none, some("#")]
    expect listed.inputs.map(entry => entry.copied_to) == [none, some("inputs/2/rooms")]
    expect listed.run.checked - listed.run.started >= 1m
  })
}

test "comment edits and unchanged saves are ignored, and the comment edits are listed" {
  with_tool(() => {
    process = start()
    save("rooms", "# hall\n1\n")
    save("walls", "2\n")
    expect process.wait_for_exit(1m) == 0 and Exec.calls.size == 1
    expect rooms_in("last-good") == [hash("1\n"), hash("# hall\n1\n")]
  })
}

test "a comment in a file that isn't marked is a change" {
  with_tool(() => {
    process = start("--restarts 0")
    save("walls", "# brick\n2\n")
    expect process.wait_for_exit(1m) == 3
  })
}

table Declaration | options: Str                                       | ignores: List<Text> {
  exact           | "-i doors"                                         | []
  own_line        | "--commented # doors"                              | ["# a\noffice #1"]
  inline          | "--inline-commented # doors"                       | ["# a\noffice #1", "office #2"]
  other_marker    | "--commented ; doors"                              | ["; a\noffice #1"]
  also_exact      | "--inline-commented # doors -i doors"              | []
  also_own_line   | "--inline-commented # doors --commented # ./doors" | ["# a\noffice #1"]
}

test "an input has only the comments that every declaration of it allows" {
  with_tool(() => {
    declared = each(Declaration.all)
    edited = each("# a\noffice #1", "; a\noffice #1", "office #2")
    save("doors", "office #1")
    process = start("--restarts 0 {declared.options}")
    save("doors", edited)
    expect process.wait_for_exit(1m) == if declared.ignores.has(edited) { 0 } else { 3 }
  })
}

// An edit of one word in rooms, which is declared with --commented.
table WordEdit | text: Str                           | is_change: Bool {
  rest_of_row  | "# site A\n\"Hall\n#3 east\",old\n" | true
  later_note   | "# site A\n\"Hall\n#3 east\",45\n# old note\nward,38\n" | false
  in_cell      | "hall,\"the \"\"big\"\" one\r\n# old door\r\nshut\",45\r\n" | true
  stray_quotes | "5/8\" gypsum,0.10\nSt Mary's,0.35\n# see,\"Table 2\n# old" | false
  never_closed | "\"Hall,45\n# old note\nward,38\n"  | true
  after_value  | "hall,45 # old note\n"              | true
  empty_cell   | "floor\troom\tdB\n\t#3 east\told\n" | true
  tabbed_notes | "# old note\t\t\n  # old\tnote\n\t# old note\n1\thall\t45\n" | false
}

test "a line that begins with the marker is a comment, unless it's in a row or a quoted cell" {
  with_tool(() => {
    case = each(WordEdit.all)
    restarts = each(0, 1)
    save("rooms", case.text)
    process = start("--restarts {restarts}")
    edited = case.text.replace("old", "new")
    save("rooms", edited)
    is_stale = case.is_change and restarts == 0
    expect process.wait_for_exit(2m) == if is_stale { 3 } else { 0 }
    expect process.stderr().contains("ignored") == not case.is_change
    expect Exec.calls.size == if case.is_change { restarts + 1 } else { 1 }
    expect rooms_in(if is_stale { "result-0001-stale" } else { "last-good" }).last() == hash(edited)
  })
}

test "unless options say otherwise, there are three restarts, each after two quiet seconds" {
  with_tool(() => {
    process = start()
    for restart in 1..=4 {
      save("rooms", "{restart}0\n")
      wait(1800ms)
      expect Exec.calls.size == restart
      wait(200ms)
      expect Exec.calls.size == min(restart, 3) + 1
    }

    expect process.wait_for_exit(2m) == 3
  })
}

test "a change that's undone makes the result stale, and the last good one stays" {
  with_tool(() => {
    expect run_command("{inputs} calc").exit_code == 0
    process = start("--restarts 0")
    save("rooms", "5\n")
    save("rooms", "1\n")
    expect process.wait_for_exit(1m) == 3 and process.stdout() == "stale out/result-0002-stale\n"
    expect rooms_in("result-0002-stale") == [hash("1\n"), hash("5\n"), hash("1\n")]
    expect contents("out/last-good/inputs.json") == contents("out/result-0001/inputs.json")
  })
}

test "a burst of edits causes one restart, once it has settled" {
  with_tool(() => {
    process = start("--settle 5s")
    for value in 5..=9 {
      save("rooms", "{value}\n")
      expect Exec.signals.has(:term)
      wait(4s)
      expect Exec.calls.size == 1
    }

    wait(2s)
    expect Exec.calls.size == 2 and process.wait_for_exit(2m) == 0
    expect rooms_in("result-0001") == [hash("9\n")] and manifest_in("last-good").run.attempt == 2
  })
}

table HarmlessSave | name: Str | text: Str {
  same_bytes       | "walls"   | "2\n"
  comment          | "rooms"   | "# hall\n5\n"
}

test "touches and comment edits don't lengthen the wait before a restart" {
  with_tool(() => {
    process = start("--settle 5s")
    save("rooms", "5\n")
    wait(4s)
    harmless = each(HarmlessSave.all)
    save(harmless.name, harmless.text)
    expect Exec.calls.size == 1
    wait(1s)
    expect Exec.calls.size == 2 and process.wait_for_exit(2m) == 0
    expect manifest_in("last-good").inputs
      .any(entry => first_version(entry).sha256 == hash(harmless.text))
  })
}

test "a change that's undone still causes a restart" {
  with_tool(() => {
    process = start()
    save("rooms", "5\n")
    save("rooms", "1\n")
    expect process.wait_for_exit(2m) == 0 and Exec.calls.size == 2
  })
}

test "once the restarts are used up, the calculation finishes and is stale" {
  with_tool(() => {
    process = start("--restarts 2")
    for value in 5..=9 {
      save("rooms", "{value}\n")
      wait(10s)
    }

    expect process.wait_for_exit(2m) == 3 and Exec.calls.size == 3
    expect rooms_in("result-0001-stale") == ["6\n", "7\n", "8\n", "9\n"].map(text => hash(text))
    expect contents("out/last-good/inputs.json") is none
  })
}

test "a calculation that ignores SIGTERM is killed, and edits meanwhile are waited for" {
  with_tool(() => {
    Exec.register_once("calc", Script { steps: [:sleep(1h)], ignores_signals: true })
    process = start()
    save("rooms", "5\n")
    wait(4s)
    save("rooms", "6\n")
    expect process.wait_for_exit(2m) == 0 and Exec.signals.has(:kill) and Exec.calls.size == 2
    expect rooms_in("last-good") == [hash("6\n")]
  })
}

test "a signal gives the calculation its whole grace period, and makes no result" {
  with_tool(() => {
    Exec.register("stubborn", Script { steps: [:sleep(1h)], ignores_signals: true })
    process = start_command("{inputs} --grace 30s stubborn")
    wait(10s)
    (signal, code) = each((unix.SignalKind.hup, 129), (:int, 130), (:term, 143))
    process.signal(signal)
    wait(29s)
    expect Exec.signals.has(:term) and not Exec.signals.has(:kill) and process.exit_code() is none
    expect process.wait_for_exit(2s) == code and Exec.signals.has(:kill)
    expect contents("out/result-0001/inputs.json") is none
  })
}

test "whenever a signal comes, there's no result, or else it's the last good one" {
  set_time_limit(120s)
  with_tool(() => {
    Exec.register("quick", Script {})
    process = start_command("{inputs} quick")
    terminate_at_each_file_operation(220, process)
    expect contents("out/last-good/inputs.json") == contents("out/result-0001/inputs.json")
  })
}

test "a calculation that fails is restarted if a change is only found after its end" {
  with_tool(() => {
    Exec.register_once("calc", Script { steps: [:sleep(10200ms)], code: 7 })
    process = start()
    scenarios.remove_file("rooms")
    wait(1s)
    save("rooms", "5\n")
    expect process.wait_for_exit(2m) == 0 and Exec.calls.size == 2
  })
}

test "the time to settle doesn't count against the longest wait" {
  with_tool(() => {
    process = start("--settle 20s --max-wait 5s")
    save("rooms", "5\n")
    wait(4s)
    save("rooms", "6\n")
    expect process.wait_for_exit(2m) == 0 and Exec.calls.size == 2
  })
}

test "a restart waits for a missing input, but not forever" {
  with_tool(() => {
    process = start("--max-wait 1m")
    scenarios.remove_file("rooms")
    wait(30s)
    expect Exec.calls.size == 1 and process.exit_code() is none
    if each(true, false) {
      save("rooms", "1\n")
      expect process.wait_for_exit(2m) == 0
    } else {
      expect process.wait_for_exit(1m) == 4 and process.stderr().contains("rooms\": no such file")
    }
  })
}

test "an input that goes missing before the restart is named" {
  with_tool(() => {
    process = start()
    save("rooms", "5\n")
    scenarios.remove_file("walls")
    wait(30s)
    expect process.stderr().ends_with("freshrun: waiting for walls\n")
  })
}

test "edits that never settle end the run" {
  with_tool(() => {
    process = start("--max-wait 5s")
    for value in 5..15 {
      save("rooms", "{value}\n")
      wait(1s)
    }

    expect process.exit_code() == 4 and process.stderr().contains("they kept changing")
  })
}

test "a calculation that fails or is interrupted makes no result" {
  with_tool(() => {
    Exec.register("broken", Script { code: 7 })
    failed = run_command("{inputs} broken")
    expect failed.exit_code == 1 and failed.stderr.contains("failed with exit code 7")

    process = start()
    process.signal(:term)
    expect process.wait_for_exit(10s) == 143 and Exec.signals.has(:term)
    expect contents("out/result-0001/inputs.json") is none
  })
}

test "a second run can't use the same results folder" {
  with_tool(() => {
    process = start()
    expect run_command("{inputs} calc")
      == CommandResult { exit_code: 2, stderr: "freshrun: another run is using out\n" }
    expect process.wait_for_exit(1m) == 0
  })
}

table BadCommand | arguments: Str                         | message: Str {
  no_inputs      | "-o out calc"                          | "at least one input is needed"
  missing        | "-o out -i doors calc"                 | "doors\": no such file or folder"
  folder         | "-o out -i . calc"                     | "folder"
  bad_copy       | `-o out -i walls calc {copy:doors}`    | "isn't a declared input"
  no_members     | "-o out -i walls -i doors/*.csv calc"  | "doors/*.csv\": no such file"
  part_list      | `-o out -i r* calc --rooms={files:r*}` | `--rooms={files:r*}`
  bad_pattern    | `-o out -i r* calc {folder:w*}`        | `{folder:w*}`
  keep_none      | "-o out -i walls --keep 0 calc"        | "--keep"
  keep_less      | "-o out -i walls --keep -1 calc"       | "--keep"
  keep_part      | "-o out -i walls --keep 1.5 calc"      | "--keep"
  keep_word      | "-o out -i walls --keep calc calc"     | "--keep"
  keep_blank     | "-o out -i walls --keep= calc"         | "--keep"
  no_program     | "-o out -i walls gone"                 | "can't start gone"
}

test "a run that can't begin says why" {
  with_tool(() => {
    Exec.only_scripts = true
    mistake = each(BadCommand.all)
    result = run_command(mistake.arguments)
    expect result.exit_code == 2 and result.stderr.contains(mistake.message)
  })
}

type SaveMethod = replaced | in_place | with_backup | relinked

// One save of rooms. There are only two values and two comments, so saves often repeat or undo.
data Save { way: SaveMethod, value: Bool, comment: Bool }

type Saves = List<Save> where it.size <= 6
type Allowance = Int where 0 <= it <= 2

fn Save.text(self) -> Text {
  "{if @comment { "# hall\n" } else { "" }}{if @value { 5 } else { 1 }}\n"
}

fn Save.make(self, number: Int) {
  match @way {
    :replaced => io.save("rooms", @text())
    :in_place => {
      file = io.open_to_write("rooms")
      file.resize(0)
      _ = tasks.sleep(100ms)
      file.add(@text())
      file.close()
    }
    :with_backup => {
      io.rename("rooms", "rooms~")
      _ = tasks.sleep(100ms)
      io.save("rooms", @text())
    }
    :relinked => {
      io.save("./rooms-{number}", @text())
      file_details.make_symlink_below(io.Folder.open_to_edit("."), "link", "rooms-{number}")
      io.rename("link", "rooms")
    }
  }
}

test "any series of saves ends as a simple model says" (saves: Saves, allowance: Allowance) {
  set_time_limit(120s)
  with_tool(() => {
    process = start("--restarts {allowance}")
    var value = false, changes = 0, reflected: List<Text> = [hash("1\n")]
    for number, next in saves {
      main_host().run_function(() => next.make(number) catch error { panic("{error}") })
      wait(3s)
      if next.value != value {
        changes += 1
        if changes <= allowance { reflected.clear() }
      }

      value = next.value
      reflected.push(hash(next.text()))
    }

    is_current = changes <= allowance
    expect process.wait_for_exit(2m) == if is_current { 0 } else { 3 }
    expect Exec.calls.size == min(changes, allowance) + 1
    expect (contents("out/last-good/inputs.json") is not none) == is_current
    var listed = rooms_in(if is_current { "last-good" } else { "result-0001-stale" })
    listed.dedup()
    reflected.dedup()
    expect listed == reflected
  })
}

test "whenever a change comes, a current result has it, or was checked before it" {
  set_time_limit(120s)
  with_tool(() => {
    Exec.register("quick", Script {})
    (ran, changed_at) = at_each_file_operation(
      300,
      () => run_command("{inputs} quick \{copy:walls\}"),
      () => time_of(() => scenarios.write_file("walls", "33\n")),
    )

    expect ran.exit_code == 0
    listed = manifest_in("last-good")
    is_too_late = changed_at.map(time => time > listed.run.checked) else true
    expected = if is_too_late { "2\n" } else { "33\n" }
    expect first_version(listed.inputs[0]).sha256 == hash(expected)
    expect contents("out/last-good/inputs/1/walls") == expected
  })
}

test "whatever fails, the last good result is whole, and isn't from an abandoned attempt" {
  set_time_limit(120s)
  with_tool(() => {
    Exec.register("quick", Script { steps: [:sleep(1s)] })
    command = "{inputs} --settle 100ms quick"
    expect run_command(command).exit_code == 0
    save("rooms", "5\n")
    var code: Int? = none
    simulate(() => {
      process = start_command(command)
      wait(500ms)
      scenarios.write_file("rooms", "6\n")
      code = process.wait_for_exit(1h)

      // A calculation that hangs looks just like a long one, so it's for the user to stop.
      if code is none {
        process.signal(:term)
        code = process.wait_for_exit(1m)
      }
    })

    listed = rooms_in("last-good")
    expect manifest_in("last-good").label == :current
    expect listed == [hash("6\n")] or (listed == [hash("1\n")] and code != 0)
    expect run_command(command).exit_code == 0
  })
}

// `left` is the members afterward, below site/.
table MemberChange | commands: Str                                  | is_added: Bool | left: Str {
  created          | "put site/C.csv"                               | true           | "C.csv b.csv f1/a.csv"
  moved_in         | "mv spare/d.csv site/f1/d.csv"                 | true           | "b.csv f1/a.csv f1/d.csv"
  linked           | "ln ../spare/d.csv site/d.csv"                 | true           | "b.csv d.csv f1/a.csv"
  with_folder      | "mv spare/f2 site/f2"                          | true           | "b.csv f1/a.csv f2/east/c.csv"
  brief            | "put site/c.csv; rm site/c.csv"                | true           | "b.csv f1/a.csv"
  temporary        | "put site/new.csv; mv site/new.csv site/b.csv" | true           | "b.csv f1/a.csv"
  renamed          | "mv site/b.csv site/z.csv"                     | true           | "f1/a.csv z.csv"
  removed          | "rm site/b.csv"                                | false          | "f1/a.csv"
  folder_left      | "mv site/f1 spare/f1"                          | false          | "b.csv"
  now_a_pipe       | "rm site/b.csv; mkfifo site/b.csv"             | false          | "f1/a.csv"
  now_a_folder     | "rm site/b.csv; mkdir site/b.csv"              | false          | "f1/a.csv"
  behind_link      | "mv site/f1 spare/f1; ln ../spare/f1 site/f1"  | false          | "b.csv"
}

test "a room that comes or goes causes one restart, with the members of that moment" {
  with_tool(() => {
    process = start_site()
    move = each(MemberChange.all)
    edit_files(move.commands)
    wait(1900ms)
    expect Exec.signals.has(:term) and Exec.calls.size == 1
    expect process.wait_for_exit(2m) == 0 and Exec.calls.size == 2
    expect process.stderr().contains("was added") == move.is_added
    expect not process.stderr().contains("waiting for")
    expect started_with("last-good").replace("site/", "") == move.left
    expect manifest_in("last-good").inputs.all(entry => {
      entry.pattern == "site/**/*.csv" and entry.comments?.marker == "#" and entry.edits.is_empty()
    })
  })
}

test "with no restart left, it makes the result stale, even as the calculation ends" {
  with_tool(() => {
    process = start_site("--restarts 0")
    wait(each(0s, 49900ms))
    edit_files(each(MemberChange.all).commands)
    expect process.wait_for_exit(2m) == 3
    expect started_with("result-0001-stale") == "site/b.csv site/f1/a.csv"
  })
}

test "a stale result lists what came and went, with each version that could be read" {
  with_tool(() => {
    process = start_site("--restarts 0")
    edit_files("put 7 site/c.csv; ln nowhere site/d.csv; mv site/b.csv away")
    wait(1s)
    edit_files("rm site/c.csv; rm site/d.csv; mv away site/b.csv")
    expect process.wait_for_exit(2m) == 3
    listed = manifest_in("result-0001-stale").inputs.map(entry => {
      (
        entry.path,
        entry.first()?.sha256,
        entry.edits.map(each => (each.kind, each.version?.sha256)),
      )
    })

    expect listed == [
      ("site/b.csv", hash("1\n"), [(:gone, none), (:added, hash("1\n"))]),
      ("site/f1/a.csv", hash("1\n"), []),
      ("site/c.csv", none, [(:added, hash("7")), (:gone, none)]),
      ("site/d.csv", none, [(:added, none), (:gone, none)]),
    ]
  })
}

table IgnoredEdit | commands: Str {
  backups         | "put site/.b.csv.swp; ln nowhere site/.#b.csv; put site/b.csv~"
  folders         | "mkdir site/old.csv; put site/f3/notes; mkdir site/f4; rm site/f4"
  hidden          | "mv spare/f2 site/.f2"
  linked_folder   | "ln ../spare site/spare.csv"
  pipe            | "mkfifo site/pipe.csv"
  comment         | "put #,1 site/f1/a.csv"
  replaced        | "mv site/f1/a.csv site/f1/a.csv~; put site/f1/a.csv"
  swapped_folder  | "put spare/f1/a.csv; mv site/f1 spare/old; mv spare/f1 site/f1"
}

test "other files, and saves that change nothing, cause no restart and lengthen no wait" {
  with_tool(() => {
    process = start_site("--settle 5s")
    is_waiting = each(false, true)
    if is_waiting { edit_files("put 2 site/b.csv") }
    wait(4900ms)
    edit_files(each(IgnoredEdit.all).commands)
    wait(200ms)
    starts = if is_waiting { 2 } else { 1 }
    expect Exec.calls.size == starts
    expect process.wait_for_exit(2m) == 0 and Exec.calls.size == starts
  })
}

test "a room that comes or goes starts the wait over" {
  with_tool(() => {
    process = start_site("--settle 5s")
    edit_files("put 2 site/b.csv")
    wait(4900ms)
    move = each(MemberChange.all)
    edit_files(move.commands)
    wait(4900ms)
    expect Exec.calls.size == 1
    wait(1s)
    expect Exec.calls.size == 2 and process.wait_for_exit(2m) == 0 and Exec.calls.size == 2
    expect process.stderr().contains("was added") == move.is_added
  })
}

test "a member that has left no longer matters, wherever it went" {
  with_tool(() => {
    process = start_site()
    edit_files("mv site/f1 spare/f1; ln ../spare/f1 site/f1")
    wait(10s)
    edit_files("put 2 spare/f1/a.csv; put spare/f1/new.csv")
    expect process.wait_for_exit(2m) == 0 and Exec.calls.size == 2
  })
}

// Something that a restart waits for, and how it's put right.
table MissingInput | options: Str    | commands: Str           | name: Str       | repair: Str {
  no_members       | ""              | "rm site"               | "site/**/*.csv" | "put site/f9/a.csv"
  named            | "-i site/b.csv" | "rm site/b.csv"         | "site/b.csv"    | "put site/b.csv"
  broken_link      | ""              | "ln nowhere site/c.csv" | "site/c.csv"    | "rm site/c.csv"
}

test "a restart waits for an empty pattern, or a member that's named or broken, but not forever" {
  with_tool(() => {
    missing = each(MissingInput.all)
    process = start_site("--max-wait 1m {missing.options}")
    edit_files(missing.commands)
    wait(30s)
    expect Exec.calls.size == 1 and process.exit_code() is none
    expect process.stderr().count(`waiting for "site/**/*.csv"`)
      == if missing is :no_members { 1 } else { 0 }
    if each(true, false) {
      edit_files(missing.repair)
      wait(1900ms)
      expect Exec.calls.size == 1 and process.wait_for_exit(2m) == 0
    } else {
      expect process.wait_for_exit(1m) == 4
      expect process.stderr().contains("{missing.name}\": no such file")
    }
  })
}

test "a member that can't be read at the start is named" {
  with_tool(() => {
    edit_files("put site/a.csv; ln nowhere site/b.csv")
    result = run_command("{site} calc")
    expect result.exit_code == 2 and result.stderr.contains("site/b.csv")
  })
}

test "a member is held to the stricter of two declarations" {
  with_tool(() => {
    process = start_site("--restarts 0 -i {each("site/b.csv", "site/*", "site/**/*.csv")}")
    edit_files("put #,1 site/b.csv")
    expect process.wait_for_exit(2m) == 3
  })
}

test "a folder that can't be searched at the last look makes no result, unless it recovers" {
  with_tool(() => {
    process = start_site()
    wait(49900ms)
    recovers = each(true, false)
    for _ in 0..(if recovers { 20 } else { 1000 }) { Fs.list.answer_next(:failed(:other)) }
    expect process.wait_for_exit(2m) == if recovers { 0 } else { 2 }
    expect process.stderr().contains("site") == not recovers
  })
}

fn warning_of(folder: Str) -> Text {
  "freshrun: warning: may not search {folder}, so any inputs in it are left out\n"
}

test "a folder that may not be listed is named once in each run, and changes nothing else" {
  with_tool(() => {
    edit_files("put site/private/a.csv; shut site/private")
    process = start_site(each("", "--commented # ./site/*/*.csv"))
    expect process.stderr() == warning_of("site/private")
    edit_files("mkdir site/late; shut site/late")
    wait(10s)
    expect process.stderr() == warning_of("site/private") + warning_of("site/late")
    edit_files("put 2 site/b.csv")
    expect process.wait_for_exit(2m) == 0 and Exec.calls.size == 2
    expect process.stderr().count("warning") == 2
    expect run_command("{site} calc") == CommandResult {
      stdout: "current out/result-0002\n",
      stderr: warning_of("site/late") + warning_of("site/private"),
    }
  })
}

test "it's also named if that leaves a pattern with no members" {
  with_tool(() => {
    edit_files("put site/a.csv; shut site")
    result = run_command("{site} calc")
    expect result.exit_code == 2 and result.stderr.starts_with(warning_of("site"))
  })
}

const member_placeholders = `{files:site/**/*.csv} {copy:site/**/*.csv} --in={folder:site/**/*.csv}`

// Checks the last attempt's arguments and copies against its list, and returns the members.
fn handed_over(result: Str) -> List<Text> {
  entries = manifest_in(result).inputs.filter(entry => entry.first() is not none)
  members = Set.of(entries.map(entry => Text(entry.path))).keys().sorted()
  below = members.map(path => Text(path.trim_prefix("site/")))
  words = copy Exec.calls[Exec.calls.size - 1][1..]
  folder = words[words.size - 1].trim_prefix("--in=")
  expect folder.ends_with("/inputs/1")
  expect words == members + below.map(path => "{folder}/{path}") + ["--in={folder}"]

  copied = main_host().run_function(() => {
    io.walk(routes.path_of("out/{result}/inputs"), _ => true) catch error { panic("{error}") }
  })

  expect copied.filter(each => each.stat.kind is :file).map(each => Text(each.name)).sorted()
    == below.map(path => "1/{path}")
  for entry in entries {
    kept = contents("out/{result}/{entry.copied_to else panic("it wasn't copied")}")
    expect kept.map(text => hash(text)) == first_version(entry).sha256
  }

  members
}

test "each attempt is handed its own members, once each, and their copies stay in the result" {
  with_tool(() => {
    process = start_site("--restarts 1 {each("", "-i site/**/*.csv")}", member_placeholders)
    expect Exec.calls[0][1..3] == ["site/b.csv", "site/f1/a.csv"]
    edit_files("mv spare/f2 site/f2; put 5 site/C.csv; rm site/b.csv")
    wait(10s)
    is_stale = each(false, true)
    if is_stale { edit_files("put 6 site/C.csv; put site/e.csv; rm site/f1") }
    expect process.wait_for_exit(2m) == if is_stale { 3 } else { 0 }
    expect handed_over(if is_stale { "result-0001-stale" } else { "last-good" })
      == ["site/C.csv", "site/f1/a.csv", "site/f2/east/c.csv"]
  })
}

test "earlier results and their copies aren't members" {
  with_tool(() => {
    edit_files("put a.csv")
    results = each("out", ".")
    for _ in 0..2 {
      expect run_command("-o {results} -i **/*.csv calc \{copy:**/*.csv\}").exit_code == 0
    }

    expect Exec.calls.map(words => words.size) == [2, 2]
  })
}

table ResultsFolder | path: Str {
  day               | "day"
  nested            | "site/night"
  here              | "."
}

// What becomes of a run's result.
type ResultMove = stays | issued | sent(ResultsFolder)
type Runs = List<(ResultsFolder, ResultMove)> where it.size <= 5

test "wherever results are made, saved or sent, each run is handed just the rooms" (runs: Runs) {
  with_tool(() => {
    Exec.register("quick", Script {})
    edit_files("put a.csv; put site/b.csv")
    for number, (folder, move) in runs {
      ran = run_command("-o {folder.path} -i **/*.csv quick \{files:**/*.csv\} \{folder:**/*.csv\}")
      words = copy Exec.calls[number]
      expect ran.exit_code == 0 and words[1..words.size - 1] == ["a.csv", "site/b.csv"]
      result = ran.stdout.trim_prefix("current ").trim()
      match move {
        :stays => {}
        :issued => edit_files("mv {result} {result}-issued-{number}")
        :sent(other) => edit_files("mv {result} {other.path}/result-{number + 1}0000")
      }
    }
  })
}

test "a room that's renamed only in its case isn't counted twice on a disk that ignores case" {
  with_tool(() => {
    main_host().edit_disk(disk => disk.ignores_case = true)
    process = start_site()
    (commands, left) = each(
      ("mv site/b.csv away; mv away site/B.csv", "site/B.csv site/f1/a.csv"),
      ("mv site/f1 away; mv away site/F1", "site/F1/a.csv site/b.csv"),
    )

    edit_files(commands)
    expect process.wait_for_exit(2m) == 0 and Exec.calls.size == 2
    expect started_with("last-good") == left
  })
}

table SiteFolder | path: Str   | is_inside: Bool {
  first          | "site/f1"   | true
  second         | "site/f2"   | true
  hidden         | "site/.old" | false
  outside        | "spare"     | false
}

table FileName | path: Str    | is_match: Bool {
  room         | "a.csv"      | true
  deep         | "east/a.csv" | true
  backup       | "a.csv~"     | false
}

data SiteFile { folder: SiteFolder, name: FileName }

// Every file has the same contents, so only coming and going can be a change.
type FileStep =
  | put(SiteFile)
  | remove(SiteFile)
  | rename(SiteFile, SiteFile)
  | move_folder(SiteFolder, SiteFolder)

type FileSteps = List<FileStep> where it.size <= 8

fn SiteFile.path(self) -> Text { "{@folder.path}/{@name.path}" }

// Does it both on the disk and in `files`, unless there's nothing to do it to.
fn FileStep.make(self, edit files: List<SiteFile>) {
  match self {
    :put(file) => {
      edit_files("put {file.path()}")
      files.push_unique(file)
    }
    :remove(file) => if files.has(file) {
      edit_files("rm {file.path()}")
      files.retain(each => each != file)
    }
    :rename(from, to) => if files.has(from) and from != to {
      edit_files("mv {from.path()} {to.path()}")
      files.retain(each => each != from)
      files.push_unique(to)
    }
    :move_folder(from, to) => if from != to and not files.any(each => each.folder == to) {
      edit_files("rm {to.path}; mkdir {from.path}; mv {from.path} {to.path}")
      files =
        files.map(each => if each.folder == from { SiteFile { ..each, folder: to } } else { each })
    }
  }
}

fn members_among(files: [SiteFile]) -> List<Text> {
  members = files.filter(each => each.folder.is_inside and each.name.is_match)
  (members.map(each => each.path()) + ["site/hall.csv"]).sorted()
}

test "any coming and going of files ends as a simple model says" (
  steps: FileSteps,
  may_restart: Bool,
) {
  set_time_limit(120s)
  with_tool(() => {
    Exec.register("calc", Script { steps: [:sleep(4s)] })
    var files = List<SiteFile>()
    edit_files("put site/hall.csv")
    FileStep.put(SiteFile { folder: :first, name: :room }).make(edit files)
    FileStep.put(SiteFile { folder: :outside, name: :deep }).make(edit files)
    process = start_command(
      "{site} --restarts {if may_restart { 9 } else { 0 }} calc {member_placeholders}"
    )
    wait(1s)

    // Steps are 200ms apart, so a member that's missing after three in a row has been gone too
    // long.
    first = members_among(files)
    var history: List<List<Text>> = [first]
    for step in steps {
      step.make(edit files)
      history.push(members_among(files))
      wait(200ms)
    }

    last = members_among(files)
    is_changed = last != first
      or history.any(members => members.any(path => not first.has(path)))
      or first.any(path => {
        history.map(members => if members.has(path) { "+" } else { "-" }).join("").contains("---")
      })

    is_stale = is_changed and not may_restart
    expect process.wait_for_exit(1m) == if is_stale { 3 } else { 0 }
    expect (Exec.calls.size > 1) == (is_changed and may_restart)
    expect handed_over(if is_stale { "result-0001-stale" } else { "last-good" })
      == if is_stale { first } else { last }
  })
}

test "whenever a room comes or goes, a current result has that, or was checked before it" {
  set_time_limit(120s)
  with_tool(() => {
    Exec.register("quick", Script {})
    edit_files("put site/a.csv; put site/b.csv; put spare/c.csv")
    (commands, after) = each(
      ("mv spare site/f1", "site/a.csv site/b.csv site/f1/c.csv"),
      ("rm site/b.csv", "site/a.csv"),
    )

    (ran, changed_at) = at_each_file_operation(
      420,
      () => run_command("{site} --settle 0s quick {member_placeholders}"),
      () => time_of(() => edit_files(commands)),
    )

    expect ran.exit_code == 0
    is_too_late = changed_at.map(time => time > manifest_in("last-good").run.checked) else true
    expect handed_over("last-good").join(" ")
      == if is_too_late { "site/a.csv site/b.csv" } else { after }
  })
}

test "whatever fails, a current result doesn't lack a room" {
  set_time_limit(120s)
  with_tool(() => {
    Exec.register("quick", Script { steps: [:sleep(1s)] })
    edit_files("put site/a.csv; put site/f1/b.csv")
    simulate(() => {
      process = start_command("{site} --settle 100ms quick")
      wait(500ms)
      scenarios.write_file("site/f1/c.csv", "1\n")
      if process.wait_for_exit(1h) is none {
        process.signal(:term)
        _ = process.wait_for_exit(1m)
      }
    })

    if contents("out/last-good/inputs.json") is not none {
      expect started_with("last-good") == "site/a.csv site/f1/b.csv site/f1/c.csv"
    }
  })
}
