// Whole runs that tell a change from a save that can be ignored.
import exec { Script }
import file_details
import io
import tasks
import server/scenarios { main_host, run_command, wait }
import ../main { with_tool }
import ./helpers {
  at_each_file_operation, contents, first_version, hash, inputs, manifest_in, rooms_in, save, start,
  time_of,
}

with scenarios

test "comment edits and unchanged saves are ignored, and the comment edits are listed" {
  with_tool(() => {
    process = start()
    save("rooms", "# hall\n1\n")
    save("walls", "2\n")
    expect process.wait_for_exit(1m) == 0 and Exec.calls.size == 1
    expect rooms_in("last-good") == [hash("1\n"), hash("# hall\n1\n")]
  })
}

test "a comment in a file that isn't marked is a change" {
  with_tool(() => {
    process = start("--restarts 0")
    save("walls", "# brick\n2\n")
    expect process.wait_for_exit(1m) == 3
  })
}

table Declaration | options: Str                                       | ignores: List<Text> {
  exact           | "-i doors"                                         | []
  own_line        | "--commented # doors"                              | ["# a\noffice #1"]
  inline          | "--inline-commented # doors"                       | ["# a\noffice #1", "office #2"]
  other_marker    | "--commented ; doors"                              | ["; a\noffice #1"]
  also_exact      | "--inline-commented # doors -i doors"              | []
  also_own_line   | "--inline-commented # doors --commented # ./doors" | ["# a\noffice #1"]
}

test "an input has only the comments that every declaration of it allows" {
  with_tool(() => {
    declared = each(Declaration.all)
    edited = each("# a\noffice #1", "; a\noffice #1", "office #2")
    save("doors", "office #1")
    process = start("--restarts 0 {declared.options}")
    save("doors", edited)
    expect process.wait_for_exit(1m) == if declared.ignores.has(edited) { 0 } else { 3 }
  })
}

// An edit of one word in rooms, which is declared with --commented.
table WordEdit | text: Str                           | is_change: Bool {
  rest_of_row  | "# site A\n\"Hall\n#3 east\",old\n" | true
  later_note   | "# site A\n\"Hall\n#3 east\",45\n# old note\nward,38\n" | false
  in_cell      | "hall,\"the \"\"big\"\" one\r\n# old door\r\nshut\",45\r\n" | true
  stray_quotes | "5/8\" gypsum,0.10\nSt Mary's,0.35\n# see,\"Table 2\n# old" | false
  never_closed | "\"Hall,45\n# old note\nward,38\n"  | true
  after_value  | "hall,45 # old note\n"              | true
  empty_cell   | "floor\troom\tdB\n\t#3 east\told\n" | true
  tabbed_notes | "# old note\t\t\n  # old\tnote\n\t# old note\n1\thall\t45\n" | false
}

test "a line that begins with the marker is a comment, unless it's in a row or a quoted cell" {
  with_tool(() => {
    case = each(WordEdit.all)
    restarts = each(0, 1)
    save("rooms", case.text)
    process = start("--restarts {restarts}")
    edited = case.text.replace("old", "new")
    save("rooms", edited)
    is_stale = case.is_change and restarts == 0
    expect process.wait_for_exit(2m) == if is_stale { 3 } else { 0 }
    expect process.stderr().contains("ignored") == not case.is_change
    expect Exec.calls.size == if case.is_change { restarts + 1 } else { 1 }
    expect rooms_in(if is_stale { "result-0001-stale" } else { "last-good" }).last() == hash(edited)
  })
}

test "a change that's undone still causes a restart" {
  with_tool(() => {
    process = start()
    save("rooms", "5\n")
    save("rooms", "1\n")
    expect process.wait_for_exit(2m) == 0 and Exec.calls.size == 2
  })
}

test "a change that's undone makes the result stale, and the last good one stays" {
  with_tool(() => {
    expect run_command("{inputs} calc").exit_code == 0
    process = start("--restarts 0")
    save("rooms", "5\n")
    save("rooms", "1\n")
    expect process.wait_for_exit(1m) == 3 and process.stdout() == "stale out/result-0002-stale\n"
    expect rooms_in("result-0002-stale") == [hash("1\n"), hash("5\n"), hash("1\n")]
    expect contents("out/last-good/inputs.json") == contents("out/result-0001/inputs.json")
  })
}

type SaveMethod = replaced | in_place | with_backup | relinked

// One save of rooms. There are only two values and two comments, so saves often repeat or undo.
data Save { way: SaveMethod, value: Bool, comment: Bool }

type Saves = List<Save> where it.size <= 6
type Allowance = Int where 0 <= it <= 2

fn Save.text(self) -> Text {
  "{if @comment { "# hall\n" } else { "" }}{if @value { 5 } else { 1 }}\n"
}

fn Save.make(self, number: Int) {
  match @way {
    :replaced => io.save("rooms", @text())
    :in_place => {
      file = io.open_to_write("rooms")
      file.resize(0)
      _ = tasks.sleep(100ms)
      file.add(@text())
      file.close()
    }
    :with_backup => {
      io.rename("rooms", "rooms~")
      _ = tasks.sleep(100ms)
      io.save("rooms", @text())
    }
    :relinked => {
      io.save("./rooms-{number}", @text())
      file_details.make_symlink_below(io.Folder.open_to_edit("."), "link", "rooms-{number}")
      io.rename("link", "rooms")
    }
  }
}

test "any series of saves ends as a simple model says" (saves: Saves, allowance: Allowance) {
  set_time_limit(120s)
  with_tool(() => {
    process = start("--restarts {allowance}")
    var value = false, changes = 0, reflected: List<Text> = [hash("1\n")]
    for number, next in saves {
      main_host().run_function(() => next.make(number) catch error { panic("{error}") })
      wait(3s)
      if next.value != value {
        changes += 1
        if changes <= allowance { reflected.clear() }
      }

      value = next.value
      reflected.push(hash(next.text()))
    }

    is_current = changes <= allowance
    expect process.wait_for_exit(2m) == if is_current { 0 } else { 3 }
    expect Exec.calls.size == min(changes, allowance) + 1
    expect (contents("out/last-good/inputs.json") is not none) == is_current
    var listed = rooms_in(if is_current { "last-good" } else { "result-0001-stale" })
    listed.dedup()
    reflected.dedup()
    expect listed == reflected
  })
}

test "whenever a change comes, a current result has it, or was checked before it" {
  set_time_limit(120s)
  with_tool(() => {
    Exec.register("quick", Script {})
    (ran, changed_at) = at_each_file_operation(
      300,
      () => run_command("{inputs} quick \{copy:walls\}"),
      () => time_of(() => scenarios.write_file("walls", "33\n")),
    )

    expect ran.exit_code == 0
    listed = manifest_in("last-good")
    is_too_late = changed_at.map(time => time > listed.run.checked) else true
    expected = if is_too_late { "2\n" } else { "33\n" }
    expect first_version(listed.inputs[0]).sha256 == hash(expected)
    expect contents("out/last-good/inputs/1/walls") == expected
  })
}
