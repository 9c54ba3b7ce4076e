// Whole runs in which a pattern's members come and go, or can't be found.
import exec { Script }
import server/scenarios { CommandResult, main_host, run_command, start_command, wait }
import ../main { with_tool }
import ./helpers { contents, edit_files, hash, manifest_in, site, start_site, started_with }

with scenarios

// `left` is the members afterward, below site/.
table MemberChange | commands: Str                                  | is_added: Bool | left: Str {
  created          | "put site/C.csv"                               | true           | "C.csv b.csv f1/a.csv"
  moved_in         | "mv spare/d.csv site/f1/d.csv"                 | true           | "b.csv f1/a.csv f1/d.csv"
  linked           | "ln ../spare/d.csv site/d.csv"                 | true           | "b.csv d.csv f1/a.csv"
  with_folder      | "mv spare/f2 site/f2"                          | true           | "b.csv f1/a.csv f2/east/c.csv"
  brief            | "put site/c.csv; rm site/c.csv"                | true           | "b.csv f1/a.csv"
  temporary        | "put site/new.csv; mv site/new.csv site/b.csv" | true           | "b.csv f1/a.csv"
  renamed          | "mv site/b.csv site/z.csv"                     | true           | "f1/a.csv z.csv"
  removed          | "rm site/b.csv"                                | false          | "f1/a.csv"
  folder_left      | "mv site/f1 spare/f1"                          | false          | "b.csv"
  now_a_pipe       | "rm site/b.csv; mkfifo site/b.csv"             | false          | "f1/a.csv"
  now_a_folder     | "rm site/b.csv; mkdir site/b.csv"              | false          | "f1/a.csv"
  behind_link      | "mv site/f1 spare/f1; ln ../spare/f1 site/f1"  | false          | "b.csv"
}

test "a room that comes or goes causes one restart, with the members of that moment" {
  with_tool(() => {
    process = start_site()
    move = each(MemberChange.all)
    edit_files(move.commands)
    wait(1900ms)
    expect Exec.signals.has(:term) and Exec.calls.size == 1
    expect process.wait_for_exit(2m) == 0 and Exec.calls.size == 2
    expect process.stderr().contains("was added") == move.is_added
    expect not process.stderr().contains("waiting for")
    expect started_with("last-good").replace("site/", "") == move.left
    expect manifest_in("last-good").inputs.all(entry => {
      entry.pattern == "site/**/*.csv" and entry.comments?.marker == "#" and entry.edits.is_empty()
    })
  })
}

test "with no restart left, it makes the result stale, even as the calculation ends" {
  with_tool(() => {
    process = start_site("--restarts 0")
    wait(each(0s, 49900ms))
    edit_files(each(MemberChange.all).commands)
    expect process.wait_for_exit(2m) == 3
    expect started_with("result-0001-stale") == "site/b.csv site/f1/a.csv"
  })
}

test "a stale result lists what came and went, with each version that could be read" {
  with_tool(() => {
    process = start_site("--restarts 0")
    edit_files("put 7 site/c.csv; ln nowhere site/d.csv; mv site/b.csv away")
    wait(1s)
    edit_files("rm site/c.csv; rm site/d.csv; mv away site/b.csv")
    expect process.wait_for_exit(2m) == 3
    listed = manifest_in("result-0001-stale").inputs.map(entry => {
      (
        entry.path,
        entry.first()?.sha256,
        entry.edits.map(each => (each.kind, each.version?.sha256)),
      )
    })

    expect listed == [
      ("site/b.csv", hash("1\n"), [(:gone, none), (:added, hash("1\n"))]),
      ("site/f1/a.csv", hash("1\n"), []),
      ("site/c.csv", none, [(:added, hash("7")), (:gone, none)]),
      ("site/d.csv", none, [(:added, none), (:gone, none)]),
    ]
  })
}

test "a room that comes or goes starts the wait over" {
  with_tool(() => {
    process = start_site("--settle 5s")
    edit_files("put 2 site/b.csv")
    wait(4900ms)
    move = each(MemberChange.all)
    edit_files(move.commands)
    wait(4900ms)
    expect Exec.calls.size == 1
    wait(1s)
    expect Exec.calls.size == 2 and process.wait_for_exit(2m) == 0 and Exec.calls.size == 2
    expect process.stderr().contains("was added") == move.is_added
  })
}

table IgnoredEdit | commands: Str {
  backups         | "put site/.b.csv.swp; ln nowhere site/.#b.csv; put site/b.csv~"
  folders         | "mkdir site/old.csv; put site/f3/notes; mkdir site/f4; rm site/f4"
  hidden          | "mv spare/f2 site/.f2"
  linked_folder   | "ln ../spare site/spare.csv"
  pipe            | "mkfifo site/pipe.csv"
  comment         | "put #,1 site/f1/a.csv"
  replaced        | "mv site/f1/a.csv site/f1/a.csv~; put site/f1/a.csv"
  swapped_folder  | "put spare/f1/a.csv; mv site/f1 spare/old; mv spare/f1 site/f1"
}

test "other files, and saves that change nothing, cause no restart and lengthen no wait" {
  with_tool(() => {
    process = start_site("--settle 5s")
    is_waiting = each(false, true)
    if is_waiting { edit_files("put 2 site/b.csv") }
    wait(4900ms)
    edit_files(each(IgnoredEdit.all).commands)
    wait(200ms)
    starts = if is_waiting { 2 } else { 1 }
    expect Exec.calls.size == starts
    expect process.wait_for_exit(2m) == 0 and Exec.calls.size == starts
  })
}

test "a member that has left no longer matters, wherever it went" {
  with_tool(() => {
    process = start_site()
    edit_files("mv site/f1 spare/f1; ln ../spare/f1 site/f1")
    wait(10s)
    edit_files("put 2 spare/f1/a.csv; put spare/f1/new.csv")
    expect process.wait_for_exit(2m) == 0 and Exec.calls.size == 2
  })
}

test "a room that's renamed only in its case isn't counted twice on a disk that ignores case" {
  with_tool(() => {
    main_host().edit_disk(disk => disk.ignores_case = true)
    process = start_site()
    (commands, left) = each(
      ("mv site/b.csv away; mv away site/B.csv", "site/B.csv site/f1/a.csv"),
      ("mv site/f1 away; mv away site/F1", "site/F1/a.csv site/b.csv"),
    )

    edit_files(commands)
    expect process.wait_for_exit(2m) == 0 and Exec.calls.size == 2
    expect started_with("last-good") == left
  })
}

// Something that a restart waits for, and how it's put right.
table MissingInput | options: Str    | commands: Str           | name: Str       | repair: Str {
  no_members       | ""              | "rm site"               | "site/**/*.csv" | "put site/f9/a.csv"
  named            | "-i site/b.csv" | "rm site/b.csv"         | "site/b.csv"    | "put site/b.csv"
  broken_link      | ""              | "ln nowhere site/c.csv" | "site/c.csv"    | "rm site/c.csv"
}

test "a restart waits for an empty pattern, or a member that's named or broken, but not forever" {
  with_tool(() => {
    missing = each(MissingInput.all)
    process = start_site("--max-wait 1m {missing.options}")
    edit_files(missing.commands)
    wait(30s)
    expect Exec.calls.size == 1 and process.exit_code() is none
    expect process.stderr().count(`waiting for "site/**/*.csv"`)
      == if missing is :no_members { 1 } else { 0 }
    if each(true, false) {
      edit_files(missing.repair)
      wait(1900ms)
      expect Exec.calls.size == 1 and process.wait_for_exit(2m) == 0
    } else {
      expect process.wait_for_exit(1m) == 4
      expect process.stderr().contains("{missing.name}\": no such file")
    }
  })
}

test "a member that can't be read at the start is named" {
  with_tool(() => {
    edit_files("put site/a.csv; ln nowhere site/b.csv")
    result = run_command("{site} calc")
    expect result.exit_code == 2 and result.stderr.contains("site/b.csv")
  })
}

test "a member is held to the stricter of two declarations" {
  with_tool(() => {
    process = start_site("--restarts 0 -i {each("site/b.csv", "site/*", "site/**/*.csv")}")
    edit_files("put #,1 site/b.csv")
    expect process.wait_for_exit(2m) == 3
  })
}

test "a folder that can't be searched at the last look makes no result, unless it recovers" {
  with_tool(() => {
    process = start_site()
    wait(49900ms)
    recovers = each(true, false)
    for _ in 0..(if recovers { 20 } else { 1000 }) { Fs.list.answer_next(:failed(:other)) }
    expect process.wait_for_exit(2m) == if recovers { 0 } else { 2 }
    expect process.stderr().contains("site") == not recovers
  })
}

fn warning_of(folder: Str) -> Text {
  "freshrun: warning: may not search {folder}, so any inputs in it are left out\n"
}

test "a folder that may not be listed is named once in each run, and changes nothing else" {
  with_tool(() => {
    edit_files("put site/private/a.csv; shut site/private")
    process = start_site(each("", "--commented # ./site/*/*.csv"))
    expect process.stderr() == warning_of("site/private")
    edit_files("mkdir site/late; shut site/late")
    wait(10s)
    expect process.stderr() == warning_of("site/private") + warning_of("site/late")
    edit_files("put 2 site/b.csv")
    expect process.wait_for_exit(2m) == 0 and Exec.calls.size == 2
    expect process.stderr().count("warning") == 2
    expect run_command("{site} calc") == CommandResult {
      stdout: "current out/result-0002\n",
      stderr: warning_of("site/late") + warning_of("site/private"),
    }
  })
}

test "it's also named if that leaves a pattern with no members" {
  with_tool(() => {
    edit_files("put site/a.csv; shut site")
    result = run_command("{site} calc")
    expect result.exit_code == 2 and result.stderr.starts_with(warning_of("site"))
  })
}

test "whatever fails, a current result doesn't lack a room" {
  set_time_limit(120s)
  with_tool(() => {
    Exec.register("quick", Script { steps: [:sleep(1s)] })
    edit_files("put site/a.csv; put site/f1/b.csv")
    simulate(() => {
      process = start_command("{site} --settle 100ms quick")
      wait(500ms)
      scenarios.write_file("site/f1/c.csv", "1\n")
      if process.wait_for_exit(1h) is none {
        process.signal(:term)
        _ = process.wait_for_exit(1m)
      }
    })

    if contents("out/last-good/inputs.json") is not none {
      expect started_with("last-good") == "site/a.csv site/f1/b.csv site/f1/c.csv"
    }
  })
}
