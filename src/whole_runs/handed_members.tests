// Whole runs whose calculation is handed a pattern's members, or their copies.
import exec { Script }
import io
import server/scenarios { main_host, run_command, start_command, wait }
import ../main { with_tool }
import ../routes
import ./helpers {
  at_each_file_operation, contents, edit_files, first_version, hash, manifest_in, site, start_site,
  time_of,
}

with scenarios

const member_placeholders = `{files:site/**/*.csv} {copy:site/**/*.csv} --in={folder:site/**/*.csv}`

// Checks the last attempt's arguments and copies against its list, and returns the members.
fn handed_over(result: Str) -> List<Text> {
  entries = manifest_in(result).inputs.filter(entry => entry.first() is not none)
  members = Set.of(entries.map(entry => Text(entry.path))).keys().sorted()
  below = members.map(path => Text(path.trim_prefix("site/")))
  words = copy Exec.calls[Exec.calls.size - 1][1..]
  folder = words[words.size - 1].trim_prefix("--in=")
  expect folder.ends_with("/inputs/1")
  expect words == members + below.map(path => "{folder}/{path}") + ["--in={folder}"]

  copied = main_host().run_function(() => {
    io.walk(routes.path_of("out/{result}/inputs"), _ => true) catch error { panic("{error}") }
  })

  expect copied.filter(each => each.stat.kind is :file).map(each => Text(each.name)).sorted()
    == below.map(path => "1/{path}")
  for entry in entries {
    kept = contents("out/{result}/{entry.copied_to else panic("it wasn't copied")}")
    expect kept.map(text => hash(text)) == first_version(entry).sha256
  }

  members
}

test "each attempt is handed its own members, once each, and their copies stay in the result" {
  with_tool(() => {
    process = start_site("--restarts 1 {each("", "-i site/**/*.csv")}", member_placeholders)
    expect Exec.calls[0][1..3] == ["site/b.csv", "site/f1/a.csv"]
    edit_files("mv spare/f2 site/f2; put 5 site/C.csv; rm site/b.csv")
    wait(10s)
    is_stale = each(false, true)
    if is_stale { edit_files("put 6 site/C.csv; put site/e.csv; rm site/f1") }
    expect process.wait_for_exit(2m) == if is_stale { 3 } else { 0 }
    expect handed_over(if is_stale { "result-0001-stale" } else { "last-good" })
      == ["site/C.csv", "site/f1/a.csv", "site/f2/east/c.csv"]
  })
}

test "earlier results and their copies aren't members" {
  with_tool(() => {
    edit_files("put a.csv")
    results = each("out", ".")
    for _ in 0..2 {
      expect run_command("-o {results} -i **/*.csv calc \{copy:**/*.csv\}").exit_code == 0
    }

    expect Exec.calls.map(words => words.size) == [2, 2]
  })
}

table ResultsFolder | path: Str {
  day               | "day"
  nested            | "site/night"
  here              | "."
}

// What becomes of a run's result.
type ResultMove = stays | issued | sent(ResultsFolder)
type Runs = List<(ResultsFolder, ResultMove)> where it.size <= 5

test "wherever results are made, saved or sent, each run is handed just the rooms" (runs: Runs) {
  with_tool(() => {
    Exec.register("quick", Script {})
    edit_files("put a.csv; put site/b.csv")
    for number, (folder, move) in runs {
      ran = run_command("-o {folder.path} -i **/*.csv quick \{files:**/*.csv\} \{folder:**/*.csv\}")
      words = copy Exec.calls[number]
      expect ran.exit_code == 0 and words[1..words.size - 1] == ["a.csv", "site/b.csv"]
      result = ran.stdout.trim_prefix("current ").trim()
      match move {
        :stays => {}
        :issued => edit_files("mv {result} {result}-issued-{number}")
        :sent(other) => edit_files("mv {result} {other.path}/result-{number + 1}0000")
      }
    }
  })
}

table SiteFolder | path: Str   | is_inside: Bool {
  first          | "site/f1"   | true
  second         | "site/f2"   | true
  hidden         | "site/.old" | false
  outside        | "spare"     | false
}

table FileName | path: Str    | is_match: Bool {
  room         | "a.csv"      | true
  deep         | "east/a.csv" | true
  backup       | "a.csv~"     | false
}

data SiteFile { folder: SiteFolder, name: FileName }

// Every file has the same contents, so only coming and going can be a change.
type FileStep =
  | put(SiteFile)
  | remove(SiteFile)
  | rename(SiteFile, SiteFile)
  | move_folder(SiteFolder, SiteFolder)

type FileSteps = List<FileStep> where it.size <= 8

fn SiteFile.path(self) -> Text { "{@folder.path}/{@name.path}" }

// Does it both on the disk and in `files`, unless there's nothing to do it to.
fn FileStep.make(self, edit files: List<SiteFile>) {
  match self {
    :put(file) => {
      edit_files("put {file.path()}")
      files.push_unique(file)
    }
    :remove(file) => if files.has(file) {
      edit_files("rm {file.path()}")
      files.retain(each => each != file)
    }
    :rename(from, to) => if files.has(from) and from != to {
      edit_files("mv {from.path()} {to.path()}")
      files.retain(each => each != from)
      files.push_unique(to)
    }
    :move_folder(from, to) => if from != to and not files.any(each => each.folder == to) {
      edit_files("rm {to.path}; mkdir {from.path}; mv {from.path} {to.path}")
      files =
        files.map(each => if each.folder == from { SiteFile { ..each, folder: to } } else { each })
    }
  }
}

fn members_among(files: [SiteFile]) -> List<Text> {
  members = files.filter(each => each.folder.is_inside and each.name.is_match)
  (members.map(each => each.path()) + ["site/hall.csv"]).sorted()
}

test "any coming and going of files ends as a simple model says" (
  steps: FileSteps,
  may_restart: Bool,
) {
  set_time_limit(120s)
  with_tool(() => {
    Exec.register("calc", Script { steps: [:sleep(4s)] })
    var files = List<SiteFile>()
    edit_files("put site/hall.csv")
    FileStep.put(SiteFile { folder: :first, name: :room }).make(edit files)
    FileStep.put(SiteFile { folder: :outside, name: :deep }).make(edit files)
    process = start_command(
      "{site} --restarts {if may_restart { 9 } else { 0 }} calc {member_placeholders}"
    )
    wait(1s)

    // Steps are 200ms apart, so a member that's missing after three in a row has been gone too
    // long.
    first = members_among(files)
    var history: List<List<Text>> = [first]
    for step in steps {
      step.make(edit files)
      history.push(members_among(files))
      wait(200ms)
    }

    last = members_among(files)
    is_changed = last != first
      or history.any(members => members.any(path => not first.has(path)))
      or first.any(path => {
        history.map(members => if members.has(path) { "+" } else { "-" }).join("").contains("---")
      })

    is_stale = is_changed and not may_restart
    expect process.wait_for_exit(1m) == if is_stale { 3 } else { 0 }
    expect (Exec.calls.size > 1) == (is_changed and may_restart)
    expect handed_over(if is_stale { "result-0001-stale" } else { "last-good" })
      == if is_stale { first } else { last }
  })
}

test "whenever a room comes or goes, a current result has that, or was checked before it" {
  set_time_limit(120s)
  with_tool(() => {
    Exec.register("quick", Script {})
    edit_files("put site/a.csv; put site/b.csv; put spare/c.csv")
    (commands, after) = each(
      ("mv spare site/f1", "site/a.csv site/b.csv site/f1/c.csv"),
      ("rm site/b.csv", "site/a.csv"),
    )

    (ran, changed_at) = at_each_file_operation(
      420,
      () => run_command("{site} --settle 0s quick {member_placeholders}"),
      () => time_of(() => edit_files(commands)),
    )

    expect ran.exit_code == 0
    is_too_late = changed_at.map(time => time > manifest_in("last-good").run.checked) else true
    expect handed_over("last-good").join(" ")
      == if is_too_late { "site/a.csv site/b.csv" } else { after }
  })
}
