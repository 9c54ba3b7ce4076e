import clock { FakeRandom }
import json
import system { FakeDisk }
import ./attempts { Attempt }
import ./edits { Sighting, Version }

with Fs, Disk, FileInfo, FileControl = FakeDisk.new(), Random = FakeRandom.new()

fn manifest_of(is_stale: Bool) -> Manifest {
  at = Moment.epoch()
  version = Version { file: "/rooms", size: 1, modified: at, sha256: "1", meaning: "m" }
  var attempt = Attempt.new([version], 0)
  if is_stale { _ = attempt.record(0, Sighting { at, version: none }) }
  run = manifest.Run { command: ["calc"], folder: "/", attempt: 1, started: at, checked: at }
  Manifest(attempt, [manifest.Input { path: "rooms" }], run)
}

fn publish(answer: Str, is_stale: Bool = false) -> Text {
  results = Results.open("out")
  draft = results.new_draft()
  io.save("{draft.files()}/answer", answer, durable: false)
  results.publish(draft, manifest_of(is_stale)).display()
}

fn last_good() -> Text { io.read_text("out/last-good/files/answer") }

test "each current result becomes the last good one, and the earlier ones are kept" {
  expect publish("a") == "out/result-0001" and last_good() == "a"
  expect publish("b") == "out/result-0002" and last_good() == "b"
  expect io.read_text("out/result-0001/files/answer") == "a"
}

test "a stale result is kept apart, with the edit that made it stale" {
  _ = publish("a")
  expect publish("b", is_stale: true) == "out/result-0002-stale" and last_good() == "a"
  listed = json.parse(io.read_text("out/result-0002-stale/inputs.json"))
  expect listed.at("label").text() == "stale"
  expect listed.at("inputs").item(0).at("edits").item(0).at("kind").text() == "gone"
}

test "only one run has the folder at a time" {
  _results = Results.open("out")
  expect Results.open("out") fails io.Error { reason: :busy, .. }
}

test "the next run removes a draft that was left behind" {
  _ = Results.open("out").new_draft()
  expect io.list_names(Results.open("out").scratch()).is_empty()
}

test "an abandoned attempt is discarded, even with a read-only folder in its output" {
  results = Results.open("out")
  draft = results.new_draft()
  io.make_folders("{draft.files()}/reference")
  io.save("{draft.files()}/reference/rooms", "1")
  file_details.chmod("{draft.files()}/reference", 0o555)
  results.discard(draft)
  expect io.list_names(results.scratch()).is_empty()
}

test "a draft is removed whatever the modes of its folders, and nothing outside it is changed" {
  io.make_folders("outside")
  file_details.chmod("outside", 0o555)
  is_abandoned = each(true, false)
  left = leave_draft([each(0o755, 0o555, 0o311, 0), each(0o755, 0o555, 0o600, 0)], is_abandoned)
  expect (if is_abandoned { left } else { io.list_names(Results.open("out").scratch()) }).is_empty()
  expect file_details.metadata("outside", follow: false)?.mode == 0o555
}

// Makes a draft with two levels of folders, and returns what's then in the scratch folder.
fn leave_draft(modes: [Int; 2], is_abandoned: Bool) -> List<Text> {
  results = Results.open("out")
  draft = results.new_draft()
  io.make_folders("{draft.files()}/inner")
  file_details.make_symlink("/here/outside", "{draft.files()}/inner/link")
  file_details.chmod("{draft.files()}/inner", modes[1])
  file_details.chmod(draft.files(), modes[0])
  if is_abandoned { results.discard(draft) }
  io.list_names(results.scratch())
}

test "a process that outlives its abandoned attempt can't write into the next" {
  results = Results.open("out")
  abandoned = results.new_draft()
  results.discard(abandoned)
  _ = results.new_draft()
  expect io.save("{abandoned.files()}/answer", "late") fails io.Error { reason: :missing, .. }
}

test "whenever the power fails, the last good result is whole" {
  _ = publish("old")
  changes = each(0..=40)
  Fs.power_loss_after = changes
  is_published = (publish("new") != "") catch _ { false }
  Disk.restart(each(0..6))

  if changes == 40 { expect is_published }  // So no change was left out.
  expect last_good() == "new" or (last_good() == "old" and not is_published)
  expect io.read_text("out/last-good/inputs.json") == manifest_of(false).to_json()
  _ = publish("next")
  expect last_good() == "next"
}

fn create(paths: Str) {
  for path in paths.words() {
    io.make_folders(system.any_path("out/{path}".cut_last('/').0))
    io.save(system.any_path("out/{path}"), path)
  }
}

// Returns the names that are left in the results folder.
fn keep(count: Count) -> Text {
  Results.open("out").remove_old(count)
  io.list_names("out").filter(name => name != ".freshrun").join(" ")
}

fn leftovers() -> Int {
  io.list_names("out/.freshrun").count(name => name is not "lock" | "scratch")
}

fn mode_of(path: Path) -> Int? { file_details.metadata(path, follow: false)?.mode }

test "the results with the highest numbers are kept, whether current or stale" {
  create("result-10000-stale/a result-9999/a result-0002-stale/a result-0001/files/a")
  expect keep(4) == "result-0001 result-0002-stale result-10000-stale result-9999"
  expect keep(2) == "result-10000-stale result-9999"
  expect keep(1) == "result-10000-stale" and leftovers() == 0
}

test "nothing but a result is counted or removed" {
  create("result-0004/a result-0005/a")
  number = each("0001", "0009")
  other = each(
    "result-{number}",
    "result-{number}-issued/a",
    "result-{number}-stale-stale/a",
    "result-{number}.old/a",
    "result-0{number}/a",
    "result-{number[1..]}/a",
    "result-+{number}/a",
    "result-20270107{number}/a",
    "Result-{number}/a",
    "saved/result-{number}/a",
  )

  create(other)
  file_details.make_symlink("result-0004", system.any_path("out/result-{number}-stale"))
  left: List<Text> = ["result-0005", "result-{number}-stale", other.cut('/').0]
  expect keep(1) == left.sorted().join(" ")
  expect io.read_text(system.any_path("out/{other}")) == other
}

test "the last good result outlives stale ones, until a current one takes its place" {
  _ = publish("a")
  for _ in 0..2 { _ = publish("b", is_stale: true) }
  if each(none, some("result-0001/"), some("/here/out/result-0001")) is some(by_hand) {
    io.remove("out/last-good")
    file_details.make_symlink(system.any_path(by_hand), "out/last-good")
  }

  expect keep(1) == "last-good result-0001 result-0003-stale" and last_good() == "a"
  expect publish("c") == "out/result-0004" and keep(1) == "last-good result-0004"
}

test "a result goes whatever the modes of its folders, and what its links lead to is unchanged" {
  create("result-0001/files/inner/a result-0002/a mine/a")
  file_details.make_symlink("/here/out/mine", "out/result-0001/files/inner/link")
  file_details.make_symlink("../result-0002", "out/result-0001/newer")
  file_details.make_hard_link("out/mine/a", "out/result-0001/files/a")
  file_details.chmod("out/mine/a", 0o444)
  file_details.chmod("out/mine", 0o555)
  file_details.chmod("out/result-0002", 0o555)
  file_details.chmod("out/result-0001/files/inner", each(0o755, 0o555, 0o600, 0))
  file_details.chmod("out/result-0001", each(0o755, 0o555, 0o311, 0))
  expect keep(1) == "mine result-0002" and leftovers() == 0
  expect mode_of("out/mine") == 0o555 and mode_of("out/result-0002") == 0o555
  expect mode_of("out/mine/a") == 0o444 and io.read_text("out/mine/a") == "mine/a"
  expect io.read_text("out/result-0002/a") == "result-0002/a"
}

test "a disk that's mounted in a result isn't touched" {
  create("result-0001/files/a result-0001/files/disk/mine/a result-0002/a result-0003/a")
  Fs.mount("out/result-0001/files/disk")
  mine = io.Folder.open_to_edit("out/result-0001/files/disk/mine")
  file_details.set_metadata(mine, mode: 0o755)
  file_details.chmod("out/result-0001/files", each(0o755, 0o555, 0))
  expect keep(1) == "result-0003" and leftovers() == 1
  expect mine.exists("a") and file_details.metadata_of(mine).mode == 0o755
}

test "old results are removed from a results folder that was moved, and not from its successor" {
  create("result-0001/a result-0002/a")
  results = Results.open("out")
  io.rename("out", "moved")
  create("result-0001/a result-0002/a")
  results.remove_old(1)
  expect io.list_names("moved") == [".freshrun", "result-0002"] and io.exists("out/result-0001/a")
}

const four_results = ["result-0001", "result-0002-stale", "result-0003", "result-0004-stale"]

// Makes those four, of which the third is the last good one.
fn publish_four() {
  for name in four_results { _ = publish(name, is_stale: name.ends_with("-stale")) }
}

fn is_whole(name: Str) -> Bool {
  io.exists("out/{name}/inputs.json")
    and io.exists("out/{name}/stdout.txt")
    and io.exists("out/{name}/files/answer")
    and io.read_text("out/{name}/files/answer") == name
}

test "whenever a removal breaks off, each result is whole or gone, and the next run finishes it" {
  publish_four()
  results = Results.open("out")
  is_power_cut = each(true, false)
  step = each(0..=120)
  if is_power_cut { Fs.power_loss_after = step } else { Fs.failing_calls = [step] }
  results.remove_old(1) catch _ {}

  // So none was left out.
  if step == 120 { expect leftovers() == 0 and not io.exists("out/result-0001") }
  Fs.failing_calls = []
  Disk.restart(each(0..6))

  expect is_whole("result-0004-stale") and is_whole("result-0003") and last_good() == "result-0003"
  expect four_results.all(name => is_whole(name) or not io.exists("out/{name}"))
  expect keep(1) == "last-good result-0003 result-0004-stale" and leftovers() == 0
}
