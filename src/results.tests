import clock { FakeRandom }
import json
import system { FakeDisk }
import ./attempts { Attempt }
import ./edits { Sighting, Version }

with Fs, Disk, FileInfo, FileControl = FakeDisk.new(), Random = FakeRandom.new()

fn manifest_of(is_stale: Bool) -> Manifest {
  at = Moment.epoch()
  version = Version { file: "/rooms", size: 1, modified: at, sha256: "1", meaning: "m" }
  var attempt = Attempt.new([version], 0)
  if is_stale { _ = attempt.record(0, Sighting { at, version: none }) }
  run = manifest.Run { command: ["calc"], folder: "/", attempt: 1, started: at, checked: at }
  Manifest(attempt, [manifest.Input { path: "rooms" }], run)
}

fn publish(answer: Str, is_stale: Bool = false) -> Text {
  results = Results.open("out")
  draft = results.new_draft()
  io.save("{draft.files()}/answer", answer, durable: false)
  results.publish(draft, manifest_of(is_stale)).display()
}

fn last_good() -> Text { io.read_text("out/last-good/files/answer") }

test "each current result becomes the last good one, and the earlier ones are kept" {
  expect publish("a") == "out/result-0001" and last_good() == "a"
  expect publish("b") == "out/result-0002" and last_good() == "b"
  expect io.read_text("out/result-0001/files/answer") == "a"
}

test "a stale result is kept apart, with the edit that made it stale" {
  _ = publish("a")
  expect publish("b", is_stale: true) == "out/result-0002-stale" and last_good() == "a"
  listed = json.parse(io.read_text("out/result-0002-stale/inputs.json"))
  expect listed.at("label").text() == "stale"
  expect listed.at("inputs").item(0).at("edits").item(0).at("kind").text() == "gone"
}

test "only one run has the folder at a time" {
  _results = Results.open("out")
  expect Results.open("out") fails io.Error { reason: :busy, .. }
}

test "the next run removes a draft that was left behind" {
  _ = Results.open("out").new_draft()
  expect io.list_names(Results.open("out").scratch()).is_empty()
}

test "an abandoned attempt is discarded, even with a read-only folder in its output" {
  results = Results.open("out")
  draft = results.new_draft()
  io.make_folders("{draft.files()}/reference")
  io.save("{draft.files()}/reference/rooms", "1")
  file_details.chmod("{draft.files()}/reference", 0o555)
  results.discard(draft)
  expect io.list_names(results.scratch()).is_empty()
}

test "a draft is removed whatever the modes of its folders, and nothing outside it is changed" {
  io.make_folders("outside")
  file_details.chmod("outside", 0o555)
  is_abandoned = each(true, false)
  left = leave_draft([each(0o755, 0o555, 0o311, 0), each(0o755, 0o555, 0o600, 0)], is_abandoned)
  expect (if is_abandoned { left } else { io.list_names(Results.open("out").scratch()) }).is_empty()
  expect file_details.metadata("outside", follow: false)?.mode == 0o555
}

// Makes a draft with two levels of folders, and returns what's then in the scratch folder.
fn leave_draft(modes: [Int; 2], is_abandoned: Bool) -> List<Text> {
  results = Results.open("out")
  draft = results.new_draft()
  io.make_folders("{draft.files()}/inner")
  file_details.make_symlink("/here/outside", "{draft.files()}/inner/link")
  file_details.chmod("{draft.files()}/inner", modes[1])
  file_details.chmod(draft.files(), modes[0])
  if is_abandoned { results.discard(draft) }
  io.list_names(results.scratch())
}

test "a process that outlives its abandoned attempt can't write into the next" {
  results = Results.open("out")
  abandoned = results.new_draft()
  results.discard(abandoned)
  _ = results.new_draft()
  expect io.save("{abandoned.files()}/answer", "late") fails io.Error { reason: :missing, .. }
}

test "whenever the power fails, the last good result is whole" {
  _ = publish("old")
  changes = each(0..=40)
  Fs.power_loss_after = changes
  is_published = (publish("new") != "") catch _ { false }
  Disk.restart(each(0..6))

  if changes == 40 { expect is_published }  // So no change was left out.
  expect last_good() == "new" or (last_good() == "old" and not is_published)
  expect io.read_text("out/last-good/inputs.json") == manifest_of(false).to_json()
  _ = publish("next")
  expect last_good() == "next"
}

expect next_number(["result-0009-stale", "result-0002", "result-x", "2027"]) == 10
