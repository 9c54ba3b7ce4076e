// A file with one value and one comment.
data Contents { value: Bool, comment: Bool }

fn version(contents: Contents) -> Version {
  Version {
    file: "/rooms",
    size: 2,
    modified: Moment.epoch(),
    sha256: "{contents.value} {contents.comment}",
    meaning: "{contents.value}",
  }
}

fn seen(contents: Contents?) -> Sighting {
  Sighting { at: Moment.epoch(), version: contents.map(version) }
}

const original = Contents { value: false, comment: false }

test "a change that's undone still calls for a restart, or makes the result stale" {
  restarts_left = each(0, 1)
  var attempt = Attempt.new([version(original)], restarts_left)
  expect attempt.record(0, seen(Contents { value: true, comment: false })) == :changed
  expect attempt.record(0, seen(original)) == :changed
  expect attempt.verdict() == if restarts_left == 0 { :stale } else { :restart }
}

test "comment edits are listed, and touches aren't" {
  var attempt = Attempt.new([version(original)], 1)
  commented = Contents { value: false, comment: true }
  for contents in [original, commented, commented] { _ = attempt.record(0, seen(contents)) }
  expect attempt.inputs[0].edits.map(each => each.version) == [some(version(commented))]
  expect attempt.verdict() == :current
}

test "an attempt is current just if every reading had the first value" (
  readings: List<(Bool, Contents?)>,
) {
  var attempt = Attempt.new([version(original), version(original)], 0)
  for (is_second, contents) in readings {
    _ = attempt.record(if is_second { 1 } else { 0 }, seen(contents))
  }

  is_unchanged = readings.all(((_, contents)) => contents?.value == false)
  expect attempt.verdict() == if is_unchanged { :current } else { :stale }
}

test "a file that's added makes the result stale, even if it leaves again" {
  var attempt = Attempt.new([version(original)], 0)
  attempt.make_room(1)
  expect attempt.record(1, Sighting { ..seen(original), has_joined: true }) == :added
  expect attempt.record(1, seen(none)) == :gone
  expect attempt.verdict() == :stale and attempt.inputs[1].first is none
}
