const first = Version { file: "/a", size: 1, modified: Moment.epoch(), sha256: "1", meaning: "m" }

fn kind(version: Version?, missed: Missed = :nothing) -> Kind {
  classify(first, Sighting { at: Moment.epoch(), version, missed })
}

test "each kind of edit is told apart" {
  expect kind(Version { ..first, modified: Moment.epoch() + 1h }) == :touched
  expect kind(Version { ..first, file: "/b" }) == :retargeted
  expect kind(Version { ..first, sha256: "2" }) == :comments_only
  expect kind(Version { ..first, sha256: "2", meaning: "n" }, each(Missed.all)) == :changed
  expect kind(none, each(Missed.all)) == :gone
}

test "an input that comes back has changed" {
  expect classify(none, Sighting { at: Moment.epoch(), version: first }) == :changed
}

test "saves that weren't read count as a change, unless a burst ended in new comments" {
  expect kind(first, each(:burst, :anything)) == :unread
  expect kind(Version { ..first, sha256: "2" }, :anything) == :unread
  expect kind(Version { ..first, sha256: "2" }, :burst) == :comments_only
}

test "a file that joins a pattern was added, whether or not it could be read" {
  joined = Sighting { at: Moment.epoch(), version: each(none, some(first)), has_joined: true }
  expect classify(each(none, some(first)), joined) == :added
}
