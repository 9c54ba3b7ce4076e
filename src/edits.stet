// Decides what an edit to one input amounts to.
import json { Json }

// One reading of an input. `file` is the real path that the input's name led to, and `meaning` is
// a hash that leaves out the comments, if the input is marked as having any.
pub data Version { file: Text, size: Int, modified: Moment, sha256: Text, meaning: Text }

pub Version is Json { meaning as "meaning_sha256" }

// What an input may have held between two readings.
pub type Missed =
  | nothing
  | burst     // it was saved several times, too quickly to read each one
  | anything  // it was saved while the watch was behind

// A new reading of an input, which has no version if it's missing or can't be read. `has_joined`
// means that the file became a member of a pattern since the reading before.
pub data Sighting {
  at: Moment,
  version: Version?,
  missed: Missed = :nothing,
  has_joined: Bool = false,
}

pub table Kind  | is_meaningful: Bool | description: LogLine {
  touched       | false               | "touched, with the same contents"
  retargeted    | false               | "leads to another file with the same contents"
  comments_only | false               | "only comments changed"
  changed       | true                | "changed"
  gone          | true                | "is missing or unreadable"
  unread        | true                | "was overwritten before a save could be read"
  added         | true                | "was added"
}

pub Kind is Json

pub fn classify(before: Version?, sighting: Sighting) -> Kind {
  // An edit is only ignored if the input means what it did.
  claim if not result.is_meaningful {
    before is some(was)
      and sighting.version is some(now)
      and now.meaning == was.meaning
      and sighting.missed is not :anything
  }

  // A file that joins a pattern is a change, whatever it holds.
  claim (result is :added) == sighting.has_joined
  claim if sighting.has_joined { result.is_meaningful }

  // Otherwise, such an edit is ignored if every save was read, or if a burst of saves ended in new
  // comments.
  claim if before is some(was) and sighting.version is some(now) and now.meaning == was.meaning {
    sighting.has_joined or match sighting.missed {
      :nothing => not result.is_meaningful
      :burst => result.is_meaningful == (now.sha256 == was.sha256)
      :anything => result.is_meaningful
    }
  }

  // A mere touch leaves the same bytes in the same place.
  claim if result is :touched {
    before is some(was)
      and sighting.version is some(now)
      and now.sha256 == was.sha256
      and now.file == was.file
  }

  if sighting.has_joined { return :added }
  now = sighting.version else return :gone
  was = before else return :changed
  if now.meaning != was.meaning { return :changed }
  if sighting.missed is :anything { return :unread }
  if now.sha256 != was.sha256 { return :comments_only }

  // Several saves that end where they began look just like a change that was undone.
  if sighting.missed is :burst { return :unread }
  if now.file != was.file { :retargeted } else { :touched }
}
