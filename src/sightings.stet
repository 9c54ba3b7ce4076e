// Judges a reading against the one before it, and reports what's new.
part of watcher

spec fn has_same_meaning(a: Reading, b: Reading) -> Bool {
  a.version()?.meaning == b.version()?.meaning and (a is :absent) == (b is :absent)
}

// Since `earlier`, one sighting has been queued, which is of this input and this reading.
spec fn Watcher.has_reported(self, earlier: Watcher, at: Size, reading: Reading) -> Bool {
  @seen.size == earlier.seen.size + 1
    and @seen.last() is some((input, sighting))
    and input == at
    and sighting.version == reading.version()
}

fn Watcher.accept(edit self, at: Size, take now: Known, heard: Activity, read_at: MonotonicTime) {
  require at < @inputs.size
  claim (old @seen).is_prefix_of(@seen)

  // Every new version is reported, and a change starts the wait for a restart over.
  claim if (old @inputs)[at].known is some(was) {
    if now.reading.version() != was.reading.version() { @has_reported(old self, at, now.reading) }
  }

  claim if (old @inputs)[at].known is some(was) and not has_same_meaning(was.reading, now.reading) {
    any Clock.monotonic returned time { time == @last_change }
  }

  // So does a file that joins or leaves a pattern, whether or not it could be read.
  claim if (old @inputs)[at].known is some(was) {
    if (old @inputs)[at].has_joined or (was.reading is :absent and now.reading is not :absent) {
      @has_reported(old self, at, now.reading)
        and @seen.last()?.1.has_joined == true
        and any Clock.monotonic returned time { time == @last_change }
    } else if was.reading is not :absent and now.reading is :absent {
      @has_reported(old self, at, now.reading)
    }
  }

  // Touches and comment edits that were read don't lengthen that wait.
  claim if (old @inputs)[at].known is some(was) and has_same_meaning(was.reading, now.reading) {
    if heard.missed(read_at) is :nothing
        and not (old @inputs)[at].doubt.has_lost_events()
        and not (old @inputs)[at].has_joined {
      @last_change == old @last_change
    }
  }

  // Saves that went unread are reported, even if they ended in the version that was known.
  claim if (old @inputs)[at].known is not none and now.reading is :found(_) {
    if heard.missed(read_at) is not :nothing {
      @has_reported(old self, at, now.reading)
        and (@seen.last()?.1.missed == heard.missed(read_at) or @seen.last()?.1.missed == :anything)
    }
  }

  // If events were lost, any mark on the file or on a link may hide a change that was undone.
  claim if (old @inputs)[at].known is some(was) and now.reading is :found(_) {
    if (old @inputs)[at].doubt.has_lost_events()
        and (now.marks.file != was.marks.file or now.marks.links != was.marks.links) {
      @has_reported(old self, at, now.reading) and @seen.last()?.1.missed == :anything
    }
  }

  version = now.reading.version()
  before = replace(edit @inputs[at].known, now) else return
  missed: edits.Missed = if @inputs[at].doubt.has_lost_events() and now.marks != before.marks {
    :anything
  } else {
    heard.missed(read_at)
  }

  has_moved = (before.reading is :absent) != (now.reading is :absent)
  has_joined =
    replace(edit @inputs[at].has_joined, false) or (has_moved and before.reading is :absent)
  is_same = version == before.reading.version() and (missed is :nothing or version is none)
  if is_same and not has_moved and not has_joined { return }

  sighting = Sighting { at: Clock.now(), version, missed, has_joined }
  if edits.classify(before.reading.version(), sighting).is_meaningful {
    @last_change = Clock.monotonic()
  }

  @seen.push((at, sighting))
}
