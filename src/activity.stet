// What the system has reported about one input since it was last read.
import unix
import ./edits { Missed }

// How long an input may be missing or half written before it's judged as it stands.
pub const save_time = 500ms

// A version that went unread for longer than this gave the calculation plenty of time to use it.
pub const max_lapse = 1s

pub type Activity {
  pub readonly is_writing: Bool = false,  // a save has begun, and its close hasn't come
  pub readonly upsets: Int = 0,           // the events that would spoil a reading in progress
  saves: Int = 0,
  // the latest save began with one, and its file hasn't been heard of
  has_new_folder: Bool = false,
  first_save: MonotonicTime? = none,
  unsteady_since: MonotonicTime? = none,
}

pub fn Activity.new() -> Activity { Activity {} }

// A save may be many events, and each is reported for both the file and its folder, so saves are
// counted as they begin. `date` is the earliest that the event may have happened.
pub fn Activity.hear(edit self, change: unix.Change, date: MonotonicTime) {
  match change.kind {
    :metadata_changed | :watch_ended | :unreadable | :events_lost => return
    :closed_after_write => {
      @is_writing = false
      return
    }
    :written => {
      if not @is_writing { @saves += 1 }
      @is_writing = true
    }
    :created | :moved_here => {
      // A new folder isn't watched yet, so it's all that may be heard of a save into it.
      if not @has_new_folder { @saves += 1 }
      @has_new_folder = change.kind is :created and change.is_folder
      @is_writing = change.kind is :created and not change.is_folder
    }
    :removed | :moved_away => {
      @has_new_folder = false
      @is_writing = false
    }
  }

  // Any waiting before this was for a save that hadn't begun.
  if @upsets == 0 { @unsteady_since = none }
  @upsets += 1
  if @saves > 0 and @first_save is none { @first_save = date }
}

// A reading shows the last save, so any before that were missed.
pub fn Activity.missed(self, read_at: MonotonicTime) -> Missed {
  if @saves < 2 { return :nothing }
  if @first_save is some(first) and read_at - first <= max_lapse { :burst } else { :anything }
}

// Notes that a reading found the input in the middle of a save.
pub fn Activity.put_off(edit self, now: MonotonicTime) {
  if @unsteady_since is none { @unsteady_since = now }
}

pub fn Activity.is_overdue(self, now: MonotonicTime) -> Bool {
  @unsteady_since is some(since) and now - since >= save_time
}

// Returns what's left once a reading is accepted, given the activity and the time as it began. A
// save that came during the reading may not be in it, and so needs one of its own.
pub fn Activity.since(self, earlier: Activity, began: MonotonicTime) -> Activity? {
  // The saves before that reading have been judged, so they can't make the next one seem late.
  claim if result is some(rest) { rest.missed(began + max_lapse) is not :anything }

  if @upsets == earlier.upsets { return none }
  saves = max(@saves - earlier.saves, 1)
  Activity { ..self, saves, first_save: began, unsteady_since: none }
}
