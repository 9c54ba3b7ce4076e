import file_details
import sim
import system { Disks, FakeDisk, FileTime }
import unix { FakeWatch }
import ./comments
import ./flood { Flood, Loss }
import ./slow_disk { SlowDisk }

with Fs, Disk, Disks, FileInfo, FileControl = FakeDisk.new(), Watch = FakeWatch.new()

const rooms = Input {
  path: "rooms",
  comments: comments.Style { marker: "#", placement: :own_line },
}

// rooms is a link to site/rooms, and site/other has other values.
fn start() -> Watcher {
  io.make_folders("scratch")
  io.make_folders("site")
  io.save("site/rooms", "1\n")
  io.save("site/other", "2\n")
  file_details.make_symlink("site/rooms", "rooms")
  Watcher.start([rooms], "scratch")
}

// Watches as a run does, and returns what was seen. It stops early once that `is_enough`.
fn watch_until(
  edit watcher: Watcher,
  time: Duration,
  is_enough: fn([(Size, Sighting)]) -> Bool,
) -> List<(Size, Sighting)> {
  var seen = List<(Size, Sighting)>()
  end = Clock.monotonic() + time
  while Clock.monotonic() < end and not is_enough(seen) {
    watcher.wait(end - Clock.monotonic())
    seen += watcher.read_ready()
  }

  seen
}

fn seen_within(edit watcher: Watcher, time: Duration) -> List<(Size, Sighting)> {
  watch_until(edit watcher, time, _ => false)
}

// Watches for a while, and returns the kind of each edit to each input.
fn watch_each(edit watcher: Watcher, time: Duration) -> List<List<edits.Kind>> {
  var latest = watcher.inputs.map(watched => watched.known?.reading.version())
  var kinds = List.filled(latest.size, List<edits.Kind>())
  for (at, sighting) in seen_within(edit watcher, time) {
    kinds[at].push(edits.classify(latest[at], sighting))
    latest[at] = sighting.version
  }

  kinds
}

// The same, for a watcher with one input.
fn watch(edit watcher: Watcher, time: Duration = 2s) -> List<edits.Kind> {
  [kinds] = watch_each(edit watcher, time) else panic("it has several inputs")
  kinds
}

// No wait ends late, so that a test can aim an edit at an exact moment.
fn start_exactly() -> Watcher {
  sim.set_max_delay(0ms)
  start()
}

// Like `watch`, while `editor` runs beside it. A reading gets the file's bytes `delay` after it
// begins, and ends as long after that.
fn watch_slowly(
  edit watcher: Watcher,
  editor: concurrent fn() fails io.Error,
  delay: Duration = 100ms,
) -> List<edits.Kind> {
  tasks.all(() => with Disk = SlowDisk { delay } { watch(edit watcher, 4s) }, editor).0
}

fn read_ready_slowly(edit watcher: Watcher, delay: Duration = 100ms) -> List<(Size, Sighting)> {
  watcher.catch_up()
  with Disk = SlowDisk { delay } { watcher.read_ready() }
}

fn pause(time: Duration) { _ = tasks.sleep(time) }

// This starts a reading, and isn't a save.
fn touch(path: Path) {
  file_details.set_times(path, FileTime.from_seconds(9), FileTime.from_seconds(9))
}

fn retarget(target: Path) {
  file_details.make_symlink(target, "new-link")
  io.rename("new-link", "rooms")
}

// The watcher never hears of the events so far, only that some were lost.
fn lose_events(edit watcher: Watcher) {
  watcher.events.catch_up((_, _) => {})
  Watch.emit(-1, :events_lost, false, 0, [])
}

test "a replaced file is judged by its contents, and is still watched" {
  var watcher = start()
  for (text, kind) in [("1\n", edits.Kind.touched), ("#\n1\n", :comments_only), ("2\n", :changed)] {
    _ = tasks.sleep(1ms)
    io.save("site/rooms", text)
    expect watch(edit watcher, 5ms) == [kind]
  }
}

test "a touched date isn't a change" {
  var watcher = start()
  touch("site/rooms")
  expect watch(edit watcher) == [:touched]
}

test "a retargeted link is followed, and its old target no longer matters" {
  var watcher = start()
  retarget("site/other")
  expect watch(edit watcher, 5ms) == [:changed]
  io.save("site/rooms", "2\n")
  expect watch(edit watcher).is_empty()
  retarget("site/rooms")
  expect watch(edit watcher, 5ms) == [:retargeted]
}

test "a swapped folder is noticed" {
  var watcher = start()
  io.rename("site", "old-site")
  io.make_folders("site")
  io.save("site/rooms", "3\n")
  expect watch(edit watcher, 5ms) == [:changed]
}

test "an input that can be read again is found, even with no event or new date" {
  var watcher = start()
  file_details.chmod("site/rooms", 0)
  expect watch(edit watcher) == [:gone] and watcher.problem()?.reason == :denied
  Fs.ignores_modes = true
  expect watch(edit watcher, 600ms) == [:changed]
}

test "a file that stays away is gone, until it comes back" {
  var watcher = start()
  io.remove("site/rooms")
  expect watch(edit watcher) == [:gone] and watcher.problem()?.reason == :missing
  io.save("site/rooms", "1\n")
  expect watch(edit watcher) == [:changed] and watcher.problem() is none
}

test "a change that's undone before it can be read still counts" {
  var watcher = start()
  if each(true, false) {
    for text in ["2\n", "1\n"] { io.save("site/rooms", text) }
  } else {
    retarget("site/other")
    retarget("site/rooms")
  }

  expect watch(edit watcher) == [:unread]
}

test "so does a folder that's made anew with other values, and then undone" {
  var watcher = start()
  io.rename("site", "kept")
  io.make_folders("site")
  io.save("site/rooms", "2\n")
  io.remove_tree("site")
  if each(true, false) {
    io.rename("kept", "site")
  } else {
    io.make_folders("site")
    io.save("site/rooms", "1\n")
  }

  expect watch(edit watcher) == [:unread]
}

test "a folder that's made anew with the same values is one save" {
  var watcher = start()
  io.remove_tree("site")
  io.make_folders("site")
  expect watch(edit watcher, 100ms).is_empty()
  if each(true, false) {
    io.save("site/rooms", "1\n")
  } else {
    io.open_to_write("site/rooms").add("1\n")
  }

  expect watch(edit watcher) == [:touched]
}

test "a burst of comment edits is ignored, unless the watch was behind" {
  var watcher = start()
  for text in ["#\n1\n", "##\n1\n"] { io.save("site/rooms", text) }
  is_behind = each(false, true)
  if is_behind { _ = tasks.sleep(5s) }
  expect watch(edit watcher) == [if is_behind { :unread } else { :comments_only }]
}

test "polling finds a save that sends no event" {
  var watcher = start()
  Fs.files["site/rooms"] = copy "22\n".bytes
  expect watch(edit watcher) == [:changed]
}

test "reading everything finds a change that sent no event and kept the size" {
  var watcher = start()
  Fs.files["site/rooms"] = copy "3\n".bytes
  [(_, sighting)] = watcher.read_all() else panic("the change wasn't found")
  expect sighting.version?.sha256 == readings.read_version(rooms, _ => {}).sha256
  expect watcher.read_all().is_empty()
}

test "an input in a folder that can't be listed is still followed" {
  io.make_folders("scratch")
  Fs.files["site/rooms"] = copy "1\n".bytes
  file_details.chmod("site", 0o311)
  var watcher = Watcher.start([Input { path: "site/rooms" }], "scratch")
  io.save("new", "2\n")
  io.rename("new", "site/rooms")
  expect watch(edit watcher) == [:changed]
}

test "reading everything finds a save to one input while the next was being read" {
  _ = start_exactly()
  var watcher = Watcher.start([rooms, Input { path: "site/other" }], "scratch")
  sends_event = each(true, false)
  (seen, _) = tasks.all(
    () => with Disk = SlowDisk { delay: 100ms } { watcher.read_all() },
    () => {
      pause(300ms)
      if sends_event {
        io.save("site/rooms", "33\n")
      } else {
        Fs.files["site/rooms"] = copy "33\n".bytes
      }
    },
  )

  expect seen.map(((at, sighting)) => (at, sighting.version?.size)) == [(0, some(3))]
}

type Target = rooms | other

// A step that's undone leaves nothing for polling to find.
type Action =
  | change(Target)
  | comment(Target)
  | change_and_undo(Target, loses_events: Bool)
  | swap_folder_and_undo
  | relink

type Actions = List<Action> where it.size <= 8

test "inputs that share folders and files each get just their own changes" (actions: Actions) {
  _ = start()
  io.make_folders("spare")
  paths = ["rooms", "/here/site/rooms", "site/other"]
  var watcher = Watcher.start(paths.map(path => Input { ..rooms, path }), "scratch")
  var values = [1, 2], linked = Target.rooms
  for number, action in actions {
    pause(50ms)
    var changed = List<Target>()
    match action {
      :change(target) => {
        values[Int(target)] += 2
        io.save("site/{target.name}", "{values[Int(target)]}\n")
        changed.push(target)
      }
      :comment(target) => io.save("site/{target.name}", "# {number}\n{values[Int(target)]}\n")
      :change_and_undo(target, loses_events) => {
        text = io.read_text("site/{target.name}")
        io.save("site/{target.name}", "0\n")
        io.save("site/{target.name}", text)
        if loses_events { lose_events(edit watcher) }
        changed.push(target)
      }
      :swap_folder_and_undo => {
        swap_folders()
        swap_folders()
        changed = [:rooms, :other]
      }
      :relink => {
        linked = if linked is :rooms { :other } else { :rooms }
        retarget(if linked is :rooms { "site/rooms" } else { "site/other" })
      }
    }

    expected = [changed.has(linked) or action is :relink, changed.has(:rooms), changed.has(:other)]
    expect changes_found(edit watcher) == expected
  }
}

fn swap_folders() {
  io.rename("site", "moved")
  io.rename("spare", "site")
  io.rename("moved", "spare")
}

// Replaces site with a folder in which rooms has this text.
fn swap_in_folder(text: Str) {
  io.make_folders("spare")
  io.save("spare/rooms", text)
  swap_folders()
}

// Returns whether each input has a meaningful edit to report.
fn changes_found(edit watcher: Watcher) -> List<Bool> {
  before = watcher.inputs.map(watched => watched.known?.reading.version())
  watcher.catch_up()
  var found = List.filled(before.size, false)
  for (at, sighting) in watcher.read_ready() {
    found[at] = edits.classify(before[at], sighting).is_meaningful
  }

  found
}

const survey = Input { path: "survey", comments: rooms.comments }

// Watches rooms and a survey that takes three seconds to read, while `editor` runs. Returns whether
// each had a meaningful edit.
fn changes_beside_survey(is_touched: Bool, editor: concurrent fn() fails io.Error) -> List<Bool> {
  _ = start_exactly()
  io.save("survey", "0.35\n".repeat(600))
  var watcher = Watcher.start([rooms, survey], "scratch")
  if is_touched { touch("survey") }

  (by_input, _) = tasks.all(
    () => with Disk = SlowDisk { crawls: true } { watch_each(edit watcher, 10s) },
    () => {
      pause(100ms)
      editor()
    },
  )

  by_input.map(kinds => kinds.any(kind => kind.is_meaningful))
}

fn move_away(path: Path, time: Duration) {
  io.rename(path, "away")
  pause(time)
  io.rename("away", path)
}

test "an input that's gone for long has changed, even while another is being read" {
  expect changes_beside_survey(true, () => move_away("site/rooms", 2s)) == [true, false]
}

test "so has one that's gone during its own reading" {
  expect changes_beside_survey(true, () => move_away("survey", 2s)) == [false, true]
}

test "comment edits are ignored, even while another input is being read" {
  changed = changes_beside_survey(
    true,
    () => for text in ["#\n1\n", "##\n1\n"] {
      io.save("site/rooms", text)
      pause(1200ms)
    },
  )

  expect changed == [false, false]
}

// Something that's done to rooms, and leaves it meaning what it did.
table TemporaryEdit | is_change: Bool {
  short_absence     | false
  short_save        | false
  comment_edits     | false
  long_absence      | true
  long_save         | true
  undone            | true
  relinked_fixed    | true
  eventless         | true
}

fn TemporaryEdit.make(self) {
  match self {
    :short_absence => move_away("site/rooms", 300ms)
    :long_absence => move_away("site/rooms", 700ms)
    :short_save | :long_save => {
      file = io.open_to_write("site/rooms")
      file.resize(0)
      pause(if self is :short_save { 300ms } else { 700ms })
      file.add("1\n")
      file.close()
    }
    :comment_edits | :undone => {
      io.save("site/rooms", if self is :undone { "2\n" } else { "#\n1\n" })
      pause(100ms)
      io.save("site/rooms", "##\n1\n")
    }
    :relinked_fixed => {
      retarget("site/other")
      pause(100ms)
      io.save("site/other", "1\n")
    }
    :eventless => {
      Fs.files["site/rooms"] = copy "22\n".bytes
      pause(600ms)
      Fs.files["site/rooms"] = copy "1\n".bytes
    }
  }
}

test "an edit is judged the same whenever it comes, and whether or not the watch is busy" {
  set_time_limit(120s)
  is_busy = each(false, true)
  temporary = each(TemporaryEdit.all)
  delay = each(0ms, 450ms, 900ms, 2700ms)
  changed = changes_beside_survey(is_busy, () => {
    pause(delay)
    temporary.make()
  })

  expect changed == [temporary.is_change, false]
}

// Each note takes 50ms to read, so rooms would be back long before its turn came.
test "an input's absence is timed, however many touched inputs are waiting to be read" {
  _ = start_exactly()
  notes = List.filled_by(60, number => Input { ..rooms, path: "note-{number}" })
  for note in notes { io.save(routes.path_of(note.path), "0.35\n".repeat(8)) }
  var watcher = Watcher.start([Input { path: "rooms" }] + notes, "scratch")
  for note in notes { touch(routes.path_of(note.path)) }

  absence = each(300ms, 700ms, 1s)
  (seen, _) = tasks.all(
    () => with Disk = SlowDisk { crawls: true } {
      watcher.catch_up()
      watcher.read_ready() + watcher.read_all()
    },
    () => {
      pause(each(5ms, 100ms, 130ms, 1s))
      move_away("site/rooms", absence)
    },
  )

  gone = seen.filter(((_, sighting)) => sighting.version is none).map(((at, _)) => at)
  expect gone == if absence > 500ms { [0] } else { [] }
}

test "lost events only count against an input that shows signs of an edit" {
  var watcher = start()
  Watch.emit(-1, :events_lost, false, 0, [])
  expect watch(edit watcher).is_empty()
  io.save("site/rooms", "#\n1\n")
  Watch.emit(-1, :events_lost, false, 0, [])
  expect watch(edit watcher) == [:unread]
}

test "a link that's retargeted and put back while events are lost counts as a change" {
  var watcher = start()
  _ = tasks.sleep(100ms)
  retarget("site/other")
  retarget("site/rooms")
  lose_events(edit watcher)
  expect watch(edit watcher) == [:unread]
}

// Polling only compares the file's own stamp, which this leaves as it was.
test "it also counts if that's just before a restart, when no input is due to be read" {
  var watcher = start()
  pause(100ms)
  edited = Clock.monotonic()
  Change.link_undone.make()
  lose_events(edit watcher)
  watcher.read_all_edited()
  expect watcher.last_change >= edited
}

test "or if it's during the last readings, after that input has had its own" {
  _ = start_exactly()
  var watcher = Watcher.start([rooms, Input { path: "site/other" }], "scratch")
  (seen, _) = tasks.all(
    () => with Watch = flooded(:everything), Disk = SlowDisk { delay: 20ms } { watcher.read_all() },
    () => {
      // Catching up takes 400ms and each reading 40ms, so they end before any poll is due.
      pause(460ms)
      Change.link_undone.make()
    },
  )

  expect seen.map(((at, sighting)) => (at, sighting.missed)) == [(0, :anything)]
}

test "a loss still counts against a save that came during the reading, but against no later one" {
  var watcher = start_exactly()
  io.save("site/rooms", "2\n")
  lose_events(edit watcher)
  kinds = watch_slowly(edit watcher, () => {
    pause(150ms)
    io.save("site/rooms", "#\n2\n")
    pause(1s)
    io.save("site/rooms", "##\n2\n")
  })

  expect kinds == [:changed, :unread, :comments_only]
}

fn flooded(loss: Loss, time: Duration = 1m) -> Flood {
  Flood { loss, until: Clock.monotonic() + time }
}

// Watches as a run does before an attempt, until one could begin.
fn await_lineup(edit watcher: Watcher) -> Lineup {
  loop {
    watcher.catch_up()
    _ = watcher.read_ready()
    if watcher.line_up() is some(lineup) { return lineup }
    watcher.wait()
  }
}

// Watches for that long, and returns whether there was a meaningful edit in time.
fn sees_change(edit watcher: Watcher, lineup: Lineup, time: Duration) -> Bool {
  end = Clock.monotonic() + time
  seen = watch_until(edit watcher, time, so_far => has_change(lineup, so_far))
  has_change(lineup, seen) and Clock.monotonic() <= end
}

fn has_change(lineup: Lineup, seen: [(Size, Sighting)]) -> Bool {
  seen.any(((at, sighting)) => edits.classify(lineup.versions.get(at), sighting).is_meaningful)
}

type Change = saved | in_place | undone | relinked | link_undone | swapped | removed | added | floor

fn Change.make(self) {
  match self {
    :saved => io.save("site/rooms", "3\n")
    :in_place => io.open_to_write("site/rooms").write_at(0, "3")
    :undone => for value in ["3", "1"] { io.open_to_write("site/rooms").write_at(0, value) }
    :relinked => retarget("site/other")
    :link_undone => {
      retarget("site/other")
      retarget("site/rooms")
    }
    :swapped => swap_in_folder("3\n")
    :removed => io.remove("notes/0")
    :added => io.save("notes/new", "1\n")
    :floor => {
      io.make_folders("notes/f1")
      io.save("notes/f1/new", "1\n")
    }
  }
}

type Few = Int where 1 <= it <= 6

// The inputs are rooms, and a pattern with this many members.
fn declare_notes(count: Int) -> List<Input> {
  _ = start()
  io.make_folders("notes")
  for number in 0..count { io.save("notes/{number}", "1\n") }
  [rooms, Input { path: "notes/**/*" }]
}

test "while events keep being lost, each step of a run is prompt, and just the changes are seen" (
  count: Few,
  loss: Loss,
  are_held_open: Bool,
  delay: u8,
  change: Change?,
) {
  set_time_limit(120s)
  sim.set_max_delay(0ms)  // The test times each step, and the flood is to be all that's slow.
  declared = declare_notes(count)
  var held = List<io.File>()
  for number in 0..(if are_held_open { count } else { 0 }) {
    held.push(io.open_to_write("notes/{number}"))
  }

  with Watch = flooded(loss) {
    began = Clock.monotonic()
    var watcher = Watcher.start(declared, "scratch")
    lineup = await_lineup(edit watcher)
    expect Clock.monotonic() - began <= 2s and lineup.inputs.size == count + 1

    (is_seen, _) = tasks.all(
      () => sees_change(edit watcher, lineup, 5ms * (Int(delay) + 10) + 2s),
      () => {
        pause(5ms * (Int(delay) + 10))
        if change is some(made) { made.make() }
      },
    )

    expect is_seen == (change is not none)
    ended = Clock.monotonic()
    seen = watcher.read_all()
    expect Clock.monotonic() - ended <= 2s and (is_seen or seen.is_empty())
    is_emptied = count == 1 and change is some(:removed)
    expect watcher.empty_patterns().is_empty() != is_emptied
    if not is_emptied { _ = await_lineup(edit watcher) }
    expect Clock.monotonic() - ended <= 4s
  }

  _ = held
}

test "a change whose events are lost is found by the last look, whenever the losses end" {
  declared = declare_notes(2)
  var watcher = Watcher.start(declared, "scratch")
  lineup = await_lineup(edit watcher)
  pause(100ms)
  each(Change.all).make()
  with Watch = flooded(each(Loss.all), each(10ms, 210ms, 420ms, 1m)) {
    began = Clock.monotonic()
    expect has_change(lineup, watcher.read_all()) and Clock.monotonic() - began <= 2s
  }
}

test "nor is one missed if it comes in the middle of a long reading, of that input or another" {
  declared = declare_notes(1) + [survey]
  io.save("survey", "0.35\n".repeat(600))
  is_own = each(false, true)
  if is_own { io.save("site/rooms", "#\n".repeat(1500) + "1\n") }
  var watcher = Watcher.start(declared, "scratch")
  lineup = await_lineup(edit watcher)
  (seen, _) = tasks.all(
    () => with Watch = flooded(:everything, 1500ms), Disk = SlowDisk { crawls: true } {
      watcher.read_all()
    },
    () => {
      pause(1s)
      each(Change.undone, Change.link_undone).make()
    },
  )

  expect has_change(lineup, seen)
}

test "lost events don't keep an attempt with hundreds of inputs from beginning" {
  sim.set_max_delay(0ms)  // Otherwise the readings alone take seconds.
  declared = declare_notes(300)
  with Watch = flooded(each(Loss.all)) {
    began = Clock.monotonic()
    var watcher = Watcher.start(declared, "scratch")
    expect await_lineup(edit watcher).inputs.size == 301 and Clock.monotonic() - began <= 2s
  }
}

test "a loss during a long reading doesn't count against another input's later comment edit" {
  changed = changes_beside_survey(true, () => {
    Watch.emit(-1, :events_lost, false, 0, [])
    pause(1s)
    io.save("site/rooms", "#\n1\n")
  })

  // The survey was touched as the events were lost.
  expect changed == [false, true]
}
