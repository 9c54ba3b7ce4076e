// Keeps track of the version that each input has, from the system's events and by polling.
// This file decides when each input is read. passes.stet decides whether a reading can be used, and
// sightings.stet decides what it shows.
//
// There are four ways to have inputs read. An input counts as edited if it shows any sign of that.
//
//                           which inputs            one that's being saved   what's new is
//     read_small_meanwhile  the small edited ones   is left for later        kept
//     read_ready            the edited ones         is left for later        returned
//     read_all_edited       the edited ones         is waited for            kept
//     read_all              all of them             is waited for            returned
part members, passes, sightings

import io
import system
import tasks
import unix
import ./activity { Activity }
import ./copies
import ./doubts { Doubt }
import ./edits { Sighting, Version }
import ./events { Events }
import ./manifest { Input }
import ./patterns
import ./readings
import ./routes { Route, Stamp, Step }
import ./searches { Search }

// Polling finds what sends no event, such as another machine's save to a network disk. It has to
// come well within `activity.max_lapse`, or an idle watch would seem to be behind.
const poll_interval = 500ms
const retry_interval = 10ms

// An input of this size can be read in the middle of other work, in a few hundredths of a second.
const max_small_size = 4 * 1024 * 1024

type Reading =
  | found(readings.Found)
  | failed(io.Error)
  | absent  // it isn't a member of its pattern now, so nothing waits for it

fn Reading.version(self) -> Version? {
  if self is :found(found) { found.version } else { none }
}

// Even without its events, a save leaves a mark on the file or on a link that leads to it.
type Marks { file: Stamp?, links: List<Stamp> }

fn marks_of(input: Input, take route: Route) -> Marks {
  Marks { file: routes.stamp_of(routes.path_of(input.path)), links: route.links }
}

// An input as it was last read.
type Known { reading: Reading, marks: Marks }

type Watched {
  input: Input,
  declaration: Size,  // its position on the command line, or its pattern's
  steps: List<Step> = [],
  known: Known? = none,
  has_joined: Bool = false,  // it has become a member, which is still to be reported
  doubt: Doubt = Doubt(),
}

pub type Watcher {
  events: Events,
  declared: List<Input>,
  searches: Map<Size, Search> = Map(),       // for each declaration that's a pattern
  inputs: List<Watched> = [],                // Each keeps its position until the next `line_up`.
  members: Map<(Size, Text), Size> = Map(),  // their positions, by declaration and path
  users: Map<Step, Set<Size>> = Map(),       // the inputs whose routes have each step
  unread: Map<Size, Activity> = Map(),       // the inputs that have to be read again
  seen: List<(Size, Sighting)> = [],
  warned_of: Set<Text> = Set(),  // the real paths of the folders that couldn't be searched
  last_poll: MonotonicTime,
  next_small_reading: MonotonicTime,
  pub readonly last_change: MonotonicTime,        // when a meaningful edit was last seen
  pub readonly checked: Moment,                   // every edit before this has been read
  pub readonly search_failure: io.Error? = none,  // unless this hid a new member
}

// Starts to watch the inputs, and reads each one. `output` is the results folder.
pub fn Watcher.start(declared: [Input], scratch: Path, output: io.Stat? = none) -> Watcher {
  now = Clock.monotonic()
  var watcher = Watcher {
    events: Events.open(scratch),
    declared,
    last_poll: now,
    next_small_reading: now,
    last_change: now,
    checked: Clock.now(),
  }

  for declaration, input in declared {
    if patterns.is_pattern(input.path) {
      watcher.add_pattern(declaration, Search(input.path, output))
    } else {
      watcher.inputs.push(Watched { input, declaration })
    }
  }

  _ = watcher.read_all()
  watcher
}

// Returns each input's version, unless one is unreadable or in the middle of a save.
pub fn Watcher.versions(self) -> List<Version>? {
  if not @unread.is_empty() or @problem() is not none { return none }
  var versions = List<Version>()
  for watched in @inputs {
    if not watched.is_absent() { versions.push(try (try watched.known).reading.version()) }
  }

  versions
}

pub fn Watcher.input(self, at: Size) -> read Input { @inputs[at].input }

// Whether a restart has to wait until this input can be read.
pub fn Watcher.is_awaited(self, at: Size) -> Bool { @inputs[at].known?.reading is some(:failed(_)) }

// Returns why an input couldn't be read or a pattern has no members, if that's so of any.
pub fn Watcher.problem(self) -> io.Error? {
  for watched in @inputs {
    if watched.known?.reading is some(:failed(error)) { return error }
  }

  @search_problem() else io.error(routes.path_of(try @empty_patterns().first()), :missing)
}

// Reads the inputs that may have been edited, but for any that's in the middle of a save. Returns
// what's new, with each input's position.
pub fn Watcher.read_ready(edit self) -> List<(Size, Sighting)> {
  if @events.is_behind() { @catch_up() } else { @admit_arrivals() }
  @resolve_doubts()
  if Clock.monotonic() - @last_poll >= poll_interval { @find_silent_edits() }
  for position, at in @unread.keys() {
    if position > 0 { @read_small_meanwhile() }
    if @unread.has(at) { _ = @try_reading(at, Watcher.read_others_during) }
  }

  replace(edit @seen, [])
}

// Like `read_ready`, but reads every input, and waits for any save that's under way. So it also
// finds an edit that left no trace in events or dates, as one through a memory map can.
pub fn Watcher.read_all(edit self) -> List<(Size, Sighting)> {
  @catch_up()
  @read_each(List.filled_by(@inputs.size, at => Size(at)))

  // One input may have been saved while another was being read.
  @read_all_edited()
  @report_unread_arrivals()
  replace(edit @seen, [])
}

// Reads each input that shows a sign of an edit so far, and waits for any save that's under way.
// What's new is kept for the next `read_ready`.
pub fn Watcher.read_all_edited(edit self) {
  @checked = Clock.now()
  @catch_up()
  @resolve_doubts()
  @find_silent_edits()
  @search_failure = @retry_searches()
  @read_each(@unread.keys())
}

fn Watcher.read_each(edit self, take positions: List<Size>) {
  var left = positions, is_retry = false
  loop {
    var put_off = List<Size>()
    for position, at in left {
      if position > 0 { @read_small_meanwhile() }

      // If it has been read since it was put off, a new reading would wait for its writer again.
      if is_retry and not @unread.has(at) { continue }
      if not @try_reading(at, Watcher.read_others_during) { put_off.push(at) }
    }

    if put_off.is_empty() { return }
    left = put_off
    is_retry = true
    @wait()
  }
}

// Call this often during long work, which would otherwise hide how long a small input was gone, and
// let saves and events pile up. What's new is kept for the next `read_ready`.
pub fn Watcher.read_small_meanwhile(edit self, except: Size? = none) {
  began = Clock.monotonic()
  if began < @next_small_reading { return }
  @catch_up()
  if began - @last_poll >= poll_interval {
    @resolve_doubts(except)
    @find_silent_edits()
  }

  for at in @unread.keys() {
    // Many touched inputs mustn't hold up one that's being saved.
    is_due = @unread[at].upsets > 0 or Clock.monotonic() - began < retry_interval
    if at != except and is_due and is_small(@inputs[at].input) {
      _ = @try_reading(at, (edit _, _) => {})
    }
  }

  @next_small_reading = Clock.monotonic() + retry_interval
}

fn is_small(input: Input) -> Bool {
  (routes.stamp_of(routes.path_of(input.path))?.size else 0) <= max_small_size
}

// Waits until there may be something to look at. It loses nothing if it's canceled.
pub fn Watcher.wait(edit self, limit: Duration = forever) {
  interval = if @unread.is_empty() { poll_interval } else { retry_interval }
  for change in @events.next(min(limit, interval)) {
    hear(edit @unread, edit @searches, edit @inputs, @users, change, @events.date())
  }
}

// Takes in every event so far, so that the next `read_ready` is up to date. It reads no input.
pub fn Watcher.catch_up(edit self) {
  @events.catch_up((change, date) => {
    hear(edit @unread, edit @searches, edit @inputs, @users, change, date)
  })

  @admit_arrivals()
}

fn hear(
  edit unread: Map<Size, Activity>,
  edit searches: Map<Size, Search>,
  edit inputs: [Watched],
  users: Map<Step, Set<Size>>,
  change: unix.Change,
  date: MonotonicTime,
) {
  for _, edit search in searches { search.hear(change) }
  if change.kind is :events_lost {
    // A loss spoils no reading, or else none could be finished while other files are busy.
    for edit watched in inputs { watched.doubt.note_loss() }
  } else if users.get(Step { watch: change.id, name: change.name }) is some(affected) {
    for at in affected { unread.get_or_insert(at, Activity()).hear(change, date) }
  }
}

// Polls for the edits and new members that sent no event, and notes that they have to be read.
fn Watcher.find_silent_edits(edit self) {
  @scan()
  for at, watched in @inputs {
    known = watched.known else continue       // Its first reading is still to come.
    if known.reading is :absent { continue }  // The scan would have found it.
    is_as_read = known.reading is :found(_)
      and known.marks.file == routes.stamp_of(routes.path_of(watched.input.path))
      and @searches.get(watched.declaration)?.has_lost(watched.input.path) != true
    if not is_as_read and not @unread.has(at) { @unread[at] = Activity() }
  }

  @last_poll = Clock.monotonic()
}

// After lost events, notes that each input with a new mark has to be read. Polling wouldn't do,
// since it doesn't look at links, and so misses one that was retargeted and put back.
// `except` is being read, so it may yet be given an older stamp than the one that it has now.
fn Watcher.resolve_doubts(edit self, except: Size? = none) {
  for at in 0..@inputs.size {
    if at == except or not @inputs[at].doubt.needs_inspection { continue }
    is_marked = @has_new_mark(at)
    @inputs[at].doubt.note_inspection(is_marked)
    if is_marked { _ = @unread.get_or_insert(at, Activity()) }
  }
}

fn Watcher.has_new_mark(edit self, at: Size) -> Bool {
  if @inputs[at].is_absent() { return false }  // A scan finds it if it's back.
  route = @follow(at)
  known = @inputs[at].known else return false
  marks_of(@inputs[at].input, route) != known.marks
}

fn Watcher.follow(edit self, at: Size) -> Route {
  route = @events.follow(@inputs[at].input.path)
  @set_steps(at, route.steps)
  route
}

fn Watcher.set_steps(edit self, at: Size, steps: [Step]) {
  for step in replace(edit @inputs[at].steps, steps) {
    if edit @users.get(step) is some(users) { _ = users.swap_remove(at) }
  }

  for step in steps { @users.get_or_insert(step, Set()).add(at) }
}
