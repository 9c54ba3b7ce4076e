// Makes an input of each member of a pattern, as files come and go.
part of watcher

// The inputs that an attempt begins with, and the version of each.
pub data Lineup { inputs: List<Input>, versions: List<Version> }

fn Watched.is_absent(self) -> Bool { @known?.reading is some(:absent) }

// Whether it's declared by name, or is a member of its pattern at this moment.
fn Watcher.is_input(self, at: Size) -> Bool {
  search = @searches.get(@inputs[at].declaration) else return true
  search.has(@inputs[at].input.path)
}

fn Watcher.add_pattern(edit self, declaration: Size, take search: Search) {
  for path in search.scan(@events) { _ = @add_member(declaration, path, none) }
  @searches[declaration] = search
  @warn_of_denied(declaration)
}

fn Watcher.add_member(edit self, declaration: Size, path: Str, known: Known?) -> Size {
  pattern = @declared[declaration]
  input = Input {
    path,
    comments: pattern.comments,
    copied_to: copies.place_of_member(pattern, path),
    pattern: pattern.path,
  }

  at = @inputs.size
  @inputs.push(Watched { input, declaration, known })
  @members[(declaration, path)] = at
  at
}

fn Watcher.scan(edit self) {
  for declaration in @searches.keys() {
    paths = @searches[declaration].scan(@events)
    for path in paths { @admit(declaration, path) }
    @warn_of_denied(declaration)
  }
}

fn Watcher.admit_arrivals(edit self) {
  for declaration in @searches.keys() {
    paths = @searches[declaration].take_arrivals(@events)
    for path in paths { @admit(declaration, path) }
    @warn_of_denied(declaration)
  }
}

// Names each folder once, however many patterns and links lead to it.
fn Watcher.warn_of_denied(edit self, declaration: Size) {
  for folder in @searches[declaration].take_denied() {
    place = io.real_path(routes.path_of(folder)) catch _ { Text(folder) }
    if @warned_of.has(place) { continue }
    @warned_of.add(place)
    Log.line("freshrun: warning: may not search {folder}, so any inputs in it are left out")
  }
}

const nowhere = Known { reading: :absent, marks: Marks { file: none, links: [] } }

// Notes that a file has been a member. If it wasn't one before, its next reading reports that.
fn Watcher.admit(edit self, declaration: Size, path: Str) {
  at = @members.get((declaration, path)) else @add_member(declaration, path, nowhere)
  if not @inputs[at].is_absent() or @inputs[at].has_joined { return }
  @inputs[at].has_joined = true
  _ = @unread.get_or_insert(at, Activity())
  @last_change = Clock.monotonic()
}

// A file that turned up while the last ones were being read was still seen to join. Waiting to read
// it could go on for as long as files kept coming.
fn Watcher.report_unread_arrivals(edit self) {
  for at in 0..@inputs.size {
    if @inputs[at].has_joined { @accept(at, nowhere, Activity(), Clock.monotonic()) }
  }
}

fn Watcher.search_problem(self) -> io.Error? {
  for _, search in @searches {
    if search.problem is some(error) { return error }
  }

  none
}

// A folder that can't be searched gets as long to recover as a save gets to finish.
fn Watcher.retry_searches(edit self) -> io.Error? {
  if @search_problem() is none { return none }
  began = Clock.monotonic()
  while @search_problem() is not none and Clock.monotonic() - began < activity.save_time {
    @wait(retry_interval)
    @scan()
  }

  @search_problem()
}

pub fn Watcher.empty_patterns(self) -> List<Text> {
  @searches.filter_map((declaration, search) => {
    has_member = @inputs.any(each => each.declaration == declaration and not each.is_absent())
    if has_member { none } else { Text(search.pattern.text) }
  })
}

// Returns what an attempt could begin with now, if every input has a version and no sighting is
// waiting. Positions then start afresh, without the members that have left.
pub fn Watcher.line_up(edit self) -> Lineup? {
  if not @seen.is_empty() or @versions() is none { return none }
  @inputs.retain(each => not each.is_absent())
  @inputs.sort_by(each => (each.declaration, system.raw_name_bytes(each.input.path)))
  @members.clear()
  @users.clear()
  for at, watched in @inputs {
    if watched.input.pattern is not none {
      @members[(watched.declaration, watched.input.path)] = at
    }

    for step in watched.steps { @users.get_or_insert(step, Set()).add(at) }
  }

  Lineup { inputs: @inputs.map(each => each.input), versions: try @versions() }
}
