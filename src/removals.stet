// Removes old results, for --keep.
part of results

// A result that has left its place, and is in .freshrun/ until it's erased. It isn't in the scratch
// folder, since no run can begin unless that can be emptied.
type Retired { name: Text, place: Text }
  claim @place.starts_with(".freshrun/old-")

// Removes all but the newest results and the last good one, and whatever an earlier run failed to
// erase. It logs each result that can't be removed, and only fails before it has touched any.
pub fn Results.remove_old(self, keep: Count) {
  // What leaves is a result that was listed, with at least `keep` newer ones beside it.
  claim before Results.retire(_, name) {
    last Results.list returned results and any each in results {
      each.name == name and retention.count_newer(results, each.number) >= keep
    }
  }

  // It's never the one that last-good names.
  claim before Results.retire(_, name) {
    last Results.last_good_names returned names and not names.has(name)
  }

  // Nothing else is changed, and nothing is erased where it stands.
  claim before remove_output(_, place) { place.starts_with(".freshrun/old-") }
  claim never uses files except [files.read, io.Folder.sync, Results.retire, remove_output]

  var retired = @folder.list_names(".freshrun").filter_map(name => Retired.from_name(name))
  last_good = @last_good_names()

  // Erasing is slow, so they all leave first. Otherwise a result that the user saved meanwhile, by
  // renaming it, could put a doomed one among the newest.
  for each in retention.outdated(@list(), keep) {
    if last_good.has(each.name) {
      Log.line("freshrun: kept {@shown(each.name)}, since it's the last good result")
      continue
    }

    moved = @retire(each.name) catch error {
      @log_failure(each.name, error)
      continue
    }

    retired.push(moved)
  }

  for each in retired {
    @erase(each) catch error {
      @log_failure(each.name, error)
      continue
    }

    Log.line("freshrun: removed {@shown(each.name)}")
  }
}

fn Results.list(self) -> List<Numbered> {
  claim if succeeds {
    last io.Folder.list returned entries and every each in result {
      each.name.starts_with("result-")
        and any entry in entries { entry.name == each.name and entry.stat.kind is :folder }
    }
  }

  @folder.list().filter_map(entry => as_result(entry))
}

fn as_result(entry: io.Entry) -> Numbered? {
  number = try result_names.exact_number(entry.name)
  if entry.stat.kind is :folder { Numbered { name: entry.name, number } } else { none }
}

// The names in last-good's target, which may have been set by hand, as to ./result-0007/.
fn Results.last_good_names(self) -> List<Text> {
  if @folder.stat("last-good")?.kind is not some(:link) { return [] }
  target = system.decode_file_name(file_details.link_target_in(@folder, "last-good"))
  target.split('/').map(name => Text(name))
}

// From then on, nobody can take half of it for a result, or save it while it's being erased.
fn Results.retire(self, name: Str) -> Retired {
  claim before io.Folder.rename(_, from, _, _, _) { from == name }
  claim before file_details.set_metadata(_, path, _, _, _, _, _) { path == name }
  claim never uses files except [io.Folder.rename, file_details.set_metadata]

  // A name can come up again, and what's left of the first mustn't be in the second's way.
  place = ".freshrun/old-{name}.{codec.hex(Random.bytes(8))}"
  @folder.rename(name, place, durable: false) catch io.Error { reason: :denied, .. } {
    // Linux won't move a read-only folder to another parent.
    file_details.set_metadata(@folder, name, mode: 0o700)
    @folder.rename(name, place, durable: false)
  }

  Retired { name, place }
}

fn Retired.from_name(name: Str) -> Retired? {
  rest = try name.strip_prefix("old-")
  Retired { name: rest.cut('.').0, place: ".freshrun/old-{rest}" }
}

fn Results.erase(self, retired: Retired) {
  // Otherwise a power cut could undo its move, and bring it back without its files.
  @folder.sync(".freshrun")
  @folder.sync()
  remove_output(@folder, retired.place)
}

fn Results.log_failure(self, name: Str, error: io.Error) {
  Log.line("freshrun: can't remove {@shown(name)}: {error}")
}

// It's spelled as it was on standard output.
fn Results.shown(self, name: Str) -> LogLine { system.unquoted_line("{@top.display()}/{name}") }
