// The results folder. An attempt writes to a draft, which becomes a result in one rename, and a
// result is never changed afterward. An old one leaves in one rename too, and is then erased.
//
//     result-0001/         inputs.json, stdout.txt and files/
//     result-0002-stale/
//     last-good            a link to result-0001
//     .freshrun/lock
//     .freshrun/scratch/   drafts, and whatever else one run needs
//     .freshrun/old-*/     results that are still to be erased
part removals

import codec
import file_details
import io
import system
import ./manifest { Manifest }
import ./result_names
import ./retention { Count, Numbered }

fn scratch_in(top: Path) -> Path { "{top}/.freshrun/scratch" }

// The same, as an open results folder takes it. It comes from the path, and not the other way
// around, since text can fill only one name of a Path.
const scratch = Text(scratch_in(".").display().trim_prefix("./"))

pub type Results { top: Path, folder: io.Folder, _lock: io.File }

// Where one attempt writes. `stdout_file` tells its stdout.txt from any other.
pub type Draft { name: Text, pub readonly path: Path, stdout_file: io.Stat }

pub fn Draft.files(self) -> Path { "{@path}/files" }
pub fn Draft.stdout(self) -> Path { "{@path}/stdout.txt" }

// Fails with :busy if another run has the folder.
pub fn Results.open(top: Path) -> Results {
  folder = io.Folder.open_or_create(top)
  folder.make_folders(".freshrun")
  lock = folder.open_to_write(".freshrun/lock")
  lock.lock(0s)
  remove_output(folder, scratch)
  folder.make_folders(scratch)
  Results { top, folder, _lock: lock }
}

pub fn Results.scratch(self) -> Path { scratch_in(@top) }

// Tells this folder from any other, even if it's moved.
pub fn Results.identity(self) -> io.Stat? { @folder.stat() }

// Where its name leads now, with no link on the way.
pub fn Results.real_path(self) -> Text { io.real_path(@top) }

// Whether a path leads to this very folder.
pub fn Results.is_at(self, path: Path) -> Bool {
  found = io.stat(path) catch io.Error { reason: :not_folder | :invalid, .. } { none }
  own = @identity() else return false
  found?.is_same_file(own) == true
}

// Whether its name no longer leads to it. This is false if that can't be found out.
pub fn Results.is_known_to_have_moved(self) -> Bool {
  not (@is_at(@top) catch _ { true })
}

// Whether this name in a results folder is freshrun's, and not a file that the user keeps there.
pub fn is_own_name(name: Str) -> Bool {
  name is ".freshrun" | "last-good" or result_names.number_of(name) is not none
}

pub fn Results.new_draft(self) -> Draft {
  // No name is used twice, so a process that outlived its attempt can't write into a later one.
  name = "attempt-{codec.hex(Random.bytes(8))}"
  @folder.make_folders("{scratch}/{name}/files", durable: false)

  // If it were left for the calculation's start to create, only this user could read it.
  stdout = @folder.create_new("{scratch}/{name}/stdout.txt", none)
  draft = Draft {
    name: "{scratch}/{name}",
    path: "{@scratch()}/{name}",
    stdout_file: stdout.stat(),
  }

  stdout.close()
  draft
}

pub fn Results.discard(self, draft: Draft) { remove_output(@folder, draft.name) }

// A calculation may leave folders that are read-only, as a copy of a read-only folder is.
fn remove_output(folder: io.Folder, name: Str) {
  folder.remove_tree(name, durable: false) catch io.Error { reason: :denied, .. } {
    file_details.set_metadata(folder, name, mode: 0o700)
    disk = folder.stat(name)?.device
    _ = folder.walk(name, below => {
      // A disk that's mounted here isn't part of the output.
      if folder.stat("{name}/{below}")?.device != disk { return false }
      file_details.set_metadata(folder, "{name}/{below}", mode: 0o700)
      true
    })

    folder.remove_tree(name, durable: false)
  }
}

// Makes a finished draft into a result, and returns its path.
pub fn Results.publish(self, draft: Draft, listed: Manifest) -> Path {
  claim if listed.label is not :current { Results.point_last_good never called }
  claim if succeeds and listed.label is :current { Results.point_last_good returned _ }
  claim before Results.point_last_good(_, target) {
    io.Folder.sync_tree returned _ and io.Folder.rename_new(to: target) returned _
  }

  // A draft that was taken away and made again, as by `mkdir -p`, lacks what was written before.
  stdout = "{draft.name}/stdout.txt"
  if @folder.stat(stdout)?.is_same_file(draft.stdout_file) != true {
    fail @folder.error(stdout, :missing)
  }

  is_current = listed.label is :current
  @folder.save("{draft.name}/inputs.json", listed.to_json(), durable: false)
  @folder.sync_tree(draft.name)
  name = result_names.next(@folder.list_names(), is_current)
  @folder.rename_new(draft.name, name)
  if is_current { @point_last_good(name) }
  "{@top}/{name}"
}

fn Results.point_last_good(self, name: Str) {
  link = "{scratch}/last-good"
  file_details.make_symlink_below(@folder, link, name)
  @folder.rename(link, "last-good")
}
