import clock { FakeRandom }
import system { FakeDisk }
import ./comments
import ./placeholders
import ./results { Results }

with Fs, Disk, FileInfo, FileControl = FakeDisk.new(), Random = FakeRandom.new()

test "a copy has the expected version, or isn't used" {
  Fs.files["walls"] = copy "1".bytes
  file_details.chmod("walls", 0o600)
  var inputs = [Input { path: "walls" }]
  placeholders.assign_places(edit inputs, [`{copy:walls}`])
  versions = [readings.read_version(inputs[0], _ => {})]
  draft = Results.open("out").new_draft()

  Fs.files["walls"] = copy "2".bytes
  expect not make(draft, inputs, versions, () => {})
  Fs.files["walls"] = copy "1".bytes
  expect make(draft, inputs, versions, () => {})
  expect io.read_text("{draft.path}/inputs/1/walls") == "1"
  expect file_details.metadata("{draft.path}/inputs/1/walls", follow: true)?.mode == 0o400
  io.remove("walls")
  expect not make(draft, inputs, versions, () => {})
}

test "inputs with the same name each get a copy of their own exact bytes, comments and all" {
  style = comments.Style { marker: "#", placement: :own_line }
  paths = ["april/rooms", "may/rooms", "june/rooms"]
  var inputs = paths.map(path => Input { path, comments: style })
  for path in paths { Fs.files[path] = copy "# {path}\n1".bytes }
  placeholders.assign_places(edit inputs, paths.map(path => "\{copy:{path}\}"))
  versions = inputs.map(input => readings.read_version(input, _ => {}))
  draft = Results.open("out").new_draft()

  expect make(draft, inputs, versions, () => {})
  for input in inputs {
    words = placeholders.fill_in("\{copy:{input.path}\}", inputs, inputs, draft.path.display(), "")
    [copied] = words else panic("a file's copy is one argument")
    expect io.read_text(routes.path_of(copied)) == "# {input.path}\n1"
  }

  Fs.files["june/rooms"] = copy "# edited\n1".bytes
  expect not make(draft, inputs, versions, () => {})
}

// Returns the mode of a copy of a file that has this mode, and a group that the user may be in.
fn mode_of_copy(mode: Int, is_in_group: Bool) -> Int {
  Fs.user = 1000
  Fs.group = 77
  io.save("/tmp/walls", "1")
  file_details.chmod("/tmp/walls", mode)
  if not is_in_group { Fs.group = 1000 }
  inputs = [Input { path: "/tmp/walls", copied_to: "inputs/1/walls" }]
  versions = [readings.read_version(inputs[0], _ => {})]
  draft = Results.open("/tmp/out").new_draft()
  expect make(draft, inputs, versions, () => {})
  file_details.metadata("{draft.path}/inputs/1/walls", follow: true)?.mode else panic("it's made")
}

test "a copy is private if it can't be given the input's group" {
  expect mode_of_copy(0o640, false) == 0o400
}

test "a copy can be read by its owner, written by nobody, and is no more public than its input" {
  mode = 0o600 | (each(0, 4, 6, 7) << 3) | each(0, 4, 6)
  is_in_group = each(true, false)
  copied = mode_of_copy(mode, is_in_group)
  expect copied & 0o400 != 0 and copied & 0o222 == 0 and copied & ~mode == 0

  // The members of another group count as everyone else.
  if not is_in_group { expect (copied >> 3) & 7 & ~mode == 0 }
}

test "a member that's no longer a file isn't copied, and isn't a failure" {
  io.save("a", "1")
  inputs = [Input { path: "a", pattern: "*", copied_to: "inputs/1/a" }]
  versions = [readings.read_version(inputs[0], _ => {})]
  io.remove("a")
  if each(true, false) { io.make_folders("a") } else { file_details.make_pipe("a", 0o644) }
  expect not make(Results.open("out").new_draft(), inputs, versions, () => {})
}
