// Private copies of inputs, for a calculation that mustn't ever read half of a save. An argument
// asks for one with {copy:FILE}.
import file_details
import io
import ./edits { Version }
import ./manifest { Input }
import ./readings
import ./results { Draft }
import ./routes

const opening = `{copy:`

fn placeholder(input: Input) -> Text { "{opening}{input.path}\}" }

// Gives each input that the arguments ask for a place in the result. The copy keeps the file's
// name, since a calculation may go by its extension.
pub fn assign(edit inputs: [Input], arguments: [Text]) {
  claim every at, input in inputs {
    input.path == (old inputs)[at].path and input.comments == (old inputs)[at].comments
  }

  for at, edit input in inputs {
    if arguments.any(argument => argument.contains(placeholder(input))) {
      (whole, last) = input.path.cut_last('/')
      input.copied_to = "inputs/{at + 1}/{last else whole}"
    }
  }
}

// Returns the argument with the paths of the copies in `folder`.
pub fn fill_in(argument: Str, inputs: [Input], folder: Str) -> Text {
  var filled = copy argument
  for input in inputs {
    if input.copied_to is some(place) {
      filled = filled.replace(placeholder(input), "{folder}/{place}")
    }
  }

  filled
}

pub fn names_unknown_input(argument: Str, inputs: [Input]) -> Bool {
  fill_in(argument, inputs, "").contains(opening)
}

// Returns false if an input no longer has the version that's given for it. Calls `meanwhile`
// after each piece that's copied.
pub fn make<E>(
  draft: Draft,
  inputs: [Input],
  versions: [Version],
  meanwhile: fn() fails E | io.Error,
) -> Bool {
  folder = io.Folder.open_to_edit(draft.path)
  folder.remove_tree("inputs", durable: false)
  for at, input in inputs {
    place = input.copied_to else continue
    folder.make_folders(place.cut_last('/').0, durable: false)
    copied = write_copy(
      input,
      folder.create_new(place, none, mode: 0o400),
      meanwhile,
    ) catch io.Error { reason: :missing | :busy, .. } {
      return false
    }

    if copied.sha256 != versions[at].sha256 { return false }
  }

  true
}

// The copy is read-only, and no more public than the input. `file` is private, and stays so if it
// can't be given the input's group.
fn write_copy<E>(input: Input, take file: io.File, meanwhile: fn() fails E | io.Error) -> Version {
  original = file_details.open_regular_file(routes.path_of(input.path))
  _ = file_details.copy_permissions(original, file, mask: 0o555)
  version = readings.read_version(input, piece => {
    file.add(piece)
    meanwhile()
  })

  file.close()
  version
}
