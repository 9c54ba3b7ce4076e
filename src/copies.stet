// Private copies of inputs, for a calculation that mustn't ever read half of a save. An argument
// asks for one with {copy:FILE}, or for a pattern's with {copy:PATTERN} or {folder:PATTERN}.
import file_details
import io
import ./edits { Version }
import ./manifest { Input }
import ./patterns { Pattern }
import ./readings
import ./results { Draft }
import ./routes

const opening = `{copy:`

// The text that stands for a declaration's `copied_to`.
fn placeholder(input: Input) -> Text {
  if patterns.is_pattern(input.path) {
    "\{folder:{input.path}\}"
  } else {
    "{opening}{input.path}\}"
  }
}

pub fn are_wanted(pattern: Str, argument: Str) -> Bool {
  argument == "{opening}{pattern}\}" or argument.contains(placeholder(Input { path: pattern }))
}

pub fn can_lay_out(pattern: Str) -> Bool { not below_base(pattern, pattern).has("..") }

fn below_base(pattern: Str, path: Str) -> List<Str> {
  path[Pattern(pattern).base().size..].split('/').filter(name => name is not "" | ".")
}

// Returns none if no argument asks for the declared pattern's copies.
pub fn place_of_member(declared: Input, path: Str) -> Text? {
  "{try declared.copied_to}/{below_base(declared.path, path).join("/")}"
}

// Gives each input that the arguments ask for a place in the result. The copy keeps the file's
// name, since a calculation may go by its extension. A pattern gets one folder, however often it
// was declared.
pub fn assign(edit inputs: [Input], arguments: [Text]) {
  claim every at, input in inputs {
    input.path == (old inputs)[at].path and input.comments == (old inputs)[at].comments
  }

  var folders = Map<Text, Text>()
  for at, edit input in inputs {
    if patterns.is_pattern(input.path) {
      if arguments.any(argument => are_wanted(input.path, argument)) {
        input.copied_to = folders.get_or_insert(input.path, "inputs/{at + 1}")
      }
    } else if arguments.any(argument => argument.contains(placeholder(input))) {
      (whole, last) = input.path.cut_last('/')
      input.copied_to = "inputs/{at + 1}/{last else whole}"
    }
  }
}

// Returns the argument with the paths of the copies in `folder`.
pub fn fill_in(argument: Str, inputs: [Input], folder: Str) -> Text {
  var filled = copy argument
  for input in inputs {
    if input.copied_to is some(place) {
      filled = filled.replace(placeholder(input), "{folder}/{place}")
    }
  }

  filled
}

pub fn names_unknown_input(argument: Str, inputs: [Input]) -> Bool {
  fill_in(argument, inputs, "").contains(opening)
}

// Returns false if an input no longer has the version that's given for it. Calls `meanwhile`
// after each piece that's copied.
pub fn make<E>(
  draft: Draft,
  inputs: [Input],
  versions: [Version],
  meanwhile: fn() fails E | io.Error,
) -> Bool {
  folder = io.Folder.open_to_edit(draft.path)
  folder.remove_tree("inputs", durable: false)
  var hashes = Map<Text, Text>()  // of the copy in each place
  for at, input in inputs {
    place = input.copied_to else continue
    if not hashes.has(place) {
      folder.make_folders(place.cut_last('/').0, durable: false)
      file = folder.create_new(place, none, mode: 0o400)
      copied = write_copy(input, file, meanwhile) catch io.Error(error) {
        if has_gone(input, error) { return false }
        fail error
      }

      hashes[place] = copied.sha256
    }

    if hashes[place] != versions[at].sha256 { return false }
  }

  true
}

// A member has also gone if a folder or a pipe has taken its place.
fn has_gone(input: Input, error: io.Error) -> Bool {
  error.reason is :missing | :busy
    or (input.pattern is not none and error.reason is :is_folder | :not_folder | :not_file)
}

// The copy is read-only, and no more public than the input. `file` is private, and stays so if it
// can't be given the input's group.
fn write_copy<E>(input: Input, take file: io.File, meanwhile: fn() fails E | io.Error) -> Version {
  original = file_details.open_regular_file(routes.path_of(input.path))
  _ = file_details.copy_permissions(original, file, mask: 0o555)
  version = readings.read_version(input, piece => {
    file.add(piece)
    meanwhile()
  })

  file.close()
  version
}
