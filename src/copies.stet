// Private copies of inputs, for a calculation that mustn't ever read half of a save.
// placeholders.stet decides which inputs get one.
import file_details
import io
import ./edits { Version }
import ./manifest { Input }
import ./patterns { Pattern }
import ./readings
import ./results { Draft }
import ./routes

pub fn can_lay_out(pattern: Str) -> Bool { not below_base(pattern, pattern).has("..") }

fn below_base(pattern: Str, path: Str) -> List<Str> {
  path[Pattern(pattern).base().size..].split('/').filter(name => name is not "" | ".")
}

// Returns none if no argument asks for the declared pattern's copies.
pub fn place_of_member(declared: Input, path: Str) -> Text? {
  "{try declared.copied_to}/{below_base(declared.path, path).join("/")}"
}

// Returns false if an input no longer has the version that's given for it. Calls `meanwhile`
// after each piece that's copied.
pub fn make<E>(
  draft: Draft,
  inputs: [Input],
  versions: [Version],
  meanwhile: fn() fails E | io.Error,
) -> Bool {
  folder = io.Folder.open_to_edit(draft.path)
  folder.remove_tree("inputs", durable: false)
  var hashes = Map<Text, Text>()  // of the copy in each place
  for at, input in inputs {
    place = input.copied_to else continue
    if not hashes.has(place) {
      folder.make_folders(place.cut_last('/').0, durable: false)
      file = folder.create_new(place, none, mode: 0o400)
      copied = write_copy(input, file, meanwhile) catch io.Error(error) {
        if has_gone(input, error) { return false }
        fail error
      }

      hashes[place] = copied.sha256
    }

    if hashes[place] != versions[at].sha256 { return false }
  }

  true
}

// A member has also gone if a folder or a pipe has taken its place.
fn has_gone(input: Input, error: io.Error) -> Bool {
  error.reason is :missing | :busy
    or (input.pattern is not none and error.reason is :is_folder | :not_folder | :not_file)
}

// The copy is read-only, and no more public than the input. `file` is private, and stays so if it
// can't be given the input's group.
fn write_copy<E>(input: Input, take file: io.File, meanwhile: fn() fails E | io.Error) -> Version {
  original = file_details.open_regular_file(routes.path_of(input.path))
  _ = file_details.copy_permissions(original, file, mask: 0o555)
  version = readings.read_version(input, piece => {
    file.add(piece)
    meanwhile()
  })

  file.close()
  version
}
