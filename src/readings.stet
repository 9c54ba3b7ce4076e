// Reads the version that an input has now.
import file_details
import io
import tasks
import ./digests { Digester }
import ./edits { Version }
import ./manifest { Input }
import ./routes

// `was_replaced` means that the file stayed as it was, but the input no longer leads to it.
pub data Found { version: Version, was_replaced: Bool }

// Passes each piece to `keep` too. Fails with :not_file for a pipe or a device.
pub fn find<E>(input: Input, keep: fn([u8]) fails E | io.Error) -> Found {
  path = routes.path_of(input.path)
  file = file_details.open_regular_file(path)
  real_path = io.real_path(path)
  opened = file.stat()
  var digester = Digester.new(input.comments)
  file.read_with(piece => {
    if not tasks.yield_now() { fail file.error(:canceled) }
    digester.add(piece)
    keep(piece)
  })

  digest = digester.finish()
  version = Version {
    file: real_path,
    size: digest.size,
    modified: opened.modified.moment(),
    sha256: digest.sha256,
    meaning: digest.meaning,
  }

  // In this order, a save that was still writing to the file before it was replaced shows up.
  is_in_place = (io.stat(path) catch _ { none })?.is_same_file(opened) else false
  Found { version, was_replaced: not is_in_place and file.stat() == opened }
}

pub fn read_version<E>(input: Input, keep: fn([u8]) fails E | io.Error) -> Version {
  find(input, keep).version
}

// Linux only tells for this user's own files on a local disk. Otherwise this is none.
pub fn has_writer(input: Input) -> Bool? {
  io.is_open_for_writing(routes.path_of(io.real_path(routes.path_of(input.path)))) catch _ { none }
}
