// Reads the version that an input has now.
import file_details
import io
import tasks
import ./digests { Digester }
import ./edits { Version }
import ./manifest { Input }
import ./routes

// Passes each piece to `keep` too. Fails with :not_file for a pipe or a device.
pub fn read_version<E>(input: Input, keep: fn([u8]) fails E | io.Error) -> Version {
  path = routes.path_of(input.path)
  file = file_details.open_regular_file(path)
  modified = file.stat().modified.moment()
  var digester = Digester.new(input.comments)
  file.read_with(piece => {
    if not tasks.yield_now() { fail file.error(:canceled) }
    digester.add(piece)
    keep(piece)
  })

  digest = digester.finish()
  Version {
    file: io.real_path(path),
    size: digest.size,
    modified,
    sha256: digest.sha256,
    meaning: digest.meaning,
  }
}

// Linux only tells for this user's own files on a local disk. Otherwise this is none.
pub fn has_writer(input: Input) -> Bool? {
  io.is_open_for_writing(routes.path_of(io.real_path(routes.path_of(input.path)))) catch _ { none }
}
