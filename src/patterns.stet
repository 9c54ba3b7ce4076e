// Decides which paths a pattern matches, one name at a time.
import glob
import ./result_names

// `root` is "/" for an absolute pattern, and otherwise empty. `names` are between its slashes.
pub type Pattern { pub readonly text: Text, pub readonly root: Text, names: List<Text> }

// The positions of the names that could match next. After a `**` there are several.
pub type Progress = List<Size>

pub fn is_pattern(declared: Str) -> Bool { declared.has('*') }

pub fn Pattern.new(text: Str) -> Pattern {
  var names = List<Text>()
  for name in text.trim_prefix("/").split('/') {
    // A `**` may stand for nothing, and then a second slash after it would lead to the root.
    if not (name is "" | "." and names.last() == "**") { names.push(name) }
  }

  Pattern { text, root: if text.starts_with("/") { "/" } else { "" }, names }
}

// The folders before any star, as they're spelled, with their last slash.
pub fn Pattern.base(self) -> Str {
  fixed = @text.cut('*').0
  fixed[..fixed.bytes.find_last('/').map(slash => slash + 1) else 0]
}

pub fn Pattern.start(self) -> Progress {
  var progress = Progress()
  @reach(0, edit progress)
  progress
}

// A `**` may match no folder at all, so the name after it is reached too.
fn Pattern.reach(self, from: Int, edit progress: Progress) {
  for at in from..@names.size {
    progress.push_unique(at)
    if @names[at] != "**" { return }
  }
}

// Returns the progress inside a folder, which is empty if no member can be below it.
pub fn Pattern.enter(self, progress: Progress, name: Str, is_link: Bool) -> Progress {
  var inside = Progress()
  for at in progress {
    if not matches(@names[at], name) { continue }
    if @names[at] != "**" {
      @reach(at + 1, edit inside)
    } else if not is_link and not result_names.begins_as_result(name) {
      @reach(at, edit inside)
    }
  }

  inside
}

// Whether a file of this name is a member.
pub fn Pattern.is_completed_by(self, progress: Progress, name: Str) -> Bool {
  progress.any(at => at == @names.size - 1 and @names[at] != "**" and matches(@names[at], name))
}

// Whether a folder has to be listed, since a star could match next.
pub fn Pattern.has_star_next(self, progress: Progress) -> Bool {
  progress.any(at => is_pattern(@names[at]))
}

// The names with no star that could match next. A listing wouldn't have `..`, for one.
pub fn Pattern.plain_names(self, progress: Progress) -> List<Text> {
  progress.map(at => Text(@names[at])).filter(name => not is_pattern(name))
}

fn matches(wanted: Str, name: Str) -> Bool {
  if not is_pattern(wanted) { return name == wanted }
  if name is "" | "." | ".." { return false }
  if name.starts_with(".") and not wanted.starts_with(".") { return false }
  glob.matches_wildcard(wanted.replace(`\`, `\\`).replace("?", `\?`), name)
}
