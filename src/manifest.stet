// The list of input versions that comes with each result.
import json { Json }
import ./attempts { Attempt, Verdict }
import ./comments
import ./edits { Version }
import ./history { Edit }

// A file or a pattern as the user declared it, or a member of a pattern.
pub data Input {
  path: Text,
  comments: comments.Style? = none,
  copied_to: Text? = none,  // the place in the result for its copy, or for a pattern's copies
  pattern: Text? = none,    // the one that it's a member of
}

// How an attempt was run. Every edit of its inputs up to `checked` was read.
pub data Run is Json {
  command: List<Text>,
  folder: Text,
  attempt: Int,
  started: Moment,
  checked: Moment,
}

pub data Entry is Json {
  path: Text,
  pattern: Text?,
  comments: comments.Style?,
  copied_to: Text?,
  version: Version??,  // The second ? has a none written as null, where the others are left out.
  edits: List<Edit>,   // what was seen after the start
}

// The version when the calculation started, unless the file was added after that.
pub fn Entry.first(self) -> Version? { try @version }

pub type Manifest {
  pub readonly label: Verdict,
  pub readonly run: Run,
  pub readonly inputs: List<Entry>,
}
  claim (@label is :current)
    == every entry in @inputs { not entry.edits.any(each => each.kind.is_meaningful) }

pub Manifest is Json

pub fn Manifest.new(attempt: Attempt, declared: [Input], take run: Run) -> Manifest {
  require declared.size == attempt.inputs.size
  claim result.label == attempt.verdict()
  claim result.inputs.size == declared.size
  claim every at, entry in result.inputs {
    entry.path == declared[at].path
      and entry.pattern == declared[at].pattern
      and entry.comments == declared[at].comments
      and entry.copied_to == if entry.first() is none { none } else { declared[at].copied_to }
      and entry.first() == attempt.inputs[at].first
      and entry.edits == attempt.inputs[at].edits
  }

  inputs = List.filled_by(declared.size, at => Entry {
    path: declared[at].path,
    pattern: declared[at].pattern,
    comments: declared[at].comments,
    copied_to: if attempt.inputs[at].first is none { none } else { declared[at].copied_to },
    version: some(attempt.inputs[at].first),
    edits: attempt.inputs[at].edits,
  })

  Manifest { label: attempt.verdict(), run, inputs }
}

pub fn Manifest.to_json(self) -> Text { "{json.pretty(json.encode(self))}\n" }
