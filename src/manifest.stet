// The list of input versions that comes with each result.
import json { Json }
import ./attempts { Attempt, Verdict }
import ./comments
import ./edits { Version }
import ./history { Edit }

// An input as the user declared it. `copied_to` is the place in the result for a copy of it.
pub data Input { path: Text, comments: comments.Style? = none, copied_to: Text? = none }

// How an attempt was run. Every edit of its inputs up to `checked` was read.
pub data Run is Json {
  command: List<Text>,
  folder: Text,
  attempt: Int,
  started: Moment,
  checked: Moment,
}

pub data Entry is Json {
  path: Text,
  comments: comments.Style?,
  copied_to: Text?,
  version: Version,   // when the calculation started
  edits: List<Edit>,  // what was seen after that
}

pub type Manifest {
  pub readonly label: Verdict,
  pub readonly run: Run,
  pub readonly inputs: List<Entry>,
}
  claim (@label is :current)
    == every entry in @inputs { not entry.edits.any(each => each.kind.is_meaningful) }

pub Manifest is Json

pub fn Manifest.new(attempt: Attempt, declared: [Input], take run: Run) -> Manifest {
  require declared.size == attempt.inputs.size
  claim result.label == attempt.verdict()
  claim result.inputs.size == declared.size
  claim every at, entry in result.inputs {
    entry.path == declared[at].path
      and entry.comments == declared[at].comments
      and entry.copied_to == declared[at].copied_to
      and entry.version == attempt.inputs[at].first
      and entry.edits == attempt.inputs[at].edits
  }

  inputs = List.filled_by(declared.size, at => Entry {
    path: declared[at].path,
    comments: declared[at].comments,
    copied_to: declared[at].copied_to,
    version: attempt.inputs[at].first,
    edits: attempt.inputs[at].edits,
  })

  Manifest { label: attempt.verdict(), run, inputs }
}

pub fn Manifest.to_json(self) -> Text { "{json.pretty(json.encode(self))}\n" }
