import ./edits { Sighting }

test "an added member has a null version and no copy, and other unset fields are left out" {
  at = Moment.epoch()
  version = Version { file: "/a", size: 1, modified: at, sha256: "1", meaning: "m" }
  var attempt = Attempt.new([version], 0)
  attempt.make_room(1)
  _ = attempt.record(1, Sighting { at, version, has_joined: true })
  inputs = [Input { path: "walls" }, Input { path: "a", pattern: "*", copied_to: "inputs/2/a" }]
  run = Run { command: ["calc"], folder: "/", attempt: 1, started: at, checked: at }

  written = json.encode(version)
  expect json.encode(Manifest(attempt, inputs, run).inputs)
    == `[{"path":"walls","version":V,"edits":[]},`.replace("V", written)
      + `{"path":"a","pattern":"*","version":null,"edits":[`
      + `{"seen":"1970-01-01T00:00:00.000Z","kind":"added","version":V}]}]`.replace("V", written)
}
