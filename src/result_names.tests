expect next(["result-0009-stale", "result-0002", "result-x", "2027"], true) == "result-0010"
expect next(["result-7", "result-0009-issued"], false) == "result-0008-stale"

fn answers(name: Str) -> (u32?, u32?, Bool) {
  (exact_number(name), number_of(name), begins_as_result(name))
}

test answers {
  "result-0007"        => (some(7), some(7), true)
  "result-0007-stale"  => (some(7), some(7), true)
  "result-10000"       => (some(10000), some(10000), true)
  "result-00007"       => (none, some(7), true)
  "result-7"           => (none, some(7), false)
  "result-0007-issued" => (none, none, true)
  "result-4294967296"  => (none, none, true)
  "result-notes"       => (none, none, false)
}
