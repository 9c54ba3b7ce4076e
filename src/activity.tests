fn after(kinds: [unix.ChangeKind]) -> Activity {
  var activity = Activity {}
  for kind in kinds {
    activity.hear(unix.Change { id: 1, kind }, Clock.monotonic())
  }

  activity
}

// The events that Linux sends for each way of saving.
table Save | events: List<unix.ChangeKind> {
  in_place | [:written, :written, :written, :written, :closed_after_write, :closed_after_write]
  renamed  | [:moved_here, :metadata_changed, :watch_ended]
  backup   | [:moved_away, :watch_ended, :created, :written, :closed_after_write]
  relinked | [:removed, :created]
}

test "one save hides nothing, however it's made and however late it's read" {
  expect after(each(Save.all).events).missed(Clock.monotonic() + each(0s, 1h)) == :nothing
}

test "a second save hides the first" {
  events = each(:in_place, :renamed, Save.backup).events + each(Save.all).events
  expect after(events).missed(Clock.monotonic() + 1s) == :burst
  expect after(events).missed(Clock.monotonic() + 1001ms) == :anything
}

test "a touch isn't a save, and doesn't spoil a reading" {
  expect after([:metadata_changed, :closed_after_write]) == Activity {}
}

test "a save is overdue half a second after it first got in the way" {
  var activity = after([:written])
  start = Clock.monotonic()
  expect not activity.is_overdue(start + 1h)
  activity.put_off(start)
  activity.put_off(start + 400ms)
  expect not activity.is_overdue(start + 499ms) and activity.is_overdue(start + 500ms)
}

test "a save during a reading is still to be read" {
  earlier = after(Save.renamed.events)
  began = Clock.monotonic()
  expect earlier.since(earlier, began) is none
  later = after(Save.renamed.events + Save.renamed.events)
  var left = later.since(earlier, began) else panic("lost")
  expect left.missed(Clock.monotonic()) == :nothing
  left.hear(unix.Change { id: 1, kind: :moved_here }, Clock.monotonic())
  expect left.missed(Clock.monotonic()) == :burst
  expect left.missed(began + 1001ms) == :anything
}

test "a burst is dated from its first save" {
  start = Clock.monotonic()
  var activity = Activity {}
  for delay in [0s, 900ms] {
    activity.hear(unix.Change { id: 1, kind: :moved_here }, start + delay)
  }

  expect activity.missed(start + 1001ms) == :anything
}

test "a write to the file that takes another's place is a save of its own" {
  expect after([:written, each(:removed, :moved_away), :written]).missed(Clock.monotonic())
    == :burst
}

test "what's left after a reading has its own time to finish" {
  start = Clock.monotonic()
  var earlier = after([:written])
  earlier.put_off(start)
  var later = copy earlier
  later.hear(unix.Change { id: -1, kind: :events_lost }, start)
  expect later.since(earlier, start) is none  // A loss by itself spoils no reading.
  later.hear(unix.Change { id: 1, kind: :written }, start)
  var left = later.since(earlier, start) else panic("lost")
  expect not left.is_overdue(start + 1s)

  // The save that was under way hasn't been read whole, so another would hide it.
  left.hear(unix.Change { id: 1, kind: :moved_here }, start)
  expect left.missed(start) == :burst
}
