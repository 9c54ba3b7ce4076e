// What lost events leave in doubt about one input.
//
// Linux doesn't say whose events it lost, so every input has to be inspected for new marks. Only
// one that has some is read again, since the losses may go on for as long as the run does.

pub type Doubt {
  pub readonly needs_inspection: Bool = false,  // events have been lost since its last one
  awaits_reading: Bool = false,                 // no inspection can clear it any more
}

pub fn Doubt.new() -> Doubt { Doubt {} }

// Whether a reading has to be judged by the input's marks, since its events can't be relied on.
pub fn Doubt.has_lost_events(self) -> Bool { @needs_inspection or @awaits_reading }

pub fn Doubt.note_loss(edit self) { @needs_inspection = true }

pub fn Doubt.note_inspection(edit self, has_new_mark: Bool) {
  @needs_inspection = false
  if has_new_mark { @awaits_reading = true }
}

// A save that overlapped the reading needs one of its own, which is in as much doubt. And a reading
// is no inspection, since its marks are from when it began.
pub fn Doubt.note_reading(edit self, was_overlapped: Bool) {
  @awaits_reading = was_overlapped and @has_lost_events()
}
