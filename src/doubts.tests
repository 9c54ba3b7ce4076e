type Step = loss | no_mark | new_mark | reading | overlapped_reading

fn is_in_doubt_after(steps: [Step]) -> Bool {
  var doubt = Doubt()
  for step in steps {
    match step {
      :loss => doubt.note_loss()
      :no_mark | :new_mark => doubt.note_inspection(step is :new_mark)
      :reading | :overlapped_reading => doubt.note_reading(step is :overlapped_reading)
    }
  }

  doubt.has_lost_events()
}

test is_in_doubt_after {
  [:overlapped_reading]                   => false
  [:loss]                                 => true
  [:loss, :no_mark]                       => false
  [:loss, :reading]                       => true
  [:loss, :overlapped_reading, :no_mark]  => true
  [:loss, :new_mark]                      => true
  [:loss, :new_mark, :reading]            => false
  [:loss, :new_mark, :overlapped_reading] => true
  [:loss, :new_mark, :loss, :no_mark]     => true
  [:loss, :new_mark, :loss, :reading]     => true
}
