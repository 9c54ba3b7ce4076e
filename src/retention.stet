// Decides which results are too old for --keep.

pub type Count = Int where it >= 1

pub data Numbered { name: Text, number: Int }

// Results that share a number are equally new, so they stay or go together.
pub fn outdated(results: [Numbered], keep: Count) -> List<Numbered> {
  if results.size <= keep { return [] }
  in_order = results.sorted_by(each => each.number)
  oldest_kept = in_order[in_order.size - keep].number
  in_order.filter(each => each.number < oldest_kept)
}
