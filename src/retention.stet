// Decides which results are too old for --keep.

pub type Count = Int where it >= 1

pub data Numbered { name: Text, number: Int }

pub spec fn count_newer(results: [Numbered], than: Int) -> Int {
  results.count(each => each.number > than)
}

// Results that share a number are equally new, so they stay or go together.
pub fn outdated(results: [Numbered], keep: Count) -> List<Numbered> {
  // A result is outdated just when at least `keep` others are newer.
  claim every each in result {
    results.has(each) and count_newer(results, each.number) >= keep
  }

  claim every each in results {
    if count_newer(results, each.number) >= keep { result.has(each) }
  }

  if results.size <= keep { return [] }
  in_order = results.sorted_by(each => each.number)
  oldest_kept = in_order[in_order.size - keep].number
  in_order.filter(each => each.number < oldest_kept)
}
