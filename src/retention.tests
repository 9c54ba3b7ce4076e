fn outdated_among(numbers: [Int], keep: Count) -> List<Int> {
  results = numbers.map(number => Numbered { name: "{number}", number })
  outdated(results, keep).map(each => each.number)
}

expect outdated_among([10000, 2, 9999, 7], 2) == [2, 7]
expect outdated_among([3, 1, 2], 3) == [] and outdated_among([], 1) == []
expect outdated_among([3, 1, 2], Int.max_value()) == []
expect outdated_among([1, 2, 2, 3], 2) == [1] and outdated_among([1, 2, 2, 3], 1) == [1, 2, 2]
