expect by_number([:second, :first, :twelfth, :third]) == [1, 0, 3, 2]

test "a marriage with no number keeps its place if there's room for it" {
  expect by_number([none, :second]) == [0, 1]
  expect by_number([:second, none]) == [0, 1]
  expect by_number([:third, none, :first]) == [2, 1, 0]
  expect by_number([none, :first]) == [1, 0]
  expect by_number([none, none, :second, :third]) == [0, 2, 3, 1]
}

test "every marriage is written once, where the numbers leave room for it" (given: List<Ordinal?>) {
  // Nobody has two spouses with one number.
  numbers =
    List.filled_by(given.size, at => if given[..at].has(given[at]) { none } else { given[at] })
  order = by_number(numbers)
  expect order.sorted() == List.filled_by(numbers.size, at => at)
  expect order.filter(at => numbers[at] is none).is_sorted()

  // The least number that each marriage could have, going by those before it.
  var least = 0
  for at in order {
    if numbers[at] is some(number) {
      expect Int(number) >= least
      least = Int(number)
    }

    least += 1
  }
}
