// Puts one person's marriages in the order of their numbers.
import ./kinship { Ordinal }

// Takes each marriage's number, and returns the positions in the order to write them. A marriage
// with no number keeps its place, unless the numbers leave no room for it there.
pub fn by_number(numbers: [Ordinal?]) -> List<Int> {
  positions = List.filled_by(numbers.size, at => at)
  places = positions.filter(at => numbers[at] is not none)
  var order = positions.filter(at => numbers[at] is none), last_place = -1, last_value = 0
  for done, at in places.sorted_by(at => value(numbers[at])) {
    last_place = min(places[done], last_place + value(numbers[at]) - last_value)
    last_value = value(numbers[at])
    order.insert(last_place, at)
  }

  order
}

// This is 1 for the first marriage.
fn value(number: Ordinal?) -> Int { Int(number else return 0) + 1 }
