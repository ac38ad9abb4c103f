// Puts one person's marriages in the order of their numbers.
import ./kinship { Ordinal }

// Takes each marriage's number, and returns the positions in the order to write them. A marriage
// with no number keeps its place, unless the numbers leave no room for it there.
pub fn by_number(numbers: [Ordinal?]) -> List<Int> {
  require every at, number in numbers { number is none or not numbers[..at].has(number) }

  // No marriage is lost or repeated.
  claim result.size == numbers.size and every at in 0..numbers.size { result.has(at) }

  // None comes before one with a lower number.
  claim every early in 0..result.size {
    every late in early..result.size {
      if numbers[result[early]] is some(one) and numbers[result[late]] is some(other) {
        Int(one) <= Int(other)
      }
    }
  }

  positions = List.filled_by(numbers.size, at => at)
  places = positions.filter(at => numbers[at] is not none)
  var order = positions.filter(at => numbers[at] is none), last_place = -1, last_value = 0
  numbered = places.sorted_by(at => value(numbers[at]))
  for done, at in numbered {
    invariant order.size == numbers.size - numbered.size + done
    invariant every each in order { 0 <= each < numbers.size }
    invariant every each in 0..numbers.size {
      if numbers[each] is none { order.has(each) }
    }

    invariant every each in numbered[..done] { order.has(each) }
    invariant if done == 0 {
      last_place == -1 and last_value == 0
    } else {
      last_place <= places[done - 1] and last_value == value(numbers[numbered[done - 1]])
    }

    invariant every place, each in order {
      if numbers[each] is not none { place <= last_place and value(numbers[each]) <= last_value }
    }

    invariant every early in 0..order.size {
      every late in early..order.size {
        if numbers[order[late]] is not none {
          value(numbers[order[early]]) <= value(numbers[order[late]])
        }
      }
    }

    last_place = min(places[done], last_place + value(numbers[at]) - last_value)
    last_value = value(numbers[at])
    order.insert(last_place, at)
  }

  order
}

// This is 1 for the first marriage.
fn value(number: Ordinal?) -> Int { Int(number else return 0) + 1 }
