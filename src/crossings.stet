// Accounts for a member's change of number, by who has changed sides of them.

// The old roll's number for each member, in the new roll's order.
pub type OldNumbers { pub readonly numbers: List<Int> }
  claim is_permutation(@numbers, range_list(1, @numbers.size + 1))

// Positions on the new roll.
pub data Crossings { now_ahead: List<Size>, now_behind: List<Size> }

// Returns none unless the numbers are 1, 2, 3 and so on, in some order.
pub fn OldNumbers.of(take numbers: List<Int>) -> OldNumbers? {
  claim if result is some(checked) { checked.numbers == old numbers }

  sorted = numbers.sorted()
  for i, number in sorted {
    invariant every j in 0..i { sorted[j] == j + 1 }

    if number != i + 1 { return none }
  }

  OldNumbers { numbers }
}

pub fn OldNumbers.crossings(self, at: Size) -> Crossings {
  require at < @numbers.size

  // The old number, plus those now ahead, less those now behind, is the new number.
  claim @numbers[at] + result.now_ahead.size - result.now_behind.size == at + 1

  // Each of them really has changed sides.
  claim every other in result.now_ahead { other < at and @numbers[other] > @numbers[at] }
  claim every other in result.now_behind {
    at < other < @numbers.size and @numbers[other] < @numbers[at]
  }

  // Everyone who has changed sides is listed once.
  claim every other, theirs in @numbers {
    result.now_ahead.count_of(other) == Int(other < at and theirs > @numbers[at])
      and result.now_behind.count_of(other) == Int(other > at and theirs < @numbers[at])
  }

  mine = @numbers[at]

  var now_ahead = List<Size>(), now_behind = List<Size>()
  for other, theirs in @numbers {
    // Those who were ahead on the old roll, adjusted for crossings, are those ahead on the new.
    invariant @numbers[..other].count(number => number < mine) + now_ahead.size - now_behind.size
      == min(other, at)
    invariant every i, number in @numbers {
      now_ahead.count_of(i) == Int(i < other and i < at and number > mine)
        and now_behind.count_of(i) == Int(at < i < other and number < mine)
    }

    if other < at and theirs > mine { now_ahead.push(other) }
    if other > at and theirs < mine { now_behind.push(other) }
  }

  proof count_below(@numbers.size, mine)
  Crossings { now_ahead, now_behind }
}

proof fn count_below(size: Int, limit: Int) {
  require size >= 0, limit >= 1
  claim range_list(1, size + 1).count(number => number < limit) == min(size, limit - 1)

  if size > 0 { count_below(size - 1, limit) }
}
