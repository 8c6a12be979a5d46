test "only a reordering of one to the size is accepted" {
  expect OldNumbers.of([]) is not none
  expect OldNumbers.of([3, 1, 2]) is not none
  expect OldNumbers.of([1, 1, 3]) is none
  expect OldNumbers.of([1, 2, 4]) is none
  expect OldNumbers.of([0, 1, 2]) is none
}

test "crossings are listed in the new roll's order, even when they cancel out" {
  numbers = OldNumbers.of([5, 1, 4, 3, 2]) else panic("that's a reordering")
  expect numbers.crossings(0) == Crossings { now_ahead: [], now_behind: [1, 2, 3, 4] }
  expect numbers.crossings(1) == Crossings { now_ahead: [0], now_behind: [] }
  expect numbers.crossings(3) == Crossings { now_ahead: [0, 2], now_behind: [4] }

  reversed = OldNumbers.of([3, 2, 1]) else panic("that's a reordering")
  expect reversed.crossings(1) == Crossings { now_ahead: [0], now_behind: [2] }
}
