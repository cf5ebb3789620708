test "half isn't a majority, and silence isn't agreement" {
  expect majority([2, 1, 2]) == 2 and majority([none, 1, 1]) == 1
  expect majority([1, 1, 2, 2]) is none and majority([1, 1, none, none]) is none
  expect majority([1, none, none]) is none and majority([]) is none
}

test "it takes everyone to be unanimous" {
  expect unanimous([2, 2, 2]) == 2
  expect unanimous([2, 2, none]) is none and unanimous([2, 1, 2]) is none
  expect unanimous([none, none]) is none and unanimous([]) is none
}
