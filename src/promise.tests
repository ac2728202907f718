import ./helpers { chance_of }

test "the earliest sprint that reaches the level is promised" {
  chances = [chance_of(0, 2), chance_of(2, 4), chance_of(4, 8), chance_of(16, 16)]
  expect promised_sprint(chances, 0.01) == 2
  expect promised_sprint(chances, 50) == 2
  expect promised_sprint(chances, 50.01) == 4
  expect promised_sprint(chances, 100) == 4
}

test "nothing is promised if the horizon is too short" {
  expect promised_sprint([chance_of(1, 2), chance_of(3, 4)], 75.01) is none
  expect promised_sprint([chance_of(999_999, 1_000_000)], 100) is none
  expect promised_sprint([], 50) is none
}
