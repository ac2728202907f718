import ./helpers { chance_of }

test "a percentage is rounded down" {
  expect chance_of(2, 3).percent_text() == "66.66%"
  expect chance_of(999_999, 1_000_000).percent_text() == "99.99%"
  expect chance_of(7, 7).percent_text() == "100.00%"
}

test "an unlikely event doesn't look impossible" {
  expect chance_of(0, 7).percent_text() == "0.00%"
  expect chance_of(1, 10_001).percent_text() == "<0.01%"
  expect chance_of(1, 10_000).percent_text() == "0.01%"
}

test "a tie reaches the level, and a miss too small for a float doesn't" {
  expect chance_of(17, 20).reaches(85)
  expect not chance_of(17, 20).reaches(85.01)
  expect not chance_of(8_499_999_999_999_999_999, 10_000_000_000_000_000_000).reaches(85)
}

test "a fraction is in its lowest terms" {
  expect chance_of(6, 8).fraction_text() == "3/4"
  expect chance_of(0, 8).fraction_text() == "0/1"
  expect chance_of(8, 8).fraction_text() == "1/1"
}
