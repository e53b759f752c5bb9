test "a rank shows ties, gaps and figures that are out of range" {
  forecasts = [30, 10, 20, 20, 40]
  expect [5, 10, 15, 20, 40, 45].map(figure => rank_among(forecasts, figure).describe(5))
    == ["below all 5", "1 of 5", "between 1 and 2 of 5", "2 to 3 of 5", "5 of 5", "above all 5"]
}

test "each fault widens the promise by half a place on both sides" {
  expect promised_ranks(1, 0) == (1, 1)
  expect promised_ranks(5, 0) == (3, 3)
  expect promised_ranks(5, 1) == (2, 4)
  expect promised_ranks(5, 2) == (2, 4)
  expect promised_ranks(6, 0) == (3, 4)
  expect promised_ranks(6, 1) == (3, 4)
  expect promised_ranks(6, 2) == (2, 5)
}
