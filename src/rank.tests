test "each fault widens the promise by half a place on both sides" {
  expect promised_ranks(1, 0) == (1, 1)
  expect promised_ranks(5, 0) == (3, 3)
  expect promised_ranks(5, 1) == (2, 4)
  expect promised_ranks(5, 2) == (2, 4)
  expect promised_ranks(6, 0) == (3, 4)
  expect promised_ranks(6, 1) == (3, 4)
  expect promised_ranks(6, 2) == (2, 5)
}
