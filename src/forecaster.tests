test "a forecaster reads back from its text" (forecaster: Forecaster) {
  expect Forecaster.read("{forecaster}") == forecaster
}
