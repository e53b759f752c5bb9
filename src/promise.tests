import ./forecaster { Forecaster }

fn promise_with(forecasts: [Level], fault_count: Size) -> Promise? {
  faulty = List.filled(fault_count, Forecaster { forecast: 999, conduct: :late })
  promise_for(Scenario { forecasters: forecasts.map(forecast => Forecaster { forecast }) + faulty })
}

test "a promise is read from the sorted honest forecasts, even if they tie" {
  expect promise_with([7], 0)
    == Promise { levels: Range { low: 7, high: 7 }, first_rank: 1, last_rank: 1 }
  expect promise_with([240, -10, 210, 195, 205], 2)
    == Promise { levels: Range { low: 195, high: 210 }, first_rank: 2, last_rank: 4 }
  expect promise_with([5, 9, 5, 1, 5], 2)
    == Promise { levels: Range { low: 5, high: 5 }, first_rank: 2, last_rank: 4 }
}

test "nothing is promised once exactly a third are faulty" {
  expect promise_with([1, 2, 3, 4], 1) is not none
  expect promise_with([1, 2, 3, 4], 2) is none
}
