import ./rank { promised_ranks }

type Count = Int where 3 <= it <= 9

test "no attack moves the figure beyond the promised ranks" (
  drawn: [Level; 9],
  count: Count,
  seed: Int,
) {
  forecasts = copy drawn[..count]
  sorted = forecasts.sorted()
  for attack in try_all(forecasts, seed) {
    (first, last) = promised_ranks(count, attack.scenario.fault_count())
    expect attack.outcome is :agreed(figure) and sorted[first - 1] <= figure <= sorted[last - 1]
  }
}

test "an attack has as many faults as are tolerated" {
  forecasters = with_faults(List.filled(each(3..=12), 200), :silent, each(Seats.all))
  faults = forecasters.count(forecaster => not forecaster.is_honest())
  expect 3 * faults < forecasters.size and 3 * (faults + 1) >= forecasters.size + 1
}

test "faulty nodes seated first take every turn as leader but the last, and otherwise none" {
  for attack in try_all(List.filled(each(3..=8), 200), 1) {
    forecasters = attack.scenario.forecasters
    leaders = forecasters[..(forecasters.size - 1) / 3 + 1]
    faulty_turns = if attack.seats == :first { leaders.size - 1 } else { 0 }
    for turn, leader in leaders { expect leader.is_honest() == (turn >= faulty_turns) }
  }
}
