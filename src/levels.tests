// There are few of these, so that generated lists have ties.
type Small = Int where -3 <= it <= 3
type Times = Int where 1 <= it <= 4

test "the median is the lower of two middle levels" {
  expect median([]) is none
  expect median([7]) == 7
  expect median([30, -10, 20]) == 20
  expect median([40, 10, 30, 20]) == 20
  expect median([Int.max_value(), Int.min_value()]) == Int.min_value()
}

test "trimming drops as many levels from each end" {
  expect trimmed_range([900, 20, 10, -900, 30], 1) == Range { low: 10, high: 30 }
  expect trimmed_range([900, 20, 10, -900, 30], 2) == Range { low: 20, high: 20 }
  expect trimmed_range([5, 5, 5, 9], 1) == Range { low: 5, high: 5 }
  expect trimmed_range([2, 1], 0) == Range { low: 1, high: 2 }
  expect trimmed_range([2, 1], 1) is none
  expect trimmed_range([], 0) is none
}

test "a level is found if it's repeated often enough" (drawn: List<Small>, times: Times) {
  levels: List<Level> = drawn.map(level => Int(level))
  frequent = levels.filter(level => levels.count(other => other == level) >= times)
  if repeated(levels, times) is some(found) {
    expect frequent.has(found)
  } else {
    expect frequent.is_empty()
  }
}

test "a level is found if enough ranges overlap" (ends: List<(Small, Small)>, times: Times) {
  ranges = ends.map(((low, high)) => Range { low, high })
  common = List.filled_by(7, index => index - 3).filter(level => {
    ends.count(((low, high)) => low <= level and level <= high) >= times
  })

  if common_level(ranges, times) is some(found) {
    expect common.has(found)
  } else {
    expect common.is_empty()
  }
}
