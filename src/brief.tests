import ./bulletin { from_sheet }
import ./sample_hours { at_level, hidden, just_below, lost }
import ./sheet { parse }

// Each station has one hour line, and the warning level 200.
fn brief_of(hours: [Str]) -> Brief {
  var text = "nodes a b c d\n"
  for place, hour in hours { text += "station Pier {place} 200\n{hour}\n" }
  brief_for(from_sheet(parse(text), 1))
}

test "warnings come before watches, and the soonest of each comes first" {
  expect brief_of(["3 {hidden}", "100 {at_level}", "0 {just_below}", "0 {hidden}", "9 {at_level}"])
    == Brief { listed: [4, 1, 3, 0], clear_count: 1 }
}

test "ties keep the file's order, even among many stations" {
  hours = List.filled_by(100, place => "6 {if place % 2 == 0 { hidden } else { at_level }}")
  expect brief_of(hours.map(hour => hour[..])).listed
    == List.filled_by(50, at => Size(2 * at + 1)) + List.filled_by(50, at => Size(2 * at))
}

test "an unknown station is listed after the watches, and isn't counted as clear" {
  last = Int.max_value()
  expect brief_of([
    "6 {lost}",
    "0 {just_below}",
    "0 {lost}",
    "{last} {hidden}",
    "{last} {at_level}",
  ]) == Brief { listed: [4, 3, 0, 2], clear_count: 1 }
  expect brief_of(["0 {lost}"]) == Brief { listed: [0], clear_count: 0 }
}

test "clear stations are only counted" {
  expect brief_of(["0 {just_below}", "6 {just_below}"]) == Brief { listed: [], clear_count: 2 }
}
