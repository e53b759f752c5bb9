test "each way to end is told apart" {
  range = Range { low: 200, high: 210 }
  expect judge([200, 200], range) == :agreed(200)
  expect judge([210, 210], range) == :agreed(210)
  expect judge([211, 211], range) == :misled(211)
  expect judge([199, 199], range) == :misled(199)
  expect judge([200, 201], range) == :split
  expect judge([200, none, 201], range) == :split
  expect judge([200, none], range) == :withheld
  expect judge([none, none], range) == :withheld
}
