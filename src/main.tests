// The tests of whole commands are in commands/. This one needs main.stet's private functions.
import ./outcome { Outcome }

// No forecasts lead to these outcomes while the nodes follow their rules, so they're planted.
test "an attack that breaks a guarantee is shown, and isn't a success" {
  (outcome, cells) = each(
    (Outcome.misled(241), "241  above all 3"),
    (Outcome.misled(194), "194  below all 3"),
    (Outcome.split, "none  the honest nodes disagree"),
    (Outcome.withheld, "none  an honest node gave up"),
  )
  var tried = attacks.try_all([195, 205, 240], 1)
  expect answer_for_attacks(tried).is_success

  broken = each(0, 5, 13)
  tried[broken].outcome = outcome
  answer = answer_for_attacks(tried)
  expect not answer.is_success
  expect answer.text.lines()[3 + broken].ends_with(cells)
}
