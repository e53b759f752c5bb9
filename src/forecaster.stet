// A node as a user gives it: a forecast and a conduct, written as in 210 or 210:late.
import ./levels { Level }

// faults.stet acts these out.
pub table Conduct | word: Str {
  honest          | "honest"
  exaggerate      | "exaggerate"  // reports a wildly high level in every round
  downplay        | "downplay"    // reports a wildly low one
  two_faced       | "two-faced"   // tells half of the nodes the high one, and the rest the low one
  divisive        | "divisive"    // gives a two-faced forecast, and then agrees with each listener
  erratic         | "erratic"     // passes off some node's level or range as its own, at random
  late            | "late"        // follows the rules, but about half of its messages are late
  silent          | "silent"      // sends nothing
}

pub data Forecaster { forecast: Level, conduct: Conduct = :honest }

pub fn Forecaster.is_honest(self) -> Bool { @conduct == :honest }

pub Forecaster is Shown {
  fn text(self) -> Text {
    if @is_honest() { "{@forecast}" } else { "{@forecast}:{@conduct.word}" }
  }
}

pub Forecaster is FromText {
  misfit = "must be whole centimeters, as in 210, or have a known conduct too, as in 210:late"

  fn read(text: Str) -> Forecaster? {
    (digits, suffix) = text.cut(':')
    forecast = try digits.to_int()
    word = suffix else return Forecaster { forecast }
    Forecaster { forecast, conduct: try Conduct.all.first_where(conduct => conduct.word == word) }
  }
}
