// Tries every kind of fault on one set of honest forecasts.
import ./faults { Conduct }
import ./levels { Level }
import ./simulation { Forecaster, Outcome, Scenario }

pub type Forecasts = List<Level>
  where it.size >= 3, "needs at least three forecasts, since fewer can't outvote a fault"

// Faulty nodes that come first take every turn as leader but the last. Otherwise they get none.
pub type Seats = first | last

pub data Attack { conduct: Conduct, seats: Seats, scenario: Scenario, outcome: Outcome }

pub fn try_all(forecasts: Forecasts, seed: Int) -> List<Attack> {
  var attacks = List<Attack>()
  for conduct in Conduct.all {
    if conduct == :honest { continue }

    for seats in Seats.all {
      scenario = Scenario { forecasters: with_faults(forecasts, conduct, seats), seed }
      outcome = scenario.outcome(scenario.run((_, _) => {}))
      attacks.push(Attack { conduct, seats, scenario, outcome })
    }
  }

  attacks
}

// Adds as many faulty nodes as can be fewer than a third. Their own forecast is the highest honest
// one, so that it matters whether a late node is heard.
fn with_faults(forecasts: Forecasts, conduct: Conduct, seats: Seats) -> List<Forecaster> {
  highest = forecasts.max() else panic("there are at least three forecasts")
  faulty = List.filled((forecasts.size - 1) / 2, Forecaster { forecast: highest, conduct })
  honest = forecasts.map(forecast => Forecaster { forecast })
  match seats {
    :first => faulty + honest
    :last => honest + faulty
  }
}
