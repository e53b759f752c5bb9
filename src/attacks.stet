// Tries every kind of fault on one set of honest forecasts.
import ./forecaster { Conduct, Forecaster }
import ./levels { Level }
import ./network { is_near_median, is_tolerable }
import ./outcome { Outcome, outcome_for }
import ./simulation { Scenario, common_figure }

pub type Forecasts = List<Level>
  where it.size >= 3, "needs at least three forecasts, since fewer can't outvote a fault"

// Faulty nodes that come first take every turn as leader but the last. Otherwise they get none.
pub type Seats = first | last

pub data Attack { conduct: Conduct, seats: Seats, scenario: Scenario, outcome: Outcome }

// The attack was on these honest forecasts, with as many faults as are tolerated, and it failed.
pub spec fn Attack.is_withstood(self, forecasts: [Level]) -> Bool {
  is_full_strength(@scenario.forecasters, forecasts, @conduct)
    and is_tolerable(@scenario.members())
    and @outcome is :agreed(figure)
    and is_near_median(@scenario.members(), figure)
}

spec fn is_full_strength(forecasters: [Forecaster], forecasts: [Level], conduct: Conduct) -> Bool {
  faults = forecasters.count(each => each.conduct != :honest)
  forecasters.filter(each => each.conduct == :honest).map(each => each.forecast) == forecasts
    and every each in forecasters { each.conduct == :honest or each.conduct == conduct }
    and 3 * faults < forecasters.size
    and 3 * (faults + 1) >= forecasters.size + 1
}

spec fn is_seated(forecasters: [Forecaster], honest_count: Int, seats: Seats) -> Bool {
  every place, each in forecasters {
    (each.conduct == :honest) == match seats {
      :first => place >= forecasters.size - honest_count
      :last => place < honest_count
    }
  }
}

// The outcome isn't made up: it's what the honest nodes published in a run of this very scenario.
spec fn Attack.was_played(self) -> Bool {
  any Scenario.run(played, _) returned nodes {
    played == @scenario and @outcome is :agreed(figure) and common_figure(nodes) == figure
  }
}

spec fn was_tried(attacks: [Attack], conduct: Conduct, seats: Seats) -> Bool {
  any attack in attacks { attack.conduct == conduct and attack.seats == seats }
}

pub fn try_all(forecasts: Forecasts, seed: Int) -> List<Attack> {
  claim every attack in result {
    attack.is_withstood(forecasts) and attack.scenario.seed == seed
  }

  claim every attack in result {
    attack.was_played() and is_seated(attack.scenario.forecasters, forecasts.size, attack.seats)
  }

  claim every conduct: Conduct {
    every seats: Seats { conduct == :honest or was_tried(result, conduct, seats) }
  }

  var attacks = List<Attack>()
  for done, conduct in Conduct.all {
    invariant every earlier: Conduct {
      if earlier != :honest and Int(earlier) < done {
        was_tried(attacks, earlier, :first) and was_tried(attacks, earlier, :last)
      }
    }

    if conduct == :honest { continue }

    for seated, seats in Seats.all {
      invariant every earlier: Seats {
        if Int(earlier) < seated { was_tried(attacks, conduct, earlier) }
      }

      scenario = Scenario { forecasters: with_faults(forecasts, conduct, seats), seed }
      outcome = outcome_for(scenario, scenario.run())
      attacks.push(Attack { conduct, seats, scenario, outcome })
    }
  }

  attacks
}

// Adds as many faulty nodes as can be fewer than a third. Their own forecast is the highest honest
// one, so that it matters whether a late node is heard.
fn with_faults(forecasts: Forecasts, conduct: Conduct, seats: Seats) -> List<Forecaster> {
  require conduct != :honest
  claim is_full_strength(result, forecasts, conduct), is_seated(result, forecasts.size, seats)

  highest = forecasts.max() else panic("there are at least three forecasts")
  faulty = List.filled((forecasts.size - 1) / 2, Forecaster { forecast: highest, conduct })
  honest = forecasts.map(forecast => Forecaster { forecast })
  match seats {
    :first => faulty + honest
    :last => honest + faulty
  }
}
