// The types that tests generate their groups and bulletin files from.
import ./forecaster { Conduct, Forecaster }

// There are few levels, so that forecasts and figures tie with each other and with a warning level.
pub type Small = Int where -3 <= it <= 3

// The seat wraps around, so that it fits a group of any size.
pub data Fault { seat: u8, conduct: Conduct }

pub type Faults = List<Fault> where it.size <= 4

// An hour has fewer faults, so that it often has a figure.
type FewFaults = Faults where it.size <= 3

pub type NodeCount = Int where 1 <= it <= 7
pub data Row { forecasts: [Small; 7], faults: FewFaults }
type Rows = List<Row> where 1 <= it.size <= 4

// Each has its warning level, and a row for each hour.
pub type Stations = List<(Small, Rows)> where 1 <= it.size <= 8

pub fn Row.entries(self, node_count: NodeCount) -> List<Forecaster> {
  var entries = @forecasts[..node_count].map(forecast => Forecaster { forecast })
  for fault in @faults {
    entries[Int(fault.seat) % node_count].conduct = fault.conduct
  }

  entries
}

// The stations are Pier 0 and up, the nodes are n0 and up, and the rows are 3 hours apart.
pub fn file_of(node_count: NodeCount, stations: Stations) -> Text {
  var text = "nodes {List.filled_by(node_count, id => "n{id}").join(" ")}\n"
  for place, (warning_level, rows) in stations {
    text += "station Pier {place} {warning_level}\n"
    for at, row in rows {
      text += "{3 * at} {row.entries(node_count).map(entry => "{entry}").join(" ")}\n"
    }
  }

  text
}
