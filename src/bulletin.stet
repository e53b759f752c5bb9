// A bulletin's values: each hour's figure, each station's status and peak, and what to repair.
import ./levels { Level }
import ./reading { Reading, reading_for }
import ./sheet { Sheet, Station }

pub data Bulletin { nodes: List<Text>, outlooks: List<Outlook> }

// One station's part of the bulletin.
pub data Outlook { name: Text, warning_level: Level, readings: List<Reading> }

// A warning and a watch have the hours ahead at which they begin.
pub type Status = warning(Int) | watch(Int) | unknown | clear

pub data Peak { level: Level, ahead: Int }

pub fn from_sheet(sheet: Sheet, seed: Int) -> Bulletin {
  Bulletin { nodes: sheet.nodes, outlooks: sheet.stations.map(each => outlook_for(each, seed)) }
}

fn outlook_for(station: Station, seed: Int) -> Outlook {
  Outlook {
    name: station.name,
    warning_level: station.warning_level,
    readings: station.hours.map(hour => reading_for(hour, seed)),
  }
}

pub fn Outlook.is_complete(self) -> Bool { @readings.all(each => each.figure is not none) }

pub fn Bulletin.is_complete(self) -> Bool { @outlooks.all(each => each.is_complete()) }

pub fn Outlook.status(self) -> Status {
  if @readings.first_where(each => each.reaches(@warning_level)) is some(first) {
    :warning(first.hour.ahead)
  } else if @readings.first_where(each => each.may_reach(@warning_level)) is some(first) {
    :watch(first.hour.ahead)
  } else if @is_complete() {
    :clear
  } else {
    :unknown
  }
}

// Returns none if no hour has a figure.
pub fn Outlook.peak(self) -> Peak? {
  var peak: Peak? = none
  for reading in @readings {
    figure = reading.figure else continue
    if peak is some(highest) and highest.level >= figure.level { continue }
    peak = Peak { level: figure.level, ahead: reading.hour.ahead }
  }

  peak
}

// Counts the hours, at all stations, for which this node is blamed.
pub fn Bulletin.missed_hours(self, id: Size) -> Int {
  @outlooks.sum(outlook => outlook.readings.count(each => each.blames(id)))
}
