// A bulletin's values: each hour's figure, each station's status and peak, and what to repair.
import ./levels { Level }
import ./reading { Reading, reading_for }
import ./sheet { Name, Sheet, Station }

pub data Bulletin { nodes: List<Name>, outlooks: List<Outlook> }
  where outlooks.all(outlook => outlook.readings.all(each => each.hour.entries.size == nodes.size))

// One station's part of the bulletin.
pub data Outlook { name: Name, warning_level: Level, readings: List<Reading> }

// A warning and a watch have the hours ahead at which they begin.
pub type Status = warning(Int) | watch(Int) | unknown | clear

pub data Peak { level: Level, ahead: Int }

// Nothing is dropped or moved, and each reading comes from its own hour and the seed alone.
pub spec fn Bulletin.is_from(self, sheet: Sheet, seed: Int) -> Bool {
  @nodes == sheet.nodes
    and @outlooks.size == sheet.stations.size
    and every place, station in sheet.stations { @outlooks[place].is_from(station, seed) }
}

spec fn Outlook.is_from(self, station: Station, seed: Int) -> Bool {
  @name == station.name
    and @warning_level == station.warning_level
    and @readings.size == station.hours.size
    and every at, hour in station.hours {
      @readings[at].hour == hour and @readings[at] == reading_for(hour, seed)
    }
}

pub fn from_sheet(sheet: Sheet, seed: Int) -> Bulletin {
  claim result.is_from(sheet, seed)

  Bulletin { nodes: sheet.nodes, outlooks: sheet.stations.map(each => outlook_for(each, seed)) }
}

fn outlook_for(station: Station, seed: Int) -> Outlook {
  claim result.is_from(station, seed)

  Outlook {
    name: station.name,
    warning_level: station.warning_level,
    readings: station.hours.map(hour => reading_for(hour, seed)),
  }
}

pub fn Outlook.is_complete(self) -> Bool { @readings.all(each => each.figure is not none) }

pub fn Bulletin.is_complete(self) -> Bool { @outlooks.all(each => each.is_complete()) }

pub spec fn Outlook.is_safe(self) -> Bool {
  every each in @readings { each.is_safe(@warning_level) }
}

// Each of these four is a deliberate twin of the Reading method that it's named for. The code below
// calls the method, and its claims use the twin, so a slip in either one fails a proof. Don't merge
// a pair, or have one call the other.
spec fn spec_reaches(reading: Reading, level: Level) -> Bool {
  reading.figure is some(figure) and figure.level >= level
}

spec fn spec_may_reach(reading: Reading, level: Level) -> Bool {
  reading.figure is some(figure) and figure.guaranteed.high >= level
}

spec fn spec_is_in_doubt(reading: Reading, level: Level) -> Bool {
  reading.figure is none or spec_may_reach(reading, level)
}

spec fn spec_blames(reading: Reading, id: Size) -> Bool {
  if reading.figure is some(figure) {
    figure.missed_deadline.get(id) == true
  } else {
    reading.hour.entries.get(id) is some(entry) and entry.conduct is :silent | :late
  }
}

pub fn Outlook.status(self) -> Status {
  // Whatever the faulty nodes sent, they can't make a flood or a gap look clear.
  claim if result == :clear { @is_safe() }

  spec warned = @readings.find_where(each => spec_reaches(each, @warning_level))
  spec watched = @readings.find_where(each => spec_may_reach(each, @warning_level))
  claim match result {
    :warning(ahead) => warned is some(at) and @readings[at].hour.ahead == ahead
    :watch(ahead) => warned is none and watched is some(at) and @readings[at].hour.ahead == ahead
    :unknown => warned is none and watched is none and any each in @readings { each.figure is none }
    :clear => warned is none and watched is none
  }

  if @readings.first_where(each => each.reaches(@warning_level)) is some(first) {
    :warning(first.hour.ahead)
  } else if @readings.first_where(each => each.may_reach(@warning_level)) is some(first) {
    :watch(first.hour.ahead)
  } else if @is_complete() {
    :clear
  } else {
    :unknown
  }
}

// Returns the earliest hour in doubt, if that's before the one that a warning or a watch names.
pub fn Outlook.possible_start(self) -> Int? {
  spec named = if @status() is :warning(ahead) | :watch(ahead) { some(ahead) } else { none }

  // Whatever the faulty nodes sent, no flood or gap comes before both of the hours that are named.
  claim if named is some(start) {
    every each in @readings {
      if each.hour.ahead < (result else start) { each.is_safe(@warning_level) }
    }
  }

  // The result is an hour in doubt, and comes before the status's hour.
  claim if result is some(ahead) {
    named is some(start) and ahead < start and any each in @readings {
      each.hour.ahead == ahead and spec_is_in_doubt(each, @warning_level)
    }
  }

  // No hour in doubt is earlier still.
  claim if named is some(start) {
    every each in @readings {
      if spec_is_in_doubt(each, @warning_level) { (result else start) <= each.hour.ahead }
    }
  }

  if @status() is not :warning(start) | :watch(start) { return none }

  @readings
    .filter_map(each => if each.is_in_doubt(@warning_level) { some(each.hour.ahead) } else { none })
    .filter(ahead => ahead < start)
    .min()
}

spec fn is_peak_of(readings: [Reading], found: Peak?) -> Bool {
  peak = found else return every each in readings { each.figure is none }
  every each in readings {
    if each.figure is some(figure) { figure.level <= peak.level }
  }
    and readings.find_where(each => each.figure?.level == peak.level) is some(at)
    and readings[at].hour.ahead == peak.ahead
}

// Returns none if no hour has a figure.
pub fn Outlook.peak(self) -> Peak? {
  claim is_peak_of(@readings, result)

  var peak: Peak? = none
  for reading in @readings {
    figure = reading.figure else continue
    if peak is some(highest) and highest.level >= figure.level { continue }
    peak = Peak { level: figure.level, ahead: reading.hour.ahead }
  }

  peak
}

// Counts the hours, at all stations, for which this node is blamed.
pub fn Bulletin.missed_hours(self, id: Size) -> Int {
  require id < @nodes.size
  spec all = @outlooks.flat_map(outlook => outlook.readings)
  claim result == all.count(each => spec_blames(each, id))
  claim result <= all.count(each => each.hour.entries.get(id)?.conduct != :honest)

  // Only the hours ahead are gathered, since copying whole readings for each node is slow.
  missed = @outlooks.flat_map(outlook => {
    outlook.readings.filter_map(each => if each.blames(id) { some(each.hour.ahead) } else { none })
  })

  missed.size
}
