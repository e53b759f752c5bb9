// A bulletin's values: each hour's figure, each station's status and peak, and what to repair.
import ./levels { Level }
import ./reading { Reading, honest_median_reaches, reading_for }
import ./sheet { Name, Sheet, Station }

pub data Bulletin { nodes: List<Name>, outlooks: List<Outlook> }
  where outlooks.all(outlook => outlook.readings.all(each => each.hour.entries.size == nodes.size))

// One station's part of the bulletin.
pub data Outlook { name: Name, warning_level: Level, readings: List<Reading> }

// A warning and a watch have the hours ahead at which they begin.
pub type Status = warning(Int) | watch(Int) | unknown | clear

pub data Peak { level: Level, ahead: Int }

// Nothing is dropped or moved, and each reading comes from its own hour and the seed alone.
pub spec fn Bulletin.is_from(self, sheet: Sheet, seed: Int) -> Bool {
  @nodes == sheet.nodes
    and @outlooks.size == sheet.stations.size
    and every place, station in sheet.stations { @outlooks[place].is_from(station, seed) }
}

spec fn Outlook.is_from(self, station: Station, seed: Int) -> Bool {
  @name == station.name
    and @warning_level == station.warning_level
    and @readings.size == station.hours.size
    and every at, hour in station.hours {
      @readings[at].hour == hour and @readings[at] == reading_for(hour, seed)
    }
}

pub fn from_sheet(sheet: Sheet, seed: Int) -> Bulletin {
  claim result.is_from(sheet, seed)

  Bulletin { nodes: sheet.nodes, outlooks: sheet.stations.map(each => outlook_for(each, seed)) }
}

fn outlook_for(station: Station, seed: Int) -> Outlook {
  claim result.is_from(station, seed)

  Outlook {
    name: station.name,
    warning_level: station.warning_level,
    readings: station.hours.map(hour => reading_for(hour, seed)),
  }
}

pub fn Outlook.is_complete(self) -> Bool { @readings.all(each => each.figure is not none) }

pub fn Bulletin.is_complete(self) -> Bool { @outlooks.all(each => each.is_complete()) }

spec fn is_warned(reading: Reading, warning_level: Level) -> Bool {
  reading.figure is some(figure) and figure.level >= warning_level
}

spec fn is_watched(reading: Reading, warning_level: Level) -> Bool {
  reading.figure is some(figure) and figure.guaranteed.high >= warning_level
}

pub fn Outlook.status(self) -> Status {
  // Whatever the faulty nodes sent, they can't make a flood or a gap look clear.
  claim if result == :clear {
    every each in @readings {
      each.figure is not none and not honest_median_reaches(each.hour.entries, @warning_level)
    }
  }

  spec warned = @readings.find_where(each => is_warned(each, @warning_level))
  spec watched = @readings.find_where(each => is_watched(each, @warning_level))
  claim match result {
    :warning(ahead) => warned is some(at) and @readings[at].hour.ahead == ahead
    :watch(ahead) => warned is none and watched is some(at) and @readings[at].hour.ahead == ahead
    :unknown => warned is none and watched is none and any each in @readings { each.figure is none }
    :clear => warned is none and watched is none
  }

  if @readings.first_where(each => each.reaches(@warning_level)) is some(first) {
    :warning(first.hour.ahead)
  } else if @readings.first_where(each => each.may_reach(@warning_level)) is some(first) {
    :watch(first.hour.ahead)
  } else if @is_complete() {
    :clear
  } else {
    :unknown
  }
}

spec fn is_doubted(reading: Reading, warning_level: Level) -> Bool {
  reading.figure is none or is_watched(reading, warning_level)
}

// Returns the earliest hour in doubt, if that's before the one that a warning or a watch names.
pub fn Outlook.possible_start(self) -> Int? {
  // Whatever the faulty nodes sent, no flood or gap comes before both of the hours that are named.
  claim if @status() is :warning(start) | :watch(start) {
    every each in @readings {
      if each.hour.ahead < (result else start) {
        each.figure is not none and not honest_median_reaches(each.hour.entries, @warning_level)
      }
    }
  }

  claim if result is some(ahead) {
    @status() is :warning(start) | :watch(start) and ahead < start and any each in @readings {
      each.hour.ahead == ahead and is_doubted(each, @warning_level)
    }
  }

  claim if @status() is :warning(start) | :watch(start) {
    every each in @readings {
      if is_doubted(each, @warning_level) { (result else start) <= each.hour.ahead }
    }
  }

  if @status() is not :warning(start) | :watch(start) { return none }

  @readings
    .filter_map(each => if each.is_in_doubt(@warning_level) { some(each.hour.ahead) } else { none })
    .filter(ahead => ahead < start)
    .min()
}

spec fn is_peak_of(readings: [Reading], found: Peak?) -> Bool {
  peak = found else return every each in readings { each.figure is none }
  every each in readings {
    if each.figure is some(figure) { figure.level <= peak.level }
  }
    and readings.find_where(each => each.figure?.level == peak.level) is some(at)
    and readings[at].hour.ahead == peak.ahead
}

// Returns none if no hour has a figure.
pub fn Outlook.peak(self) -> Peak? {
  claim is_peak_of(@readings, result)

  var peak: Peak? = none
  for reading in @readings {
    figure = reading.figure else continue
    if peak is some(highest) and highest.level >= figure.level { continue }
    peak = Peak { level: figure.level, ahead: reading.hour.ahead }
  }

  peak
}

spec fn is_missed(reading: Reading, id: Size) -> Bool {
  if reading.figure is some(figure) {
    figure.missed_deadline.get(id) == true
  } else {
    reading.hour.entries.get(id) is some(entry) and entry.conduct is :silent | :late
  }
}

// Counts the hours, at all stations, for which this node is blamed.
pub fn Bulletin.missed_hours(self, id: Size) -> Int {
  require id < @nodes.size
  spec all = @outlooks.flat_map(outlook => outlook.readings)
  claim result == all.count(each => is_missed(each, id))
  claim result <= all.count(each => each.hour.entries.get(id)?.conduct != :honest)

  // Only the hours ahead are gathered, since copying whole readings for each node is slow.
  missed = @outlooks.flat_map(outlook => {
    outlook.readings.filter_map(each => if each.blames(id) { some(each.hour.ahead) } else { none })
  })

  missed.size
}
