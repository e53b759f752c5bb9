// A brief bulletin's values: which stations get a line and in what order, and how many are clear.
import ./bulletin { Bulletin, Outlook, Status }

pub data Brief {
  listed: List<Size>,  // These are places in the bulletin's outlooks.
  clear_count: Int,
}

spec fn is_more_urgent(status: Status, other: Status) -> Bool {
  match (status, other) {
    (:warning(ahead), :warning(other_ahead)) => ahead < other_ahead
    (:watch(ahead), :watch(other_ahead)) => ahead < other_ahead
    (:warning(_), :watch(_) | :unknown) | (:watch(_), :unknown) => true
    else => false
  }
}

// Ties keep the file's order. No station comes before itself, so none can be listed twice.
spec fn comes_before(outlooks: [Outlook], first: Size, second: Size) -> Bool {
  (status, other) = (outlooks[first].status(), outlooks[second].status())
  is_more_urgent(status, other) or (status == other and first < second)
}

// An unknown station is listed too, since its gap could hide a flood and mustn't count as clear.
pub fn brief_for(bulletin: Bulletin) -> Brief {
  spec outlooks = bulletin.outlooks

  // No flood or gap is hidden in the count, which covers just the stations that have no line.
  claim every place, outlook in outlooks { result.listed.has(place) or outlook.is_safe() }
  claim result.listed.size + result.clear_count == outlooks.size

  claim every place in result.listed { place < outlooks.size }
  claim every place, outlook in outlooks {
    result.listed.has(place) == (outlook.status() != :clear)
  }

  claim result.clear_count == outlooks.count(outlook => outlook.status() == :clear)
  claim every later in 0..result.listed.size {
    every earlier in 0..later {
      comes_before(outlooks, result.listed[earlier], result.listed[later])
    }
  }

  statuses = bulletin.outlooks.map(outlook => outlook.status())
  places = List.filled_by(statuses.size, place => Size(place))
  listed = places.filter(place => statuses[place] != :clear)
  Brief {
    listed: listed.sorted_by(place => sort_key(statuses[place])),
    clear_count: statuses.count(status => status == :clear),
  }
}

table sort_key(status: Status) -> (Int, Int) {
  :warning(ahead) => (0, ahead)
  :watch(ahead)   => (1, ahead)
  :unknown        => (2, 0)
  :clear          => (3, 0)
}
