// A brief bulletin's values: which stations get a line and in what order, and how many are clear.
import ./bulletin { Bulletin, Status }

pub data Brief {
  listed: List<Size>,  // These are places in the bulletin's outlooks.
  clear_count: Int,
}

// An unknown station is listed too, since its gap could hide a flood and mustn't count as clear.
pub fn brief_for(bulletin: Bulletin) -> Brief {
  statuses = bulletin.outlooks.map(outlook => outlook.status())
  places = List.filled_by(statuses.size, place => Size(place))
  listed = places.filter(place => statuses[place] != :clear)
  Brief {
    listed: listed.sorted_by(place => sort_key(statuses[place])),
    clear_count: statuses.count(status => status == :clear),
  }
}

table sort_key(status: Status) -> (Int, Int) {
  :warning(ahead) => (0, ahead)
  :watch(ahead)   => (1, ahead)
  :unknown        => (2, 0)
  :clear          => (3, 0)
}
