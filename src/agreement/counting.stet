// Counting arguments about the honest members. Each list here has an item for each member.
import ../network { Member, fault_count }

pub spec fn honest_count<T: Exact>(members: [Member], items: [T], test: fn(T) -> Bool) -> Int {
  claim result >= 0

  last = min(members.size, items.size) - 1
  if last < 0 { return 0 }
  honest_count(members[..last], items[..last], test)
    + Int(not members[last].is_faulty and test(items[last]))
}

pub proof fn counts_members(members: [Member], test: fn(Member) -> Bool) {
  claim honest_count(members, members, test)
    == members.count(member => not member.is_faulty and test(member))
}

pub proof fn counts_all<T: Exact>(members: [Member], items: [T], test: fn(T) -> Bool) {
  require members.size == items.size
  require every id, member in members { member.is_faulty or test(items[id]) }
  claim honest_count(members, items, test) == members.size - fault_count(members)

  last = members.size - 1
  if last >= 0 { counts_all(members[..last], items[..last], test) }
}

pub proof fn counts_someone<T: Exact>(members: [Member], items: [T], test: fn(T) -> Bool) {
  require members.size == items.size
  claim if honest_count(members, items, test) > 0 {
    any id, member in members { not member.is_faulty and test(items[id]) }
  }

  last = members.size - 1
  if last >= 0 { counts_someone(members[..last], items[..last], test) }
}

pub proof fn counts_at_most<T: Exact, U: Exact>(
  members: [Member],
  xs: [T],
  f: fn(T) -> Bool,
  ys: [U],
  g: fn(U) -> Bool,
) {
  require members.size == xs.size == ys.size
  require every id, member in members {
    if not member.is_faulty and f(xs[id]) { g(ys[id]) }
  }

  claim honest_count(members, xs, f) <= honest_count(members, ys, g)

  last = members.size - 1
  if last >= 0 {
    counts_at_most(members[..last], xs[..last], f, ys[..last], g)
  }
}

// Two groups that together outnumber the honest members have one of them in common.
pub proof fn groups_overlap<T: Exact>(
  members: [Member],
  items: [T],
  f: fn(T) -> Bool,
  g: fn(T) -> Bool,
) {
  require members.size == items.size
  claim if honest_count(members, items, f) + honest_count(members, items, g)
      > members.size - fault_count(members) {
    any id, member in members { not member.is_faulty and f(items[id]) and g(items[id]) }
  }

  last = members.size - 1
  if last >= 0 { groups_overlap(members[..last], items[..last], f, g) }
}

pub proof fn two_groups_cover<T: Exact>(
  members: [Member],
  items: [T],
  f: fn(T) -> Bool,
  g: fn(T) -> Bool,
) {
  require members.size == items.size
  require every item in items { f(item) or g(item) }
  claim honest_count(members, items, f) + honest_count(members, items, g)
    >= members.size - fault_count(members)

  last = members.size - 1
  if last >= 0 { two_groups_cover(members[..last], items[..last], f, g) }
}
