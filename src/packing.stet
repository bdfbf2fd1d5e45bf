// Lays one flight's bags out along a run of chutes.
import ./airport { Bags, Category, Flight }
import ./departure { Load, Merge }

// How many more bags a chute can take, or none if it can't take another flight.
pub type Room = Bags?

// Categories that share chutes, each with its number of bags.
data Group { parts: List<(Category, Int)>, total: Int }

// Groups in the order that they stand along the row. Each fills its chutes before the next begins.
pub type Layout { groups: List<Group> }

// Chutes differ in size, so groups may fit in one order and not in another.
pub data Arrangement { merge: Merge, layouts: List<Layout> }

// Returns the ways that a flight may be laid out, from the mildest merge, which is none at all.
pub fn arrangements(flight: Flight) -> List<Arrangement> {
  present = Category.all.filter(category => flight.expected(category) > 0)
  Merge.all.filter_map(merge => {
    if merge.joins.any(one => flight.keep_apart.has(one) or not present.has(one)) { return none }
    var groups = present.filter(one => not merge.joins.has(one)).map(one => group_of(flight, [one]))

    // A flight that expects no bags gets one empty group, and so one chute.
    if groups.is_empty() or merge is not :separate {
      groups.insert(0, group_of(flight, merge.joins))
    }

    Arrangement { merge, layouts: orders(groups).map(order => Layout { groups: order }) }
  })
}

fn group_of(flight: Flight, categories: [Category]) -> Group {
  parts = categories.map(category => (category, flight.expected(category)))
  Group { parts, total: parts.sum(part => part.1) }
}

// allow(may-not-terminate): each call has one group fewer, and there are at most three
fn orders(groups: [Group]) -> List<List<Group>> {
  if groups.size <= 1 { return [copy groups] }
  var found = List<List<Group>>()
  for at, first in groups {
    for rest in orders(groups[..at] + groups[at + 1..]) { found.push([first] + rest) }
  }

  found
}

// Returns how many chutes the layout takes from the start of `rooms`, or none if it doesn't fit.
pub fn Layout.width(self, rooms: [Room]) -> Size? {
  var used: Size = 0
  for group in @groups {
    var left = group.total
    loop {
      room = try (try rooms.get(used))
      if room == 0 and left > 0 { return none }
      used += 1
      left -= room
      if left <= 0 { break }
    }
  }

  used
}

// Returns the load of each chute that `width` counted.
pub fn Layout.loads(self, rooms: [Room]) -> List<Load> {
  require @width(rooms) is not none

  var loads = List<Load>()
  for group in @groups {
    var load = Load {}
    for (category, count) in group.parts {
      var left = count
      while left > 0 {
        room = rooms[loads.size] else panic("the layout fits")
        if load.total() == room {
          loads.push(replace(edit load, Load {}))
          continue
        }

        added = min(left, room - load.total())
        load.of(category) += added
        left -= added
      }
    }

    loads.push(load)
  }

  loads
}
