// Finds the best place for one flight, with the others left where they are.
import ./board { Board }
import ./clock { Minute }
import ./departure { Assignment }
import ./fairness
import ./packing { Arrangement, Room }

// Lets the search vary its choices.
pub data Leaning {
  skipped_merges: Size = 0,  // Passing over the mildest leaves more room for other flights.
  near: Size = 0,            // Of places that are equally good, take the one nearest to this chute.
  is_alone: Bool = false,    // Only take chutes that no other flight is on at the time.
  detour: Detour? = none,
}

// The place that suits a flight best may be the only one that another can use. On a detour, it
// takes the run that starts nearest to `chute`, however large it is and whoever leases it. `layout`
// is any number, and picks which order of its categories is tried first.
pub data Detour { chute: Size, layout: Size }

// Returns the assignment with the fewest points, or none if there's no room for the flight whatever
// it gives up.
pub fn best_for(board: Board, flight: Size, leaning: Leaning) -> Assignment? {
  wanted = board.airport.flights[flight]
  var best: Assignment? = none, latest = board.latest_opening(flight)
  arrangements = board.arrangements[flight]
  for arrangement in arrangements[min(leaning.skipped_merges, arrangements.size - 1)..] {
    if best is not none {
      // A wider merge is only worth making if it saves as many minutes as it costs.
      spare = fairness.points(wanted, best) - fairness.merge_points(arrangement.merge)
      if spare < 0 { break }
      latest = Minute(min(Int(latest), Int(wanted.opens) + spare))
    }

    opens = earliest_fit(board, flight, arrangement, latest, leaning) else continue
    offered = best_run(board, flight, arrangement, opens, leaning)
    if is_better(board, flight, offered, best) { best = offered }
  }

  best
}

// Opening later never leaves a flight less room, so this can be a binary search.
fn earliest_fit(
  board: Board,
  flight: Size,
  arrangement: Arrangement,
  latest: Minute,
  leaning: Leaning,
) -> Minute? {
  var too_early = board.airport.flights[flight].opens, late_enough = latest
  if fits(board, flight, arrangement, too_early, leaning) { return too_early }
  if not fits(board, flight, arrangement, late_enough, leaning) { return none }
  while late_enough - too_early > 1 {
    middle = too_early + (late_enough - too_early) / 2
    if fits(board, flight, arrangement, middle, leaning) {
      late_enough = middle
    } else {
      too_early = middle
    }
  }

  late_enough
}

fn fits(
  board: Board,
  flight: Size,
  arrangement: Arrangement,
  opens: Minute,
  leaning: Leaning,
) -> Bool {
  rooms = rooms_for(board, flight, opens, leaning)
  any first_chute in 0..rooms.size {
    rooms[first_chute] is not none and arrangement.layouts.any(layout => {
      layout.width(rooms[first_chute..board.row_ends[first_chute]]) is not none
    })
  }
}

// Returns what each chute could take of the flight, leaving out any that it won't share.
fn rooms_for(board: Board, flight: Size, opens: Minute, leaning: Leaning) -> List<Room> {
  rooms = board.rooms(flight, opens)
  if not leaning.is_alone { return rooms }
  closes = board.airport.flights[flight].closes
  List.filled_by(rooms.size, at => {
    if board.users([at], opens, closes).is_empty() { rooms[at] } else { none }
  })
}

// Of the chutes that a flight takes, this counts those that are borrowed, those that are outside
// its airline's area, and all of them. Less is better, in that order.
data Footprint { borrowed: Int, outside: Int, width: Int }

Footprint is Ordered

fn footprint(board: Board, flight: Size, first_chute: Size, width: Size) -> Footprint {
  owners = board.owners[first_chute..first_chute + width]
  outside = owners.count(owner => owner != board.airlines[flight])
  Footprint { borrowed: outside - owners.count(owner => owner is none), outside, width }
}

// Says whether a flight is better off with `offered` than with `held`.
pub fn is_better(board: Board, flight: Size, offered: Assignment?, held: Assignment?) -> Bool {
  new = offered else return false
  had = held else return true
  rank(board, flight, new) < rank(board, flight, had)
}

fn rank(board: Board, flight: Size, given: Assignment) -> (Int, Footprint) {
  points = fairness.points(board.airport.flights[flight], given)
  (points, footprint(board, flight, given.first_chute, given.loads.size))
}

// Less is better, field by field. Taking the least room that will do keeps large chutes for large
// flights.
data Candidate {
  off_detour: (Int, Int),
  footprint: Footprint,
  room: Int,
  distance: Int,
  first_chute: Size,
  layout: Size,
}

Candidate is Ordered

// Says how far a place is from the detour's chute, and then from its layout.
fn off_detour(leaning: Leaning, first_chute: Size, layout: Size, layout_count: Size) -> (Int, Int) {
  detour = leaning.detour else return (0, 0)
  ((first_chute - detour.chute).abs(), (layout + detour.layout) % layout_count)
}

fn best_run(
  board: Board,
  flight: Size,
  arrangement: Arrangement,
  opens: Minute,
  leaning: Leaning,
) -> Assignment? {
  rooms = rooms_for(board, flight, opens, leaning)
  var best: Candidate? = none
  for first_chute, room in rooms {
    if room is none { continue }
    for at, layout in arrangement.layouts {
      width = layout.width(rooms[first_chute..board.row_ends[first_chute]]) else continue
      candidate = Candidate {
        off_detour: off_detour(leaning, first_chute, at, arrangement.layouts.size),
        footprint: footprint(board, flight, first_chute, width),
        room: rooms[first_chute..first_chute + width].sum(one => one else panic("the run is free")),
        distance: (first_chute - leaning.near).abs(),
        first_chute,
        layout: at,
      }

      if best is some(leader) and leader <= candidate { continue }
      best = candidate
    }
  }

  chosen = try best
  loads = arrangement.layouts[chosen.layout].loads(rooms[chosen.first_chute..])
  Assignment { opens, merge: arrangement.merge, first_chute: chosen.first_chute, loads }
}
