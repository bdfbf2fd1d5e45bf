// Finds the best place for one flight, with the others left where they are.
import ./board { Board }
import ./clock { Minute }
import ./departure { Assignment }
import ./packing { Arrangement, Room }

// Returns none if there's no room for the flight, whatever it gives up.
pub fn best_for(board: Board, flight: Size) -> Assignment? {
  opens = board.airport.flights[flight].opens
  rooms = board.rooms(flight, opens)
  for arrangement in board.arrangements[flight] {
    if best_run(board, flight, arrangement, opens, rooms) is some(found) { return found }
  }

  none
}

// Of the chutes that a flight takes, how many are outside its airline's area, and how many there
// are in all. Less is better, in that order.
pub data Footprint { outside: Int, width: Int }

pub Footprint is Ordered

pub fn footprint(board: Board, flight: Size, first_chute: Size, width: Size) -> Footprint {
  airline = board.airport.flights[flight].airline
  run = board.airport.chutes[first_chute..first_chute + width]
  Footprint { outside: run.count(chute => chute.leased_to != airline), width }
}

fn best_run(
  board: Board,
  flight: Size,
  arrangement: Arrangement,
  opens: Minute,
  rooms: [Room],
) -> Assignment? {
  var best: (Footprint, Size, Size)? = none
  for first_chute, room in rooms {
    if room is none { continue }
    for at, layout in arrangement.layouts {
      width = layout.width(rooms[first_chute..board.row_ends[first_chute]]) else continue
      candidate = (footprint(board, flight, first_chute, width), first_chute, at)
      if best is none or candidate < (best else candidate) { best = candidate }
    }
  }

  (_, first_chute, at) = try best
  loads = arrangement.layouts[at].loads(rooms[first_chute..])
  Assignment { opens, merge: arrangement.merge, first_chute, loads }
}
