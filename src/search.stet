// Looks for a good plan.
import ./airport { Airport }
import ./board { Board }
import ./departure { Assignment }
import ./placement

// Returns an assignment for each flight, or none for one that's left uncovered.
pub fn propose(airport: Airport) -> List<Assignment?> {
  var flights: List<Size> = List.filled_by(airport.flights.size, at => at)
  flights.sort_by(at => airport.flights[at].opens)
  var board = Board(airport)
  settle(edit board, flights)
  board.assignments
}

// Improves these flights until none can do better by itself. It takes several rounds, since one
// that gets home may free its airline's other chutes for lending.
fn settle(edit board: Board, flights: [Size]) {
  loop {
    var has_changed = false
    for flight in flights {
      if improve(edit board, flight) { has_changed = true }
    }

    if not has_changed { return }
  }
}

// Moves a flight to a better place, and returns whether there was one.
fn improve(edit board: Board, flight: Size) -> Bool {
  // It has all that it wants, and loans may depend on its staying there.
  if board.is_home[flight] { return false }

  held = board.release(flight)
  offered = placement.best_for(board, flight)
  is_better = placement.is_better(board, flight, offered, held)
  if (if is_better { offered } else { held }) is some(given) { board.assign(flight, given) }
  is_better
}
