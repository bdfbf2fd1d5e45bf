// Looks for a good plan. It places every flight once, and then keeps taking a few flights off the
// board and placing them again, undoing any attempt that makes the score worse. The board keeps the
// rules after every attempt.
import random { Rng }
import ./airport { Airport }
import ./board { Board, positions }
import ./departure { Assignment, Merge }
import ./fairness { Score }
import ./placement { Detour, Leaning }

// Returns an assignment for each flight, or none for one that's left uncovered. `effort` is the
// number of rounds, each of which tries to help every flight that has given something up.
pub fn propose(airport: Airport, effort: Size) -> List<Assignment?> {
  flights = positions(0, airport.flights.size).sorted_by(at => airport.flights[at].opens)
  var board = first_draft(airport, flights, 0)
  packed = first_draft(airport, flights, Merge.all.size)
  if packed.ledger.score() < board.ledger.score() { board = packed }

  if airport.chutes.is_empty() { return board.assignments }

  var rng = random.new(0)  // The same airport always gets the same plan.
  var fuller = copy board
  pursue(edit fuller, :coverage, flights, effort, edit rng)
  if fuller.ledger.score() < board.ledger.score() { board = fuller }
  pursue(edit board, :best_score, flights, effort, edit rng)
  spread_out(edit board, flights)
  board.assignments
}

// While it's after coverage, the search merges all that it can and ignores the points, which lets
// it move far more freely. Uncovered flights are few and matter most, so they get more attempts.
table Goal   | attempts: Int {
  coverage   | 3
  best_score | 1
}

// When only a few flights need help, there's time to try harder for each.
const least_attempts_per_round = 60

fn pursue(edit board: Board, goal: Goal, flights: [Size], rounds: Size, edit rng: Rng) {
  for _ in 0..rounds {
    var needy = flights.filter(flight => needs_help(board, goal, flight))
    if needy.is_empty() { break }

    // In a fixed order, the same few flights could push each other out in a circle, forever.
    rng.shuffle(edit needy)
    for flight in needy {
      for _ in 0..goal.attempts {
        if needs_help(board, goal, flight) { attempt(edit board, goal, flight, false, edit rng) }
      }
    }

    // Spare attempts go to whichever flights need help by now, since one that was helped may only
    // have changed places with another. Only these take detours, most of which lead nowhere.
    for _ in needy.size * goal.attempts..least_attempts_per_round {
      flight = rng.choice(flights.filter(one => needs_help(board, goal, one))) else break
      has_detours = rng.chance(0.25)
      attempt(edit board, goal, flight, has_detours, edit rng)
    }
  }

  settle(edit board, flights, 0)
}

fn needs_help(board: Board, goal: Goal, flight: Size) -> Bool {
  match goal {
    :coverage => board.assignments[flight] is none
    :best_score => board.points(flight) > 0
  }
}

fn score(board: Board, goal: Goal) -> Score {
  match goal {
    :coverage => Score { ..board.ledger.score(), strain: 0 }
    :best_score => board.ledger.score()
  }
}

// With few chutes to spare, more flights are covered if all of them start out merged.
fn first_draft(airport: Airport, flights: [Size], skipped_merges: Size) -> Board {
  var board = Board(airport)
  for flight in flights { place(edit board, flight, Leaning { skipped_merges }) }
  settle(edit board, flights, 0)
  board
}

fn place(edit board: Board, flight: Size, leaning: Leaning) {
  if placement.best_for(board, flight, leaning) is some(given) { board.assign(flight, given) }
}

// Improves these flights until none can do better by itself. It takes several rounds, since one
// that gets home may free its airline's other chutes for lending.
fn settle(edit board: Board, flights: [Size], near: Size) {
  loop {
    var waiting = copy flights, has_changed = false
    while waiting.find_min_by(flight => turn(board, flight)) is some(next) {
      if improve(edit board, waiting.remove(next), near) { has_changed = true }
    }

    if not has_changed { return }
  }
}

// Uncovered flights go first, and then those of the airline that has given up most.
fn turn(board: Board, flight: Size) -> (Bool, F64) {
  (board.assignments[flight] is not none, -board.ledger.burden(board.airlines[flight]))
}

// Moves a flight to a better place, and returns whether there was one.
fn improve(edit board: Board, flight: Size, near: Size) -> Bool {
  // It has all that it wants, and loans may depend on its staying there.
  if board.is_home[flight] { return false }

  held = board.release(flight)
  offered = placement.best_for(board, flight, Leaning { near })
  is_better = placement.is_better(board, flight, offered, held)
  if (if is_better { offered } else { held }) is some(given) { board.assign(flight, given) }
  is_better
}

// The search packs flights together to leave room for others. Once it's over, those that share
// chutes take any that are still empty, which may in turn let others do better.
fn spread_out(edit board: Board, flights: [Size]) {
  loop {
    var has_changed = false
    for flight in flights {
      if move_apart(edit board, flight) { has_changed = true }
    }

    if not has_changed { return }
    settle(edit board, flights, 0)
  }
}

// Moves a flight that shares a chute to chutes of its own, and returns whether there were any that
// are as good. So a flight that's at home stays there, and no loan has to end.
fn move_apart(edit board: Board, flight: Size) -> Bool {
  if not board.is_sharing(flight) { return false }

  held = board.release(flight)
  offered = placement.best_for(board, flight, Leaning { is_alone: true })
  is_as_good = not placement.is_better(board, flight, held, offered)
  if (if is_as_good { offered } else { held }) is some(given) { board.assign(flight, given) }
  is_as_good
}

// Clears a stretch of chutes for a flight, and places it and those that were there again.
fn attempt(edit board: Board, goal: Goal, flight: Size, has_detours: Bool, edit rng: Rng) {
  stretch = choose_stretch(board, flight, edit rng)
  var moved = choose_flights(board, flight, stretch, edit rng)
  rng.shuffle(edit moved)
  if rng.chance(0.5) { moved.sort_by(one => board.airport.flights[one].opens) }

  // Sometimes those that are at home go back first and unmerged, so that their airlines can lend.
  returning = if rng.chance(0.5) { moved.filter(one => board.is_home[one]) } else { [] }
  score_before = score(board, goal)
  held = moved.map(one => (one, board.release(one)))

  near = stretch[if rng.chance(0.5) { 0 } else { stretch.size - 1 }]
  for one in returning {
    place(edit board, one, Leaning { near, detour: choose_detour(board, has_detours, edit rng) })
  }

  merging = rng.float()
  for one in moved.filter(one => not returning.has(one)) {
    skipped_merges = match goal {
      :coverage => Merge.all.size
      :best_score => if rng.chance(merging) { rng.between(1, Merge.all.size) } else { 0 }
    }

    detour = choose_detour(board, has_detours, edit rng)
    place(edit board, one, Leaning { skipped_merges, near, detour })
  }

  if goal is :best_score { settle(edit board, moved, near) }

  // An equal score is kept, since a different plan may open the way to a better one.
  if score(board, goal) <= score_before { return }
  for one in moved { _ = board.release(one) }
  for (one, assignment) in held {
    if assignment is some(given) { board.assign(one, given) }
  }
}

fn choose_detour(board: Board, has_detours: Bool, edit rng: Rng) -> Detour? {
  if not has_detours or rng.chance(0.5) { return none }
  layout_count = 6  // Three categories can stand in six orders.
  Detour { chute: rng.below(board.owners.size), layout: rng.below(layout_count) }
}

// Returns a few more chutes than the flight's bags would fill, often around those that it has.
fn choose_stretch(board: Board, flight: Size, edit rng: Rng) -> List<Size> {
  chutes = board.airport.chutes
  var first = rng.below(chutes.size)
  if board.assignments[flight] is some(given) and rng.chance(0.3) { first = given.first_chute }

  var end = first + 1, left = board.airport.flights[flight].total_bags() - chutes[first].max_bags
  while left > 0 and end < board.row_ends[first] {
    left -= chutes[end].max_bags
    end += 1
  }

  positions(max(0, first - rng.below(3)), min(chutes.size, end + rng.below(3)))
}

// Returns the flight, those in its way on the stretch, and any whose loans depend on them.
fn choose_flights(board: Board, flight: Size, stretch: [Size], edit rng: Rng) -> List<Size> {
  wanted = board.airport.flights[flight]
  var chosen = Set.of([flight])
  chosen.extend(board.users(stretch, wanted.opens, wanted.closes))

  // Making room may start a chain of moves, so the flights just before and after may join in.
  while rng.chance(0.4) {
    for one in chosen.keys() {
      other = board.airport.flights[one]
      chosen.extend(board.users(stretch, other.opens, other.closes))
    }
  }

  // What's in the way may be elsewhere: a flight that fills the store, or one that blocks the place
  // where a neighbor could go.
  if rng.chance(0.5) {
    other = board.airport.flights[rng.choice(chosen.keys()) else panic("the flight is there")]
    chosen.extend(board.users([rng.below(board.owners.size)], other.opens, other.closes))
  }

  // A borrower isn't at home, so no loans depend on it in turn.
  for one in chosen.keys() { chosen.extend(board.dependents(one)) }
  chosen.keys()
}
