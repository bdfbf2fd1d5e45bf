// Weighs what flights give up, and how evenly that falls on the airlines.
import ./airport { Flight }
import ./departure { Assignment, Merge }

// A point is a minute of delay. Mixing transfers is worse than mixing priority bags, since a
// transfer that's loaded in the wrong place may miss its next flight.
pub table merge_points(merge: Merge) -> Int {
  :separate               => 0
  :priority_with_local    => 20
  :transfer_with_local    => 30
  :priority_with_transfer => 40
  :all_together           => 50
}

// This only decides whose turn it is to give something up. No saving in points is worth leaving
// another flight uncovered.
const uncovered_points = 240

pub fn points(flight: Flight, assignment: Assignment?) -> Int {
  given = assignment else return uncovered_points
  merge_points(given.merge) + Int(given.opens) - Int(flight.opens)
}

data Account { flights: Int = 0, points: Int = 0 }

// What each airline has given up so far. Airlines go by number.
pub type Ledger { accounts: List<Account>, uncovered: Int }

// Takes the airline of each flight. They all start out uncovered.
pub fn Ledger.new(airline_count: Size, airlines: [Size]) -> Ledger {
  var accounts = List.filled(airline_count, Account {})
  for airline in airlines {
    accounts[airline].flights += 1
    accounts[airline].points += uncovered_points
  }

  Ledger { accounts, uncovered: airlines.size }
}

pub fn Ledger.cover(edit self, airline: Size, flight: Flight, given: Assignment) {
  @accounts[airline].points += points(flight, given) - uncovered_points
  @uncovered -= 1
}

pub fn Ledger.uncover(edit self, airline: Size, flight: Flight, given: Assignment) {
  @accounts[airline].points -= points(flight, given) - uncovered_points
  @uncovered += 1
}

// Returns the points for each flight of an airline that has some flights.
pub fn Ledger.burden(self, airline: Size) -> F64 {
  F64(@accounts[airline].points) / F64(@accounts[airline].flights)
}

// Less is better, and `uncovered` comes first.
pub data Score { uncovered: Int, strain: i128 }

pub Score is Ordered

// For a given total of points, the squares add up to least when each airline's share is in
// proportion to its flights. The plain points are added so that rounding never hides one.
pub fn Ledger.score(self) -> Score {
  var strain = i128(0)
  for account in @accounts {
    total = i128(account.points)
    if account.flights > 0 { strain += total * total / account.flights + total }
  }

  Score { uncovered: @uncovered, strain }
}
