// Weighs what flights give up.
import ./airport { Flight }
import ./departure { Assignment, Merge }

// A point is a minute of delay. Mixing transfers is worse than mixing priority bags, since a
// transfer that's loaded in the wrong place may miss its next flight.
pub table merge_points(merge: Merge) -> Int {
  :separate               => 0
  :priority_with_local    => 20
  :transfer_with_local    => 30
  :priority_with_transfer => 40
  :all_together           => 50
}

pub fn points(flight: Flight, given: Assignment) -> Int {
  merge_points(given.merge) + Int(given.opens) - Int(flight.opens)
}
