// Finds where a plan breaks a rule. It shares no state with the search, whose answers it judges.
import ./airport { Category, Chute, Flight }
import ./departure { Assignment, Departure, Load, Merge }
import ./rules

pub type Flaw = wrong_opening | not_neighbors | bags_misplaced | merge_not_permitted

pub fn find_flaw(chutes: [Chute], departure: Departure) -> Flaw? {
  claim (result is none) == rules.is_sound(chutes, departure)

  given = try departure.assignment
  flight = departure.flight
  if not flight.opens <= given.opens <= flight.must_open_by() { return :wrong_opening }
  if not are_neighbors(chutes, given) { return :not_neighbors }
  if not has_all_bags(flight, given) { return :bags_misplaced }
  if not is_merge_permitted(flight, given) { return :merge_not_permitted }
  none
}

fn are_neighbors(chutes: [Chute], given: Assignment) -> Bool {
  claim result == rules.has_neighboring_chutes(chutes, given)

  if given.loads.is_empty() or given.end_chute() > chutes.size { return false }
  row = chutes[given.first_chute].row
  every at in given.first_chute..given.end_chute() { chutes[at].row == row }
}

fn has_all_bags(flight: Flight, given: Assignment) -> Bool {
  claim result == rules.places_every_bag(flight, given)

  given.loads.sum(load => load.local) == flight.expected(:local)
    and given.loads.sum(load => load.transfer) == flight.expected(:transfer)
    and given.loads.sum(load => load.priority) == flight.expected(:priority)
}

fn is_merge_permitted(flight: Flight, given: Assignment) -> Bool {
  claim result == rules.merges_as_permitted(flight, given)

  given.loads.all(load => is_within(load, given.merge))
    and not flight.keep_apart.any(category => given.merge.joins.has(category))
}

// A category that the merge doesn't join has the chute to itself.
fn is_within(load: Load, merge: Merge) -> Bool {
  Category.all.all(category => {
    merge.joins.has(category) or load.of(category) == 0 or load.of(category) == load.total()
  })
}
