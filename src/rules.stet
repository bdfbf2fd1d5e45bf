// The rules of NOTES.md, as claims state them. None of this runs: audit.stet has the code that's
// proved to agree with it.
import ./airport { Category, Chute, Flight }
import ./departure { Assignment, Departure, Load, Merge }

pub spec fn opens_in_time(flight: Flight, given: Assignment) -> Bool {
  flight.opens <= given.opens <= flight.must_open_by()
}

pub spec fn has_neighboring_chutes(chutes: [Chute], given: Assignment) -> Bool {
  end = given.first_chute + given.loads.size
  given.first_chute < end <= chutes.size
    and every at in given.first_chute..end { chutes[at].row == chutes[given.first_chute].row }
}

spec fn expected(flight: Flight, category: Category) -> Int {
  flight.bags.sum(arrival => if arrival.category == category { arrival.count } else { 0 })
}

pub spec fn places_every_bag(flight: Flight, given: Assignment) -> Bool {
  given.loads.sum(load => load.local) == expected(flight, :local)
    and given.loads.sum(load => load.transfer) == expected(flight, :transfer)
    and given.loads.sum(load => load.priority) == expected(flight, :priority)
}

// Two categories are in one chute only under a merge that names them both.
spec fn mixes_only(load: Load, merge: Merge) -> Bool {
  merge is :all_together
    or (load.priority == 0 or load.local == 0 or merge is :priority_with_local)
      and (load.transfer == 0 or load.local == 0 or merge is :transfer_with_local)
      and (load.priority == 0 or load.transfer == 0 or merge is :priority_with_transfer)
}

pub spec fn merges_as_permitted(flight: Flight, given: Assignment) -> Bool {
  (every load in given.loads { mixes_only(load, given.merge) })
    and every category in flight.keep_apart { not given.merge.joins.has(category) }
}

// Rules 4 to 6, which are about one flight at a time.
pub spec fn is_sound(chutes: [Chute], departure: Departure) -> Bool {
  given = departure.assignment else return true
  opens_in_time(departure.flight, given)
    and has_neighboring_chutes(chutes, given)
    and places_every_bag(departure.flight, given)
    and merges_as_permitted(departure.flight, given)
}
