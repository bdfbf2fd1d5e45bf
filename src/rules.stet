// The rules of NOTES.md, as claims state them. None of this runs: audit.stet has the code that's
// proved to agree with it.
import ./airport { Airport, Category, Chute, Flight }
import ./clock { Minute }
import ./departure { Assignment, Departure, Load, Merge }

pub spec fn opens_in_time(flight: Flight, given: Assignment) -> Bool {
  flight.opens <= given.opens <= flight.must_open_by()
}

pub spec fn has_neighboring_chutes(chutes: [Chute], given: Assignment) -> Bool {
  end = given.first_chute + given.loads.size
  given.first_chute < end <= chutes.size
    and every at in given.first_chute..end { chutes[at].row == chutes[given.first_chute].row }
}

spec fn expected(flight: Flight, category: Category) -> Int {
  flight.bags.sum(arrival => if arrival.category == category { arrival.count } else { 0 })
}

pub spec fn places_every_bag(flight: Flight, given: Assignment) -> Bool {
  given.loads.sum(load => load.local) == expected(flight, :local)
    and given.loads.sum(load => load.transfer) == expected(flight, :transfer)
    and given.loads.sum(load => load.priority) == expected(flight, :priority)
}

// Two categories are in one chute only under a merge that names them both.
spec fn mixes_only(load: Load, merge: Merge) -> Bool {
  merge is :all_together
    or (load.priority == 0 or load.local == 0 or merge is :priority_with_local)
      and (load.transfer == 0 or load.local == 0 or merge is :transfer_with_local)
      and (load.priority == 0 or load.transfer == 0 or merge is :priority_with_transfer)
}

pub spec fn merges_as_permitted(flight: Flight, given: Assignment) -> Bool {
  (every load in given.loads { mixes_only(load, given.merge) })
    and every category in flight.keep_apart { not given.merge.joins.has(category) }
}

// Rules 4 to 6, which are about one flight at a time.
pub spec fn is_sound(chutes: [Chute], departure: Departure) -> Bool {
  given = departure.assignment else return true
  opens_in_time(departure.flight, given)
    and has_neighboring_chutes(chutes, given)
    and places_every_bag(departure.flight, given)
    and merges_as_permitted(departure.flight, given)
}

pub spec fn is_served_by(departure: Departure, chute: Int, minute: Int) -> Bool {
  given = departure.assignment else return false
  given.first_chute <= chute < given.first_chute + given.loads.size
    and Int(given.opens) <= minute < Int(departure.flight.closes)
}

pub spec fn bags_on(departure: Departure, chute: Int, minute: Int) -> Int {
  given = departure.assignment else return 0
  if not is_served_by(departure, chute, minute) { return 0 }
  load = given.loads[chute - given.first_chute]
  load.local + load.transfer + load.priority
}

pub spec fn is_within_limits(departures: [Departure], at: Int, chute: Chute, minute: Int) -> Bool {
  departures.count(departure => is_served_by(departure, at, minute)) <= chute.max_flights
    and departures.sum(departure => bags_on(departure, at, minute)) <= chute.max_bags
}

// Rule 1.
pub spec fn keeps_chute_limits(chutes: [Chute], departures: [Departure]) -> Bool {
  every at, chute in chutes {
    every minute: Minute { is_within_limits(departures, at, chute, Int(minute)) }
  }
}

spec fn has_all_it_wants_at_home(chutes: [Chute], departure: Departure) -> Bool {
  given = departure.assignment else return false
  end = given.first_chute + given.loads.size
  given.opens == departure.flight.opens
    and given.merge is :separate
    and end <= chutes.size
    and every at in given.first_chute..end { chutes[at].leased_to == departure.flight.airline }
}

// During its usual hours, a flight needs the leased chutes that it's using. If it has to make do
// with less, or to leave its airline's area, it needs all of that area.
pub spec fn needs(chutes: [Chute], departure: Departure, chute: Int, minute: Int) -> Bool {
  0 <= chute < chutes.size
    and chutes[chute].leased_to == departure.flight.airline
    and Int(departure.flight.opens) <= minute < Int(departure.flight.closes)
    and (is_served_by(departure, chute, minute) or not has_all_it_wants_at_home(chutes, departure))
}

pub spec fn leaves_alone(chutes: [Chute], user: Departure, chute: Int, other: Departure) -> Bool {
  user.flight.airline == other.flight.airline or every minute: Minute {
    not (is_served_by(user, chute, Int(minute)) and needs(chutes, other, chute, Int(minute)))
  }
}

// Rule 2.
pub spec fn respects_leases(chutes: [Chute], departures: [Departure]) -> Bool {
  every user in departures {
    every chute in 0..chutes.size {
      every other in departures { leaves_alone(chutes, user, chute, other) }
    }
  }
}

pub spec fn arrived_by(flight: Flight, minute: Int) -> Int {
  flight.bags.sum(arrival => if Int(arrival.at) <= minute { arrival.count } else { 0 })
}

pub spec fn waiting_bags(departure: Departure, minute: Int) -> Int {
  released = if departure.assignment is some(given) { given.opens } else { departure.flight.opens }
  if minute < Int(released) { arrived_by(departure.flight, minute) } else { 0 }
}

pub spec fn bags_in_store(departures: [Departure], minute: Int) -> Int {
  departures.sum(departure => waiting_bags(departure, minute))
}

pub spec fn is_held_back(departure: Departure, minute: Int) -> Bool {
  departure.assignment is some(given) and Int(departure.flight.opens) <= minute < Int(given.opens)
}

pub spec fn store_copes(size: Int, departures: [Departure], minute: Int) -> Bool {
  bags_in_store(departures, minute) <= size
    or every departure in departures { not is_held_back(departure, minute) }
}

// Rule 3.
pub spec fn store_holds_delays(size: Int, departures: [Departure]) -> Bool {
  every minute: Minute { store_copes(size, departures, Int(minute)) }
}

pub spec fn are_all_kept(airport: Airport, departures: [Departure]) -> Bool {
  (every departure in departures { is_sound(airport.chutes, departure) })
    and keeps_chute_limits(airport.chutes, departures)
    and respects_leases(airport.chutes, departures)
    and store_holds_delays(airport.early_store, departures)
}
