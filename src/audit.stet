// Finds where a plan breaks a rule. It shares no state with the search, whose answers it judges.
import ./airport { Bags, Category, Chute, Flight }
import ./clock { Minute }
import ./departure { Assignment, Departure, Load, Merge, is_at_home }
import ./rules

pub type Flaw = wrong_opening | not_neighbors | bags_misplaced | merge_not_permitted

pub spec fn has_flaw(chutes: [Chute], departure: Departure, flaw: Flaw) -> Bool {
  given = departure.assignment else return false
  match flaw {
    :wrong_opening => not rules.opens_in_time(departure.flight, given)
    :not_neighbors => not rules.has_neighboring_chutes(chutes, given)
    :bags_misplaced => not rules.places_every_bag(departure.flight, given)
    :merge_not_permitted => not rules.merges_as_permitted(departure.flight, given)
  }
}

pub fn find_flaw(chutes: [Chute], departure: Departure) -> Flaw? {
  claim (result is none) == rules.is_sound(chutes, departure)
  claim if result is some(flaw) { has_flaw(chutes, departure, flaw) }

  given = try departure.assignment
  flight = departure.flight
  if not flight.opens <= given.opens <= flight.must_open_by() { return :wrong_opening }
  if not are_neighbors(chutes, given) { return :not_neighbors }
  if not has_all_bags(flight, given) { return :bags_misplaced }
  if not is_merge_permitted(flight, given) { return :merge_not_permitted }
  none
}

fn are_neighbors(chutes: [Chute], given: Assignment) -> Bool {
  claim result == rules.has_neighboring_chutes(chutes, given)

  if given.loads.is_empty() or given.end_chute() > chutes.size { return false }
  row = chutes[given.first_chute].row
  every at in given.first_chute..given.end_chute() { chutes[at].row == row }
}

fn has_all_bags(flight: Flight, given: Assignment) -> Bool {
  claim result == rules.places_every_bag(flight, given)

  given.loads.sum(load => load.local) == flight.expected(:local)
    and given.loads.sum(load => load.transfer) == flight.expected(:transfer)
    and given.loads.sum(load => load.priority) == flight.expected(:priority)
}

fn is_merge_permitted(flight: Flight, given: Assignment) -> Bool {
  claim result == rules.merges_as_permitted(flight, given)

  given.loads.all(load => is_within(load, given.merge))
    and not flight.keep_apart.any(category => given.merge.joins.has(category))
}

// A category that the merge doesn't join has the chute to itself.
fn is_within(load: Load, merge: Merge) -> Bool {
  Category.all.all(category => {
    merge.joins.has(category) or load.of(category) == 0 or load.of(category) == load.total()
  })
}

// Returns a chute that's over one of its limits, and a minute when it is.
pub fn find_overload(chutes: [Chute], departures: [Departure]) -> (Size, Minute)? {
  claim (result is none) == rules.keeps_chute_limits(chutes, departures)
  claim if result is some((at, minute)) {
    at < chutes.size and not rules.is_within_limits(departures, at, chutes[at], Int(minute))
  }

  for at, chute in chutes {
    if find_overload_on(departures, at, chute) is some(minute) { return (at, minute) }
  }

  none
}

// A chute only gets busier when a flight opens on it, so the other minutes needn't be looked at.
fn find_overload_on(departures: [Departure], at: Size, chute: Chute) -> Minute? {
  claim if result is some(minute) {
    not rules.is_within_limits(departures, at, chute, Int(minute))
  }

  claim if result is none {
    every minute: Minute { rules.is_within_limits(departures, at, chute, Int(minute)) }
  }

  for departure in departures {
    given = departure.assignment else continue
    if departure.bags_on(at, given.opens) is none { continue }
    if not is_within_limits(departures, at, chute, given.opens) { return given.opens }
  }

  prove every minute: Minute { rules.is_within_limits(departures, at, chute, Int(minute)) } by {
    openings_are_the_peaks(departures, at, chute, Int(minute))
  }

  none
}

fn is_within_limits(departures: [Departure], at: Size, chute: Chute, minute: Minute) -> Bool {
  claim result == rules.is_within_limits(departures, at, chute, Int(minute))

  departures.count(departure => departure.bags_on(at, minute) is not none) <= chute.max_flights
    and departures.sum(departure => departure.bags_on(at, minute) else 0) <= chute.max_bags
}

spec fn fits_as_it_opens(departures: [Departure], at: Int, chute: Chute, one: Departure) -> Bool {
  given = one.assignment else return true
  not rules.is_served_by(one, at, Int(given.opens))
    or rules.is_within_limits(departures, at, chute, Int(given.opens))
}

// At a minute when no flight opens on it, a chute is no busier than it was the minute before.
proof fn openings_are_the_peaks(departures: [Departure], at: Int, chute: Chute, minute: Int) {
  require every departure in departures { fits_as_it_opens(departures, at, chute, departure) }
  decreases max(0, minute + 1_000_000_001)
  claim rules.is_within_limits(departures, at, chute, minute)

  if minute < -1_000_000_000 { return }
  openings_are_the_peaks(departures, at, chute, minute - 1)
}

// Returns a flight, and a chute that it has borrowed while the chute's own airline needs it.
pub fn find_wrongful_loan(chutes: [Chute], departures: [Departure]) -> (Size, Size)? {
  claim (result is none) == rules.respects_leases(chutes, departures)
  claim if result is some((user, chute)) {
    user < departures.size and any other in departures {
      not rules.leaves_alone(chutes, departures[user], chute, other)
    }
  }

  for index, user in departures {
    given = user.assignment else continue
    for chute in given.first_chute..min(given.end_chute(), chutes.size) {
      if departures.any(other => deprives(chutes, user, chute, other)) { return (index, chute) }
    }
  }

  none
}

fn deprives(chutes: [Chute], user: Departure, chute: Size, other: Departure) -> Bool {
  require chute < chutes.size
  claim result == not rules.leaves_alone(chutes, user, chute, other)

  given = user.assignment else return false

  // A flight's need for a chute is the same throughout its hours, so one minute settles it.
  minute = max(given.opens, other.flight.opens)
  minute < other.flight.closes
    and user.bags_on(chute, minute) is not none
    and chutes[chute].leased_to == other.flight.airline
    and user.flight.airline != other.flight.airline
    and (other.bags_on(chute, minute) is not none
      or not is_at_home(chutes, other.flight, other.assignment))
}

// Returns a minute when a flight is being delayed, although the store is over its size.
pub fn find_overfilling_delay(size: Bags, departures: [Departure]) -> Minute? {
  claim (result is none) == rules.store_holds_delays(size, departures)
  claim if result is some(minute) { not rules.store_copes(size, departures, Int(minute)) }

  minutes = turning_points(departures)
  for minute in minutes {
    if not store_copes(size, departures, minute) { return minute }
  }

  prove every minute: Minute { rules.store_copes(size, departures, Int(minute)) } by {
    turning_points_are_the_worst(size, departures, Int(minute))
  }

  none
}

// Returns the only minutes when the store can get fuller, or a delay can begin.
pub fn turning_points(departures: [Departure]) -> Set<Minute> {
  claim every departure in departures {
    result.has(departure.flight.opens)
      and every arrival in departure.flight.bags { result.has(arrival.at) }
  }

  var minutes = Set<Minute>()
  for departure in departures {
    minutes.add(departure.flight.opens)
    for arrival in departure.flight.bags { minutes.add(arrival.at) }
  }

  minutes
}

fn store_copes(size: Bags, departures: [Departure], minute: Minute) -> Bool {
  claim result == rules.store_copes(size, departures, Int(minute))

  is_any_delayed = departures.any(departure => {
    departure.assignment is some(given) and departure.flight.opens <= minute < given.opens
  })

  not is_any_delayed or bags_in_store(departures, minute) <= size
}

pub fn bags_in_store(departures: [Departure], minute: Minute) -> Int {
  claim result == rules.bags_in_store(departures, Int(minute))

  departures.sum(departure => departure.bags_in_store(minute))
}

spec fn turns_at(flight: Flight, minute: Int) -> Bool {
  Int(flight.opens) == minute or flight.bags.any(arrival => Int(arrival.at) == minute)
}

// At any other minute, the store is no fuller than it was the minute before, and no delay is new.
proof fn turning_points_are_the_worst(size: Int, departures: [Departure], minute: Int) {
  require every departure in departures {
    rules.store_copes(size, departures, Int(departure.flight.opens))
      and every arrival in departure.flight.bags {
        rules.store_copes(size, departures, Int(arrival.at))
      }
  }

  decreases max(0, minute + 1_000_000_001)
  claim rules.store_copes(size, departures, minute)

  if minute < -1_000_000_000 or departures.any(one => turns_at(one.flight, minute)) { return }
  turning_points_are_the_worst(size, departures, minute - 1)
}
