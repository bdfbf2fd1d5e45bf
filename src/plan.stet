// A plan that keeps the rules. There's no way to make one that doesn't.
import ./airport { Airport, Arrival, Bags, Category, Chute, Flight, has_clear_names }
import ./audit
import ./clock { Minute }
import ./departure { Assignment, Departure }
import ./rules

pub type Plan {
  pub readonly chutes: List<Chute>,
  pub readonly early_store: Bags,
  pub readonly departures: List<Departure>,
}
  // A name stands for one chute or one flight.
  claim has_clear_names(@chutes, @departures.map(departure => departure.flight))
  // A covered flight opens in time, with all its bags on neighboring chutes, mixed only as
  // permitted.
  claim every departure in @departures { rules.is_sound(@chutes, departure) }
  // A chute never serves more flights or bags than its limits allow.
  claim rules.keeps_chute_limits(@chutes, @departures)
  // A leased chute is lent only when its own airline doesn't need it.
  claim rules.respects_leases(@chutes, @departures)
  // Opening is delayed only if the early bag store can hold everything that arrives meanwhile.
  claim rules.store_holds_delays(@early_store, @departures)

// Flights and chutes are given by their positions in the airport's lists.
pub type Violation =
  | not_one_for_each_flight
  | flawed(flight: Size, flaw: audit.Flaw)
  | chute_overloaded(chute: Size, at: Minute)
  | lent_while_needed(borrower: Size, chute: Size)
  | store_overfilled(at: Minute)

// Says whether the rule that a violation names is broken at the place that it names.
pub spec fn is_real(violation: Violation, airport: Airport, departures: [Departure]) -> Bool {
  chutes = airport.chutes
  match violation {
    :not_one_for_each_flight => departures.size != airport.flights.size
    :flawed(at, flaw) => at < departures.size and audit.has_flaw(chutes, departures[at], flaw)
    :chute_overloaded(at, minute) =>
      at < chutes.size and not rules.is_within_limits(departures, at, chutes[at], Int(minute))
    :lent_while_needed(at, chute) => at < departures.size
      and any other in departures { not rules.leaves_alone(chutes, departures[at], chute, other) }
    :store_overfilled(minute) => not rules.store_copes(airport.early_store, departures, Int(minute))
  }
}

// Takes an assignment for each flight, from the planner or from a person, and none for a flight
// that's uncovered.
pub fn Plan.checked(airport: Airport, assignments: [Assignment?]) -> Plan fails Violation {
  // The plan is for this airport, and has each of its flights with the assignment that was given.
  claim if succeeds {
    result.chutes == airport.chutes
      and result.early_store == airport.early_store
      and result.departures.map(departure => departure.flight) == airport.flights
      and result.departures.map(departure => departure.assignment) == assignments
  }

  // A plan is refused if it breaks a rule, and for no other reason.
  claim if assignments.size == airport.flights.size {
    proposed = pair_up(airport.flights, assignments)
    succeeds == rules.are_all_kept(airport, proposed)
      and if fails violation { is_real(violation, airport, proposed) }
  } else {
    fails :not_one_for_each_flight
  }

  if assignments.size != airport.flights.size { fail :not_one_for_each_flight }
  departures = pair_up(airport.flights, assignments)
  check_rules(airport, departures)
  Plan { chutes: airport.chutes, early_store: airport.early_store, departures }
}

fn pair_up(flights: [Flight], assignments: [Assignment?]) -> List<Departure> {
  require assignments.size == flights.size
  claim result.map(departure => departure.flight) == flights
  claim result.map(departure => departure.assignment) == assignments

  List.filled_by(flights.size, at => Departure { flight: flights[at], assignment: assignments[at] })
}

fn check_rules(airport: Airport, departures: [Departure]) fails Violation {
  claim succeeds == rules.are_all_kept(airport, departures)
  claim if fails violation { is_real(violation, airport, departures) }

  for at, departure in departures {
    if audit.find_flaw(airport.chutes, departure) is some(flaw) { fail :flawed(at, flaw) }
  }

  if audit.find_overload(airport.chutes, departures) is some((chute, minute)) {
    fail :chute_overloaded(chute, minute)
  }

  if audit.find_wrongful_loan(airport.chutes, departures) is some((borrower, chute)) {
    fail :lent_while_needed(borrower, chute)
  }

  if audit.find_overfilling_delay(airport.early_store, departures) is some(minute) {
    fail :store_overfilled(minute)
  }
}

// The claims below are about harm, and are worded without the rules.

// If the store is ever too full, it would have been just as full with no delays.
pub proof fn delays_never_cause_an_overflow(plan: Plan, minute: Minute) {
  spec stored = rules.bags_in_store(plan.departures, Int(minute))
  claim stored <= plan.early_store
    or stored == plan.departures.sum(departure => {
      if minute < departure.flight.opens {
        rules.arrived_by(departure.flight, Int(minute))
      } else {
        0
      }
    })
}

// While an uncovered flight is due, no other airline is on a chute that its own airline pays for.
pub proof fn nobody_is_crowded_out_of_their_area(
  plan: Plan,
  stranded: Departure,
  other: Departure,
  chute: Size,
  minute: Minute,
) {
  require plan.departures.has(stranded), plan.departures.has(other), chute < plan.chutes.size
  require stranded.assignment is none, stranded.flight.opens <= minute < stranded.flight.closes
  require plan.chutes[chute].leased_to == stranded.flight.airline
  claim other.flight.airline == stranded.flight.airline
    or not rules.is_served_by(other, chute, Int(minute))
}

// Bags that a flight wants kept apart never lie in a chute with its other bags.
pub proof fn kept_apart_means_alone(plan: Plan, departure: Departure, category: Category) {
  require plan.departures.has(departure), departure.flight.keep_apart.has(category)
  claim if departure.assignment is some(given) {
    every load in given.loads {
      load.of(category) == 0 or load.of(category) == load.local + load.transfer + load.priority
    }
  }
}

// No bag is sent to a chute that has closed. It reaches the chutes as it arrives, or else from the
// store as they open.
pub proof fn bags_find_their_chutes_open(plan: Plan, departure: Departure, arrival: Arrival) {
  require plan.departures.has(departure), departure.flight.bags.has(arrival)
  claim if departure.assignment is some(given) {
    every chute in given.first_chute..given.end_chute() {
      rules.is_served_by(departure, chute, max(Int(arrival.at), Int(given.opens)))
    }
  }
}
