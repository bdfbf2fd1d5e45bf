// A plan that keeps the rules. There's no way to make one that doesn't.
import ./airport { Airport, Bags, Chute }
import ./audit
import ./clock { Minute }
import ./departure { Assignment, Departure }
import ./rules

pub type Plan {
  pub readonly chutes: List<Chute>,
  pub readonly early_store: Bags,
  pub readonly departures: List<Departure>,
}
  // A covered flight opens in time, with all its bags on neighboring chutes, mixed only as
  // permitted.
  claim every departure in @departures { rules.is_sound(@chutes, departure) }
  // A chute never serves more flights or bags than its limits allow.
  claim rules.keeps_chute_limits(@chutes, @departures)
  // A leased chute is lent only when its own airline doesn't need it.
  claim rules.respects_leases(@chutes, @departures)

// Flights and chutes are given by their positions in the airport's lists.
pub type Violation =
  | flawed(flight: Size, flaw: audit.Flaw)
  | chute_overloaded(chute: Size, at: Minute)
  | lent_while_needed(borrower: Size, chute: Size)

// Takes an assignment for each flight, from the planner or from a person, and none for a flight
// that's uncovered.
pub fn Plan.checked(airport: Airport, assignments: [Assignment?]) -> Plan fails Violation {
  require assignments.size == airport.flights.size

  // The plan is for this airport, and has each of its flights with the assignment that was given.
  claim if succeeds {
    result.chutes == airport.chutes
      and result.early_store == airport.early_store
      and result.departures.map(departure => departure.flight) == airport.flights
      and result.departures.map(departure => departure.assignment) == assignments
  }

  departures = List.filled_by(assignments.size, at => Departure {
    flight: airport.flights[at],
    assignment: assignments[at],
  })

  check_rules(airport, departures)
  Plan { chutes: airport.chutes, early_store: airport.early_store, departures }
}

fn check_rules(airport: Airport, departures: [Departure]) fails Violation {
  // A plan is refused if it breaks a rule, and for no other reason.
  claim succeeds
    == ((every departure in departures { rules.is_sound(airport.chutes, departure) })
      and rules.keeps_chute_limits(airport.chutes, departures)
      and rules.respects_leases(airport.chutes, departures))

  for at, departure in departures {
    if audit.find_flaw(airport.chutes, departure) is some(flaw) { fail :flawed(at, flaw) }
  }

  if audit.find_overload(airport.chutes, departures) is some((chute, minute)) {
    fail :chute_overloaded(chute, minute)
  }

  if audit.find_wrongful_loan(airport.chutes, departures) is some((borrower, chute)) {
    fail :lent_while_needed(borrower, chute)
  }
}
