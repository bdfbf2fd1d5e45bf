// The library's main call, which shares an airport's chutes among its flights.
import ./airport { Airport }
import ./plan { Plan }
import ./search

pub const default_effort = 40

// More `effort` takes longer, and may find a plan with fewer compromises. The search only proposes,
// and its answer is checked against the rules on every call.
pub fn make_plan(airport: Airport, effort: Size = default_effort) -> Plan {
  // The plan is for this airport, and no flight is left out of it.
  claim result.chutes == airport.chutes and result.early_store == airport.early_store
  claim result.departures.map(departure => departure.flight) == airport.flights

  assignments = search.propose(airport, effort)
  Plan.checked(airport, assignments) catch e { panic("the search broke a rule: {e}") }
}
