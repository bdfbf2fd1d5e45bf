// The library's main call, which shares an airport's chutes among its flights.
import ./airport { Airport }
import ./board { Board }
import ./placement
import ./plan { Plan }

// The search only proposes. Its answer is checked against the rules on every call.
pub fn make_plan(airport: Airport) -> Plan {
  // The plan is for this airport, and no flight is left out of it.
  claim result.chutes == airport.chutes and result.early_store == airport.early_store
  claim result.departures.map(departure => departure.flight) == airport.flights

  var board = Board(airport)
  for flight in List
      .filled_by(airport.flights.size, at => at)
      .sorted_by(at => airport.flights[at].opens) {
    if placement.best_for(board, flight) is some(given) { board.assign(flight, given) }
  }

  Plan.checked(airport, board.assignments) catch e { panic("the search broke a rule: {e}") }
}
