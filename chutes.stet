// Shares an airport's baggage chutes among its departing flights.
pub module

import ./src/airport
import ./src/audit
import ./src/clock
import ./src/departure
import ./src/plan
import ./src/report
import ./src/search

// What the planner is given.
pub type Airport = airport.Airport
pub type Chute = airport.Chute
pub type Flight = airport.Flight
pub type Arrival = airport.Arrival
pub type Category = airport.Category
pub type Id = airport.Id
pub type Airline = airport.Airline
pub type Bags = airport.Bags
pub type Limit = airport.Limit
pub type Minute = clock.Minute
pub type BadInput = airport.BadInput

// A plan, and why one may be refused.
pub type Plan = plan.Plan
pub type Departure = departure.Departure
pub type Assignment = departure.Assignment
pub type Merge = departure.Merge
pub type Load = departure.Load
pub type Violation = plan.Violation
pub type Flaw = audit.Flaw

// What handlers are told.
pub type Report = report.Report
pub type Covered = report.Covered
pub type ChuteUse = report.ChuteUse
pub type Uncovered = report.Uncovered
pub type AirlineTotals = report.AirlineTotals
pub type StoreUse = report.StoreUse

pub const default_effort = 40

// More `effort` takes longer, and may find a plan with fewer compromises. The search only proposes,
// and its answer is checked against the rules on every call.
pub fn make_plan(given: Airport, effort: Size = default_effort) -> Plan {
  // The plan is for this airport, and no flight is left out of it.
  claim result.chutes == given.chutes and result.early_store == given.early_store
  claim result.departures.map(departure => departure.flight) == given.flights

  assignments = search.propose(given, effort)
  Plan.checked(given, assignments) catch e { panic("the search broke a rule: {e}") }
}
