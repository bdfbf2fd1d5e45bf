import ./airport { Arrival, Flight }
import ./departure { Load, Merge }
import ./samples { airport_of, chute, flight, small_airport, time }

fn given(opens: Str, first_chute: Size, loads: [Load], merge: Merge = :separate) -> Assignment? {
  Assignment { opens: time(opens), merge, first_chute, loads }
}

fn violation(airport: Airport, assignments: [Assignment?]) -> Violation? {
  _ = Plan.checked(airport, assignments) catch e { return e }
  none
}

test "a list with an assignment too few or too many is refused" {
  airport = airport_of([chute()], [flight("BA", "05:00-07:00")])
  expect violation(airport, List.filled(each(0, 2), none)) == :not_one_for_each_flight
}

test "whatever a person puts in the list, it gets a plan or a violation" (
  seed: Int,
  assignments: List<Assignment?>,
) {
  flight_count = each(0, 1, assignments.size, assignments.size + 1)
  refusal = violation(small_airport(seed, 4, flight_count), assignments)
  expect refusal is not none or assignments.size == flight_count
}

// There's one flight, and the third chute is in another row.
fn flaw(departing: Flight, assignment: Assignment?) -> audit.Flaw? {
  airport = airport_of([chute(), chute(), chute(row: "B")], [departing], 1000)
  match try violation(airport, [assignment]) {
    :flawed(_, found) => found
    else => panic("one small flight can't break another rule")
  }
}

test "a flight opens between its usual time and its latest" {
  departing = flight("BA", "05:00-07:00")
  loads = [Load { local: 10 }]
  expect flaw(departing, given(each("05:00", "06:00"), 0, loads)) is none
  expect flaw(departing, given(each("04:59", "06:01"), 0, loads)) == :wrong_opening
}

test "a flight's chutes exist, and are in one row" {
  departing = flight("BA", "05:00-07:00")
  loads = [Load { local: 5 }, Load { local: 5 }]
  expect flaw(departing, given("05:00", 0, loads)) is none
  expect flaw(departing, given("05:00", each(1, 2, 9), loads)) == :not_neighbors
  expect flaw(flight("BA", "05:00-07:00", 0), given("05:00", 0, [])) == :not_neighbors
}

test "every bag has a place, unless the flight is uncovered" {
  departing = flight("BA", "05:00-07:00")
  wrong = each(Load { local: 9 }, Load { local: 11 }, Load { transfer: 10 })
  expect flaw(departing, given("05:00", 0, [wrong])) == :bags_misplaced
  expect flaw(departing, none) is none
}

test "categories share a chute only by a merge that the flight permits" {
  departing = flight("BA", "05:00-07:00", 10, 5, 2)
  loads = [Load { local: 10, priority: 2 }, Load { transfer: 5 }]
  expect flaw(departing, given("05:00", 0, loads, :priority_with_local)) is none
  expect flaw(departing, given("05:00", 0, loads, each(Merge.separate, Merge.transfer_with_local)))
    == :merge_not_permitted

  strict = Flight { ..departing, keep_apart: [:priority] }
  expect flaw(strict, given("05:00", 0, loads, :priority_with_local)) == :merge_not_permitted
}

fn local_bags(opens: Str, first_chute: Size, count: Bags = 10) -> Assignment? {
  given(opens, first_chute, [Load { local: count }])
}

test "a chute takes its next flight as the last one closes, and not before" {
  airport = airport_of([chute()], [flight("BA", "05:00-07:00"), flight("U2", "06:59-09:00")], 10)
  expect violation(airport, [local_bags("05:00", 0), local_bags("07:00", 0)]) is none
  expect violation(airport, [local_bags("05:00", 0), local_bags("06:59", 0)])
    == :chute_overloaded(0, time("06:59"))
}

test "flights that share a chute share its room for bags" {
  flights = [flight("BA", "06:00-07:00"), flight("U2", "05:00-09:00")]
  both = [local_bags("06:00", 0), local_bags("05:00", 0)]
  expect violation(airport_of([chute(20, 2)], flights), both) is none
  expect violation(airport_of([chute(19, 2)], flights), both) == :chute_overloaded(0, time("06:00"))
}

// U2 borrows the first of BA's two chutes, and the third chute is for anyone.
fn loan_violation(owners_hours: Str, owners_assignment: Assignment?) -> Violation? {
  chutes = [chute(100, 2, "BA"), chute(100, 2, "BA"), chute()]
  airport = airport_of(chutes, [flight("U2", "05:00-07:00"), flight("BA", owners_hours)], 10)
  violation(airport, [local_bags("05:00", 0), owners_assignment])
}

test "a chute may be lent while its airline has no flight due, or has room enough at home" {
  expect loan_violation(each("03:00-05:00", "07:00-09:00"), none) is none
  expect loan_violation("06:00-08:00", local_bags("06:00", 1)) is none
}

test "no chute is lent while its airline uses it, goes without, waits, merges or goes elsewhere" {
  assignment = each(
    local_bags("06:00", 0),
    none,
    local_bags("07:00", 1),
    given("06:00", 1, [Load { local: 10 }], :all_together),
    local_bags("06:00", 2),
  )
  expect loan_violation("06:00-08:00", assignment) == :lent_while_needed(0, 0)
}

// BA's 10 bags arrive at 05:00. U2 opens at 06:00, and has 5 early bags at 05:20.
fn store_violation(size: Bags, opens: Str, other: Assignment?) -> Violation? {
  bags: List<Arrival> = [Arrival { at: time("05:20"), count: 5 }]
  flights = [flight("BA", "05:00-07:00"), Flight { ..flight("U2", "06:00-08:00"), bags }]
  violation(airport_of([chute(), chute()], flights, size), [local_bags(opens, 0), other])
}

test "a delay needs room for its own bags and for everyone's early ones" {
  other = each(local_bags("06:00", 1, 5), none)
  expect store_violation(9, "05:01", other) == :store_overfilled(time("05:00"))
  expect store_violation(10, "05:20", other) is none
  expect store_violation(14, "05:21", other) == :store_overfilled(time("05:20"))
  expect store_violation(15, "06:00", other) is none
}

test "early bags that overfill the store don't spoil a plan that has no delays" {
  expect store_violation(0, "05:00", local_bags("06:00", 1, 5)) is none
}
