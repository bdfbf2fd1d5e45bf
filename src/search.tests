// These compare the search with a slow model that tries everything, on small crowded airports.
import ../chutes { default_effort }
import ./airport { Airline, Arrival, Bags, Category, Chute, Flight }
import ./clock { Minute }
import ./departure { Load }
import ./plan { Plan }
import ./samples { airlines, airport_of, slowed, small_airport }

fn is_allowed(airport: Airport, assignments: [Assignment?]) -> Bool {
  _ = Plan.checked(airport, assignments) catch _ { return false }
  true
}

type Count = Size where it <= 12

test "the search keeps the rules" (seed: Int, chutes: Count, flights: Count) {
  airport = small_airport(seed, chutes, flights)
  expect is_allowed(airport, propose(airport, 3))
}

test "the search keeps the rules, whatever the times and sizes" (
  chutes: List<Chute>,
  flights: List<Flight>,
  early_store: Bags,
) {
  airport = airport_of(chutes.sorted_by(chute => chute.row[..]), flights, early_store)
  expect is_allowed(airport, propose(airport, 1))
}

test "the same airport gets the same plan, and effort never covers fewer flights" (seed: Int) {
  airport = small_airport(seed, 4, 8)
  expect propose(airport, 2) == propose(airport, 2)
  expect propose(airport, 2).count(one => one is none)
    <= propose(airport, 0).count(one => one is none)
}

// Returns every way to deal out the bags, in this order, so that each of the chutes gets some.
fn dealings(bags: [Category], width: Int) -> List<List<Load>> {
  var found = List<List<Load>>(), load = Load {}
  if bags.is_empty() {
    return if width == 0 { [[]] } else { [] }
  }

  if width == 0 { return [] }
  for at, category in bags {
    load.of(category) += 1
    for rest in dealings(bags[at + 1..], width - 1) { found.push([load] + rest) }
  }

  found
}

// Returns the loads of every run of up to four chutes that keeps each category together.
fn all_loads(flight: Flight) -> List<List<Load>> {
  var found = Set<List<Load>>()
  for order in [[0, 1, 2], [0, 2, 1], [1, 0, 2], [1, 2, 0], [2, 0, 1], [2, 1, 0]] {
    bags = order.flat_map(at => List.filled(flight.expected(Category.all[at]), Category.all[at]))
    if bags.is_empty() { found.add([Load {}]) }
    for width in 1..=4 { found.extend(dealings(bags, width)) }
  }

  found.keys()
}

// The costs are those that README.md gives.
fn model_points(flight: Flight, opens: Minute, merge: Merge) -> Int {
  Int(opens - flight.opens) + [0, 20, 30, 40, 50][Int(merge)]
}

// Less is better: first the points, then the chutes that are borrowed, and then those that aren't
// the airline's own.
fn model_rank(airport: Airport, flight: Flight, given: Assignment) -> (Int, Int, Int) {
  owners = airport.chutes[given.first_chute..given.end_chute()].map(chute => chute.leased_to)
  (
    model_points(flight, given.opens, given.merge),
    owners.count(owner => owner is not none and owner != flight.airline),
    owners.count(owner => owner != flight.airline),
  )
}

fn expect_no_better_place(drawn: Airport, step: Step) {
  airport = slowed(drawn, step)
  var assignments = propose(airport, 1)
  for at, flight in airport.flights {
    held = copy assignments[at]
    for choice in all_assignments(airport, flight, step) {
      other = choice else continue
      if held is some(given)
          and model_rank(airport, flight, given) <= model_rank(airport, flight, other) {
        continue
      }

      assignments[at] = other
      expect not is_allowed(airport, assignments)
    }

    assignments[at] = held
  }
}

test "no flight could give up less or borrow less, with the others where they are" (
  seed: Int,
  step: Step,
) {
  expect_no_better_place(small_airport(seed, 4, 5), step)
}

test "that holds when a merge and a delay cost the same" {
  expect_no_better_place(small_airport(3928, 4, 5), 10)
}

// Says whether another flight is ever on one of this flight's chutes along with it.
fn has_company(flights: [Flight], assignments: [Assignment?], at: Size) -> Bool {
  given = assignments[at] else return false
  any other in 0..flights.size {
    other != at
      and assignments[other] is some(theirs)
      and max(given.first_chute, theirs.first_chute) < min(given.end_chute(), theirs.end_chute())
      and max(given.opens, theirs.opens) < min(flights[at].closes, flights[other].closes)
  }
}

test "no flight shares a chute if it could do as well on empty ones" (seed: Int, step: Step) {
  airport = slowed(small_airport(seed, 6, 5), step)
  var assignments = propose(airport, 1)
  for at, flight in airport.flights {
    if not has_company(airport.flights, assignments, at) { continue }
    held = copy assignments[at] else panic("it's on a chute")
    for choice in all_assignments(airport, flight, step) {
      other = choice else continue
      if (model_rank(airport, flight, held), held.loads.size)
          < (model_rank(airport, flight, other), other.loads.size) {
        continue
      }

      assignments[at] = other
      expect has_company(airport.flights, assignments, at) or not is_allowed(airport, assignments)
    }

    assignments[at] = held
  }
}

// The minutes between the times in a test's timetable. A flight gains nothing by opening in
// between.
type Step = Int where it == 1 or it == 10

// Returns each way that the flight could be served if it had the airport to itself. A wider merge
// than its loads need would only cost more.
fn all_assignments(airport: Airport, flight: Flight, step: Step) -> List<Assignment?> {
  alone = Airport { ..airport, flights: [flight] }
  var found = List<Assignment?>()
  for loads in all_loads(flight) {
    for first_chute in 0..airport.chutes.size {
      for minute in Int(flight.opens)..Int(flight.closes) by step {
        opens = Minute(minute)
        merges = Merge.all.map(merge => some(Assignment { opens, merge, first_chute, loads }))
        if merges.first_where(one => is_allowed(alone, [one])) is some(one) { found.push(one) }
      }
    }
  }

  found + [none]
}

// Returns the uncovered flights, and then how heavily the points fall on the airlines. It can take
// the assignments of just the first few flights, and never falls as more are added.
fn model_score(flights: [Flight], assignments: [Assignment?]) -> (Int, Int) {
  strain = airlines.sum(airline => {
    var points = 0
    for at, assignment in assignments {
      if flights[at].airline != airline { continue }
      points += assignment.map(one => model_points(flights[at], one.opens, one.merge)) else 240
    }

    if points == 0 { return 0 }
    points + points * points / flights.count(flight => flight.airline == airline)
  })

  (assignments.count(one => one is none), strain)
}

// Returns the lowest score of any plan that begins with `chosen`, or `limit` if that's lower.
// Flights that break a rule among themselves still break it when others are added.
fn best_score(
  airport: Airport,
  choices: [List<Assignment?>],
  chosen: [Assignment?],
  limit: (Int, Int),
) -> (Int, Int) {
  reached = model_score(airport.flights, chosen)
  if reached >= limit { return limit }
  so_far = Airport { ..airport, flights: airport.flights[..chosen.size] }
  if not is_allowed(so_far, chosen) { return limit }
  if chosen.size == choices.size { return reached }

  var best = limit
  for choice in choices[chosen.size] {
    best = best_score(airport, choices, chosen + [choice], best)
  }

  best
}

fn expect_the_best_plan(drawn: Airport, step: Step = 1) {
  airport = slowed(drawn, step)
  choices = airport.flights.map(flight => all_assignments(airport, flight, step))
  best = best_score(airport, choices, [], (Int.max_value(), 0))
  expect model_score(airport.flights, propose(airport, default_effort)) == best
}

// The seeds are fixed because the search isn't exhaustive. README.md says how often it falls short.
test "no other plan for these small airports covers more flights, or is cheaper or fairer" {
  set_time_limit(120s)
  (chutes, flights) = each((3, 2), (3, 3), (4, 3), (4, 4))
  expect_the_best_plan(small_airport(each(0..100), chutes, flights), each(1, 10))
}

test "a flight gives up the place that suits it best, if another needs it" {
  (seed, chutes, flights) = each((863, 3, 2), (1065, 3, 2), (332, 3, 3), (1608, 3, 3), (247, 4, 4))
  expect_the_best_plan(small_airport(seed, chutes, flights))
}

test "uncovered flights don't push each other out in a circle" {
  expect_the_best_plan(small_airport(1851, 4, 4))
}

// Draws a plan first, and then gives each chute just the limits that the plan needs.
fn airport_built_around_a_plan(seed: Int, chute_count: Size, flight_count: Size) -> Airport {
  var rng = random.new(seed)
  var flights = List<Flight>()

  // For each chute and each hour, these are the loads of the flights that are on it.
  var loads = List.filled(chute_count, List.filled(5, List<Int>()))
  for _ in 0..flight_count {
    opens = rng.below(3)
    closes = opens + rng.between(1, 3)
    first_chute = rng.below(chute_count)
    var total = 0
    for at in first_chute..min(chute_count, first_chute + rng.between(1, 3)) {
      bags = 10 * rng.between(1, 6)
      for hour in opens..closes { loads[at][hour].push(bags) }
      total += bags
    }

    flights.push(samples.flight("AA", "0{opens}:00-0{closes}:00", total))
  }

  chutes = loads.map(
    hours => samples.chute(
      max(1, hours.map(hour => hour.sum()).max() else 0),
      max(1, hours.map(hour => hour.size).max() else 0),
    )
  )
  airport_of(chutes, flights)
}

test "the search covers every flight on these airports, which were built around a plan" {
  set_time_limit(120s)
  (chutes, flights) = each((2, 2), (3, 2), (3, 3), (4, 4))
  missed = positions(0, 500).filter(seed => {
    propose(airport_built_around_a_plan(seed, chutes, flights), default_effort).has(none)
  })

  expect missed == []
}

// Each chute is given a day of flights that it could serve by itself, if they merged everything.
fn airport_with_just_enough(seed: Int) -> Airport {
  var rng = random.new(seed)
  var chutes = List<Chute>(), flights = List<Flight>()
  for at in 0..8 {
    size = 60 + 30 * rng.below(3)
    chutes.push(Chute { id: "{at}", max_bags: size })
    var opens = Minute(300 + rng.below(60))
    for _ in 0..4 {
      closes = opens + Minute(rng.between(90, 150))
      bags: List<Arrival> = [
        Arrival { at: opens, count: size - 10 - rng.below(40) },
        Arrival { at: opens, category: :transfer, count: 10 },
      ]
      flights.push(Flight {
        id: "{flights.size}",
        airline: airlines[rng.below(3)],
        opens,
        closes,
        bags,
      })

      opens = closes + Minute(rng.below(30))
    }
  }

  Airport { early_store: 0, chutes, flights }
}

// The default effort misses a flight or two on about one such day in 150.
test "given time, the search covers every flight on these days with just enough chutes" {
  set_time_limit(120s)
  expect not propose(airport_with_just_enough(each(0..10)), 400).has(none)
}
