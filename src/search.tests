// These compare the search with a slow model that tries everything, on small crowded airports.
import ./airport { Airline, Arrival, Bags, Category, Chute, Flight }
import ./clock { Minute }
import ./departure { Load }
import ./plan { Plan }
import ./samples { airlines, airport_of, small_airport }

fn is_allowed(airport: Airport, assignments: [Assignment?]) -> Bool {
  _ = Plan.checked(airport, assignments) catch _ { return false }
  true
}

type Count = Size where it <= 12

test "the search keeps the rules" (seed: Int, chutes: Count, flights: Count) {
  airport = small_airport(seed, chutes, flights)
  expect is_allowed(airport, propose(airport, 3))
}

test "the search keeps the rules, whatever the times and sizes" (
  chutes: List<Chute>,
  flights: List<Flight>,
  early_store: Bags,
) {
  airport = airport_of(chutes.sorted_by(chute => chute.row[..]), flights, early_store)
  expect is_allowed(airport, propose(airport, 1))
}

test "the same airport gets the same plan, and effort never covers fewer flights" (seed: Int) {
  airport = small_airport(seed, 4, 8)
  expect propose(airport, 2) == propose(airport, 2)
  expect propose(airport, 2).count(one => one is none)
    <= propose(airport, 0).count(one => one is none)
}

// Returns every way to deal out the bags, in this order, so that each of the chutes gets some.
fn dealings(bags: [Category], width: Int) -> List<List<Load>> {
  var found = List<List<Load>>(), load = Load {}
  if bags.is_empty() {
    return if width == 0 { [[]] } else { [] }
  }

  if width == 0 { return [] }
  for at, category in bags {
    load.of(category) += 1
    for rest in dealings(bags[at + 1..], width - 1) { found.push([load] + rest) }
  }

  found
}

// Returns the loads of every run of up to three chutes that keeps each category together.
fn all_loads(flight: Flight) -> List<List<Load>> {
  var found = Set<List<Load>>()
  for order in [[0, 1, 2], [0, 2, 1], [1, 0, 2], [1, 2, 0], [2, 0, 1], [2, 1, 0]] {
    bags = order.flat_map(at => List.filled(flight.expected(Category.all[at]), Category.all[at]))
    if bags.is_empty() { found.add([Load {}]) }
    for width in 1..=3 { found.extend(dealings(bags, width)) }
  }

  found.keys()
}

// The costs are those that README.md gives.
fn model_points(flight: Flight, opens: Minute, merge: Merge) -> Int {
  Int(opens - flight.opens) + [0, 20, 30, 40, 50][Int(merge)]
}

test "no flight gives up more than it must, with the others where they are" (seed: Int) {
  airport = small_airport(seed, 4, 5)
  var assignments = propose(airport, 1)
  for at, flight in airport.flights {
    held = copy assignments[at]
    limit = held.map(given => model_points(flight, given.opens, given.merge)) else Int.max_value()
    for opens in flight.opens..flight.closes {
      for merge in Merge.all {
        if model_points(flight, opens, merge) >= limit { continue }
        for loads in all_loads(flight) {
          for first_chute in 0..4 {
            assignments[at] = Assignment { opens, merge, first_chute, loads }
            expect not is_allowed(airport, assignments)
          }
        }
      }
    }

    assignments[at] = held
  }
}

// Each chute is given a day of flights that it could serve by itself, if they merged everything.
fn airport_with_just_enough(seed: Int) -> Airport {
  var rng = random.new(seed)
  var chutes = List<Chute>(), flights = List<Flight>()
  for at in 0..8 {
    size = 60 + 30 * rng.below(3)
    chutes.push(Chute { id: "{at}", max_bags: size })
    var opens = Minute(300 + rng.below(60))
    for _ in 0..4 {
      closes = opens + Minute(rng.between(90, 150))
      bags: List<Arrival> = [
        Arrival { at: opens, count: size - 10 - rng.below(40) },
        Arrival { at: opens, category: :transfer, count: 10 },
      ]
      flights.push(Flight {
        id: "{flights.size}",
        airline: airlines[rng.below(3)],
        opens,
        closes,
        bags,
      })

      opens = closes + Minute(rng.below(30))
    }
  }

  Airport { early_store: 0, chutes, flights }
}

// The default effort misses a flight or two on about one such day in nine.
test "given time, the search covers every flight on these days with just enough chutes" {
  set_time_limit(120s)
  expect not propose(airport_with_just_enough(each(0..10)), 400).has(none)
}
