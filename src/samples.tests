// Short ways for tests to describe an airport.
import random
import ./airport { Airline, Airport, Arrival, Bags, Category, Chute, Flight, Limit }
import ./clock { Minute }

pub fn time(text: Str) -> Minute { Minute.read(text) else panic("a test's time is valid") }

pub fn chute(
  max_bags: Limit = 100,
  max_flights: Limit = 1,
  leased_to: Airline? = none,
  row: Str = "",
) -> Chute {
  Chute { id: "C", row, max_flights, max_bags, leased_to }
}

// `hours` is as in "05:00-07:00". All the bags arrive at the usual opening time.
pub fn flight(
  airline: Airline,
  hours: Str,
  local: Bags = 10,
  transfer: Bags = 0,
  priority: Bags = 0,
) -> Flight {
  opens = time(hours[..5])
  bags: List<Arrival> = [
    Arrival { at: opens, category: :local, count: local },
    Arrival { at: opens, category: :transfer, count: transfer },
    Arrival { at: opens, category: :priority, count: priority },
  ]
  Flight { id: airline, airline, opens, closes: time(hours[6..]), bags }
}

// The chutes are named C0, C1 and so on, and the flights F0, F1 and so on.
pub fn airport_of(chutes: [Chute], flights: [Flight], early_store: Bags = 0) -> Airport {
  Airport {
    early_store,
    chutes: List.filled_by(chutes.size, at => Chute { ..chutes[at], id: "C{at}" }),
    flights: List.filled_by(flights.size, at => Flight { ..flights[at], id: "F{at}" }),
  }
}

pub const airlines: List<Airline> = ["AA", "BB", "CC"]

// Draws a crowded airport, whose times and counts are small enough to try them all.
pub fn small_airport(seed: Int, chute_count: Size, flight_count: Size) -> Airport {
  var rng = random.new(seed)
  var chutes = List<Chute>(), flights = List<Flight>()
  for at in 0..chute_count {
    chutes.push(Chute {
      id: "{at}",
      row: if at < 3 { "A" } else { "B" },
      max_flights: rng.between(1, 3),
      max_bags: rng.between(2, 8),
      leased_to: if rng.chance(0.4) { airlines[rng.below(2)] } else { none },
    })
  }

  for at in 0..flight_count {
    opens = rng.between(-2, 4)
    closes = opens + rng.between(1, 5)
    var bags = List<Arrival>()
    for _ in 0..rng.below(5) {
      minute = Minute(min(rng.between(opens - 2, closes), closes - 1))
      bags.push(Arrival { at: minute, category: Category.all[rng.below(3)], count: rng.below(4) })
    }

    flights.push(Flight {
      id: "{at}",
      airline: airlines[rng.below(3)],
      opens: Minute(opens),
      closes: Minute(closes),
      latest_opening: Minute(rng.between(opens, closes - 1)),
      keep_apart: if rng.chance(0.3) { [Category.all[rng.below(3)]] } else { [] },
      bags,
    })
  }

  Airport { early_store: rng.below(12), chutes, flights }
}

// Makes each minute last `factor` minutes, so that a delay can cost as much as a merge.
pub fn slowed(airport: Airport, factor: Int) -> Airport {
  flights = airport.flights.map(one => Flight {
    ..one,
    opens: Minute(Int(one.opens) * factor),
    closes: Minute(Int(one.closes) * factor),
    latest_opening: Minute(Int(one.must_open_by()) * factor),
    bags: one.bags.map(arrival => Arrival { ..arrival, at: Minute(Int(arrival.at) * factor) }),
  })

  Airport { ..airport, flights }
}
