// Short ways for tests to describe an airport.
import ./airport { Airline, Airport, Arrival, Bags, Chute, Flight, Limit }
import ./clock { Minute }

pub fn time(text: Str) -> Minute { Minute.read(text) else panic("a test's time is valid") }

pub fn chute(
  max_bags: Limit = 100,
  max_flights: Limit = 1,
  leased_to: Airline? = none,
  row: Str = "",
) -> Chute {
  Chute { id: "", row, max_flights, max_bags, leased_to }
}

// `hours` is as in "05:00-07:00". All the bags arrive at the usual opening time.
pub fn flight(
  airline: Airline,
  hours: Str,
  local: Bags = 10,
  transfer: Bags = 0,
  priority: Bags = 0,
) -> Flight {
  opens = time(hours[..5])
  bags: List<Arrival> = [
    Arrival { at: opens, category: :local, count: local },
    Arrival { at: opens, category: :transfer, count: transfer },
    Arrival { at: opens, category: :priority, count: priority },
  ]
  Flight { id: airline, airline, opens, closes: time(hours[6..]), bags }
}

// The chutes are named C0, C1 and so on, and the flights F0, F1 and so on.
pub fn airport_of(chutes: [Chute], flights: [Flight], early_store: Bags = 0) -> Airport {
  Airport {
    early_store,
    chutes: List.filled_by(chutes.size, at => Chute { ..chutes[at], id: "C{at}" }),
    flights: List.filled_by(flights.size, at => Flight { ..flights[at], id: "F{at}" }),
  }
}
