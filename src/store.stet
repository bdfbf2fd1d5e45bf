// How full the early bag store is through the day, while a plan is being made.
import ./airport { Airport, Bags, Flight }
import ./clock { Minute }

// The load is only kept for the minutes when it can rise or a delay can begin.
pub type Store { size: Bags, minutes: List<Minute>, loads: List<Int> }

// The store starts with the bags that arrive before their flights' usual opening times.
pub fn Store.new(airport: Airport) -> Store {
  var minutes =
    airport.flights.flat_map(flight => flight.bags.map(bags => bags.at) + [flight.opens])
  minutes.sort()
  minutes.dedup()
  var store = Store { size: airport.early_store, loads: List.filled(minutes.size, 0), minutes }
  for flight in airport.flights {
    first = flight.bags.min_by(arrival => arrival.at) else continue
    store.add(flight, first.at, flight.opens, 1)
  }

  store
}

// Keeps the flight's bags from its usual opening time until `opens`.
pub fn Store.hold(edit self, flight: Flight, opens: Minute) { @add(flight, flight.opens, opens, 1) }

// Undoes `hold`.
pub fn Store.let_go(edit self, flight: Flight, opens: Minute) {
  @add(flight, flight.opens, opens, -1)
}

// Returns the latest that a flight can open, if the store isn't holding it back already.
pub fn Store.latest_opening(self, flight: Flight) -> Minute {
  for at in @position(flight.opens)..@position(flight.must_open_by()) {
    if @loads[at] + flight.arrived_by(@minutes[at]) > @size { return @minutes[at] }
  }

  flight.must_open_by()
}

fn Store.add(edit self, flight: Flight, from: Minute, until: Minute, sign: Int) {
  for at in @position(from)..@position(until) {
    @loads[at] += sign * flight.arrived_by(@minutes[at])
  }
}

fn Store.position(self, minute: Minute) -> Size { @minutes.partition_point(each => each < minute) }
