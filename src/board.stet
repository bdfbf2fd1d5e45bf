// A plan while it's being made. Flights and chutes go by their positions in the airport's lists.
import ./airport { Airline, Airport }
import ./clock { Minute }
import ./departure { Assignment, is_at_home }
import ./fairness { Ledger }
import ./packing { Arrangement, Room }
import ./store { Store }
import ./timeline { Booking, Timeline }

pub type Board {
  pub readonly airport: read Airport,
  pub readonly ledger: Ledger,
  airline_count: Size,
  store: Store,

  // These have an item for each flight.
  pub readonly assignments: List<Assignment?>,
  pub readonly arrangements: List<List<Arrangement>>,
  pub readonly airlines: List<Size>,
  pub readonly is_home: List<Bool>,

  // These have an item for each chute.
  pub readonly row_ends: List<Size>,  // the position just past the end of its row
  pub readonly owners: List<Size?>,
  timelines: List<Timeline>,
}

// Every flight starts out uncovered.
pub fn Board.new(airport: Airport) -> Board {
  var row_ends = List<Size>()
  for row in airport.chutes.chunks_by(chute => chute.row[..]) {
    row_ends.grow_by(row.size, row_ends.size + row.size)
  }

  var numbers = Map<Airline, Size>()
  airlines = airport.flights.map(flight => numbers.get_or_insert(flight.airline, numbers.size))
  owners =
    airport.chutes.map(chute => some(numbers.get_or_insert(try chute.leased_to, numbers.size)))
  Board {
    airport,
    ledger: Ledger(numbers.size, airlines),
    airline_count: numbers.size,
    airlines,
    owners,
    is_home: List.filled(airport.flights.size, false),
    assignments: List.filled(airport.flights.size, none),
    arrangements: airport.flights.map(packing.arrangements),
    row_ends,
    timelines: List.filled(airport.chutes.size, Timeline()),
    store: Store(airport),
  }
}

pub fn Board.assign(edit self, flight: Size, take given: Assignment) {
  require @assignments[flight] is none

  closes = @airport.flights[flight].closes
  for offset, load in given.loads {
    booking = Booking { flight, opens: given.opens, closes, bags: load.total() }
    @timelines[given.first_chute + offset].book(booking)
  }

  @store.hold(@airport.flights[flight], given.opens)
  @ledger.cover(@airlines[flight], @airport.flights[flight], given)
  @is_home[flight] = is_at_home(@airport.chutes, @airport.flights[flight], given)
  @assignments[flight] = given
}

// Leaves a flight uncovered, and returns what it had.
pub fn Board.release(edit self, flight: Size) -> Assignment? {
  given = try @assignments[flight].take()
  for at in given.first_chute..given.end_chute() { @timelines[at].cancel(flight) }
  @store.let_go(@airport.flights[flight], given.opens)
  @ledger.uncover(@airlines[flight], @airport.flights[flight], given)
  @is_home[flight] = false
  given
}

pub fn Board.points(self, flight: Size) -> Int {
  fairness.points(@airport.flights[flight], @assignments[flight])
}

// Returns the latest that an uncovered flight could open, given its own limit and the store's.
pub fn Board.latest_opening(self, flight: Size) -> Minute {
  @store.latest_opening(@airport.flights[flight])
}

// Returns what each chute could take of a flight that opened then.
pub fn Board.rooms(self, flight: Size, opens: Minute) -> List<Room> {
  closes = @airport.flights[flight].closes
  is_short = @airlines_short_of_room(opens, closes)
  List.filled_by(@timelines.size, at => {
    room = try @timelines[at].room(@airport.chutes[at], opens, closes)
    owner = @owners[at] else return room
    if owner == @airlines[flight] { return room }
    is_needed = is_short[owner] or @timelines[at].bookings.any(booking => {
      @airlines[booking.flight] == owner and booking.overlaps(opens, closes)
    })

    if is_needed { none } else { room }
  })
}

// Says of each airline whether a flight of its own is due in that time, and isn't at home. One that
// has yet to be placed counts too, so no loan is ever in the way of placing it.
fn Board.airlines_short_of_room(self, from: Minute, until: Minute) -> List<Bool> {
  var is_short = List.filled(@airline_count, false)
  for at, flight in @airport.flights {
    if not @is_home[at] and flight.is_due_during(from, until) { is_short[@airlines[at]] = true }
  }

  is_short
}

// Returns the flights that are on these chutes at any time between `from` and `until`.
pub fn Board.users(self, chutes: [Size], from: Minute, until: Minute) -> List<Size> {
  var found = Set<Size>()
  for at in chutes {
    for booking in @timelines[at].bookings {
      if booking.overlaps(from, until) { found.add(booking.flight) }
    }
  }

  found.keys()
}

// Says whether another flight is ever on one of this flight's chutes along with it.
pub fn Board.is_sharing(self, flight: Size) -> Bool {
  given = @assignments[flight] else return false
  chutes = positions(given.first_chute, given.end_chute())
  @users(chutes, given.opens, @airport.flights[flight].closes).size > 1
}

// Returns the flights whose loans would have to end if this one were no longer at home.
pub fn Board.dependents(self, flight: Size) -> List<Size> {
  if not @is_home[flight] { return [] }
  airline = @airlines[flight]
  area = positions(0, @owners.size).filter(at => @owners[at] == airline)
  @users(area, @airport.flights[flight].opens, @airport.flights[flight].closes)
    .filter(user => @airlines[user] != airline)
}

pub fn positions(first: Size, end: Size) -> List<Size> {
  List.filled_by(end - first, at => first + at)
}
