// A plan while it's being made. Flights and chutes go by their positions in the airport's lists.
import ./airport { Airport }
import ./clock { Minute }
import ./departure { Assignment }
import ./packing { Arrangement, Room }
import ./store { Store }
import ./timeline { Booking, Timeline }

pub type Board {
  pub readonly airport: read Airport,
  pub readonly assignments: List<Assignment?>,  // by flight
  pub readonly arrangements: List<List<Arrangement>>,  // by flight
  pub readonly row_ends: List<Size>,  // by chute: the position just past the end of its row
  timelines: List<Timeline>,  // by chute
  store: Store,
}

// Every flight starts out uncovered.
pub fn Board.new(airport: Airport) -> Board {
  var row_ends = List<Size>()
  for row in airport.chutes.chunks_by(chute => chute.row[..]) {
    row_ends.grow_by(row.size, row_ends.size + row.size)
  }

  Board {
    airport,
    assignments: List.filled(airport.flights.size, none),
    arrangements: airport.flights.map(packing.arrangements),
    row_ends,
    timelines: List.filled(airport.chutes.size, Timeline()),
    store: Store(airport),
  }
}

pub fn Board.assign(edit self, flight: Size, take given: Assignment) {
  require @assignments[flight] is none

  closes = @airport.flights[flight].closes
  for offset, load in given.loads {
    booking = Booking { flight, opens: given.opens, closes, bags: load.total() }
    @timelines[given.first_chute + offset].book(booking)
  }

  @store.hold(@airport.flights[flight], given.opens)
  @assignments[flight] = given
}

// Returns the latest that an uncovered flight could open, given its own limit and the store's.
pub fn Board.latest_opening(self, flight: Size) -> Minute {
  @store.latest_opening(@airport.flights[flight])
}

// Returns what each chute could take of a flight that opened then.
pub fn Board.rooms(self, flight: Size, opens: Minute) -> List<Room> {
  wanted = @airport.flights[flight]
  List.filled_by(@timelines.size, at => {
    chute = @airport.chutes[at]
    if chute.leased_to is some(owner) and owner != wanted.airline { return none }
    @timelines[at].room(chute, opens, wanted.closes)
  })
}
