// The bookings of one chute through the day.
import ./airport { Bags, Chute }
import ./clock { Minute }
import ./packing { Room }

pub data Booking { flight: Size, opens: Minute, closes: Minute, bags: Int }

pub fn Booking.overlaps(self, from: Minute, until: Minute) -> Bool {
  @opens < until and from < @closes
}

pub type Timeline { pub readonly bookings: List<Booking> = [] }

pub fn Timeline.new() -> Timeline { Timeline {} }

pub fn Timeline.book(edit self, booking: Booking) { @bookings.push(booking) }

pub fn Timeline.cancel(edit self, flight: Size) {
  @bookings.retain(booking => booking.flight != flight)
}

// Returns the room that one more flight would have for the whole of that time.
pub fn Timeline.room(self, chute: Chute, from: Minute, until: Minute) -> Room {
  var most_bags = 0
  for booking in @bookings {
    if not booking.overlaps(from, until) { continue }
    if chute.max_flights == 1 { return none }
    (flights, bags) = @load_at(max(from, booking.opens))
    if flights >= chute.max_flights { return none }
    most_bags = max(most_bags, bags)
  }

  Bags.of(chute.max_bags - most_bags) else panic("a chute is never overbooked")
}

fn Timeline.load_at(self, minute: Minute) -> (Int, Int) {
  var flights = 0, bags = 0
  for booking in @bookings {
    if booking.opens <= minute < booking.closes {
      flights += 1
      bags += booking.bags
    }
  }

  (flights, bags)
}
