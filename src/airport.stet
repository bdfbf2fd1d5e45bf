// What the planner is given: the chutes, the flights and the size of the early bag store.
import json { Json }
import ./clock { Minute }

pub type Bags = Int where 0 <= it <= 0xffff_ffff  // The limit only keeps totals from overflowing.
pub type Limit = Bags where it >= 1

// There's one way to spell a code, or the chutes of "BA" could be lent while "ba" needed them.
pub type Airline = Text where is_airline_code(it), "must be capital letters and digits, such as U2"

fn is_airline_code(text: Str) -> Bool {
  not text.is_empty() and text.bytes.all(byte => byte is 'A'..='Z' | '0'..='9')
}

pub type Category = local | transfer | priority

pub data Chute {
  id: Text,
  row: Text = "",  // Two chutes are neighbors if they're listed one after the other in one row.
  max_flights: Limit = 1,
  max_bags: Limit,
  leased_to: Airline? = none,
}

// Bags that are expected to reach the sorter together.
pub data Arrival { at: Minute, category: Category = :local, count: Bags }

pub data Flight {
  id: Text,
  airline: Airline,
  opens: Minute,  // This is the usual time, which a plan may delay.
  closes: Minute,
  latest_opening: Minute? = none,
  keep_apart: List<Category> = [],  // These are never merged with another category.
  bags: List<Arrival>,
}
  where opens < closes, "must open before it closes",
    opens <= (latest_opening else opens) < closes,
    "must have its latest_opening at or after opens, and before closes",
    bags.all(arrival => arrival.at <= closes), "expects bags after it closes"

pub data Airport { early_store: Bags, chutes: List<Chute>, flights: List<Flight> }

pub Airport is Json

// Unless the flight gives its own limit, it keeps at least half of its usual time.
pub fn Flight.must_open_by(self) -> Minute {
  claim @opens <= result < @closes
  claim if @latest_opening is some(latest) { result == latest }
  claim if @latest_opening is none {
    Int(result) - Int(@opens) == (Int(@closes) - Int(@opens)) / 2
  }

  @latest_opening else @opens + (@closes - @opens) / 2
}

pub fn Flight.total_bags(self) -> Int { @bags.sum(arrival => arrival.count) }

pub fn Flight.expected(self, category: Category) -> Int {
  @bags.sum(arrival => if arrival.category == category { arrival.count } else { 0 })
}

pub fn Flight.arrived_by(self, minute: Minute) -> Int {
  @bags.sum(arrival => if arrival.at <= minute { arrival.count } else { 0 })
}

// Says whether any of the flight's usual time falls between `from` and `until`.
pub fn Flight.is_due_during(self, from: Minute, until: Minute) -> Bool {
  @opens < until and from < @closes
}

pub data BadInput { message: Text }

// Besides what the types refuse, this refuses names that would send a handler to the wrong place.
pub fn Airport.read(source: [u8]) -> Airport fails BadInput {
  airport = json.decode_strict<Airport>(source) catch e { fail BadInput { message: "{e}" } }
  if first_repeat(airport.chutes.map(chute => chute.id)) is some(id) {
    fail BadInput { message: "two chutes are named {id}" }
  }

  if first_repeat(airport.flights.map(flight => flight.id)) is some(id) {
    fail BadInput { message: "two flights are named {id}" }
  }

  var rows = airport.chutes.map(chute => chute.row)
  rows.dedup()
  if first_repeat(rows) is some(row) {
    fail BadInput { message: "the chutes of row \"{row}\" must be listed together" }
  }

  airport
}

fn first_repeat(names: [Text]) -> Text? {
  var seen = Set<Text>()
  for name in names {
    if not seen.add(name) { return name }
  }

  none
}
