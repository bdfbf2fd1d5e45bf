// What the planner is given: the chutes, the flights and the size of the early bag store.
import json { Json }
import unicode
import ./clock { Minute }

pub type Bags = Int where 0 <= it <= 0xffff_ffff  // The limit only keeps totals from overflowing.
pub type Limit = Bags where it >= 1

// There's one way to spell a code, or the chutes of "BA" could be lent while "ba" needed them.
pub type Airline = Text where is_airline_code(it), "must be capital letters and digits, such as U2"

fn is_airline_code(text: Str) -> Bool {
  not text.is_empty() and text.bytes.all(byte => byte is 'A'..='Z' | '0'..='9')
}

// Handlers read ids off a sheet, where "A1 " would look like "A1", and "A  1" like two columns.
pub type Id = Text where is_legible(it), "must be visible words, with one space between them"

fn is_legible(text: Str) -> Bool {
  text.split(' ').all(word => not word.is_empty())
    and text.chars.all(
      char => unicode.is_printable(char) and not unicode.is_default_ignorable(char)
    )
}

pub type Category = local | transfer | priority

pub data Chute {
  id: Id,
  row: Text = "",  // Two chutes are neighbors if they're listed one after the other in one row.
  max_flights: Limit = 1,
  max_bags: Limit,
  leased_to: Airline? = none,
}

// Bags that are expected to reach the sorter together.
pub data Arrival { at: Minute, category: Category = :local, count: Bags }

pub data Flight {
  id: Id,
  airline: Airline,
  opens: Minute,  // This is the usual time, which a plan may delay.
  closes: Minute,
  latest_opening: Minute? = none,
  keep_apart: List<Category> = [],  // These are never merged with another category.
  bags: List<Arrival>,
}
  where opens < closes, "must open before it closes",
    opens <= (latest_opening else opens) < closes,
    "must have its latest_opening at or after opens, and before closes",
    bags.all(arrival => arrival.at < closes), "must expect all its bags before it closes"

// Handlers go by these names, so one that stood for two things would send them to the wrong place.
pub data Airport { early_store: Bags, chutes: List<Chute>, flights: List<Flight> }
  where name_clash(chutes, flights) is none,
    "must have its own id for each chute and flight, and list each row's chutes together"

pub Airport is Json

// Unless the flight gives its own limit, it keeps at least half of its usual time.
pub fn Flight.must_open_by(self) -> Minute {
  claim @opens <= result < @closes
  claim if @latest_opening is some(latest) { result == latest }
  claim if @latest_opening is none {
    Int(result) - Int(@opens) == (Int(@closes) - Int(@opens)) / 2
  }

  @latest_opening else @opens + (@closes - @opens) / 2
}

pub fn Flight.total_bags(self) -> Int { @bags.sum(arrival => arrival.count) }

pub fn Flight.expected(self, category: Category) -> Int {
  @bags.sum(arrival => if arrival.category == category { arrival.count } else { 0 })
}

pub fn Flight.arrived_by(self, minute: Minute) -> Int {
  @bags.sum(arrival => if arrival.at <= minute { arrival.count } else { 0 })
}

// Says whether any of the flight's usual time falls between `from` and `until`.
pub fn Flight.is_due_during(self, from: Minute, until: Minute) -> Bool {
  @opens < until and from < @closes
}

pub data BadInput { message: Text }

// Building an Airport as a record panics if its names clash. This fails instead, and says which.
pub fn Airport.checked(
  early_store: Bags,
  take chutes: List<Chute>,
  take flights: List<Flight>,
) -> Airport fails BadInput {
  claim succeeds == has_clear_names(old chutes, old flights)
  claim if succeeds {
    result.early_store == early_store
      and result.chutes == old chutes
      and result.flights == old flights
  }

  if name_clash(chutes, flights) is some(message) { fail BadInput { message } }
  Airport { early_store, chutes, flights }
}

// What a file holds, before its names have been checked.
data Listing is Json { early_store: Bags, chutes: List<Chute>, flights: List<Flight> }

pub fn Airport.read(source: [u8]) -> Airport fails BadInput {
  listing = json.decode_strict<Listing>(source) catch e { fail BadInput { message: "{e}" } }
  Airport.checked(listing.early_store, listing.chutes, listing.flights)
}

pub spec fn has_clear_names(chutes: [Chute], flights: [Flight]) -> Bool {
  are_different(chutes.map(chute => chute.id))
    and are_different(flights.map(flight => flight.id))
    and has_whole_rows(chutes)
}

pub spec fn are_different(names: [Text]) -> Bool {
  every later in 0..names.size {
    every earlier in 0..later { names[earlier] != names[later] }
  }
}

// A chute that isn't the first of its row comes straight after another in that row.
pub spec fn has_whole_rows(chutes: [Chute]) -> Bool {
  every later in 0..chutes.size {
    every earlier in 0..later {
      if chutes[earlier].row == chutes[later].row { chutes[later - 1].row == chutes[later].row }
    }
  }
}

pub proof fn names_are_always_clear(airport: Airport) {
  claim has_clear_names(airport.chutes, airport.flights)
}

fn name_clash(chutes: [Chute], flights: [Flight]) -> Text? {
  claim (result is none) == has_clear_names(chutes, flights)

  if first_repeat(chutes.map(chute => chute.id)) is some(id) { return "two chutes are named {id}" }
  if first_repeat(flights.map(flight => flight.id)) is some(id) {
    return "two flights are named {id}"
  }

  first_split_row(chutes).map(row => "the chutes of row \"{row}\" must be listed together")
}

fn first_repeat(names: [Text]) -> Text? {
  claim (result is none) == are_different(names)

  var seen = Set<Text>()
  for name in names {
    if not seen.add(name) { return name }
  }

  none
}

fn first_split_row(chutes: [Chute]) -> Text? {
  claim (result is none) == has_whole_rows(chutes)

  var seen = Set<Text>()
  for at, chute in chutes {
    if not seen.add(chute.row) and chutes[at - 1].row != chute.row { return chute.row }
  }

  none
}
