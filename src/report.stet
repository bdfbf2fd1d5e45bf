// What handlers are told, as a sheet to read or as JSON.
import json { Json }
import printf
import unicode
import ./airport { Airline, Category, Chute, Id }
import ./audit
import ./clock { Minute }
import ./departure { Departure, Load }
import ./faithful
import ./plan { Plan }
import ./rules

pub data Report {
  flights: List<Covered>,  // by opening time
  uncovered: List<Uncovered>,
  airlines: List<AirlineTotals>,
  store: StoreUse,
}

pub data Covered {
  flight: Text,
  opens: Minute,
  closes: Minute,
  delay_minutes: Int,
  may_merge: List<Category>,
  chutes: List<ChuteUse>,
}

pub data ChuteUse { chute: Text, bags: Load, lent_by: Airline? }
pub data Uncovered { flight: Text, opens: Minute, closes: Minute, bags: Int }

pub data AirlineTotals {
  airline: Airline,
  flights: Int = 0,
  uncovered: Int = 0,
  merged: Int = 0,
  delayed: Int = 0,
  delay_minutes: Int = 0,
}

// `peak_at` is the first minute of the peak, or none if the store stays empty.
pub data StoreUse { size: Int, peak: Int, peak_at: Minute? }

pub Report is Json

pub fn Report.of(plan: Plan) -> Report {
  claim faithful.lists_the_covered(result.flights, plan)
  claim faithful.lists_the_uncovered(result.uncovered, plan)
  claim faithful.lists_the_airlines(result.airlines, plan)
  claim faithful.tells_of_store(result.store, plan)
  claim result.needs_attention() == not faithful.is_all_well(plan)
  claim every id: Id {
    result.flights.count(entry => entry.flight == id)
        + result.uncovered.count(entry => entry.flight == id)
      == plan.departures.count(one => one.flight.id == id)
  }

  Report {
    flights: covered_flights(plan),
    uncovered: uncovered_flights(plan),
    airlines: airline_totals(plan),
    store: store_use(plan),
  }
}

// Says whether somebody has to find another way for some of the bags.
pub fn Report.needs_attention(self) -> Bool {
  not @uncovered.is_empty() or @store.peak > @store.size
}

fn covered_flights(plan: Plan) -> List<Covered> {
  claim faithful.lists_the_covered(result, plan)
  claim every id: Id {
    result.count(entry => entry.flight == id)
      == plan.departures.count(one => one.flight.id == id and one.assignment is not none)
  }

  entries = plan.departures.filter_map(departure => covered(plan.chutes, departure))
  prove every entry in entries {
    any departure in plan.departures { faithful.tells_of_covered(entry, plan.chutes, departure) }
  }

  prove every departure in plan.departures {
    departure.assignment is none
      or any entry in entries { faithful.tells_of_covered(entry, plan.chutes, departure) }
  }

  entries.sorted_by(entry => entry.opens)
}

fn uncovered_flights(plan: Plan) -> List<Uncovered> {
  claim faithful.lists_the_uncovered(result, plan)
  claim every id: Id {
    result.count(entry => entry.flight == id)
      == plan.departures.count(one => one.flight.id == id and one.assignment is none)
  }

  plan.departures.filter_map(uncovered).sorted_by(entry => entry.opens)
}

fn uncovered(departure: Departure) -> Uncovered? {
  claim (result is none) == (departure.assignment is not none)
  claim if result is some(entry) { faithful.tells_of_uncovered(entry, departure) }

  if departure.assignment is not none { return none }
  flight = departure.flight
  Uncovered {
    flight: flight.id,
    opens: flight.opens,
    closes: flight.closes,
    bags: flight.total_bags(),
  }
}

fn covered(chutes: [Chute], departure: Departure) -> Covered? {
  proved require rules.is_sound(chutes, departure)
  claim (result is none) == (departure.assignment is none)
  claim if result is some(entry) { faithful.tells_of_covered(entry, chutes, departure) }

  given = try departure.assignment
  flight = departure.flight
  Covered {
    flight: flight.id,
    opens: given.opens,
    closes: flight.closes,
    delay_minutes: Int(given.opens - flight.opens),
    may_merge: given.merge.joins,
    chutes: List.filled_by(given.loads.size, offset => {
      chute = chutes[given.first_chute + offset]
      lent_by = if chute.leased_to == flight.airline { none } else { chute.leased_to }
      ChuteUse { chute: chute.id, bags: given.loads[offset], lent_by }
    }),
  }
}

fn airline_totals(plan: Plan) -> List<AirlineTotals> {
  claim faithful.lists_the_airlines(result, plan)

  var airlines = plan.departures.map(departure => departure.flight.airline)
  airlines.sort()
  airlines.dedup()
  prove every departure in plan.departures { airlines.has(departure.flight.airline) }
  prove every airline in airlines {
    any departure in plan.departures { departure.flight.airline == airline }
  }

  airlines.map(airline => totals_of(airline, plan.departures))
}

fn totals_of(airline: Airline, departures: [Departure]) -> AirlineTotals {
  claim result.airline == airline and faithful.adds_up(result, departures)
  claim if departures.any(departure => departure.flight.airline == airline) { result.flights > 0 }

  var totals = AirlineTotals { airline }
  for at, departure in departures {
    invariant totals.airline == airline and faithful.adds_up(totals, departures[..at])

    if departure.flight.airline != airline { continue }
    totals.flights += 1
    given = departure.assignment else {
      totals.uncovered += 1
      continue
    }

    if given.merge is not :separate { totals.merged += 1 }
    if given.opens > departure.flight.opens { totals.delayed += 1 }
    totals.delay_minutes += Int(given.opens - departure.flight.opens)
  }

  totals
}

fn store_use(plan: Plan) -> StoreUse {
  claim faithful.tells_of_store(result, plan)

  var found = StoreUse { size: plan.early_store, peak: 0, peak_at: none }
  minutes = audit.turning_points(plan.departures).keys().sorted()
  for at, minute in minutes {
    invariant (found.peak_at is none) == (found.peak == 0)
    invariant every done in 0..at {
      rules.bags_in_store(plan.departures, Int(minutes[done])) <= found.peak
    }

    invariant if found.peak_at is some(first) {
      rules.bags_in_store(plan.departures, Int(first)) == found.peak and every other in minutes {
        other >= first or rules.bags_in_store(plan.departures, Int(other)) < found.peak
      }
    }

    stored = audit.bags_in_store(plan.departures, minute)
    if stored > found.peak { (found.peak, found.peak_at) = (stored, minute) }
  }

  prove every departure in plan.departures {
    every arrival in departure.flight.bags { minutes.has(arrival.at) }
  }

  prove every minute: Minute {
    rules.bags_in_store(plan.departures, Int(minute)) <= found.peak
  } by {
    only_arrivals_fill_the_store(plan.departures, found.peak, Int(minute))
  }

  if found.peak_at is some(first) {
    prove every minute: Minute {
      if minute < first {
        rules.bags_in_store(plan.departures, Int(minute)) < found.peak
      }
    } by {
      only_arrivals_fill_the_store(plan.departures, found.peak - 1, Int(minute))
    }
  }

  found
}

// If the store has held no more than `most` as each bag arrived, it holds no more now.
proof fn only_arrivals_fill_the_store(departures: [Departure], most: Int, minute: Int) {
  require most >= 0
  require every departure in departures {
    every arrival in departure.flight.bags {
      Int(arrival.at) > minute or rules.bags_in_store(departures, Int(arrival.at)) <= most
    }
  }

  decreases max(0, minute + 1_000_000_001)
  claim rules.bags_in_store(departures, minute) <= most

  if minute < -1_000_000_000 { return }
  if departures.any(one => one.flight.bags.any(arrival => Int(arrival.at) == minute)) { return }
  only_arrivals_fill_the_store(departures, most, minute - 1)
}

pub fn Report.json(self) -> Text { json.pretty(json.encode(self)) + "\n" }

pub fn Report.sheet(self) -> Text {
  var sections = List<Text>()
  if not @flights.is_empty() {
    heading: List<Text> = ["Flight", "Opens", "Closes", "Chute", "Bags", "Notes"]
    sections.push(unicode.format_table([heading] + @flights.flat_map(flight_rows), []))
  }

  if not @uncovered.is_empty() { sections.push(@uncovered.map(uncovered_line).join("")) }
  if not @airlines.is_empty() {
    heading: List<Text> = ["Airline", "Flights", "Uncovered", "Merged", "Delayed", "Minutes"]
    sections.push(unicode.format_table([heading] + @airlines.map(airline_row), [
      :left,
      :right,
      :right,
      :right,
      :right,
      :right,
    ]))
  }

  sections.push(store_line(@store))
  sections.join("\n")
}

// There's a row for each chute, and the first has what applies to them all.
fn flight_rows(flight: Covered) -> List<List<Text>> {
  List.filled_by(flight.chutes.size, at => {
    used = flight.chutes[at]
    var row: List<Text> = ["", "", ""], notes = List<Text>()
    if at == 0 {
      row = [flight.flight, "{flight.opens}", "{flight.closes}"]
      if flight.delay_minutes > 0 { notes.push("opens {flight.delay_minutes} min late") }
      if not flight.may_merge.is_empty() {
        notes.push("may merge {flight.may_merge.map(category => category.name).join("+")}")
      }
    }

    if used.lent_by is some(owner) { notes.push("lent by {owner}") }
    row.extend([used.chute, load_text(used.bags)])
    if not notes.is_empty() { row.push(notes.join("; ")) }
    row
  })
}

fn load_text(load: Load) -> Text {
  if load.total() == 0 { return "none expected" }
  present = Category.all.filter(category => load.of(category) > 0)
  present.map(category => "{load.of(category)} {category.name}").join(", ")
}

fn uncovered_line(flight: Uncovered) -> Text {
  name = printf.replace_control_chars(flight.flight)
  "UNCOVERED: {name}, {flight.opens} to {flight.closes}, {flight.bags.with_noun("bag", "bags")}\n"
}

fn airline_row(totals: AirlineTotals) -> List<Text> {
  counts = [totals.flights, totals.uncovered, totals.merged, totals.delayed, totals.delay_minutes]
  var row: List<Text> = [totals.airline]
  row + counts.map(count => "{count}")
}

fn store_line(store: StoreUse) -> Text {
  at = store.peak_at else return "Early bag store: not used\n"
  warning = if store.peak > store.size { " OVERFULL, even with no delays" } else { "" }
  "Early bag store: peak {store.peak} of {store.size} at {at}{warning}\n"
}
