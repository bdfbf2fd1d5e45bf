// A report is proved to say what its plan does. These check that printing it loses nothing.
import ../chutes { make_plan }
import ./airport { Airport }
import ./samples { small_airport, time }

// Splits one of the sheet's tables into rows, and cuts each row where a heading starts.
fn cells(section: Str) -> List<List<Text>> {
  lines = section.lines()
  starts = lines[0].words().map(word => lines[0].find_bytes(word) else panic("it's a heading"))
  lines[1..].map(line => List.filled_by(starts.size, at => {
    end = starts.get(at + 1) else line.size
    Text(line[min(starts[at], line.size)..min(end, line.size)].trim())
  }))
}

fn number(text: Str) -> Int { text.to_int() else panic("it isn't a number") }

fn category(name: Str) -> Category { Category.from_name(name) else panic("it isn't a category") }

fn read_load(text: Str) -> Load {
  var load = Load {}
  if text == "none expected" { return load }
  for part in text.split_text(", ") {
    [count, name] = part.words().list() else panic("it isn't a load")
    load.of(category(name)) += number(count)
  }

  load
}

fn read_flights(section: Str) -> List<Covered> {
  var flights = List<Covered>()
  for row in cells(section) {
    [flight, opens, closes, chute, bags, notes] = row else panic("there are six columns")
    if not flight.is_empty() {
      flights.push(Covered {
        flight,
        opens: time(opens),
        closes: time(closes),
        delay_minutes: 0,
        may_merge: [],
        chutes: [],
      })
    }

    edit entry = flights[flights.size - 1]
    var used = ChuteUse { chute, bags: read_load(bags), lent_by: none }
    for note in notes.split_text("; ") {
      match note.words().list() {
        ["opens", minutes, "min", "late"] => entry.delay_minutes = number(minutes)
        ["may", "merge", names] => entry.may_merge = names.split('+').map(category)
        ["lent", "by", owner] => used.lent_by = Airline(owner)
        [] => {}
        else => panic("it isn't a note")
      }
    }

    entry.chutes.push(used)
  }

  flights
}

fn read_uncovered(line: Str) -> Uncovered {
  plain = line.replace(",", "")
  ["UNCOVERED:", flight, opens, "to", closes, bags, "bag" | "bags"] = plain.words().list() else {
    panic("it isn't an uncovered flight")
  }

  Uncovered { flight, opens: time(opens), closes: time(closes), bags: number(bags) }
}

fn read_totals(line: Str) -> AirlineTotals {
  [airline, flights, uncovered, merged, delayed, minutes] = line.words().list() else {
    panic("there are six columns")
  }

  AirlineTotals {
    airline: Airline(airline),
    flights: number(flights),
    uncovered: number(uncovered),
    merged: number(merged),
    delayed: number(delayed),
    delay_minutes: number(minutes),
  }
}

// The sheet leaves out the size of a store that isn't used.
fn read_sheet(sheet: Str, unused_size: Int) -> Report {
  unused = StoreUse { size: unused_size, peak: 0, peak_at: none }
  var report = Report { flights: [], uncovered: [], airlines: [], store: unused }
  for section in sheet.split_text("\n\n") {
    match section.words().list() {
      ["Flight", ..] => report.flights = read_flights(section)
      ["UNCOVERED:", ..] => report.uncovered = section.lines().map(read_uncovered)
      ["Airline", ..] => report.airlines = section.lines()[1..].map(read_totals)
      [
        "Early",
        "bag",
        "store:",
        "peak",
        peak,
        "of",
        size,
        "at",
        at,
        ..,
      ] => report.store = StoreUse { size: number(size), peak: number(peak), peak_at: time(at) }
      ["Early", "bag", "store:", "not", "used"] => {}
      else => panic("it isn't a section")
    }
  }

  report
}

test "the sheet and the JSON read back as the report" {
  airport = small_airport(each(0..60), each(0, 3, 7), each(0, 2, 9))
  report = Report.of(make_plan(airport, 0))
  expect read_sheet(report.sheet(), airport.early_store) == report
  expect report.sheet().contains("OVERFULL") == (report.store.peak > airport.early_store)
  expect json.decode_strict<Report>(report.json()) == report
}

test "a report that's built by hand can't put control characters on the sheet" {
  var report = Report.of(make_plan(small_airport(0, 3, 9), 0))
  report.flights[0].flight = "\u{1b}"
  report.flights[0].chutes[0].chute = "\u{1b}"
  report.uncovered[0].flight = "\u{1b}"
  expect not report.sheet().has(0x1b)
}

// Returns what a reader sees in a cell, which leaves out its padding and whatever is invisible.
fn as_seen(cell: Str) -> Text {
  var seen = ""
  for char in cell.chars {
    if not unicode.is_default_ignorable(char) { seen.push_char(char) }
  }

  Text(unicode.trim(seen))
}

test "handlers see any id that's accepted just as it was given" (drawn: Text, last: Char) {
  id = each(drawn, "A{last}", "{last}A")
  quoted = json.encode(id)
  source = `{"early_store": 0, "chutes": [{"max_bags": 1, "id": `
    + quoted
    + `}], "flights": [`
    + `{"airline": "BA", "opens": "05:00", "closes": "07:00", "bags": [], "id": `
    + quoted
    + `}]}`
  airport = Airport.read(source) catch _ { return }

  row = Report.of(make_plan(airport)).sheet().lines()[1].trim_suffix("none expected")
  names = row.split_text("  05:00  07:00   ").map(as_seen)
  expect not id.is_empty() and names == [id, id]
}

test "the JSON reads back whatever the names and numbers" (report: Report) {
  expect json.decode_strict<Report>(report.json()) == report
}
