const sample = """
  \{
    "early_store": 50,
    "chutes": [
      \{"id": "A1", "row": "A", "max_bags": 100, "leased_to": "BA"},
      \{"id": "A2", "row": "A", "max_bags": 80, "max_flights": 2},
      \{"id": "A3", "row": "A", "max_bags": 80}
    ],
    "flights": [
      \{"id": "BA1", "airline": "BA", "opens": "05:00", "closes": "07:01", "bags": [
        \{"at": "04:30", "count": 20},
        \{"at": "05:30", "count": 7, "category": "transfer"},
        \{"at": "06:30", "count": 3}
      ]},
      \{"id": "U22", "airline": "U2", "opens": "06:00", "closes": "08:00",
        "latest_opening": "06:15", "bags": []}
    ]
  }
  """

test "a file is read, with defaults for what it leaves out" {
  airport = Airport.read(sample)
  expect airport.chutes.map(chute => chute.max_flights) == [1, 2, 1]
  expect Category.all.map(category => airport.flights[0].expected(category)) == [23, 7, 0]
  expect airport.flights.map(flight => "{flight.must_open_by()}") == ["06:00", "06:15"]
}

// Returns why the sample is refused once it has been edited.
fn refusal(before: Str, after: Str) -> Text {
  _ = Airport.read(sample.replace(before, after)) catch e { return e.message }
  "accepted"
}

test "a mistake in a file is refused, with its place" {
  expect refusal(`"A3"`, `"A1"`) == "two chutes are named A1"
  expect refusal(`"U22"`, `"BA1"`) == "two flights are named BA1"
  expect refusal(`"A2", "row": "A"`, `"A2", "row": "B"`)
    == `the chutes of row "A" must be listed together`
  expect refusal(`"airline": "BA"`, `"airline": "ba"`)
    == `"flights[0].airline": must be capital letters and digits, such as U2`
  expect refusal("08:00", "06:00") == `"flights[1]": must open before it closes`
  expect refusal("06:15", each("05:59", "08:00"))
    == `"flights[1]": must have its latest_opening at or after opens, and before closes`
  expect refusal("06:30", each("07:01", "07:02"))
    == `"flights[0]": must expect all its bags before it closes`
  expect refusal("04:30", "4.30")
    == `"flights[0].bags[0].at": must be a time such as 06:30, 00:30+1 or 23:10-1`
  expect refusal("20}", "-1}") == `"flights[0].bags[0].count": must be 0 to 4294967295`
  expect refusal("100", "0") == `"chutes[0].max_bags": must be at least 1`
  expect refusal("leased_to", "leased").contains("leased")
}

test "an id is refused if the sheet would show it as another, or as nothing" {
  id = each("", " ", "A1 ", " A1", `A1\u200b`, `A1\u00a0`, `A\u0001`, `A\n1`)
  expect refusal(each(`"A3"`, `"U22"`), `"` + id + `"`)
    .ends_with(`.id": must be visible words, with one space between them`)
}

test "an id is refused if it would read as several of the sheet's columns" {
  expect refusal("U22", "a  05:00  07:00   a") != "accepted"
}

test "an id may have spaces inside it, and be in any script" {
  expect refusal(each("A3", "U22"), each("Pier B/12", "a1", "Süd-3", "成田1")) == "accepted"
}

// By 07:01 its chutes may be open for the next flight.
test "a flight's bags may arrive in the minute before it closes, and no later" {
  expect refusal("06:30", "07:00") == "accepted"
  expect refusal("06:30", "07:01") != "accepted"
}

test "an airport that's built in code is refused as a file would be" {
  Airport { chutes, flights, .. } = Airport.read(sample)
  stray = Chute { id: "B1", row: "B", max_bags: 1 }
  expect Airport.checked(50, chutes, flights) == Airport.read(sample)
  expect Airport.checked(50, chutes + [chutes[1]], flights) fails BadInput {
    message: "two chutes are named A2",
  }

  expect Airport.checked(50, chutes, flights + [flights[1]]) fails BadInput {
    message: "two flights are named U22",
  }

  expect Airport.checked(50, [chutes[0], stray, chutes[1]], flights) fails BadInput {
    message: `the chutes of row "A" must be listed together`,
  }
}

test "a damaged file never causes a panic" (position: u16, new_byte: u8?) {
  var source = copy sample.bytes
  at = Int(position) % source.size
  if new_byte is some(byte) { source[at] = byte } else { source.truncate(at) }
  _ = Airport.read(source) catch _ {}
}
