import ./src/airport { Arrival, Chute, Flight }
import ./src/samples { airport_of, chute, flight, time }

// Describes each flight's assignment, as in "05:00 separate 0..2".
fn planned(chutes: [Chute], flights: [Flight], early_store: u32 = 0) -> List<Text> {
  make_plan(airport_of(chutes, flights, early_store)).departures.map(departure => {
    given = departure.assignment else return "uncovered"
    "{given.opens} {given.merge.name} {given.first_chute}..{given.end_chute()}"
  })
}

test "with enough chutes, each category has its own" {
  expect planned(List.filled(3, chute()), [flight("BA", "05:00-07:00", 50, 20, 5)])
    == ["05:00 separate 0..3"]
}

test "with too few, the mildest merge that's permitted is made" {
  mixed = flight("BA", "05:00-07:00", 50, 20, 5)
  strict = Flight { ..mixed, keep_apart: [:priority] }
  expect planned([chute(), chute()], [mixed]) == ["05:00 priority_with_local 0..2"]
  expect planned([chute(), chute()], [strict]) == ["05:00 transfer_with_local 0..2"]
  expect planned([chute()], [mixed]) == ["05:00 all_together 0..1"]
  expect planned([chute()], [strict]) == ["uncovered"]
}

test "a flight's chutes don't span two rows" {
  large = flight("BA", "05:00-07:00", 150)
  expect planned([chute(row: "A"), chute(row: "B")], [large]) == ["uncovered"]
  expect planned([chute(row: "A"), chute(row: "B"), chute(row: "B")], [large])
    == ["05:00 separate 1..3"]
}

test "a chute is used again once it closes, and shared if its limits allow" {
  expect planned([chute()], [flight("BA", "07:00-09:00"), flight("U2", "05:00-07:00")])
    == ["07:00 separate 0..1", "05:00 separate 0..1"]

  three = List.filled(3, flight("BA", "05:00-07:00"))
  limited = each(chute(100, 2), chute(29, 3))
  expect planned([limited], three).count(line => line == "uncovered") == 1
}

test "one flight's priority bags aren't put with another's local bags while chutes stand empty" {
  strict = Flight { ..flight("BA", "05:00-07:00", 80, 0, 8), keep_apart: [:priority] }
  lines = planned(List.filled(4, chute(100, 2)), [strict, flight("U2", "05:00-07:00", 70, 10)])
  expect lines.sorted() == ["05:00 separate 0..2", "05:00 separate 2..4"]
}

test "an airline uses its own area first" {
  expect planned([chute(), chute(leased_to: "BA")], [flight("BA", "05:00-07:00")])
    == ["05:00 separate 1..2"]
}

test "an airport may have no chutes, or no flights" {
  expect planned([], [flight("BA", "05:00-07:00")]) == ["uncovered"]
  expect planned([chute()], []).is_empty()
}

test "a flight opens as soon as a chute is free, if the store can hold its bags till then" {
  flights = [flight("BA", "04:00-06:17"), flight("U2", "06:00-08:00")]
  expect planned([chute()], flights, 10) == ["04:00 separate 0..1", "06:17 separate 0..1"]
  expect planned([chute()], flights, 9).has("uncovered")
}

test "a flight isn't delayed past its latest opening" {
  hurried = Flight { ..flight("U2", "06:00-08:00"), latest_opening: time("06:16") }
  expect planned([chute()], [flight("BA", "04:00-06:17"), hurried], 10).has("uncovered")
}

test "another flight's early bags take room that a delay needs" {
  bags: List<Arrival> = [Arrival { at: time("06:10"), count: 5 }]
  later = Flight { ..flight("LH", "09:00-11:00"), bags }
  flights = [flight("BA", "04:00-06:17"), flight("U2", "06:00-08:00"), later]
  expect not planned([chute()], flights, 15).has("uncovered")
  expect planned([chute()], flights, 14).has("uncovered")
}

test "a short delay is chosen over a merge, and a merge over a long delay" {
  mixed = flight("U2", "06:00-08:00", 10, 0, 5)
  expect planned([chute(), chute()], [flight("BA", "04:00-06:19"), mixed], 99)[1]
    == "06:19 separate 0..2"
  expect planned([chute(), chute()], [flight("BA", "04:00-06:21"), mixed], 99)[1]
    .starts_with("06:00 priority_with_local")
}

test "if a merge and a delay cost the same, a flight takes the one that borrows nothing" {
  chutes = [chute(), chute(leased_to: "BA")]
  flights = [flight("BA", "04:00-06:20"), flight("U2", "06:00-08:00", 10, 0, 5)]
  expect planned(chutes, flights, 99)[1] == "06:00 priority_with_local 0..1"
}

test "an idle leased chute is lent, but a common one is used first" {
  visitor = flight("U2", "05:00-07:00")
  expect planned([chute(leased_to: "BA")], [visitor]) == ["05:00 separate 0..1"]
  expect planned([chute(leased_to: "BA"), chute()], [visitor]) == ["05:00 separate 1..2"]
}

test "a chute isn't lent if its airline will need it before the borrower closes" {
  flights = [flight("U2", "05:00-07:00"), flight("BA", "06:59-09:00")]
  expect planned([chute(100, each(1, 2), "BA")], flights, 99)
    == ["uncovered", "06:59 separate 0..1"]
}

test "a borrower may wait for the airline to finish with its chute" {
  flights = [flight("BA", "04:00-06:10"), flight("U2", "06:00-08:00")]
  expect planned([chute(100, 2, "BA")], flights, 99)
    == ["04:00 separate 0..1", "06:10 separate 0..1"]
}

test "an airline lends what's left over only if it has given up nothing" {
  area = [chute(leased_to: "BA"), chute(leased_to: "BA", row: "B")]
  visitor = flight("U2", "05:00-07:00")
  expect not planned(area, [visitor, flight("BA", "06:00-08:00")]).has("uncovered")
  expect planned(area, [visitor, flight("BA", "06:00-08:00", 10, 5)])[0] == "uncovered"
}

test "an early flight merges so that a later one isn't left uncovered" {
  flights = [flight("BA", "05:00-09:00", 50, 20, 5), flight("U2", "06:00-07:00")]
  lines = planned(List.filled(3, chute()), flights)
  expect lines[0].contains("priority_with_local") and lines[1].starts_with("06:00 separate")
}

test "flights move aside to make a run of neighbors" {
  flights = [flight("BA", "05:00-09:00"), flight("U2", "06:00-08:00", 150)]
  expect planned([chute(row: "A"), chute(row: "A"), chute(row: "B")], flights)
    == ["05:00 separate 2..3", "06:00 separate 0..2"]
}

test "a small flight leaves the chute that fits it best, and shares one with a large flight" {
  flights = [flight("BA", "07:00-09:00", 30), flight("BA", "07:00-10:00", 100)]
  expect planned([chute(90, 2), chute(40)], flights)
    == ["07:00 separate 0..1", "07:00 separate 0..2"]
}

test "an airline takes its chutes back from a borrower to cover its own flights" {
  area = [chute(leased_to: "BA"), chute(leased_to: "BA")]
  flights = [flight("U2", "04:00-08:00"), flight("BA", "05:00-07:00"), flight("BA", "06:00-08:00")]
  expect planned(area, flights).map(line => line == "uncovered") == [true, false, false]
}

test "an airline moves within its own area, so that it can lend the chute that's wanted" {
  chutes = [chute(row: "A"), chute(60, 1, "BA", "A"), chute(100, 1, "BA", "B")]
  visitor = Flight { ..flight("LH", "05:00-07:00", 50, 0, 10), keep_apart: [:priority] }
  expect planned(chutes, [flight("BA", "05:00-07:00", 50), visitor])
    == ["05:00 separate 2..3", "05:00 separate 0..2"]
}

// Returns how many of the lines for BA's flights, and for U2's, have this word.
fn shares(chute_count: Size, counts: (Size, Size), word: Str) -> (Int, Int) {
  flights = List.filled(counts.0, flight("BA", "05:00-07:00", 50, 0, 5))
    + List.filled(counts.1, flight("U2", "05:01-07:00", 50, 0, 5))
  lines = planned(List.filled(chute_count, chute()), flights)
  (
    lines[..counts.0].count(line => line.contains(word)),
    lines[counts.0..].count(line => line.contains(word)),
  )
}

test "merges fall on airlines in proportion to their flights" {
  expect shares(12, (4, 4), "priority_with_local") == (2, 2)
  expect shares(18, (8, 4), "priority_with_local") == (4, 2)
}

test "so do uncovered flights" {
  expect shares(4, (4, 4), "uncovered") == (2, 2)
  expect shares(9, (8, 4), "uncovered") == (2, 1)
}
