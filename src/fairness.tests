import ./samples { flight }

// Each flight is an airline's number and a merge, or none if it's uncovered.
fn score_of(flights: [(Size, Merge?)]) -> Score {
  sample = flight("BA", "05:00-07:00")
  var ledger = Ledger(2, flights.map(one => one.0))
  for (airline, outcome) in flights {
    merge = outcome else continue
    ledger.cover(airline, sample, Assignment {
      opens: sample.opens,
      merge,
      first_chute: 0,
      loads: [],
    })
  }

  ledger.score()
}

test "two merges are better shared between airlines than borne by one" {
  expect score_of([(0, :all_together), (0, :separate), (1, :all_together), (1, :separate)])
    < score_of([(0, :all_together), (0, :all_together), (1, :separate), (1, :separate)])
}

test "one merge is easier on the airline that has more flights" {
  expect score_of([(0, :all_together), (0, :separate), (1, :separate)])
    < score_of([(0, :separate), (0, :separate), (1, :all_together)])
}

test "any number of merges is better than an uncovered flight" {
  merged: List<(Size, Merge?)> = List.filled(200, (0, :all_together))
  separate: List<(Size, Merge?)> = List.filled(199, (0, :separate))
  expect score_of(merged) < score_of(separate + [(0, none)])
}
