// What it means for a report to say just what its plan does. None of this runs: report.stet has the
// code that's proved to agree with it.
import ./airport { Category, Chute }
import ./clock { Minute }
import ./departure { Departure }
import ./plan { Plan }
import ./report { AirlineTotals, Covered, Report, StoreUse, Uncovered }
import ./rules

pub spec fn tells_of_covered(entry: Covered, chutes: [Chute], departure: Departure) -> Bool {
  given = departure.assignment else return false
  flight = departure.flight
  entry.flight == flight.id
    and entry.opens == given.opens
    and entry.closes == flight.closes
    and entry.delay_minutes == Int(given.opens) - Int(flight.opens)
    and entry.may_merge == given.merge.joins
    and entry.chutes.size == given.loads.size
    and given.first_chute + given.loads.size <= chutes.size
    and every offset, used in entry.chutes {
      chute = chutes[given.first_chute + offset]
      used.chute == chute.id
        and used.bags == given.loads[offset]
        and used.lent_by == if chute.leased_to == flight.airline { none } else { chute.leased_to }
    }
}

pub spec fn tells_of_uncovered(entry: Uncovered, departure: Departure) -> Bool {
  departure.assignment is none
    and entry.flight == departure.flight.id
    and entry.opens == departure.flight.opens
    and entry.closes == departure.flight.closes
    and entry.bags == departure.flight.bags.sum(arrival => arrival.count)
}

// Each entry is true of one of the plan's flights, each flight has an entry, and they're in order
// of opening.
pub spec fn lists_the_covered(entries: [Covered], plan: Plan) -> Bool {
  entries.size == plan.departures.count(departure => departure.assignment is not none)
    and (every at in 1..entries.size { entries[at - 1].opens <= entries[at].opens })
    and (every entry in entries {
      any departure in plan.departures { tells_of_covered(entry, plan.chutes, departure) }
    })
    and every departure in plan.departures {
      departure.assignment is none
        or any entry in entries { tells_of_covered(entry, plan.chutes, departure) }
    }
}

pub spec fn lists_the_uncovered(entries: [Uncovered], plan: Plan) -> Bool {
  entries.size == plan.departures.count(departure => departure.assignment is none)
    and (every at in 1..entries.size { entries[at - 1].opens <= entries[at].opens })
    and (every entry in entries {
      any departure in plan.departures { tells_of_uncovered(entry, departure) }
    })
    and every departure in plan.departures {
      departure.assignment is not none
        or any entry in entries { tells_of_uncovered(entry, departure) }
    }
}

spec fn delay(departure: Departure) -> Int {
  given = departure.assignment else return 0
  Int(given.opens) - Int(departure.flight.opens)
}

pub spec fn adds_up(totals: AirlineTotals, departures: [Departure]) -> Bool {
  own = departures.filter(departure => departure.flight.airline == totals.airline)
  totals.flights == own.size
    and totals.uncovered == own.count(departure => departure.assignment is none)
    and totals.merged == own.count(
      departure => departure.assignment is some(given) and given.merge is not :separate
    )
    and totals.delayed == own.count(departure => delay(departure) > 0)
    and totals.delay_minutes == own.sum(delay)
}

// Each airline that has flights is listed once, with the right totals.
pub spec fn lists_the_airlines(entries: [AirlineTotals], plan: Plan) -> Bool {
  (every totals in entries { totals.flights > 0 and adds_up(totals, plan.departures) })
    and (every at in 1..entries.size { entries[at - 1].airline < entries[at].airline })
    and every departure in plan.departures {
      any totals in entries { totals.airline == departure.flight.airline }
    }
}

// The peak is the most that the store ever holds, and `peak_at` is when it first holds that.
pub spec fn tells_of_store(told: StoreUse, plan: Plan) -> Bool {
  told.size == plan.early_store
    and (every minute: Minute {
      rules.bags_in_store(plan.departures, Int(minute)) <= told.peak
    })
    and match told.peak_at {
      none => told.peak == 0
      some(at) => told.peak > 0
        and rules.bags_in_store(plan.departures, Int(at)) == told.peak
        and every minute: Minute {
          minute >= at or rules.bags_in_store(plan.departures, Int(minute)) < told.peak
        }
    }
}

// Every flight has chutes, and there's never a bag that the store has no room for.
pub spec fn is_all_well(plan: Plan) -> Bool {
  (every departure in plan.departures { departure.assignment is not none })
    and every minute: Minute {
      rules.bags_in_store(plan.departures, Int(minute)) <= plan.early_store
    }
}

// The claims below are about harm, and are worded as a handler would see it.

// Whoever looks a flight up finds it in just one place.
pub proof fn each_flight_is_listed_once(plan: Plan, departure: Departure) {
  require plan.departures.has(departure)

  spec told = Report.of(plan)
  spec id = departure.flight.id
  claim told.flights.count(entry => entry.flight == id)
      + told.uncovered.count(entry => entry.flight == id)
    == 1

  prove every later in 0..plan.departures.size {
    every earlier in 0..later {
      plan.departures[earlier].flight.id != plan.departures[later].flight.id
    }
  }

  prove plan.departures.count(one => one.flight.id == id) == 1
}

// A handler only finds two kinds of one flight's bags in a chute if the report says that they may
// be merged. Another flight on the same chute may bring any kind.
pub proof fn no_mix_is_a_surprise(plan: Plan, one: Category, other: Category) {
  require one != other
  claim every entry in Report.of(plan).flights {
    every used in entry.chutes {
      if used.bags.of(one) > 0 and used.bags.of(other) > 0 { entry.may_merge.has(one) }
    }
  }
}
