import ./samples { flight }

fn merges(departing: Flight) -> List<Merge> { arrangements(departing).map(one => one.merge) }

test "a merge is offered only if the flight has its categories, and permits it" {
  mixed = flight("BA", "05:00-07:00", 9, 9, 9)
  expect merges(mixed) == Merge.all
  expect merges(Flight { ..mixed, keep_apart: [:priority] }) == [:separate, :transfer_with_local]
  expect merges(flight("BA", "05:00-07:00", 0, 9, 9)) == [:separate, :priority_with_transfer]
  expect merges(flight("BA", "05:00-07:00", each(0, 9))) == [:separate]
}

// Returns the loads of each layout with no merge that fits.
fn fitting(departing: Flight, rooms: [Room]) -> List<List<Load>> {
  layouts = arrangements(departing)[0].layouts
  layouts.filter(layout => layout.width(rooms) is not none).map(layout => layout.loads(rooms))
}

test "a large category spills over into the next chute" {
  expect fitting(flight("BA", "05:00-07:00", 150, 0, 5), [10, 100, 100])
    == [[Load { priority: 5 }, Load { local: 100 }, Load { local: 50 }]]
}

test "a run can't jump over a chute that's taken or full" {
  expect fitting(flight("BA", "05:00-07:00", 150), [100, each(none, 0), 100]).is_empty()
}

test "a flight that expects no bags still gets a chute" {
  expect fitting(flight("BA", "05:00-07:00", 0), [0]) == [[Load {}]]
  expect fitting(flight("BA", "05:00-07:00", 0), [none]).is_empty()
}

type Few = Bags where it <= 9

test "a layout that fits places each bag once, within each chute's room" (
  counts: (Few, Few, Few),
  sizes: [Few; 6],
) {
  departing = flight("BA", "05:00-07:00", counts.0, counts.1, counts.2)
  rooms: List<Room> = sizes.map(size => some(size))
  for arrangement in arrangements(departing) {
    for layout in arrangement.layouts {
      width = layout.width(rooms) else continue
      loads = layout.loads(rooms)
      expect loads.size == width and every at in 0..width { loads[at].total() <= sizes[at] }
      for category in Category.all {
        expect loads.sum(load => load.of(category)) == departing.expected(category)

        // A category lies on one stretch, and fills each chute of it but the last.
        first = loads.find_where(load => load.of(category) > 0) else continue
        last = loads.find_last_where(load => load.of(category) > 0) else first
        expect every at in first..last {
          loads[at].of(category) > 0 and loads[at].total() == sizes[at]
        }
      }
    }
  }
}
