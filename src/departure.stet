// What a plan gives to one flight.
import ./airport { Bags, Category, Chute, Flight }
import ./clock { Minute }

// Each merge lets the categories that it joins share chutes. They're listed from the mildest.
pub table Merge          | joins: List<Category> {
  separate               | []
  priority_with_local    | [:priority, :local]
  transfer_with_local    | [:transfer, :local]
  priority_with_transfer | [:priority, :transfer]
  all_together           | [:priority, :transfer, :local]
}

// The bags of one flight that are sent to one chute.
pub data Load { local: Bags = 0, transfer: Bags = 0, priority: Bags = 0 }

pub fn Load.of(self, category: Category) -> edit Bags {
  match category {
    :local => @local
    :transfer => @transfer
    :priority => @priority
  }
}

pub fn Load.total(self) -> Int { @local + @transfer + @priority }

// `loads` are for a run of chutes that starts at `first_chute`, a position in the airport's list.
// They're open from `opens` up to, but not including, the minute when the flight closes.
pub data Assignment { opens: Minute, merge: Merge, first_chute: Size, loads: List<Load> }

pub fn Assignment.end_chute(self) -> Int { @first_chute + @loads.size }

// A flight with no assignment is uncovered.
pub data Departure { flight: Flight, assignment: Assignment? }

// Returns how many of the flight's bags the chute is holding room for at that minute, or none if it
// isn't serving the flight.
pub fn Departure.bags_on(self, chute: Int, minute: Minute) -> Int? {
  given = try @assignment
  is_served =
    given.first_chute <= chute < given.end_chute() and given.opens <= minute < @flight.closes
  if is_served { given.loads[chute - given.first_chute].total() } else { none }
}

// A flight is at home if it has all that it wants, and has it within its airline's leased area.
pub fn is_at_home(chutes: [Chute], flight: Flight, assignment: Assignment?) -> Bool {
  given = assignment else return false
  given.opens == flight.opens
    and given.merge is :separate
    and given.end_chute() <= chutes.size
    and every at in given.first_chute..given.end_chute() { chutes[at].leased_to == flight.airline }
}

// Bags wait in the store until their chutes open. An uncovered flight's are taken out by hand at
// its usual opening time.
pub fn Departure.bags_in_store(self, minute: Minute) -> Int {
  released = @assignment?.opens else @flight.opens
  if minute < released { @flight.arrived_by(minute) } else { 0 }
}
