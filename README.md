# Baggage chute claims

A library, with a small command, that shares an airport's baggage chutes among departing flights.
Each flight gets neighboring chutes, with local, transfer and priority bags apart. When there are too
few, it lends idle leased chutes, delays openings and merges categories, and spreads those compromises
among the airlines.

## The command

    stet release
    out/chutes examples/morning.json

```text
Flight  Opens  Closes  Chute  Bags                  Notes
LH901   04:15  06:15   B1     60 local, 8 priority  may merge priority+local
                       B2     30 transfer
BA430   04:30  06:30   A1     90 local
                       A2     25 transfer
U2211   05:00  07:00   A3     110 local             lent by BA
AF181   06:15  08:00   B1     85 local              opens 15 min late
                       B2     12 priority

Airline  Flights  Uncovered  Merged  Delayed  Minutes
AF             1          0       0        1       15
BA             1          0       0        0        0
LH             1          0       1        0        0
U2             1          0       0        0        0

Early bag store: peak 35 of 60 at 06:05
```

It reads standard input if no file is named. `--json` prints the plan as JSON. `--effort N` sets how
many rounds it searches for, which is 40 by default. A crowded day takes about a second for 300
flights, 20 seconds for 1,500 and 110 for 3,000. It takes longer when far too few chutes are listed.

| Exit code | Meaning |
|-|-|
| 0 | Every flight is covered |
| 1 | A plan was printed, but a flight is uncovered, or early bags overfill the store |
| 2 | The input or an option is wrong |
| 3 | The plan couldn't be written |
| 141 | Whatever was reading the plan closed the pipe |

## The input
[examples/morning.json](examples/morning.json) uses every field. Times are written `06:30`, with
`00:30+1` for the next day and `23:10-1` for the day before. Airlines are codes such as `BA` or `U2`.

| Field | Meaning |
|-|-|
| `early_store` | How many bags the early bag store holds |
| `chutes` | The chutes, in the order that they stand |
| - `id`, `row` | Only chutes in one row are neighbors. By default they're all in one |
| - `max_flights`, `max_bags` | What it can serve at once. `max_flights` is 1 by default |
| - `leased_to` | The airline whose area it's in, if any |
| `flights` | The departures |
| - `id`, `airline` | |
| - `opens`, `closes` | The usual hours of its chutes |
| - `latest_opening` | The latest that they may open. By default it's halfway to closing |
| - `keep_apart` | Categories that must never be merged with its other bags, if any |
| - `bags` | `count` bags arrive `at` a time, before `closes`. `category` is `local` (the default), `transfer` or `priority` |

## The library
It does no input or output. Add it to your project with `stet add DIR airport/chutes`, where DIR is
this folder. [chutes.stet](chutes.stet) lists what it offers.

```stet
import airport/chutes { Airport, Report }

fn uncovered_flights(source: [u8]) -> List<Text> {
  plan = chutes.make_plan(Airport.read(source))
  Report.of(plan).uncovered.map(one => one.flight)
}
```

To build an `Airport` in code, call `Airport.checked(early_store, chutes, flights)`, which fails if an
id is repeated or a row is split. A record with such a mistake panics as it's built or edited, and so
does a `Flight` or a `Chute` that a file couldn't hold. So read outside data with `Airport.read`.

`plan.departures` has each flight's assignment. `Plan.checked(airport, assignments)` takes assignments
that a person has edited, and returns a `Plan` or fails with a rule that they break, and where. It
needs one item for each flight, with none for an uncovered one, and refuses any other number.

## How it chooses
It covers as many flights as it can find room for. Then it keeps the points low, and shared among
airlines in proportion to their flights. A minute of delay is 1 point. Merging priority with local
bags is 20, transfer with local 30, priority with transfer 40, and all three 50. In the sharing, an
uncovered flight counts as 240.

The search isn't exhaustive, so on a tight day more effort may cover a flight that less left out. On
10,000 drawn airports of up to four chutes and four flights, it always covered as many flights as
possible, and in all but 8 it found the best plan. It tries fewer kinds of move when 20 or more
flights are uncovered. It also fills a chute before it takes the next, so it can miss a plan that
needs one left part full. The same input and effort always give the same plan. [NOTES.md](NOTES.md)
has the finer rules.

## What's proved, and what's tested
The proofs are about calls that return. None says that a call can't panic or run out of memory.

**Checked on every call, by a check that's proved.** The search itself isn't proved. Its answer goes
through `Plan.checked`, and the program would stop rather than give out a plan that failed. That check
is proved to accept exactly the plans that have one item for each flight and in which, at every minute:
- No chute serves more flights or bags than its limits allow.
- No chute is lent while its airline needs it, in the sense that NOTES.md gives.
- While any opening is being delayed, the store holds all the bags that are waiting.
- Each covered flight opens within its limits, has all its bags on neighboring chutes, and mixes its
  own categories only by a merge that it permits. Flights that share a chute may mix theirs freely.

When it refuses a plan, the rule that it names is proved to be broken by the flight, on the chute or at
the minute that it names. A plan that covers no flights keeps all of these rules, so they don't show
that a plan is a good one.

Every `Airport` is checked too, as it's built or edited. That check is proved to accept exactly those
in which no two chutes or flights have one id, and each row's chutes are listed together.

**Proved of every plan.** It has each of the airport's flights, covered or not. If the store is ever
too full, it would be just as full with no delays. No other airline is in an airline's area while one
of its flights is due and uncovered. A category that's kept apart is never mixed with the flight's
other bags. A covered flight's bags all reach its chutes while they're open.

**Proved of the `Report` of every plan.**
- It lists each of the plan's flights once, as covered or uncovered, and no others. Each list is in
  order of opening.
- A flight's times, delay, merge, chutes, loads and lenders are the plan's, and an uncovered flight has
  its usual hours and all its bags. Two of a flight's categories are in one chute only if the report
  says that they may be merged.
- Each airline that has flights is listed once, with the right totals.
- The store's peak is the most that it holds at any minute, and is given with the first such minute.

**Proved of the command.** Once its options are accepted, it either makes a plan, or prints nothing on
standard output and exits with 2. If `Airport.read` accepts the input, it plans that airport with the
effort that was asked for. It exits with 3 if a write fails, though a closed pipe ends it before then.
Otherwise it prints just that plan's report, in the form that was asked for, and exits with 0 if every
flight is covered and the store is never too full, and with 1 if not. That proof stops at
`Report.sheet` and `Report.json`, and doesn't cover the text that they make.

**Only tested.**
- That the search passes the check, covers flights and spreads compromises fairly. Its plans for some
  800 small airports are compared with the best there are. It covers every flight on 2,000 more that
  were built around a full plan. On drawn airports, no one flight could give up less, borrow less or
  stop sharing at no cost, with the others left in place.
- Reading the input and the options, and exit code 2 for a wrong option.
- The text of the sheet and the JSON. Both are read back and compared with the report, and any id
  that's accepted reads as itself. test/hub.py checks the JSON for a day of 1,500 flights against the
  rules.
- That another project can add the library and use it.
