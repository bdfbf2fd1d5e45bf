# Notes

## Open questions
- **May flights that share a chute put different categories in it?** They may, since `max_flights`
  allows it and only a flight's own categories count as merged. So when chutes are short, BA's priority
  bags can lie with U2's local ones although BA has them in `keep_apart`, and the sheet notes nothing.
  The alternative is to count that as a merge for both flights, which would cover fewer of them.
- **When does an airline need its leased chute?** SPEC.md doesn't say, so this takes the
  leaseholder's side. It needs a chute while it uses it, and it needs its whole area during the usual
  hours of any flight of its own that's uncovered, delayed, merged or partly outside that area.
  That holds even if the flight could never fit there, so the area can stand empty while another
  airline's flight is uncovered. The alternative is to lend chutes that would be of no use to it.
- **Where do an uncovered flight's bags go?** Its early bags are counted in the store until its usual
  opening time. From then on its bags are taken to be handled by hand, and use no room in the store.
  If they'd go to the store instead, a plan could delay another flight when there's no room left.
- **What if early bags overfill the store with no delay at all?** Chutes never open before their usual
  time, so the plan reports the overflow, and no flight is delayed while it lasts. That leaves a
  flight uncovered even if it would only wait a minute, with no bags of its own arriving.
- **Is a chute's bag limit for one moment or for a whole flight?** Nothing says how fast handlers clear
  a chute, so all of a flight's bags there count from its opening until its closing.

## Rules that must always hold
1. A chute never serves more flights or more bags at once than its limits allow.
2. A leased chute is lent only while its own airline doesn't need it.
3. A flight's opening is delayed only while the early bag store can hold everything that's waiting.
4. No flight is forgotten. Either every one of its bags has a place on neighboring chutes while
   they're open, or the flight is listed as uncovered.
5. A flight's bags of different categories share a chute only if the plan says so and the flight permits it.
6. A flight's chutes open no earlier than usual and no later than it can bear, and close on time.
7. Handlers are told just what the plan says, and an id stands for one chute or one flight.

## Other rules
- A chute can open for one flight in the minute that it closes for another, with no changeover time.
- A bag that arrives in the minute that its chutes open goes straight to them, and not to the store.
- A flight that expects no bags still gets one chute.
- Flights that share a chute may be of different airlines, unless one of them leases it.
- Each category lies on one unbroken stretch of a flight's chutes, and fills a chute before the next.
- Of places that cost the same points, a flight takes its airline's chutes first, then common ones, and
  borrowed ones last. It only shares a chute if having all its chutes to itself would be worse in one
  of those ways, or would take more chutes.
- An airport, from a file or from code, is refused if it has two chutes or two flights with one id, a
  row whose chutes aren't listed together, or bags that arrive in or after the minute when their flight
  closes. So is a file with an unknown field.
- An id is refused if it's empty, has a space at either end or two in a row, or has a control or
  invisible character. Otherwise ids are compared exactly, so `A1`, `a1` and an `A1` with a Cyrillic A
  are three chutes.
