# Notes

## Open questions
- **When does an airline need its leased chute?** SPEC.md doesn't say, so this takes the
  leaseholder's side. It needs a chute while it uses it, and it needs its whole area during the usual
  hours of any flight of its own that's uncovered, delayed, merged or partly outside that area.
- **Where do an uncovered flight's bags go?** Its early bags are counted in the store until its usual
  opening time. From then on its bags are taken to be handled by hand, and use no room in the store.
- **What if early bags overfill the store with no delay at all?** Chutes never open before their usual
  time, so the plan reports the overflow, and no flight is delayed while it lasts.
- **Is a chute's bag limit for one moment or for a whole flight?** Nothing says how fast handlers clear
  a chute, so all of a flight's bags there count from its opening until its closing.

## Rules that must always hold
1. A chute never serves more flights or more bags at once than its limits allow.
2. A leased chute is lent only while its own airline doesn't need it.
3. A flight's opening is delayed only while the early bag store can hold everything that's waiting.
4. No flight is forgotten. Either every one of its bags has a place on neighboring chutes, or the
   flight is listed as uncovered.
5. Bags of different categories share a chute only if the plan says so and the flight permits it.
6. A flight's chutes open no earlier than usual and no later than it can bear, and close on time.
