# Notes

## Open questions

SPEC.md is a short brief, so these were decided here. The owner may want them otherwise.

- **Who is tipped for a dish that gets off at the wrong floor?** The waiter of the guest on that
  floor gets one coin, if the dish is still good. So it pays a little to hijack a rival's dessert.
- **Does the lift go back for more?** No. It's loaded once a round, and what doesn't fit stays in
  the kitchen.
- **Can a waiter who loses their connection come back to the game?** No. There are no passwords, so
  anyone could claim the seat and read its cards.

## Rules that must always hold

1. The lift never reverses while a call is waiting ahead of it.
2. Dishes leave in the order they were loaded, whoever ordered them, one at each stop.
3. Every dessert ends the round in the kitchen, in the lift or on exactly one floor.
4. I'm tipped for whatever reaches my guests in good condition, and for nothing else.
5. Nobody learns my cards or my plan before the lift runs, and nobody else can change them.
6. A waiter who stalls or walks out can't hold up the game for the rest of us.
