# Notes

## Open questions

SPEC.md is a short brief, so these were decided here. The owner may want them otherwise.

- **Who is tipped for a dish that gets off at the wrong floor?** The waiter of the guest on that
  floor gets one coin, if the dish is still good. So it pays a little to hijack a rival's dessert.
- **Does the lift go back for more?** No. It's loaded once a round, and what doesn't fit stays in
  the kitchen.
- **Can a waiter who loses their connection come back to the game?** No. There are no passwords, so
  anyone could claim the seat and read its cards. So a leader whose connection drops in the last
  round loses, even if they were ready. A code given out on joining would let them back in.

## Rules that must always hold

1. The lift never reverses while a call is waiting ahead of it.
2. Dishes leave in the order they were loaded, whoever ordered them, one at each stop.
3. Every dessert ends the round in the kitchen, in the lift or on exactly one floor.
4. I'm tipped for whatever reaches my guests in good condition, and for nothing else.
5. Nobody learns my cards or my plan before the lift runs, and nobody else can change them.
6. A waiter who stalls or walks out can't hold up the game for the rest of us.
7. Being quiet, even in mid-line, never costs me planning time that I was told I have.
8. A `ready` or a `pass` that just misses a deadline never counts for the next round.
9. Somebody who plays alone can't keep me out of a hotel.

## Other rules that a player would notice

- A name has 1 to 16 letters (a to z), digits, `-` or `_`, and is unique within its hotel. Case is
  ignored in names and commands, and `souffle` may have its accent. The default hotel is `grand`.
- Anybody may join any hotel that has room and isn't in mid-game, and anybody in it may start.
- A newcomer may also join while the round is one that was dealt to a single waiter, even if its
  game began with more. That ends the game, with no trip and no winner. A taken name doesn't.
- `ready` is refused while the plan is empty, so that one which arrives late doesn't throw away the
  next round. `pass` sits a round out, and looks the same as `ready` to the others.
- A waiter who is ready can still change their plan until the lift leaves.
- At the deadline, the lift leaves with the plans as they stand. The unready are reminded 30 seconds
  before, if the planning time is longer than that. A round that's dealt to one waiter has no
  deadline.
- A waiter who leaves loses their tips. Their plan stands for that round, and the game's remaining
  rounds are dealt without them, so the others may not load first equally often.
- A tie for the most tips is a shared win.
- The trip log stops once the lift is empty or has come to rest for good.
- A line that isn't a command gets advice. The connection is closed after a line of over 256 bytes,
  a minute in which a reply can't be sent, or 64 KiB of news that can't be sent.
- It's also closed after 30 minutes of silence, between lines or within one, but never while the
  waiter's round has a deadline. News still arrives in mid-line.
