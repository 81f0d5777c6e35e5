# Notes

## Open questions

None.

## Rules that must always hold

1. The lift never reverses while a call is waiting ahead of it.
2. Dishes leave in the order they were loaded, whoever ordered them, one at each stop.
3. Every dessert ends the round in the kitchen, in the lift or on exactly one floor.
4. I'm tipped for whatever reaches my guests in good condition, and for nothing else.
5. Nobody learns my cards or my plan before the lift runs, and nobody else can change them.
6. A waiter who stalls or walks out can't hold up the game for the rest of us.
7. Being quiet, even in mid-line, never costs me planning time that I was told I have.
8. A `ready` or a `pass` that just misses a deadline never counts for the next round.
9. Somebody who plays alone can't keep me out of a hotel.
10. Only my code gives anybody my seat, and nobody else is ever sent it.
11. Being cut off and coming back changes nobody's cards, plan or tips, and never puts off a
    deadline.

## Other rules that a player would notice

- A name has 1 to 16 letters (a to z), digits, `-` or `_`, and is unique within its hotel. Case is
  ignored in names and commands, and `souffle` may have its accent. The default hotel is `grand`.
- Anybody may join any hotel that has room and isn't in mid-game, and anybody in it may start.
- A newcomer may also join while the round is one that was dealt to a single waiter, even if its
  game began with more. That ends the game, with no trip and no winner. A taken name doesn't.
- `ready` is refused while the plan is empty, so that one which arrives late doesn't throw away the
  next round. `pass` sits a round out, and looks the same as `ready` to the others.
- A waiter who is ready can still change their plan until the lift leaves.
- At the deadline, the lift leaves with the plans as they stand. The unready are reminded 30 seconds
  before, if the planning time is longer than that. A round that's dealt to one waiter has no
  deadline.
- A waiter who quits loses their tips. Their plan stands for that round, and the game's remaining
  rounds are dealt without them, so the others may not load first equally often.
- A waiter whose connection ends in mid-game in any other way is away, even if the server closed it.
  Their plan stands, they keep and earn tips, they're dealt in, and they can win. Those rounds have
  deadlines as usual, but the lift never waits for them. Between games, they just leave.
- An away waiter leaves when the game ends, or once nobody in the hotel is connected. So a drop ends
  a game for one.
- Each `join` gives a new code of 12 letters or digits, which is good while the seat lasts. Its case
  is ignored.
- `rejoin` takes the seat back, with its cards, plan and readiness. Missed news isn't repeated. If
  the old connection is still open, even between games, it's closed and has no further effect.
- A wrong name, hotel or code gets the same refusal, even one that couldn't be a name or a code.
- The round's table marks a waiter `away` or `left` in place of `ready`.
- A tie for the most tips is a shared win.
- The trip log stops once the lift is empty or has come to rest for good.
- A line that isn't a command gets advice. The connection is closed after a line of over 256 bytes,
  a minute in which a reply can't be sent, or 64 KiB of news that can't be sent.
- It's also closed after 30 minutes of silence, between lines or within one, but never while the
  waiter's round has a deadline. News still arrives in mid-line.
