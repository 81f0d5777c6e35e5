# Notes

## Rules that must always hold

1. The lift never reverses while a call is waiting ahead of it.
2. Dishes leave in the order they were loaded, whoever ordered them, one at each stop.
3. Every dessert ends the round in the kitchen, in the lift or on exactly one floor.
4. I'm tipped for whatever reaches my guests in good condition, and for nothing else.
5. Nobody learns another waiter's cards or plan before the lift runs, even a robot's, and nobody
   else can change mine.
6. A waiter who stalls or walks out can't hold up the game for the rest of us, and the lift never
   waits for a robot.
7. Being quiet, even in mid-line, never costs me planning time that I was told I have, and never
   disconnects me within 30 minutes of being dealt a round.
8. A `ready` or a `pass` that just misses a deadline never counts for the next round, even of
   another game.
9. Somebody who plays alone, or only with robots, can't keep me out of a hotel, and robots never
   make one too full for a person.
10. Only my code gives anybody my seat, and nobody else is ever sent it.
11. Being cut off and coming back changes nobody's cards, plan or tips, and never puts off a
    deadline.
12. A robot plays fair: its plan is one that I could type with its cards, and never depends on
    another waiter's cards or plan, even another robot's.
13. A preview follows the same rules for the lift, spoiling and tips as a real trip does. It changes
    no cards, plan, tips, readiness or deadline, and never sends the lift.
14. While I read 20 KB a second, nobody without my code can get me disconnected.

## Other rules that a player would notice

### Joining

- A name has 1 to 16 letters (a to z), digits, `-` or `_`, and is unique within its hotel, among
  people and robots alike. Case is ignored in names, codes and commands, and `souffle` may have its
  accent.
- A `join` is refused for the first of these that applies: the round was dealt to two or more people
  (counting any who are away or have since left), the name is taken, or the hotel has four people.
  Otherwise the newcomer is last in the order of arrival, even if a robot made room. Anybody in a
  hotel may `start`.
- So a newcomer ends any game whose round was dealt to one person, even if it began with more. There
  is no trip, and the newcomer isn't sent the tips so far. The most tips come first, and a tie is in
  the order that the finished game would have given it.

### Rounds

- `ready` is refused while the plan is empty, so that one which arrives late doesn't throw away the
  next round. A waiter who is ready can still change their plan until the lift leaves.
- At the deadline, the lift leaves with the plans as they stand. The unready are reminded 30 seconds
  before, if the planning time is longer than that.
- Between games, `ready`, `pass`, `look` and `preview` are refused because no game is running, even
  within the 5-second wait.
- In a preview, the others' desserts are all still in the kitchen, and their guests tip them for a
  dish of mine. My tips are for just that trip. Its last line says that it leaves the others out
  whenever the round's table lists another waiter, even one who is a robot, is away or has left.
- The round's table marks a waiter `away`, `left` or `robot` in place of `ready`.
- The trip log stops once the lift is empty or has come to rest for good.
- A tie for the most tips is a shared win.

### Robots

- Any person in a hotel may `hire` a robot or `fire` any robot there. A mistyped line gets its
  advice first. Then the refusals are, in order: not having joined, a game that has started (even a
  game for one), a taken name or no such robot, and four waiters.
- A robot counts as a waiter for the deal, the number of rounds, the loading order, tips and
  winning. It stays from game to game, until no person in the hotel is connected.
- A robot is ready, unannounced, as soon as it has planned, even after a round that ran out.
- Against one person who plays the plain plan, robots average at least 5.2, 3.1 and 2.1 coins a
  round with two, three and four waiters, and more than the person.
- A round with three robots appears within a tenth of a second, and one connection that races
  through such games delays other hotels by no more than that. Nothing is promised beside several.

### Leaving and coming back

- A waiter who quits loses their tips. Their plan stands for that round, and the game's remaining
  rounds are dealt without them, so the others may not load first equally often.
- A waiter whose connection ends in mid-game in any other way is away, even if the server closed it.
  They can still earn tips and win, and they count as a person for a round's deadline. Between
  games, they just leave.
- A code has 12 letters or digits, and is good while the seat lasts. A wrong name, hotel or code
  gets the same refusal, even one that couldn't be a name or a code.
- `rejoin` doesn't repeat the news that was missed. If the old connection is still open, even
  between games, it's closed and has no further effect.

### Connections

- A `join`, `rejoin`, `hire` or `fire` that has to wait is judged when its turn comes, so a `join`
  may find that a game has started meanwhile. Later lines on that connection wait behind it. One
  that would be refused as it arrives is refused at once, and no refusal uses up a turn.
- A client that hangs up while its `join` or `rejoin` waits loses its place in the queue. To tell,
  the server sends blank lines to one that has closed its sending side, or has sent 32 KiB more.
- A line that isn't a command gets advice. The connection is closed after a line of over 256 bytes,
  a minute in which a reply can't be sent, or 64 KiB of news that can't be sent.
- It's also closed after 30 minutes of silence, between lines or within one, but never while the
  waiter's round has a deadline. The 30 minutes start again when such a round ends, however it ends,
  and when a round is dealt. Other news doesn't restart them, and still arrives in mid-line.
