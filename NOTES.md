# Notes

## Open questions

None.

## Rules that must always hold

1. The lift never reverses while a call is waiting ahead of it.
2. Dishes leave in the order they were loaded, whoever ordered them, one at each stop.
3. Every dessert ends the round in the kitchen, in the lift or on exactly one floor.
4. I'm tipped for whatever reaches my guests in good condition, and for nothing else.
5. Nobody learns my cards or my plan before the lift runs, and nobody else can change them.
6. A waiter who stalls or walks out can't hold up the game for the rest of us.
7. Being quiet, even in mid-line, never costs me planning time that I was told I have.
8. A `ready` or a `pass` that just misses a deadline never counts for the next round, even of
   another game.
9. Somebody who plays alone, or only with robots, can't keep me out of a hotel.
10. Only my code gives anybody my seat, and nobody else is ever sent it.
11. Being cut off and coming back changes nobody's cards, plan or tips, and never puts off a
    deadline.
12. A robot plays fair: its plan is one that I could type with its cards, and never depends on
    another waiter's cards or plan, even another robot's.
13. I'm told nothing of a robot's cards or plan before the lift runs.
14. Robots never make a hotel too full for a person, and the lift never waits for one.
15. A preview changes nothing: no cards, plan, tips, readiness or deadline. It never sends the lift.
16. A preview follows the same rules for the lift, spoiling and tips as a real trip does.
17. Silence never disconnects me within 30 minutes of being dealt a round.
18. While I read 20 KB a second, nobody without my code can get me disconnected.

## Other rules that a player would notice

- A name has 1 to 16 letters (a to z), digits, `-` or `_`, and is unique within its hotel. Case is
  ignored in names and commands, and `souffle` may have its accent. The default hotel is `grand`.
- Anybody may join any hotel that has room and isn't in mid-game, and anybody in it may start.
- A newcomer may also join while the round is one that was dealt to a single person, with any number
  of robots, even if its game began with more. That ends the game, with no trip and no winner. A
  taken name doesn't. Somebody who is away counts as a person.
- The person whose game a newcomer ends is sent the tips so far, and the newcomer isn't. The most
  tips come first, and a tie is in the order that the finished game would have given it.
- If a newcomer would be refused only because the hotel is full, the robot that was hired last makes
  room, and the newcomer is last in the order of arrival. A robot's name is taken like any other, so
  in a round for two or more people, the refusal is still that the hotel is in mid-game.
- Between games, any person in a hotel may `hire` a robot or `fire` any robot there. A mistyped line
  gets its advice first. Then the refusals are, in order: not having joined, a game that has started
  (even a game for one), a taken name or no such robot, and four waiters.
- A robot counts as a waiter for the limit of four, the deal, the number of rounds, the loading
  order, tips and winning. It stays from game to game, until no person in the hotel is connected.
- A robot plans once, as the round is dealt, and always loads a dish and plays a card. It's then
  ready, unannounced, even after a round that ran out. It has no code, so nobody can `rejoin` as it.
- Against one person who plays the plain plan, robots average at least 5.2, 3.1 and 2.1 coins a round
  with two, three and four waiters, and more than the person.
- A round with three robots appears within a tenth of a second, and one connection that races
  through such games delays other hotels by no more than that. Nothing is promised beside several.
- `ready` is refused while the plan is empty, so that one which arrives late doesn't throw away the
  next round. `pass` sits a round out, and looks the same as `ready` to the others.
- The 5-second wait after a round runs out belongs to the hotel, even if everybody leaves meanwhile.
  Between games, `ready` and `pass` are still refused because no game is running.
- A waiter who is ready can still change their plan until the lift leaves.
- `preview` shows me alone the trip that my plan would make if everybody else passed, and my tips for
  just that trip. So their desserts are all still in the kitchen, and their guests still tip them for
  a dish of mine. It works at any time in a round, and is otherwise refused as `look` is.
- A preview's last line says that it leaves the others out whenever the round's table lists another
  waiter, even one who is a robot, is away or has left.
- At the deadline, the lift leaves with the plans as they stand. The unready are reminded 30 seconds
  before, if the planning time is longer than that. A round that's dealt to one person has no
  deadline.
- A waiter who quits loses their tips. Their plan stands for that round, and the game's remaining
  rounds are dealt without them, so the others may not load first equally often.
- A waiter whose connection ends in mid-game in any other way is away, even if the server closed it.
  Their plan stands, they keep and earn tips, they're dealt in, and they can win. Those rounds have
  deadlines as usual, but the lift never waits for them. Between games, they just leave.
- An away waiter leaves when the game ends, or once nobody in the hotel is connected. So a drop ends
  a game for one.
- Each `join` gives a new code of 12 letters or digits, which is good while the seat lasts. Its case
  is ignored.
- `rejoin` takes the seat back, with its cards, plan and readiness. Missed news isn't repeated. If
  the old connection is still open, even between games, it's closed and has no further effect.
- A wrong name, hotel or code gets the same refusal, even one that couldn't be a name or a code.
- A `join`, `rejoin`, `hire` or `fire` that has to wait is judged when its turn comes, so a `join`
  may find that a game has started meanwhile. Later lines on that connection wait behind it. One
  that would be refused as it arrives is refused at once, and no refusal uses up a turn.
- A client that hangs up while its `join` or `rejoin` waits loses its place in line. To tell, the
  server sends blank lines to one that has closed its sending side, or has sent 32 KiB more.
- The round's table marks a waiter `away`, `left` or `robot` in place of `ready`.
- A tie for the most tips is a shared win.
- The trip log stops once the lift is empty or has come to rest for good.
- A line that isn't a command gets advice. The connection is closed after a line of over 256 bytes,
  a minute in which a reply can't be sent, or 64 KiB of news that can't be sent.
- It's also closed after 30 minutes of silence, between lines or within one, but never while the
  waiter's round has a deadline. The 30 minutes start again when such a round ends, however it ends,
  and when a round is dealt. Other news doesn't restart them, and still arrives in mid-line.
