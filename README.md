# The Dessert Lift

The Dessert Lift is a card game for one to four players, and this program is its server. You play it
by typing lines into a plain TCP client.

You're a waiter in a hotel that has one small lift. Everybody secretly loads desserts for their own
guests, and plays timed bell cards to call the lift. Then the lift follows its habits, and the
frontmost dish gets off at every stop, whoever ordered it. The waiter with the most tips wins.

## Playing a first game

Build the server and start it:

    stet build
    tmp/main --listen 127.0.0.1:7000

In another terminal, connect with a line-by-line client, such as `nc 127.0.0.1 7000`, and type:

    join ann
    start
    load ice souffle
    ready

That plays one round alone. You rang no bell, so the lift delivers nothing, and you're dealt round
2. Its screen shows the floors that ordered from you, and your bell cards, which vary from deal to
deal. To play a card, type it with a floor in the blank. If your ice is for floor 6 and you hold
`ring _ at 2`, type `load ice`, then `ring 6 at 2`, and then `ready`. To sit a round out, type
`pass`. `help` lists all the commands.

To play with friends, have each of them connect and `join` before anybody types `start`. You all
arrive in the hotel `grand`, unless you name another, as in `join ann ritz`. Each hotel has a game
of its own.

## The rules

- **The deal.** The hotel has nine floors above its kitchen, with at most one guest on each. Your
  three guests order an ice, a souffle and a cake (with four waiters, there's no cake). Everybody
  sees all the orders. Only you see your bell cards: one from minutes 1 to 4, one from 9 to 12 and,
  with one or two waiters, one from 5 to 8.
- **Your plan.** Choose which of your desserts to load, and in what order. Each card can call the
  lift to any one floor, at the start of its minute. You needn't use everything.
- **Loading.** The waiters take turns: everybody's first dish, then everybody's second, and so on.
  The lift holds six, and the rest stay in the kitchen.
- **The lift** sets off upward, and takes a minute to move a floor or to stop. It stops wherever a
  call is waiting, never reverses while there's a call ahead, and rests when there are none. Bells
  that are waiting at the same floor share a stop. Service ends after minute 20.
- **Tips.** A guest tips their own waiter for a dessert in good condition: in full for the very dish
  that they ordered, and 1 coin for any other.

  | Dessert | Full tip | It's spoiled |
  |-|-|-|
  | ice | 5 | after minute 10 |
  | souffle | 4 | after minute 15, or once the lift has reversed |
  | cake | 3 | never |
- **A game** has three rounds for one or three waiters, and four for two or four, so that everybody
  loads first equally often.

After each round, everybody gets the trip log:

    Loaded, front first: ann's ice, bob's cake, ann's souffle, bob's ice.
    min  K 1 2 3 4 5 6 7 8 9   > < moving   O stop   = resting   * call
      1  = . . . . . . . . .
      2  . > . * . . . . . .   ann rings 3.
      3  . . > * . . . . . .
      4  . . . > * . . . . .   bob rings 4.
      5  . . . O * . . . . .   ann's ice to 3: as ordered, ann +5.
      6  . . . . > . . . . .
      7  . . . . O . . . . .   bob's cake (for 2) to 4: nobody there.
      8  . * * < . . . . . .   ann rings 1. bob rings 2. The lift reverses with a jolt.
      9  . * < . . . . . . .
     10  . * O . . . . . . .   ann's souffle (for 1) to 2: sunk.
     11  . < . . . . . . . .
     12  . O . . . . . . . *   ann rings 9. bob's ice (for 7) to 1: melted.
    Still in the lift: nothing.
    Still in the kitchen: ann's cake, bob's souffle.

## Running out of time, and being cut off

A round ends when all are ready. With two or more people, it also ends after `--planning-seconds`
(180 by default, 600 at most). If its time runs out, nobody in that hotel can type `ready` or `pass`
for 5 seconds, so that a late one doesn't count in the next round, even of a new game. That round's
deadline doesn't move, so with 5 seconds or less to plan, expect it to run out too.

On joining, you're given a line to keep, such as `rejoin ann grand 7k2m9x0qw4ab`. If you're cut off
in mid-game, connect again and type it. Meanwhile your plan stands and you keep your tips, but the
lift doesn't wait for you. Your seat is kept until the game ends, or until nobody in the hotel is
connected. Anybody who has your code can take your seat.

## Previewing your plan

At any time in a round, `preview` shows you the trip that your plan would make, and what it would
earn you. It changes nothing, and nobody else sees it. Here ann's cake is for floor 2, but she has
rung 3 with her card for minute 2:

    load cake
    ring 3 at 2
    preview

    == Preview of round 1 ==
    Loaded, front first: ann's cake.
    min  K 1 2 3 4 5 6 7 8 9   > < moving   O stop   = resting   * call
      1  = . . . . . . . . .
      2  . > . * . . . . . .   ann rings 3.
      3  . . > * . . . . . .
      4  . . . > . . . . . .
      5  . . . O . . . . . .   ann's cake (for 2) to 3: wrong guest, ann +1.
    Still in the lift: nothing.
    Still in the kitchen: ann's ice, ann's souffle.
    Your tips would be: 1 coin.

Your rivals' plans are secret, even a robot's, so a preview shows what would happen if they all
passed. Their dishes and bells may well change the real trip, so with rivals it ends like this:

    If everybody else passed, your tips would be: 1 coin.

## Playing against a robot

The server plays any robots that you hire between games, up to four waiters in all:

    join ann anns-place
    hire otto
    start

Make up a hotel of your own, as ann does here. If you're the only person, a newcomer ends your game,
with the tips so far and no winner, and everybody who names no hotel arrives in `grand`. If the
hotel is full, the robot that was hired last makes room for them.

`fire otto` removes a robot. A robot sees only what you would in its place. It plans as the round is
dealt, so you never wait for it, and if you're the only person, there's no deadline.

The *plain plan* is to load everything, lowest floor first, and ring those floors in that order,
earliest card first. A robot expects that of its rivals, guesses their cards, and looks for what
earns it most. These are the average coins a round, measured over 24,000 rounds for each row, when
one person plays the plain plan and the rest are robots:

| Waiters | Each robot | The person |
|-|-|-|
| 2 | 6.14 | 5.33 |
| 3 | 3.58 | 2.89 |
| 4 | 2.39 | 2.17 |

On a four-core machine, a round with three robots usually appeared in 5 ms. Beside somebody who
raced through such games, a reply in another hotel usually took 5 ms too, and at worst 33 ms.

## Floods

However many connections they use, other people's comings, goings, hirings and firings bring you at
most 50 KB of news in any 10 seconds, so they can't throw you off a link that carries 20 KB a
second. Commands that come too fast wait their turn, and aren't refused for that:

- Each seat may `rejoin`, `hire` or `fire` 20 times at once, and then five times a second. Nobody
  else can use up those turns.
- A hotel lets 20 people `join` at once, and then about eight a second, in order of arrival. It lets
  in fewer while its seats are making news too. A flood on one connection at a time holds up your
  `join` for 2 seconds at most, but one on many connections can make it wait longer.

Nothing else waits for a turn, and each hotel has its own. In one that has been quiet for a minute,
the first 20 such commands don't wait.

## Limits

- Nothing is saved, and nothing is encrypted.

## What's proved, and what's tested

The proofs cover one hotel, from a waiter's move to the messages that the hotel hands over for each
waiter. They don't rule out a crash. Every rule below also relies on these jobs, which are only
tested:

- Reading a command, passing it on under the right name, and ignoring a connection that has lost its
  seat.
- Making a command wait its turn, and then carrying it out.
- Writing the text, such as a trip log, a preview, the tips and the winners.
- Delivering each message, whole, to the right connection.
- Keeping hotels apart, and closing one, with its robots, only when its last person has gone.

**The lift.** It's proved that it never reverses while a call is waiting ahead, stops exactly where
a call is waiting, and rests only when none is. The bells that ring are just the cards that were
played.

**The dishes.** It's proved that the lift is loaded from the plans as they stand, in turns, until it
holds six or there are no more. Dishes leave in that order, one at each stop until the lift is
empty. Every dessert ends the round in the kitchen, in the lift or on exactly one floor. That the
waiters take turns to load first is only tested.

**Tips.** It's proved that desserts spoil and earn coins as the table above says. Unless you quit,
you gain exactly what your own guests tipped, and are dealt into the next round with that total,
even if you're away. The game goes on to its last round as long as a person is connected, unless a
newcomer ends a game for one. The winners are those with the most tips. The number of rounds is only
tested.

**Your plan.** It's proved that `load`, `ring` and `clear` are accepted whenever your hand allows
them, and then make just the change that you asked for. If one is refused, nothing changes. Until
the lift runs, your cards and plan are left alone by a rival's moves, by their leaving and by the
clock.

**Previews.** It's proved that `preview` works at any time in a round, answers nobody but you,
changes nothing and never sends the lift. If nobody else has a plan, the real trip has the same
load, route and deliveries. That's no promise about a game with a robot, which always has a plan.

**Secrets.** It's proved that once a round has been shown, and until its lift runs, what you're sent
doesn't depend on a rival's cards, plan or code, whether the rival is a person or a robot. That
holds whatever anybody types, and whoever leaves, is cut off or comes back. You do learn that a
rival is ready, but not whether they passed.

It's only tested that nothing is given away as a round begins, as its lift leaves or as a newcomer
ends it, and that you can't work out a rival's cards from the guests and your own. The tests play a
round twice, with different secrets, and compare every byte that one waiter is sent. Nothing checks
whether the time that a reply takes gives anything away.

**Stalling.** It's proved that the lift only waits for people who are here and aren't ready, and
never for a robot. A round that's dealt to two or more people has a deadline, which nothing moves.
The lift leaves when the timer reports that deadline, and no sooner unless all the people who are
here are ready. Only your own `ready` or `pass` makes you ready.

These are only tested: the timer, the deadline's length, that a round for one person has no
deadline, and that a dropped connection is noticed while a quiet one is kept, even in mid-line, for
30 minutes after a round is dealt or one with a deadline ends.

**Late moves.** It's proved that when a round runs out, `ready` and `pass` are refused as too soon
for the next 5 seconds, in any round of any game in that hotel, and that the refusal changes
nothing. Nothing else starts that wait or cuts it short. That it outlasts a hotel's last person is
only tested.

**Newcomers.** It's proved that you get in exactly when your name is free, the hotel has fewer than
four people, and no round for two or more people is being planned. Your arrival ends a game for one.
Nobody makes room for you but the robot that was hired last, and only in a full hotel.

**Robots.** It's proved that each robot gets a plan as the round is dealt, worked out from nothing
but its own hand, the loading order and the guests. `hire` works exactly when no game is running,
the name is free and there's room. `fire` works exactly when no game is running and it names a
robot. Neither costs a person their seat, or changes anything if it's refused. No connection ever
holds a robot's seat. Which refusal you get is only tested, and test/robots.stet measures the
robots' tips and speed.

**Your seat.** It's proved that `rejoin` works exactly when it has the seat's code, and otherwise
changes nothing. Nothing else gives your seat to another connection or changes its code. Unless you
quit, you keep your seat until the game ends. That your code is new each time, and that nobody else
is sent it as you join or between rounds, are only tested.

It's proved that being cut off and coming back change nobody's cards, plan, tips or readiness, and
put off no deadline. But the game goes on without you: the lift leaves at once if it was only
waiting for you, and if you were the last person connected, the game ends and your seat goes too.

**Floods.** It's proved that another waiter's commands never use up your seat's turns. The lines in
which commands wait, the 50 KB, the 2 seconds and the first 20 are only tested, in simulation and by
test/flood.stet on the built server.

These are checked each time, as the server runs: that no two guests share a floor, that each dish
is still in the kitchen when it's loaded, that it's a person who starts a game, and that a robot's
plan loads a dish, plays a card and could be typed.

The rest is only tested:

- Every cell of the public table, and the ranking of the totals, over random games.
- The deal, and players who act at once or stop reading. Whole conversations run on a simulated
  network, and test/run.stet plays 100 full games at once against the built server.
- Random rounds are also compared with a separate model of the rules, and random comings,
  goings, hirings and firings with a model of the seats.

## The code

In src/, the rules are lift, dessert, trip, hand, deal, outcome and game, none of which does any
input or output. robot chooses a robot's plan. command reads a line, and view, trip_log and help
write the text. seat holds one waiter's code and mail, hotel runs one group's games, and pace says
how fast its staff may change. state shares the hotels among connections and keeps the lines in
which they wait, and talk handles each connection. secrecy is the part of hotel that proves it keeps
secrets.
