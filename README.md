# The Dessert Lift

The Dessert Lift is a card game for one to four players, and this program is its server. You play it
by typing lines into a plain TCP client.

You're a waiter in a hotel that has one small lift. Everybody secretly loads desserts for their own
guests, and plays timed bell cards to call the lift. Then the lift follows its habits, and the
frontmost dish gets off at every stop, whoever ordered it. The waiter with the most tips wins.

## Playing a first game

Build the server and start it:

    stet build
    tmp/main --listen 127.0.0.1:7000

In another terminal, connect with a line-by-line client, such as `nc 127.0.0.1 7000`, and type:

    join ann
    start
    load ice souffle
    ready

That plays one round alone. You rang no bell, so the lift delivers nothing, and you're dealt round
2. Its screen shows the floors that ordered from you, and your bell cards, which vary from deal to
deal. To play a card, type it with a floor in the blank. If your ice is for floor 6 and you hold
`ring _ at 2`, type `load ice`, then `ring 6 at 2`, and then `ready`. To sit a round out, type
`pass`. `help` lists all the commands.

To play with friends, have each of them connect and `join` before anybody types `start`. You all
arrive in the hotel `grand`, unless you name another, as in `join ann ritz`. Each hotel has a game
of its own.

## The rules

- **The deal.** The hotel has nine floors above its kitchen, with at most one guest on each. Your
  three guests order an ice, a souffle and a cake (with four waiters, there's no cake). Everybody
  sees all the orders. Only you see your bell cards: one from minutes 1 to 4, one from 9 to 12 and,
  with one or two waiters, one from 5 to 8.
- **Your plan.** Choose which of your desserts to load, and in what order. Each card can call the
  lift to any one floor, at the start of its minute. You needn't use everything.
- **Loading.** The waiters take turns: everybody's first dish, then everybody's second, and so on.
  The lift holds six, and the rest stay in the kitchen.
- **The lift** sets off upward, and takes a minute to move a floor or to stop. It stops wherever a
  call is waiting, never reverses while there's a call ahead, and rests when there are none. Bells
  that are waiting at the same floor share a stop. Service ends after minute 20.
- **Tips.** A guest tips their own waiter for a dessert in good condition: in full for the very dish
  that they ordered, and 1 coin for any other.

  | Dessert | Full tip | It's spoiled |
  |-|-|-|
  | ice | 5 | after minute 10 |
  | souffle | 4 | after minute 15, or once the lift has reversed |
  | cake | 3 | never |
- **A game** has three rounds for one or three waiters, and four for two or four, so that everybody
  loads first equally often.

After each round, everybody gets the trip log:

    Loaded, front first: ann's ice, bob's cake, ann's souffle, bob's ice.
    min  K 1 2 3 4 5 6 7 8 9   > < moving   O stop   = resting   * call
      1  = . . . . . . . . .
      2  . > . * . . . . . .   ann rings 3.
      3  . . > * . . . . . .
      4  . . . > * . . . . .   bob rings 4.
      5  . . . O * . . . . .   ann's ice to 3: as ordered, ann +5.
      6  . . . . > . . . . .
      7  . . . . O . . . . .   bob's cake (for 2) to 4: nobody there.
      8  . * * < . . . . . .   ann rings 1. bob rings 2. The lift reverses with a jolt.
      9  . * < . . . . . . .
     10  . * O . . . . . . .   ann's souffle (for 1) to 2: sunk.
     11  . < . . . . . . . .
     12  . O . . . . . . . *   ann rings 9. bob's ice (for 7) to 1: melted.
    Still in the lift: nothing.
    Still in the kitchen: ann's cake, bob's souffle.

## Running out of time, and being cut off

A round ends when all are ready. With two or more people, it also ends after `--planning-seconds`
(180 by default, 600 at most). If its time runs out, nobody in that hotel can type `ready` or `pass`
for 5 seconds, so that a late one doesn't count in the next round, even of a new game. That round's
deadline doesn't move, so with 5 seconds or less to plan, expect it to run out too.

On joining, you're given a line to keep, such as `rejoin ann grand 7k2m9x0qw4ab`. If you're cut off
in mid-game, connect again and type it. Meanwhile your plan stands and you keep your tips, but the
lift doesn't wait for you. Your seat is kept until the game ends, or until nobody in the hotel is
connected. Anybody who has your code can take your seat.

## Previewing your plan

At any time in a round, `preview` shows you the trip that your plan would make, and what it would
earn you. It changes nothing, and nobody else sees it. Here ann's cake is for floor 2, but she has
rung 3 with her card for minute 2:

    load cake
    ring 3 at 2
    preview

    == Preview of round 1 ==
    Loaded, front first: ann's cake.
    min  K 1 2 3 4 5 6 7 8 9   > < moving   O stop   = resting   * call
      1  = . . . . . . . . .
      2  . > . * . . . . . .   ann rings 3.
      3  . . > * . . . . . .
      4  . . . > . . . . . .
      5  . . . O . . . . . .   ann's cake (for 2) to 3: wrong guest, ann +1.
    Still in the lift: nothing.
    Still in the kitchen: ann's ice, ann's souffle.
    Your tips would be: 1 coin.

Your rivals' plans are secret, even a robot's, so a preview shows what would happen if they all
passed. Their dishes and bells may well change the real trip, so with rivals it ends like this:

    If everybody else passed, your tips would be: 1 coin.

## Playing against a robot

The server plays any robots that you hire between games, up to four waiters in all:

    join ann anns-place
    hire otto
    start

Make up a hotel of your own, as ann does here. If you're the only person, a newcomer ends your game,
with the tips so far and no winner, and everybody who names no hotel arrives in `grand`. If the
hotel is full, the robot that was hired last makes room for them.

`fire otto` removes a robot. A robot sees only what you would in its place. It plans as the round is
dealt, so you never wait for it, and if you're the only person, there's no deadline.

The *plain plan* is to load everything, lowest floor first, and ring those floors in that order,
earliest card first. A robot expects that of its rivals, guesses their cards, and looks for what
earns it most. These are the average coins a round, measured over 24,000 rounds for each row, when
one person plays the plain plan and the rest are robots:

| Waiters | Each robot | The person |
|-|-|-|
| 2 | 6.14 | 5.33 |
| 3 | 3.58 | 2.89 |
| 4 | 2.39 | 2.17 |

On a four-core machine, a round with three robots usually appeared in 5 ms. Beside somebody who
raced through such games, a reply in another hotel usually took 5 ms too, and at worst 33 ms.

## Floods

However many connections they use, other people's comings, goings, hirings and firings bring you at
most 50 KB of news in any 10 seconds, so they can't throw you off a link that carries 20 KB a
second. Commands that come too fast wait their turn, and aren't refused for that:

- Each seat may `rejoin`, `hire` or `fire` 20 times at once, and then five times a second. Nobody
  else can use up those turns.
- A hotel lets 20 people `join` at once, and then about eight a second, in order of arrival. It lets
  in fewer while its seats are making news too. A flood on one connection at a time holds up your
  `join` for 2 seconds at most, but one on many connections can make it wait longer.

Nothing else waits for a turn, and each hotel has its own. In one that has been quiet for a minute,
the first 20 such commands don't wait.

## Limits

- Nothing is saved, and nothing is encrypted.
- Only a round that runs out is followed by the 5-second wait. So a `pass` that arrives just after a
  rival has sent the lift counts for the next round.
- A short drop can cost you the whole game, since no seat is kept for a grace period. The others may
  finish the game at once, and it ends if everybody is cut off together, or if you were playing
  alone or only with robots.
- A full server refuses even a `rejoin`, and connections that never join can fill it for 30 minutes.
- Many robots that plan at once hold up every hotel. The delay was 0.26 seconds beside 100
  connections that raced through games, and 1.9 seconds when the rounds of 1,000 hotels with two
  robots each ran out together.
- Robots can make a shutdown take longer than the 4 seconds that it's given. With 4,000 games of two
  people and two robots, it took 9.6 seconds.

## What's proved, and what's tested

The proofs cover one hotel, from a waiter's move to the messages that it hands over for each waiter.
They don't rule out a crash.

### Proved

- **The lift** never reverses while a call is waiting ahead, stops exactly where one is waiting, and
  rests only when none is. The bells that ring are just the cards that were played.
- **Dishes** are loaded in turns from the plans as they stand, up to six, and leave in that order,
  one at each stop. Each ends the round in the kitchen, in the lift or on exactly one floor.
- **Tips** and spoiling follow the table above. Unless you quit, you carry exactly what your own
  guests tipped into the next round, even if you're away. The most tips win. While a person is
  connected, only a newcomer to a game for one can end a game early.
- **Your plan** changes just as `load`, `ring` or `clear` asks if your hand allows that, and
  otherwise nothing changes. Until the lift runs, no rival and no clock touches your cards or plan.
- **A preview** works at any time in a round, answers only you, changes nothing and never sends the
  lift. If nobody else has a plan (a robot always has one), the real trip has the same load, route
  and deliveries.
- **Secrets.** From a round being shown until its lift runs, nothing that you're sent depends on a
  rival's cards, plan or code, even a robot's, whatever anybody types and whoever comes or goes. You
  learn that a rival is ready, but not whether they passed.
- **The lift waits** only for people who are here and aren't ready, and only your own `ready` or
  `pass` makes you ready. A round that's dealt to two or more people has a deadline, which nothing
  moves. The lift leaves when the timer reports it, and no sooner while it's waiting for anybody.
- **Late moves.** For 5 seconds after a round runs out, `ready` and `pass` are refused as too soon
  in any round in that hotel, and change nothing. Nothing else starts that wait or cuts it short.
- **A newcomer** gets in exactly when the name is free, the hotel has fewer than four people, and no
  round for two or more people is being planned. That ends a game for one. Only the robot that was
  hired last makes room, and only in a full hotel.
- **A robot** gets a plan as the round is dealt, from just its own hand, the loading order and the
  guests. No connection holds its seat. `hire` works exactly when no game is running, the name is
  free and there's room, and `fire` exactly when none is running and it names a robot. Neither costs
  a person their seat, or changes anything if it's refused.
- **Your seat** in a game is yours until that ends, unless you quit. `rejoin` works exactly when it
  has your code, and otherwise changes nothing. Nothing else gives your seat away or changes its
  code.
- **Being cut off** and coming back change nobody's cards, plan, tips, readiness or deadline. But
  the lift leaves if it was only waiting for you, and if you were the last person connected, the
  game ends and your seat goes.
- **Your seat's turns** are never used up by another waiter's commands.

### Checked each time, as the server runs

No two guests share a floor, each dish is still in the kitchen when it's loaded, and it's a person
who starts a game. A robot's plan loads a dish, plays a card and could be typed.

### Only tested

- **What every proof relies on:** reading a command, making it wait its turn and passing it on under
  the right name; ignoring a connection that has lost its seat; writing all the text, such as logs,
  previews, the table, totals and winners; delivering each message whole to the right connection;
  keeping hotels apart; and closing a hotel, with its robots, only once its last person has gone.
- **The game:** the deal, the number of rounds, that waiters take turns to load first, which refusal
  you get, and the robots' tips and speed.
- **Secrets:** that nothing is given away as a round begins, as its lift leaves or as a newcomer
  ends it; that the guests and your cards don't reveal a rival's; and that your code is new each
  time, and is sent to nobody else as you join or between rounds.
- **Time:** the timer, the deadline's length, that a round for one person has none, and that the 5
  seconds outlast a hotel's last person. A dropped connection is noticed, and a quiet one is kept,
  even in mid-line, for 30 minutes after a round is dealt or one with a deadline ends.
- **Crowds:** players who act at once or stop reading, and a flood's queues, 50 KB, 2 seconds and
  first 20 commands.

Nothing checks whether the time that a reply takes gives a secret away.

## The code

In src/, the rules are lift, dessert, trip, hand, deal, outcome and game, none of which does any
input or output. robot chooses a robot's plan. command reads a line, and view, trip_log and help
write the text.

hotel runs one group's games, and seat holds one waiter's code and mail. hotel's parts are in
src/hotel/: staff, rounds, timing and mail do its work, terms defines the words of its claims, and
secrecy proves that it keeps secrets.

talk handles each connection. state shares the hotels among connections, and its part timer keeps
their time. turns makes commands wait their turn, and pace says how often turns come.

A module's own tests are in the .tests file beside it. Whole conversations run on a simulated
network, in src/scenes/, which has a file for each subject. The tests of secrets play a round twice,
with different secrets, and compare every byte that one waiter is sent. Random rounds are compared
with a separate model of the rules, random comings and goings with a model of the seats, and random
games check every cell of the table and the ranking of the totals.

The scripts in test/ run the built server, by way of harness.stet. run.stet plays 100 full games at
once, flood.stet floods it, and robots.stet measures the robots. `stet prove` proves the claims, and
`stet test --scripts` runs the tests and the scripts.
