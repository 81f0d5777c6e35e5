# Reviews

The owner has since decided all ten questions below. 1, 2, 5, 7 and 8 led to changes, which
README.md and NOTES.md describe. The other five stay as they were.

## 2027-01-08, after `preview` was added

**No bug was found.**

### What was tried

All of it was on the built server, except the long silence below, which used a simulated clock.

- 1,600 games of random plans for one to four waiters, with rejoins and odd names. Every trip log
  (5,600 rounds), preview (14,400), total and winner matched a model written from README.md.
- 16 clients at once sent 191,000 random lines to four hotels, with hirings, drops, rejoins and
  timeouts. Nothing panicked, no code or previewed plan reached a rival, and no seat was left over.
- Capitals, CR LF, bad UTF-8, huge numbers, lines of 256 and 257 bytes, half a line, a half-closed
  connection, an HTTP request, and a shutdown in mid-round.
- Floods of previews, blank lines, `rules`, and `hire` with `fire`; a rejoin while the old connection
  had stopped reading; and 12,000 games at once.
- The time that a preview takes, which was the same whether or not a rival had a plan.

### For the owner to decide

Each of these was seen, and could hurt a player. None is counted as a bug, since it was asked for or
could fairly be wanted.

1. **Against a rival, a preview promises too much, and doesn't say that it leaves them out.** This is
   the open question in NOTES.md. ann hired otto and played the plain plan for 1,200 rounds. `Your
   tips would be:` averaged 9.6 coins, she really earned 5.3, and the two differed in 89% of rounds.
   It also lists all of otto's desserts as still in the kitchen, though a robot always loads one. The
   real trip would give his plan away. Should the preview itself say "if everybody else passed"?
2. **A late `pass` can count in the next game.** Round 4 ran out, bob typed `start` at once, and
   ann's `pass` for round 4 then arrived. It made her ready in the new round 1, which ran without her.
   The ticket only asked for the 5-second wait in a round that a timeout began, but rule 8 in NOTES.md
   says "never". Should the wait cover a game that starts that soon?
3. **So can one that just misses a rival's `ready` or `pass`.** ann was ready, and typed `pass` to
   take her plan back just after bob had sent the lift. It made her ready in round 2, with no plan.
   Should every round begin with a short wait?
4. **A short drop can cost the whole game.** When bob was cut off, ann played all four rounds in
   under a second, and his code was then refused. When both were cut off together, as on a shared
   network, or when ann was cut off from a game with a robot, the game ended at once. Should a seat
   be kept for a little while?
5. **A quiet waiter can be dealt in and dropped in the same moment.** ann waited 29 minutes, and then
   bob hired otto, started and quit. When round 1 ran out, she was shown round 2 with `The lift leaves
   when you type ready.`, and at once `Goodbye: you were silent for too long.` That ended her game.
   Should the 30 minutes start again when a deadline ends?
6. **Many robots at once hold up every hotel.** One connection that raced through games with three
   robots delayed another hotel by at worst 5 ms, but 100 did so by 0.26 s. When the rounds of 100
   hotels with two robots each ran out together, the delay was 0.2 s, and with 1,000 it was 1.9 s. Is
   the tenth of a second in NOTES.md meant to hold for more than one racing connection?

## 2027-01-08, a second look at the same code

**No bug was found.**

### What was tried

All of it was on the built server, in real time, and aimed at what the review above left out.

- 3,000 games (11,011 rounds) with robots, 1,374 quits and 1,816 drops, so that the menu and the cards
  changed in mid-game. Loading, deliveries, tips and winners matched a new model, and no robot rang
  a card that it couldn't have been dealt.
- 160,000 deals on one pair of connections. Floors and cards were even, and a rival's cards showed no
  link to any guest's floor, to my cards or to their last hand. Memory didn't grow. 30,000 codes all
  differed.
- 40 minutes of silence: before joining, between games, in mid-line, and through a whole game. Nobody
  was dropped while their round had a deadline, and a line that was finished after 33 minutes counted.
- A waiter who stopped reading, and could rejoin after being cut off a minute later; a server that
  was frozen across a deadline; a full server; and a shutdown in the last round, which named no winner.
- Memory limits of 16 to 256 MB, with nearly every slot flooding and never reading. The ten ordinary
  games beside them went on, and no seat was left over.
- First lines that resemble HTTP or telnet's greeting, lines sent a byte at a time, odd Unicode and
  numerals, bad options, and 1,500 robot games sent in one write.

### For the owner to decide

These add to the six above. Each was seen, and none breaks a rule in README.md or NOTES.md.

7. **A rival can throw out a waiter who is on a slow link, and then win.** bob sent `rejoin` over and
   over, and each one sent ann `bob is back.` She was reading 20 KB a second, and after 18 seconds
   (105,000 rejoins) she was cut off for falling too far behind. bob then played all four rounds in
   2 ms and won 38 to 0, and her code was refused (see 4). With a name of 16 letters, cutting her off
   took 3 seconds. Between games, `hire x` and `fire x` on one connection cost her the seat in 0.3
   seconds, even at 1 MB a second. Should there be a limit on the news that one waiter can cause?
8. **A passer-by can wipe out a game against robots.** ann was in the last round against otto, pia
   and rex, when zed joined and at once quit. Her game ended with no totals, and rex stayed gone. The
   ticket asks for this, but it can happen to anybody who follows README.md into `grand`. Should she
   be shown the totals, or be advised to pick a hotel of her own?
9. **A full server refuses `rejoin`.** With 128 file descriptors, 78 connections that each typed `help`
   and never joined filled it, and each may stay for 30 minutes. ann's `rejoin` in mid-game got
   `Goodbye: the server is full.` Should a connection that hasn't joined give up its place?
10. **Robots slow a shutdown.** Stopping took 3.2 seconds with 1,500 games of two people and two
    robots, and 9.6 with 4,000, where 4,000 games without robots took 0.5. With 7,400 it was still
    running after 15 seconds. The server is set to stop within 4. Does that matter at this size?
