# Reviews

## 2027-01-08, after `preview` was added

**No bug was found.**

### What was tried

All of it was on the built server, except the long silence below, which used a simulated clock.

- 1,600 games of random plans for one to four waiters, with rejoins and odd names. Every trip log
  (5,600 rounds), preview (14,400), total and winner matched a model written from README.md.
- 16 clients at once sent 191,000 random lines to four hotels, with hirings, drops, rejoins and
  timeouts. Nothing panicked, no code or previewed plan reached a rival, and no seat was left over.
- Capitals, CR LF, bad UTF-8, huge numbers, lines of 256 and 257 bytes, half a line, a half-closed
  connection, an HTTP request, and a shutdown in mid-round.
- Floods of previews, blank lines, `rules`, and `hire` with `fire`; a rejoin while the old connection
  had stopped reading; and 12,000 games at once.
- The time that a preview takes, which was the same whether or not a rival had a plan.

### For the owner to decide

Each of these was seen, and could hurt a player. None is counted as a bug, since it was asked for or
could fairly be wanted.

1. **Against a rival, a preview promises too much, and doesn't say that it leaves them out.** This is
   the open question in NOTES.md. ann hired otto and played the plain plan for 1,200 rounds. `Your
   tips would be:` averaged 9.6 coins, she really earned 5.3, and the two differed in 89% of rounds.
   It also lists all of otto's desserts as still in the kitchen, though a robot always loads one. The
   real trip would give his plan away. Should the preview itself say "if everybody else passed"?
2. **A late `pass` can count in the next game.** Round 4 ran out, bob typed `start` at once, and
   ann's `pass` for round 4 then arrived. It made her ready in the new round 1, which ran without her.
   The ticket only asked for the 5-second wait in a round that a timeout began, but rule 8 in NOTES.md
   says "never". Should the wait cover a game that starts that soon?
3. **So can one that just misses a rival's `ready` or `pass`.** ann was ready, and typed `pass` to
   take her plan back just after bob had sent the lift. It made her ready in round 2, with no plan.
   Should every round begin with a short wait?
4. **A short drop can cost the whole game.** When bob was cut off, ann played all four rounds in
   under a second, and his code was then refused. When both were cut off together, as on a shared
   network, or when ann was cut off from a game with a robot, the game ended at once. Should a seat
   be kept for a little while?
5. **A quiet waiter can be dealt in and dropped in the same moment.** ann waited 29 minutes, and then
   bob hired otto, started and quit. When round 1 ran out, she was shown round 2 with `The lift leaves
   when you type ready.`, and at once `Goodbye: you were silent for too long.` That ended her game.
   Should the 30 minutes start again when a deadline ends?
6. **Many robots at once hold up every hotel.** One connection that raced through games with three
   robots delayed another hotel by at worst 5 ms, but 100 did so by 0.26 s. When the rounds of 100
   hotels with two robots each ran out together, the delay was 0.2 s, and with 1,000 it was 1.9 s. Is
   the tenth of a second in NOTES.md meant to hold for more than one racing connection?
