// One hotel: the waiters who play together, and what each of them has yet to be told.
part hotel/mail, hotel/secrecy, hotel/staff, hotel/terms

import random
import ./command { Move }
import ./deal { max_waiters }
import ./game { Game, PlanChange, Player, Presence, awaited, is_away }
import ./hand { Hand, PlanError }
import ./help
import ./name { Name }
import ./seat { Holder, Outbox, Seat }
import ./trip_log
import ./view

const reminder_time = 30s  // This long before the lift leaves, the unready are reminded.

// After a round runs out, a `ready` or a `pass` that comes this soon was probably meant for it.
const looking_time = 5s

// People read the rules, wait for friends and think, even in mid-line.
pub const silence_limit = 30m

pub table Refusal | advice: Str {
  name_taken      | "somebody in that hotel has that name."
  hotel_full      | "that hotel has four waiters. Pick another with join NAME HOTEL."
  hotel_busy      | "that hotel is in the middle of a game. Pick another with join NAME HOTEL."
  no_such_seat    | "no seat matches that."
  no_room_to_hire | "this hotel already has four waiters."
  no_such_robot   | "no robot here has that name."
  already_started | "the game has already started."
  not_started     | "no game is running. Type start when everybody is here."
  empty_plan      | "your plan for this round is empty. Use load and ring, or type pass."
  too_soon        | "a new round has just begun. Look at it first."
}

pub Refusal is Shown {
  fn text(self) -> Text { @advice }
}

data Countdown { ends: MonotonicTime, needs_reminder: Bool }

pub type Hotel {
  name: Name,
  planning_time: Duration,
  seats: Map<Name, Seat> = Map(),  // one for each person or robot, in order of arrival
  game: Game? = none,
  countdown: Countdown? = none,        // for the round that's being planned
  ready_from: MonotonicTime? = none,   // set when a round runs out, and kept from game to game
  quiet_until: MonotonicTime? = none,  // Nobody is disconnected for silence before this.
}
  // Only these change the game, and each says what it does to the hands.
  claim every pub method except [join, rejoin, leave, cut_off, play, tick] { @game == old @game }

  // This isn't a plain claim, because the private methods run partway through a change.
  claim every pub method {
    if cannot_stall(old self) { cannot_stall(self) }
  }

  // Nothing puts off a round's deadline.
  claim every pub method {
    old @game is none
      or @game is none
      or Hotel.run_lift called
      or @countdown?.ends == (old @countdown)?.ends
  }

  // A new round begins with nobody who is ready or has left.
  claim every pub method { @game?.round == (old @game)?.round or is_fresh(self) }

  // Only the clock makes anybody wait to be ready, and nothing cuts that wait short.
  claim every method except [tick] { @ready_from == old @ready_from }

  // Only these give a seat to a connection, and only the seat that they name.
  claim every method except [join, welcome, rejoin] { keeps_seats(old self, self, none) }

  // In mid-game, only leaving costs anybody their seat.
  claim every pub method except [leave] { @game is none or @seats.keys() == old @seats.keys() }

  claim every method { @planning_time == old @planning_time }

pub fn Hotel.new(name: Name, planning_time: Duration) -> Hotel {
  claim cannot_stall(result)

  Hotel { name, planning_time }
}

// What's left once the last person has gone: no robots, but the same wait to be ready.
pub fn Hotel.emptied(self) -> Hotel {
  claim cannot_stall(result)

  Hotel { name: @name, planning_time: @planning_time, ready_from: @ready_from }
}

// Whether a round for two or more people is being planned.
fn Hotel.is_busy(self) -> Bool { @game is some(game) and game.has_several_people() }

// Whether its waiters are kept, however long ago they last typed.
pub fn Hotel.allows_silence(self, now: MonotonicTime) -> Bool {
  @countdown is not none or (@quiet_until is some(moment) and now < moment)
}

fn Hotel.go_on_without(edit self, waiter: Name, presence: Presence) {
  proved require presence is not :here

  // The lift leaves at once if it was waiting for nobody else.
  claim if old @game is some(was) { (@game?.round != was.round) == awaits_only(old self, waiter) }
  claim if @game?.round == (old @game)?.round { identical(self, Hotel { ..old self, game: @game }) }
  claim if can_go_on_without(old self, waiter, presence) { cannot_stall(self) }

  edit game = @game else return
  game.mark_presence(waiter, presence)
  if game.unready().is_empty() { @run_lift() }
}

pub fn Hotel.play(edit self, waiter: Name, move: Move, now: MonotonicTime) {
  // A move can't send the lift before the others are ready, or change their hands.
  claim before Hotel.run_lift(_) { move is :ready | :pass and awaits_only(old self, waiter) }
  claim before Hotel.run_lift(hotel) { keeps_hands(old self, hotel, planner_of(move, waiter)) }
  claim Hotel.run_lift called or keeps_hands(old self, self, planner_of(move, waiter))

  // Nobody is counted as gone, and only the waiter can be counted as ready, by asking to be.
  claim before Hotel.run_lift(hotel) { marks_only(old self, hotel, readied: waiter) }
  claim Hotel.run_lift called
    or marks_only(
      old self,
      self,
      readied: if succeeds and move is :ready | :pass { waiter } else { none },
    )

  // The waiter's own plan becomes what they asked for, if their hand allows it.
  claim if move is :plan(change) and old @game is some(was) and @game is some(game) {
    hand = was.hand_of(waiter)
    game.is_replanned(was, waiter)
      and if change.is_allowed(hand) {
        succeeds and change.is_carried_out(hand, game.hand_of(waiter))
      } else {
        fails and game == was
      }
  }

  // A robot is hired or fired exactly when it may be, and no person loses their seat to that.
  claim if move is :hire(robot) {
    succeeds == (old @game is none and not (old @seats).has(robot) and old @seats.size < 4)
      and if succeeds {
        @seats.keys() == old @seats.keys() + [robot] and has_robot(self, robot)
      }
  }

  claim if move is :fire(robot) {
    succeeds == (old @game is none and has_robot(old self, robot))
      and if succeeds { unseats_only(old self, self, robot) }
  }

  claim if move is :hire(_) | :fire(_) {
    keeps_people(old self, self) and (succeeds or identical(self, old self))
  }

  // Unless it's too soon, a waiter can always be ready, by passing if they have no plan, and the
  // last one sends the lift.
  claim if move is :ready | :pass and old @game is some(was) {
    succeeds
        == (not (old self).is_too_soon(now) and (move is :pass or was.hand_of(waiter).has_plan()))
      and (@game?.round != was.round) == (succeeds and awaits_only(old self, waiter))
  }

  claim if move is :ready | :pass and old @game is not none and (old self).is_too_soon(now) {
    fails Refusal.too_soon and identical(self, old self)
  }

  claim if move is :ready | :pass and old @game is none {
    fails Refusal.not_started and identical(self, old self)
  }

  // A preview works at any time in a round. It's sent to the waiter alone, and changes nothing
  // else.
  claim if move is :preview {
    if old @game is some(game) {
      succeeds
        and were_told(old self, self, [waiter], view.describe_preview(game, waiter))
        and identical(self, Hotel { ..old self, seats: @seats })
    } else {
      fails Refusal.not_started and identical(self, old self)
    }
  }

  claim if move is :preview { Hotel.run_lift never called }

  match move {
    :hire(robot) => @hire(waiter, robot)
    :fire(robot) => @fire(waiter, robot)
    :start => @start(waiter)
    :look => @look(waiter, now)
    :preview => @preview(waiter)
    :plan(change) => @change_plan(waiter, change)
    :ready | :pass if @game is not none and @is_too_soon(now) => fail Refusal.too_soon
    :ready => @ready(waiter)
    :pass => @pass(waiter)
  }
}

pub fn Hotel.is_too_soon(self, now: MonotonicTime) -> Bool {
  @ready_from is some(moment) and now < moment
}

// Each deal has a seed of its own, so that earlier deals give away nothing about it.
fn fresh_rng() -> random.Rng { random.new(Random.bytes(8).load_le64(0)) }

fn Hotel.start(edit self, waiter: Name) {
  require not @seats[waiter].is_robot()  // A game needs a person to wait for.

  claim if cannot_stall(old self) { cannot_stall(self) }

  if @game is not none { fail Refusal.already_started }
  var rng = fresh_rng()
  @game = Game(@seats.keys(), edit rng, @robots())
  prove @game is some(game)
    and any player in game.players { player.name == waiter and player.is_awaited() }
  prove has_its_players(self)
  @tell_everyone("{waiter} starts the game.")
  @begin_round()
  @tell_everyone(help.first_steps)
}

fn Hotel.begin_round(edit self) {
  claim @seats.keys() == old @seats.keys() and is_timed(self) and keeps_robots(old self, self)
  claim has_rivals(self) or @countdown == old @countdown
  claim if has_rivals(self) {
    any Clock.monotonic returned now { @countdown?.ends == now + @planning_time }
  }

  now = Clock.monotonic()
  @quiet_until = now + silence_limit

  // A person who is alone holds nobody up but robots, and can take their time.
  if @is_busy() {
    ends = now + @planning_time
    @countdown = Countdown { ends, needs_reminder: @planning_time > reminder_time }
  }

  @tell_everyone("")
  for waiter in @seats.keys() { @show_round(waiter, now) }
}

// Leaves the hotel with no game and no deadline.
fn Hotel.take_game(edit self) -> Game? {
  if @countdown.take() is not none { @quiet_until = Clock.monotonic() + silence_limit }
  @game.take()
}

fn Hotel.look(edit self, waiter: Name, now: MonotonicTime) {
  if @game is none { fail Refusal.not_started }
  @show_round(waiter, now)
}

fn Hotel.show_round(edit self, waiter: Name, now: MonotonicTime) {
  claim @seats.keys() == old @seats.keys() and was_shown(self, waiter, old @seats[waiter], now)
  claim every other: Name {
    other == waiter or @seats.get(other) == (old @seats).get(other)
  }

  game = @game else panic("there's only a round in a game")
  @tell(waiter, view.describe_round(game, waiter))
  time_left = @countdown.map(countdown => countdown.ends - now)
  @tell(waiter, view.describe_departure(time_left))
}

fn Hotel.preview(edit self, waiter: Name) {
  game = @game else fail Refusal.not_started
  @tell(waiter, view.describe_preview(game, waiter))
}

fn Hotel.change_plan(edit self, waiter: Name, change: PlanChange) {
  claim if old @game is some(was) {
    succeeds or (fails PlanError(why) and why == change.refusal(was.hand_of(waiter)))
  }

  claim if succeeds and @game is some(game) {
    were_told(old self, self, [waiter], view.describe_plan(game.hand_of(waiter)))
  }

  claim identical(
    self,
    if fails { old self } else { Hotel { ..old self, game: @game, seats: @seats } },
  )
  claim if old @game is some(was) {
    @game is some(game)
      and game.is_replanned(was, waiter)
      and (succeeds or change is not :clear)
      and every viewer: Name {
        viewer == waiter or was.is_over() or was.looks_like(game, viewer)
      }
  }

  claim if cannot_stall(old self) { cannot_stall(self) }

  edit game = @game else fail Refusal.not_started
  game.change_plan(waiter, change)
  @tell(waiter, view.describe_plan(game.hand_of(waiter)))
}

// An empty plan is refused, so that a `ready` which arrives just after its round has ended doesn't
// throw away the next one.
fn Hotel.ready(edit self, waiter: Name) {
  claim if succeeds { others_heard_ready(old self, self, waiter) }

  game = @game else fail Refusal.not_started
  if not game.hand_of(waiter).has_plan() { fail Refusal.empty_plan }
  @mark_ready(waiter)
}

// To the others, this looks just like `ready`.
fn Hotel.pass(edit self, waiter: Name) {
  claim if old @game is some(was) {
    succeeds and (@game?.round != was.round) == awaits_only(old self, waiter)
  } else {
    fails and identical(self, old self)
  }

  claim if succeeds { others_heard_ready(old self, self, waiter) }
  claim heard_own_pass(old self, self, waiter)

  @change_plan(waiter, :clear)
  spec cleared = self
  @mark_ready(waiter)

  // Being ready leaves the plan that was shown alone. The proof is much slower without this step.
  prove if cleared.game is some(was) and @game is some(game) and game.round == was.round {
    game.hand_of(waiter) == was.hand_of(waiter)
      and @seats[waiter] == cleared.seats[waiter].after(view.describe_ready(waiter, game.unready()))
  }
}

fn Hotel.mark_ready(edit self, waiter: Name) {
  claim if old @game is some(was) {
    succeeds and (@game?.round != was.round) == awaits_only(old self, waiter)
  }

  claim if old @game is some(was) and @game is some(game) and game.round == was.round {
    game == was.after_ready(waiter)
      and identical(self, Hotel { ..old self, game: @game, seats: @seats })
  }

  claim if old @game is some(was) and @game is some(game) and game.round == was.round {
    listeners = if awaited(was.players).has(waiter) { @seats.keys() } else { [waiter] }
    were_told(old self, self, listeners, view.describe_ready(waiter, game.unready()))
  }

  claim if cannot_stall(old self) { cannot_stall(self) }

  edit game = @game else fail Refusal.not_started
  is_news = game.unready().has(waiter)
  game.mark_ready(waiter)
  unready = game.unready()
  if unready.is_empty() {
    @tell_everyone("{waiter} is ready.")
    return @run_lift()
  }

  line = view.describe_ready(waiter, unready)
  if is_news { @tell_everyone(line) } else { @tell(waiter, line) }
}

fn Hotel.run_lift(edit self) {
  // The lift runs once, with the plans as they stand.
  claim before Game.finish_round(settled, _) { settled == old @game }
  claim Game.finish_round.calls.size == 1
  claim @game?.round != (old @game)?.round and is_fresh(self)
  claim if has_its_players(old self) { cannot_stall(self) }

  // The game goes on, with the tips paid, unless that was its last round or no person is here.
  claim if old @game is some(was) {
    if @game is some(game) {
      game.follows(was) and not game.is_over()
    } else {
      was.is_ending()
        or every player in was.players { player.is_robot or player.presence is not :here }
    }
  }

  // Just the waiters who are away lose their seats, and only as the game ends.
  claim if @game is not none { @seats.keys() == old @seats.keys() }
  claim if @game is none and old @game is some(was) {
    every name: Name {
      @seats.has(name) == ((old @seats).has(name) and not is_away(was.players, name))
    }
  }

  var game = @take_game() else panic("the lift only runs in a game")
  var rng = fresh_rng()
  round = game.round
  outcome = game.finish_round(edit rng)
  @tell_everyone("\n== Trip log for round {round} ==\n{trip_log.describe(outcome)}")
  for waiter in @seats.keys() {
    @tell(waiter, "Your tips this round: {outcome.tips(waiter).with_noun("coin", "coins")}.")
  }

  if game.is_over() or game.is_deserted() {
    @close_game(game)
  } else {
    @game = game
    prove keeps_robots(old self, self)
    prove if has_its_players(old self) { has_its_players(self) }
    @begin_round()
  }
}

fn Hotel.close_game(edit self, game: Game) {
  claim every name: Name {
    @seats.has(name) == ((old @seats).has(name) and not is_away(game.players, name))
  }

  @tell_everyone("\n{view.describe_result(game)}\nType start to play again.")
  for at, player in game.players {
    invariant keeps_seats(old self, self, none)
    invariant every name: Name {
      @seats.has(name) == ((old @seats).has(name) and not is_away(game.players[..at], name))
    }

    if player.presence is :away { @unseat(player.name, view.describe_leaving(player.name)) }
  }
}

// Whether `tick` has anything to do.
pub fn Hotel.is_due(self, now: MonotonicTime) -> Bool {
  claim if is_overdue(self, now) { result }

  countdown = @countdown else return false
  now >= countdown.ends or (countdown.needs_reminder and now >= countdown.ends - reminder_time)
}

pub fn Hotel.tick(edit self, now: MonotonicTime) {
  claim (Hotel.run_lift called) == is_overdue(old self, now)
  claim before Hotel.run_lift(hotel) { hotel.game == old @game }
  claim Hotel.run_lift called or (@game == old @game and @ready_from == old @ready_from)

  // It's too soon to be ready for exactly 5 seconds after a round runs out, even a game's last.
  claim if is_overdue(old self, now) {
    every later: MonotonicTime { @is_too_soon(later) == (later < now + 5s) }
  }

  if not @is_due(now) { return }
  edit countdown = @countdown else panic("a hotel that's due has a countdown")
  if now >= countdown.ends {
    @tell_everyone("Time is up. The lift leaves with the plans as they stand.")
    @run_lift()
    @ready_from = now + looking_time
    return
  }

  countdown.needs_reminder = false
  reminder = "Hurry! {view.describe_departure(countdown.ends - now)}"
  game = @game else panic("a countdown only runs in a game")
  @tell_each(game.unready(), reminder)
}
