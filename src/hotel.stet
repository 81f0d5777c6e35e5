// One hotel: the waiters who play together. This file has what always holds of it, and what each
// move does. Its parts carry the moves out.
part hotel/mail, hotel/rounds, hotel/secrecy, hotel/staff, hotel/terms, hotel/timing

import random
import ./command { Move }
import ./deal { max_waiters }
import ./game { Game, PlanChange, Player, Presence, awaited, is_away }
import ./hand { Hand, PlanError }
import ./help
import ./name { Name }
import ./seat { Holder, Outbox, Seat }
import ./trip_log
import ./view

pub table Refusal | advice: Str {
  name_taken      | "somebody in that hotel has that name."
  hotel_full      | "that hotel has four waiters. Pick another with join NAME HOTEL."
  hotel_busy      | "that hotel is in the middle of a game. Pick another with join NAME HOTEL."
  no_such_seat    | "no seat matches that."
  no_room_to_hire | "this hotel already has four waiters."
  no_such_robot   | "no robot here has that name."
  already_started | "the game has already started."
  not_started     | "no game is running. Type start when everybody is here."
  empty_plan      | "your plan for this round is empty. Use load and ring, or type pass."
  too_soon        | "a new round has just begun. Look at it first."
}

pub Refusal is Shown {
  fn text(self) -> Text { @advice }
}

pub type Hotel {
  name: Name,
  planning_time: Duration,
  seats: Map<Name, Seat> = Map(),  // one for each person or robot, in order of arrival
  game: Game? = none,
  countdown: Countdown? = none,        // for the round that's being planned
  ready_from: MonotonicTime? = none,   // set when a round runs out, and kept from game to game
  quiet_until: MonotonicTime? = none,  // Nobody is disconnected for silence before this.
}
  // Only these change the game, and each says what it does to the hands.
  claim every pub method except [join, rejoin, leave, cut_off, play, tick] { @game == old @game }

  // This isn't a plain claim, because the private methods run partway through a change.
  claim every pub method {
    if cannot_stall(old self) { cannot_stall(self) }
  }

  // Nothing puts off a round's deadline.
  claim every pub method {
    old @game is none
      or @game is none
      or Hotel.run_lift called
      or @countdown?.ends == (old @countdown)?.ends
  }

  // A new round begins with nobody who is ready or has left.
  claim every pub method { @game?.round == (old @game)?.round or is_fresh(self) }

  // Only the clock makes anybody wait to be ready, and nothing cuts that wait short.
  claim every method except [tick] { @ready_from == old @ready_from }

  // Only these give a seat to a connection, and only the seat that they name.
  claim every method except [join, welcome, rejoin] { keeps_seats(old self, self, none) }

  // In mid-game, only leaving costs anybody their seat.
  claim every pub method except [leave] { @game is none or @seats.keys() == old @seats.keys() }

  claim every method { @planning_time == old @planning_time }

pub fn Hotel.new(name: Name, planning_time: Duration) -> Hotel {
  claim cannot_stall(result)

  Hotel { name, planning_time }
}

// What's left once the last person has gone: no robots, but the same wait to be ready.
pub fn Hotel.emptied(self) -> Hotel {
  claim cannot_stall(result)

  Hotel { name: @name, planning_time: @planning_time, ready_from: @ready_from }
}

pub fn Hotel.play(edit self, waiter: Name, move: Move, now: MonotonicTime) {
  // A move can't send the lift before the others are ready, or change their hands.
  claim before Hotel.run_lift(_) { move is :ready | :pass and awaits_only(old self, waiter) }
  claim before Hotel.run_lift(hotel) { keeps_hands(old self, hotel, planner_of(move, waiter)) }
  claim Hotel.run_lift called or keeps_hands(old self, self, planner_of(move, waiter))

  // Nobody is counted as gone, and only the waiter can be counted as ready, by asking to be.
  claim before Hotel.run_lift(hotel) { marks_only(old self, hotel, readied: waiter) }
  claim Hotel.run_lift called
    or marks_only(
      old self,
      self,
      readied: if succeeds and move is :ready | :pass { waiter } else { none },
    )

  // The waiter's own plan becomes what they asked for, if their hand allows it.
  claim if move is :plan(change) and old @game is some(was) and @game is some(game) {
    hand = was.hand_of(waiter)
    game.is_replanned(was, waiter)
      and if change.is_allowed(hand) {
        succeeds and change.is_carried_out(hand, game.hand_of(waiter))
      } else {
        fails and game == was
      }
  }

  // A robot is hired or fired exactly when it may be, and no person loses their seat to that.
  claim if move is :hire(robot) {
    succeeds == (old @game is none and not (old @seats).has(robot) and old @seats.size < 4)
      and if succeeds {
        @seats.keys() == old @seats.keys() + [robot] and has_robot(self, robot)
      }
  }

  claim if move is :fire(robot) {
    succeeds == (old @game is none and has_robot(old self, robot))
      and if succeeds { unseats_only(old self, self, robot) }
  }

  claim if move is :hire(_) | :fire(_) {
    keeps_people(old self, self) and (succeeds or identical(self, old self))
  }

  // Unless it's too soon, a waiter can always be ready, by passing if they have no plan, and the
  // last one sends the lift.
  claim if move is :ready | :pass and old @game is some(was) {
    succeeds
        == (not (old self).is_too_soon(now) and (move is :pass or was.hand_of(waiter).has_plan()))
      and (@game?.round != was.round) == (succeeds and awaits_only(old self, waiter))
  }

  claim if move is :ready | :pass and old @game is not none and (old self).is_too_soon(now) {
    fails Refusal.too_soon and identical(self, old self)
  }

  claim if move is :ready | :pass and old @game is none {
    fails Refusal.not_started and identical(self, old self)
  }

  // A preview works at any time in a round. It's sent to the waiter alone, and changes nothing
  // else.
  claim if move is :preview {
    if old @game is some(game) {
      succeeds
        and were_told(old self, self, [waiter], view.describe_preview(game, waiter))
        and identical(self, Hotel { ..old self, seats: @seats })
    } else {
      fails Refusal.not_started and identical(self, old self)
    }
  }

  claim if move is :preview { Hotel.run_lift never called }

  match move {
    :hire(robot) => @hire(waiter, robot)
    :fire(robot) => @fire(waiter, robot)
    :start => @start(waiter)
    :look => @look(waiter, now)
    :preview => @preview(waiter)
    :plan(change) => @change_plan(waiter, change)
    :ready => @ready(waiter, now)
    :pass => @pass(waiter, now)
  }
}
