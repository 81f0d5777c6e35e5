// A game of several rounds: who is playing, their secret hands, and the tips that they've earned.
import random { Rng }
import ./name { Name }
import ./deal { Deal, max_waiters }
import ./dessert { Dessert, Order }
import ./hand { Card, Hand, PlanError }
import ./lift { Bell }
import ./outcome { Outcome }
import ./robot

const min_rounds = 3

// The lift only waits for people who are here, but everybody's plan stands for this round. One who
// is away is dealt into the next round too, and one who has left isn't.
pub type Presence = here | away | left

pub data Player {
  name: Name,
  is_robot: Bool = false,
  tips: Int = 0,
  is_ready: Bool = false,
  presence: Presence = :here,
}

pub fn Player.is_person_here(self) -> Bool { not @is_robot and @presence is :here }

pub type Game {
  pub readonly players: List<Player>,  // in this round's loading order
  pub readonly round: Int = 1,
  pub readonly round_count: Int,
  deal: Deal,  // private, since it has everybody's cards and plans
}
  // Each player has one hand, and the hands are loaded in the order that the players are shown.
  claim @players.all_distinct(player => player.name)
  claim has_ended(@round, @round_count, @players)
    or @deal.hands.map(hand => hand.waiter) == @players.map(player => player.name)

  // Being ready, leaving and any method that's added later all leave the cards and plans alone.
  claim every method except [change_plan, finish_round] {
    @deal == old @deal and @round == old @round and @round_count == old @round_count
  }

// `robots` are those of the waiters whom the server plays.
pub fn Game.new(waiters: [Name], edit rng: Rng, robots: [Name] = []) -> Game {
  require 1 <= waiters.size <= max_waiters
  proved require waiters.all_distinct(name => name)

  claim result.round == 1
    and result.players == waiters.map(name => {
      Player { name, is_robot: robots.has(name), tips: 0, is_ready: false, presence: :here }
    })

  claim any deal_round(players, _) returned dealt {
    players == result.players and dealt == result.deal
  }

  players = waiters.map(name => Player { name, is_robot: robots.has(name) })
  Game {
    players,
    round_count: min_rounds.round_up(waiters.size),  // so that all load first equally often
    deal: deal_round(players, edit rng),
  }
}

// This is the only time that robots plan.
fn deal_round(players: [Player], edit rng: Rng) -> Deal {
  claim result.hands.map(hand => hand.waiter) == players.map(player => player.name)
  claim any deal.deal returned dealt { has_robot_plans(dealt, result, players) }

  waiters = players.map(player => player.name)
  Deal { guests, hands } = deal.deal(waiters, edit rng)
  planned = List.filled_by(players.size, at => {
    if players[at].is_robot { robot.plan(hands[at], waiters, guests) } else { hands[at] }
  })

  Deal { guests, hands: planned }
}

pub fn Game.guests(self) -> [Order] { @deal.guests }

pub fn Game.hand_of(self, waiter: Name) -> read Hand {
  claim result.waiter == waiter and @deal.hands.has(result)
  claim @is_over() or every hand in @deal.hands { hand.waiter != waiter or hand == result }

  @deal.hands.first_where(hand => hand.waiter == waiter) else panic("every player has a hand")
}

pub type PlanChange = load(List<Dessert>) | ring(Bell) | clear

fn PlanChange.apply(self, edit hand: Hand) {
  match self {
    :load(desserts) => hand.load(desserts)
    :ring(bell) => hand.ring(bell)
    :clear => hand.clear()
  }
}

pub fn Game.change_plan(edit self, waiter: Name, change: PlanChange) {
  // Nothing that the other waiters can see changes, and nor does any of their hands.
  claim @players == old @players and @round == old @round and @deal.guests == old @deal.guests
  claim @round_count == old @round_count
  claim @deal.hands.size == old @deal.hands.size
    and every at, hand in old @deal.hands { hand.waiter == waiter or @deal.hands[at] == hand }

  // The waiter's own plan becomes what they asked for, or else it's refused and nothing changes.
  claim succeeds == change.is_allowed((old self).hand_of(waiter))
  claim if succeeds {
    change.is_carried_out((old self).hand_of(waiter), @hand_of(waiter))
  }

  claim if fails { self == old self }
  claim if fails PlanError(why) { why == change.refusal((old self).hand_of(waiter)) }
  claim every at, hand in old @deal.hands { @deal.hands[at].waiter == hand.waiter }

  edit own =
    @deal.hands.first_where(hand => hand.waiter == waiter) else panic("every player has a hand")
  change.apply(edit own)
}

pub fn Game.mark_ready(edit self, waiter: Name) {
  claim @players == (old @players).map(player => {
    Player { ..player, is_ready: player.is_ready or player.name == waiter }
  })

  for edit player in @players {
    if player.name == waiter { player.is_ready = true }
  }
}

pub fn Game.mark_presence(edit self, waiter: Name, presence: Presence) {
  claim @players == (old @players).map(player => {
    Player { ..player, presence: if player.name == waiter { presence } else { player.presence } }
  })

  for edit player in @players {
    if player.name == waiter { player.presence = presence }
  }
}

// The players whom the lift is waiting for.
pub fn Game.unready(self) -> List<Name> {
  claim every name in result {
    any player in @players { player.name == name and player.is_awaited() }
  }

  claim every player in @players { result.has(player.name) == player.is_awaited() }
  claim result == awaited(@players) and result.all_distinct(name => name)

  @players
    .filter(player => not player.is_ready and player.is_person_here())
    .map(player => player.name)
}

pub fn Game.is_deserted(self) -> Bool { not @players.any(player => player.is_person_here()) }

// Whether this round was dealt to two or more people, even if they've since gone.
pub fn Game.has_several_people(self) -> Bool { @players.count(player => not player.is_robot) > 1 }

fn has_ended(round: Int, round_count: Int, players: [Player]) -> Bool {
  round > round_count or players.is_empty()
}

pub fn Game.is_over(self) -> Bool { has_ended(@round, @round_count, @players) }

// The trip that the waiter's plan would make if everybody else passed. The other hands are left
// out, since even the tips from a trip with them would give away their plans.
pub fn Game.preview(self, waiter: Name) -> Outcome {
  claim result.guests == @deal.guests and result.hands == [@hand_of(waiter)]

  // If nobody else has a plan, the real trip has the same load, route and deliveries.
  claim if outcome.settle(@deal) returns real {
    if not @is_over()
        and every hand in @deal.hands { hand.waiter == waiter or not hand.has_plan() } {
      result.load == real.load and result.trip == real.trip
    }
  }

  own = @hand_of(waiter)
  proof outcome.passing_adds_nothing(@deal.hands, own)
  outcome.settle(Deal { guests: @deal.guests, hands: [own] })
}

// After each round, whoever loaded first goes to the back.
fn next_loading_order(players: [Player]) -> List<Player> { players[1..] + players[..1] }

// The order that the players will be in once the last round is over, if they all stay.
pub fn Game.final_order(self) -> List<Player> {
  var players = copy @players
  for _ in @round..=@round_count { players = next_loading_order(players) }
  players
}

// Runs the lift with the plans as they stand, pays the tips, and deals the next round if any.
pub fn Game.finish_round(edit self, edit rng: Rng) -> Outcome {
  require not @is_over()

  // Each player who stays gains exactly this round's tips, and the end of the game is nearer.
  claim result == outcome.settle(old @deal)
  claim @follows(old self)
  claim every player in @players { not player.is_ready and player.presence is not :left }
  claim @is_over() == (old self).is_ending()
  claim @is_over()
    or any deal_round(players, _) returned dealt { players == @players and dealt == @deal }

  settled = outcome.settle(@deal)
  staying = next_loading_order(@players).filter(player => player.presence is not :left)
  @players = staying.map(player => {
    Player { ..player, tips: player.tips + settled.tips(player.name), is_ready: false }
  })

  @round += 1
  if not has_ended(@round, @round_count, @players) { @deal = deal_round(@players, edit rng) }

  settled
}

// Those with the most tips. A tie is shared.
pub fn Game.leaders(self) -> List<Name> {
  claim every player in @players {
    result.has(player.name) == not any other in @players { other.tips > player.tips }
  }

  claim every name in result {
    any player in @players { player.name == name }
  }

  @players
    .filter(player => @players.all(other => other.tips <= player.tips))
    .map(player => player.name)
}

// The rest of this file defines the terms that the claims use.

// Whether `after` is the deal `before` with a plan for each robot, which comes from nothing but its
// own hand, the loading order and the guests.
spec fn has_robot_plans(before: Deal, after: Deal, players: [Player]) -> Bool {
  waiters = before.hands.map(hand => hand.waiter)
  after.guests == before.guests
    and after.hands.size == before.hands.size == players.size
    and every at, hand in before.hands {
      if players[at].is_robot {
        robot.is_planned(hand, after.hands[at])
          and after.hands[at] == robot.plan(hand, waiters, before.guests)
      } else {
        after.hands[at] == hand
      }
    }
}

// Whether nothing has changed since `before` but the players.
pub spec fn Game.keeps_round(self, before: Game) -> Bool {
  @deal == before.deal and @round == before.round and @round_count == before.round_count
}

// Whether it's the same round as `before`, and every hand is as it was, except perhaps `planner`'s.
pub spec fn Game.keeps_hands(self, before: Game, planner: Name?) -> Bool {
  @round == before.round
    and @deal.hands.size == before.deal.hands.size
    and every at, hand in before.deal.hands { hand.waiter == planner or @deal.hands[at] == hand }
}

// Whether nothing has changed since `before` but the plan of `planner`.
pub spec fn Game.is_replanned(self, before: Game, planner: Name) -> Bool {
  @keeps_hands(before, planner)
    and @players == before.players
    and @round_count == before.round_count
    and @deal.guests == before.deal.guests
    and every at, hand in before.deal.hands { @deal.hands[at].waiter == hand.waiter }
}

// Whether this is the round after `before`, with just the players who stayed, and each has gained
// exactly that round's tips.
pub spec fn Game.follows(self, before: Game) -> Bool {
  settled = outcome.settle(before.deal)
  @round == before.round + 1
    and @round_count == before.round_count
    and (every player in @players {
      any was in before.players {
        was.name == player.name
          and was.is_robot == player.is_robot
          and was.presence == player.presence
          and player.tips == was.tips + settled.tips(player.name)
      }
    })
    and every was in before.players {
      (was.presence is :left) != any player in @players { player.name == was.name }
    }
}

// Whether no round comes after this one.
pub spec fn Game.is_ending(self) -> Bool {
  @round >= @round_count or every player in @players { player.presence is :left }
}

// Whether two games differ only in the hands of waiters other than `viewer`.
pub spec fn Game.looks_like(self, other: Game, viewer: Name) -> Bool {
  not @is_over()
    and @players == other.players
    and @round == other.round
    and @round_count == other.round_count
    and @deal.guests == other.deal.guests
    and @deal.hands.size == other.deal.hands.size
    and every at, hand in @deal.hands {
      hand.waiter == other.deal.hands[at].waiter
        and (hand.waiter != viewer or hand == other.deal.hands[at])
    }
}

// Whether a change asks only for desserts and cards that are in the hand, and for nothing twice.
pub spec fn PlanChange.is_allowed(self, hand: Hand) -> Bool {
  match self {
    :load(desserts) => every at, dessert in desserts {
      hand.orders.any(order => order.dessert == dessert) and not desserts[..at].has(dessert)
    }
    :ring(bell) => hand.cards.any(card => card.minute == bell.minute)
    :clear => true
  }
}

// Whether `after` has just what was asked for, and is otherwise the same as `before`.
pub spec fn PlanChange.is_carried_out(self, before: Hand, after: Hand) -> Bool {
  after.waiter == before.waiter and after.orders == before.orders and match self {
    :load(desserts) =>
      after.dishes.map(dish => dish.dessert) == desserts and after.cards == before.cards
    :ring(bell) => after.dishes == before.dishes
      and after.cards == before.cards.map(card => {
        if card.minute == bell.minute { Card { ..card, floor: bell.floor } } else { card }
      })
    :clear => after.dishes.is_empty()
      and after.cards == before.cards.map(card => Card { ..card, floor: none })
  }
}

// Why `apply` would fail, in a form that claims can call.
pub fn PlanChange.refusal(self, hand: Hand) -> PlanError? {
  claim (result is none) == @is_allowed(hand)

  var draft = copy hand
  @apply(edit draft) catch why { return why }
  none
}

// This is `mark_ready` in a form that claims can call.
pub fn Game.after_ready(self, waiter: Name) -> Game {
  var game = copy self
  game.mark_ready(waiter)
  game
}

pub spec fn Player.is_awaited(self) -> Bool {
  not @is_robot and not @is_ready and @presence is :here
}

pub spec fn awaited(players: [Player]) -> [Name] {
  players.filter(player => player.is_awaited()).map(player => player.name)
}

pub spec fn is_away(players: [Player], waiter: Name) -> Bool {
  any player in players { player.name == waiter and player.presence is :away }
}
