// Builds rounds and plans, for tests.
import random { Rng }
import ./name { Name }
import ./deal { Deal }
import ./dessert { Dessert, Order }
import ./game { Game }
import ./hand { Hand }
import ./lift { Bell, Floor, Minute }
import ./outcome { Outcome, settle }

// A hand whose guests want an ice, a souffle and a cake on these floors.
pub fn planned(waiter: Name, floors: [Floor], load: [Dessert], rings: [(Minute, Floor)]) -> Hand {
  orders = List.filled_by(3, i => Order { waiter, dessert: Dessert.all[i], floor: floors[i] })
  var hand = Hand(waiter, orders, rings.map(ring => ring.0))
  hand.load(load)
  for (minute, floor) in rings { hand.ring(Bell { floor, minute }) }
  hand
}

pub fn settled(hands: [Hand]) -> Outcome {
  settle(Deal { guests: hands.flat_map(hand => hand.orders), hands })
}

// Loads some of the waiter's desserts, and rings for their own guests with most of their cards.
pub fn plan_at_random(edit game: Game, waiter: Name, edit rng: Rng) {
  hand = copy game.hand_of(waiter)
  dishes = rng.sample(hand.orders, rng.below(4))
  game.change_plan(waiter, :load(dishes.map(dish => dish.dessert)))
  for card in hand.cards {
    floor = hand.orders[rng.below(hand.orders.size)].floor
    if rng.chance(0.8) {
      game.change_plan(waiter, :ring(Bell { floor, minute: card.minute }))
    }
  }
}
