// Builds rounds by hand, for tests.
import ./name { Name }
import ./deal { Deal }
import ./dessert { Dessert, Order }
import ./hand { Hand }
import ./lift { Bell, Floor, Minute }
import ./outcome { Outcome, settle }

// A hand whose guests want an ice, a souffle and a cake on these floors.
pub fn planned(waiter: Name, floors: [Floor], load: [Dessert], rings: [(Minute, Floor)]) -> Hand {
  orders = List.filled_by(3, i => Order { waiter, dessert: Dessert.all[i], floor: floors[i] })
  var hand = Hand(waiter, orders, rings.map(ring => ring.0))
  hand.load(load)
  for (minute, floor) in rings { hand.ring(Bell { floor, minute }) }
  hand
}

pub fn settled(hands: [Hand]) -> Outcome {
  settle(Deal { guests: hands.flat_map(hand => hand.orders), hands })
}
