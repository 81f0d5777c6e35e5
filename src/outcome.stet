// Turns the waiters' plans into a trip, and the trip into tips.
import ./name { Name }
import ./deal { Deal, Guests }
import ./dessert { Dessert, Order }
import ./hand { Hand }
import ./trip { Delivery, Trip }

pub const lift_capacity = 6
pub const stray_tip = 1  // for a good dessert that somebody else ordered

pub data Outcome {
  guests: Guests,
  hands: List<Hand>,     // the plans, which are no longer secret
  load: List<Order>,     // what the lift set off with, frontmost first
  kitchen: List<Order>,  // what wasn't offered to the lift, or didn't fit
  trip: Trip,
}

// The waiters take turns: everybody's first dish, then everybody's second, and so on.
fn loading_line(hands: [Hand]) -> List<Order> {
  claim result == in_turns(hands)
  claim every dish in result {
    any hand in hands { hand.dishes.has(dish) }
  }

  claim every hand in hands {
    every dish in hand.dishes { result.has(dish) }
  }

  var line = List<Order>()
  for turn in 0..Dessert.all.size { line.append(hands.filter_map(hand => hand.dishes.get(turn))) }
  line
}

pub fn settle(deal: Deal) -> Outcome {
  claim result.guests == deal.guests and result.load.size <= lift_capacity
  claim result.hands == deal.hands
  claim result.trip == trip.run(result.load, deal.hands.flat_map(hand => hand.bells()))

  // The lift is loaded from the plans, in turns, and the dishes leave in that order.
  claim result.load == in_turns(deal.hands).first_items(6)
  claim result.trip.deliveries.map(delivery => delivery.dish) + result.trip.aboard == result.load

  // No dish is loaded against its waiter's wishes, and none is left behind while there's room.
  claim every dish in result.load {
    any hand in deal.hands { hand.dishes.has(dish) }
  }

  claim result.load.size == 6 or every hand in deal.hands {
    every dish in hand.dishes { result.load.has(dish) }
  }

  // Every dessert ends the round in the kitchen, in the lift or on exactly one floor, and no other
  // dessert turns up anywhere.
  claim every dish: Order {
    places(result, dish) == if deal.guests.has(dish) { 1 } else { 0 }
  }

  var kitchen: List<Order> = deal.guests, load = List<Order>()
  for dish in loading_line(deal.hands).first_items(lift_capacity) {
    invariant is_permutation(kitchen + load, deal.guests)

    at = kitchen.find(dish) else panic("a waiter loads only their own orders, once each")
    load.push(kitchen.remove(at))
  }

  prove every dish: Order {
    deal.guests.count_of(dish) == if deal.guests.has(dish) { 1 } else { 0 }
  }

  prove every dish: Order {
    kitchen.count_of(dish) + load.count_of(dish) == deal.guests.count_of(dish)
  }

  bells = deal.hands.flat_map(hand => hand.bells())
  Outcome { guests: deal.guests, hands: deal.hands, trip: trip.run(load, bells), load, kitchen }
}

// Waiters who have no plan make no difference to what's loaded or to the bells that ring.
pub proof fn passing_adds_nothing(hands: [Hand], planner: Hand) {
  claim if plans_alone(hands, planner) {
    in_turns(hands) == in_turns([planner])
      and hands.flat_map(hand => hand.bells()) == [planner].flat_map(hand => hand.bells())
  }

  if plans_alone(hands, planner) {
    prove hands.filter(hand => hand.waiter == planner.waiter) == [planner]
    filter_flat_map(hands, hand => hand.waiter == planner.waiter, hand => hand.bells())
    passing_offers_nothing(hands, planner.waiter, 0)
    passing_offers_nothing(hands, planner.waiter, 1)
    passing_offers_nothing(hands, planner.waiter, 2)
  }
}

spec fn plans_alone(hands: [Hand], planner: Hand) -> Bool {
  hands.has(planner)
    and hands.all_distinct(hand => hand.waiter)
    and every hand in hands { hand.waiter == planner.waiter or not hand.has_plan() }
}

proof fn passing_offers_nothing(hands: [Hand], planner: Name, place: Int) {
  require every hand in hands { hand.waiter == planner or hand.dishes.is_empty() }

  claim offered(hands, place) == offered(hands.filter(hand => hand.waiter == planner), place)

  if not hands.is_empty() {
    passing_offers_nothing(hands[..hands.size - 1], planner, place)
  }
}

spec fn in_turns(hands: [Hand]) -> [Order] {
  offered(hands, 0) + offered(hands, 1) + offered(hands, 2)
}

// The dish at this place in each plan that's long enough, in the waiters' order.
spec fn offered(hands: [Hand], place: Int) -> [Order] {
  hands.filter_map(hand => hand.dishes.get(place))
}

spec fn places(outcome: Outcome, dish: Order) -> Int {
  outcome.kitchen.count_of(dish)
    + outcome.trip.aboard.count_of(dish)
    + outcome.trip.deliveries.map(delivery => delivery.dish).count_of(dish)
}

pub data Tip { waiter: Name, coins: Int }

// A guest tips their own waiter, whoever loaded the dish.
pub fn tip_for(delivery: Delivery, guests: Guests) -> Tip? {
  claim (result is not none)
    == (delivery.condition is :good and any guest in guests { guest.floor == delivery.floor })
  claim if result is some(tip) {
    every guest in guests {
      if guest.floor == delivery.floor {
        tip.waiter == guest.waiter
          and tip.coins == if guest == delivery.dish { guest.dessert.tip } else { stray_tip }
      }
    }
  }

  // A dish never costs a waiter coins, and never earns more than its own guest would have given.
  claim if result is some(tip) { 1 <= tip.coins <= delivery.dish.dessert.tip }

  if delivery.condition is not :good { return none }
  guest = try guests.first_where(order => order.floor == delivery.floor)
  coins = if guest == delivery.dish { guest.dessert.tip } else { stray_tip }
  Tip { waiter: guest.waiter, coins }
}

// What one delivery is worth to a waiter, by README.md's numbers.
spec fn worth(delivery: Delivery, waiter: Name, guests: Guests) -> Int {
  is_my_guest = any guest in guests { guest.floor == delivery.floor and guest.waiter == waiter }
  if delivery.condition is not :good or not is_my_guest { return 0 }
  if delivery.floor != delivery.dish.floor or not guests.has(delivery.dish) { return 1 }
  match delivery.dish.dessert {
    :ice => 5
    :souffle => 4
    :cake => 3
  }
}

pub fn Outcome.tips(self, waiter: Name) -> Int {
  claim result == @trip.deliveries.sum(delivery => worth(delivery, waiter, @guests))

  // A round never costs a waiter coins, and pays nothing to one who has no guests in it.
  claim result >= 0
  claim result == 0 or any guest in @guests { guest.waiter == waiter }

  @trip.deliveries.sum(delivery => {
    if tip_for(delivery, @guests) is some(tip) and tip.waiter == waiter { tip.coins } else { 0 }
  })
}
