import random
import ./helpers { planned, settled }
import ./lift { Bell }

test "waiters load in turns, and what doesn't fit stays in the kitchen" {
  outcome = settled([
    planned("ann", [1, 2, 3], [:cake, :ice, :souffle], []),
    planned("bob", [4, 5, 6], [:souffle], []),
    planned("cy", [7, 8, 9], [:ice, :souffle, :cake], []),
  ])
  expect outcome.load.map(dish => dish.floor) == [3, 5, 7, 1, 8, 2]
  expect outcome.kitchen.map(dish => dish.floor) == [4, 6, 9]
  expect outcome.trip.aboard == outcome.load
}

test "a guest tips in full for their own order" {
  hand = planned("ann", [2, 4, 6], [:ice, :souffle, :cake], [(1, 2), (5, 4), (9, 6)])
  expect settled([hand]).tips("ann") == 5 + 4 + 3
}

test "a hijacked dessert earns a coin for the other waiter" {
  ann = planned("ann", [6, 7, 8], [:ice], [(1, 6)])
  outcome = settled([ann, planned("bob", [2, 3, 4], [], [(2, 2)])])
  expect (outcome.tips("ann"), outcome.tips("bob")) == (0, 1)
}

test "nobody tips for a spoiled dessert, or on an empty floor" {
  expect settled([planned("ann", [9, 1, 2], [:ice], [(2, 9)])]).tips("ann") == 0
  expect settled([planned("ann", [9, 1, 2], [:ice], [(1, 5)])]).tips("ann") == 0
}

// The rules as README.md gives them, played a minute at a time with none of the game's code.
// Returns where each dessert ends, by the floor that ordered it, and each waiter's tips.
fn model(hands: [Hand]) -> (Map<Int, Text>, List<Int>) {
  var ends = Map<Int, Text>(), tips = List.filled(hands.size, 0), aboard = List<Order>()
  for turn in 0..3 {
    for hand in hands {
      if turn < hand.orders.size { _ = ends.get_or_insert(hand.orders[turn].floor, "kitchen") }
      if turn < hand.dishes.size and aboard.size < 6 { aboard.push(hand.dishes[turn]) }
    }
  }

  var level = 0, direction = 1, is_jolted = false, calls = Set<Int>()
  for minute in 1..=20 {
    for card in hands.flat_map(hand => hand.cards) {
      if card.minute == minute and card.floor is some(floor) { calls.add(floor) }
    }

    if calls.is_empty() or aboard.is_empty() { continue }
    if not calls.has(level) {
      if calls.keys().all(floor => (floor - level) * direction < 0) {
        direction = -direction
        is_jolted = true
      }

      level += direction
      continue
    }

    calls.swap_remove(level)
    dish = aboard.remove(0)
    ends[dish.floor] = "floor {level}"
    (is_good, full_tip) = match dish.dessert {
      :ice => (minute <= 10, 5)
      :souffle => (minute <= 15 and not is_jolted, 4)
      :cake => (true, 3)
    }

    for seat, hand in hands {
      if is_good and hand.orders.any(order => order.floor == level) {
        tips[seat] += if dish.floor == level { full_tip } else { 1 }
      }
    }
  }

  for dish in aboard { ends[dish.floor] = "lift" }
  (ends, tips)
}

test "random rounds end as the model says" (seed: Int) {
  var rng = random.new(seed)
  names: List<Name> = ["ann", "bob", "cy", "di"]
  var dealt = deal.deal(names[..rng.between(1, 4)], edit rng)
  for edit hand in dealt.hands {
    hand.load(rng.sample(hand.orders, rng.below(4)).map(order => order.dessert))
    for minute in hand.cards.map(card => card.minute) {
      if rng.chance(0.8) { hand.ring(Bell { floor: rng.between(1, 9), minute }) }
    }
  }

  outcome = settle(dealt)
  var ends = Map<Int, Text>()
  for dish in outcome.kitchen { ends[dish.floor] = "kitchen" }
  for dish in outcome.trip.aboard { ends[dish.floor] = "lift" }
  for delivery in outcome.trip.deliveries { ends[delivery.dish.floor] = "floor {delivery.floor}" }
  expect (ends, dealt.hands.map(hand => outcome.tips(hand.waiter))) == model(dealt.hands)
}
