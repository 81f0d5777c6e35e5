import ./helpers { planned }

const names: List<Name> = ["otto", "pia", "rex", "sam"]

test "there's a load for each order of one, two or three dishes" {
  loads = list_loads(planned("otto", [1, 2, 3], [], []).orders)
  expect loads.map(dishes => dishes.map(dish => "{dish.floor}").join("")).join(" ")
    == "123 12 132 13 1 213 21 231 23 2 312 31 321 32 3"
}

test "a robot loads a dish and plays a card, in a plan that a person could type" (seed: Int) {
  var rng = random.new(seed)
  waiters = names[..rng.between(1, 4)]
  dealt = deal.deal(waiters, edit rng)
  var typed = copy dealt.hands[rng.below(waiters.size)]
  robot = plan(typed, waiters, dealt.guests)
  expect not robot.dishes.is_empty() and not robot.bells().is_empty()

  typed.load(robot.dishes.map(dish => dish.dessert))
  for bell in robot.bells() { typed.ring(bell) }
  expect typed == robot
}

test "a robot expects its rivals to ring their lowest floors, with the cards that could be dealt" {
  var rng = random.new(1)
  ann = planned("ann", [7, 4, 6], [], [])
  guess = guess_deal(["ann"], ann.orders, edit rng).hands[0]
  expect guess.dishes.map(dish => dish.dessert) == [:souffle, :cake, :ice]
  expect guess.bells().map(bell => (bell.floor, (bell.minute - 1) / 4)) == [(4, 0), (6, 1), (7, 2)]
}

test "a robot gives a nearer guest the ice that would melt on its way" {
  var hand = planned("otto", [9, 2, 3], [], [(4, 1), (5, 1), (9, 1)])
  hand.clear()
  robot = plan(hand, ["otto"], hand.orders)
  expect outcome.settle(Deal { guests: hand.orders, hands: [robot] }).tips("otto") == 4 + 1 + 3
}
