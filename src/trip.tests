const ice = Order { waiter: "ann", dessert: :ice, floor: 6 }
const souffle = Order { waiter: "ann", dessert: :souffle, floor: 8 }
const cake = Order { waiter: "bob", dessert: :cake, floor: 2 }

fn bell(minute: Minute, floor: lift.Floor) -> Bell { Bell { floor, minute } }

test "the frontmost dish gets off at each stop, whoever ordered it" {
  trip = run([ice, cake], [bell(1, 6), bell(2, 2)])
  expect trip.deliveries == [
    Delivery { dish: ice, minute: 3, floor: 2, condition: :good },
    Delivery { dish: cake, minute: 8, floor: 6, condition: :good },
  ]
  expect trip.aboard == []
}

test "with too few stops, dishes stay in the lift" {
  expect run([ice, souffle, cake], [bell(1, 6)]).aboard == [souffle, cake]
  expect run([ice], []).aboard == [ice]
}

test "an empty lift hands out nothing" {
  expect run([], [bell(1, 6)]).deliveries == []
  expect run([ice], [bell(1, 6), bell(1, 7)]).deliveries.size == 1
}

test "a late ice has melted" {
  expect run([ice], [bell(4, 6)]).deliveries[0].condition == :good
  expect run([ice], [bell(5, 6)]).deliveries[0].condition == :melted
}

test "a souffle stays sunk after the lift has turned back up" {
  bells = [bell(1, 3), bell(5, 2), bell(7, 8)]
  expect run([ice, cake, souffle], bells).deliveries[2]
    == Delivery { dish: souffle, minute: 13, floor: 8, condition: :sunk }
  expect run([souffle], bells).deliveries[0].condition == :good
}
