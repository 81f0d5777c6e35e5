const ice = Order { waiter: "ann", dessert: :ice, floor: 6 }
const cake = Order { waiter: "ann", dessert: :cake, floor: 2 }

fn dealt() -> Hand { Hand("ann", [ice, cake], [2, 7]) }

test "a load replaces the last one, unless it's refused" {
  var hand = dealt()
  hand.load([:ice])
  hand.load([:cake, :ice])
  expect hand.load([:ice, :souffle]) fails :not_ordered
  expect hand.load([:ice, :cake, :ice]) fails :loaded_twice
  expect hand.dishes == [cake, ice]
}

test "each card rings one bell, at its own minute" {
  var hand = dealt()
  hand.ring(Bell { floor: 3, minute: 7 })
  hand.ring(Bell { floor: 9, minute: 7 })
  expect hand.ring(Bell { floor: 6, minute: 3 }) fails :no_such_card
  expect hand.bells() == [Bell { floor: 9, minute: 7 }]
}

test "a dish or a bell makes a plan, and clearing takes it all back" {
  var hand = dealt()
  expect not hand.has_plan()
  if each(true, false) { hand.load([:ice]) } else { hand.ring(Bell { floor: 6, minute: 2 }) }
  expect hand.has_plan()
  hand.clear()
  expect hand == dealt()
}
