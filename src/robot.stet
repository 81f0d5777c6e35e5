// How a robot plans. It's given only what a person in its place would see, so it has to guess its
// rivals' cards. It looks for the plan that earns it most if they play the plain plan, which is to
// load everything, lowest floor first, and ring those floors in that order.
import random { Rng }
import ./name { Name }
import ./deal { Deal, Guests }
import ./dessert { Dessert, Order }
import ./hand { Hand }
import ./lift { Bell, Minute, top_floor }
import ./outcome

// More guesses hardly earn more, and every hotel waits while a robot thinks.
const guess_count = 16

// What a person would type: one `load`, and a `ring` for each bell.
data Plan { desserts: List<Dessert>, bells: List<Bell> }
  where not desserts.is_empty() and not bells.is_empty()

// Returns the robot's hand with a plan in it. `waiters` are in loading order.
pub fn plan(hand: Hand, waiters: [Name], guests: Guests) -> Hand {
  claim is_planned(hand, result)

  // A fixed seed keeps the plan from depending on the one that dealt the rivals' cards.
  var rng = random.new(0)
  var guesses = List.filled_by(guess_count, _ => guess_deal(waiters, guests, edit rng))
  loads = list_loads(hand.orders)

  // Trying every plan would take up to 250 times as long. So it starts with the best of the obvious
  // ones, and then has second thoughts about each card, and about the load.
  var best = choose(loads.map(dishes => direct_plan(hand, dishes)), hand, edit guesses)
  for card in hand.cards {
    best = choose(best.vary_card(card.minute), hand, edit guesses)
  }

  reloaded = loads.map(dishes => Plan { ..best, desserts: dishes.map(dish => dish.dessert) })
  choose([best] + reloaded, hand, edit guesses).typed_into(hand)
}

// A round with these guests, in which everybody has new cards and plays the plain plan.
fn guess_deal(waiters: [Name], guests: Guests, edit rng: Rng) -> Deal {
  hands = waiters.map(waiter => {
    orders = Dessert.all.filter_map(dessert => {
      guests.first_where(guest => guest.waiter == waiter and guest.dessert == dessert)
    })

    hand = Hand(waiter, orders, deal.draw_minutes(waiters.size, edit rng))
    direct_plan(hand, orders.sorted_by(order => order.floor)).typed_into(hand)
  })

  Deal { guests, hands }
}

// Every way to load one or more of these dishes.
fn list_loads(orders: [Order]) -> List<List<Order>> {
  claim terminates

  orders.flat_map(front => {
    // allow(deep-input): each level uses up one of a hand's three orders.
    behind = list_loads(orders.filter(order => order != front)) + [[]]
    behind.map(rest => [front] + rest)
  })
}

// Loads these dishes, and rings their floors in that order, earliest card first.
fn direct_plan(hand: Hand, dishes: [Order]) -> Plan {
  bells = List.filled_by(min(dishes.size, hand.cards.size), at => {
    Bell { floor: dishes[at].floor, minute: hand.cards[at].minute }
  })

  Plan { desserts: dishes.map(dish => dish.dessert), bells }
}

// This plan, and then those that differ from it in just the card for this minute.
fn Plan.vary_card(self, minute: Minute) -> List<Plan> {
  others = @bells.filter(bell => bell.minute != minute)
  var plans: List<Plan> = [copy self]
  if not others.is_empty() { plans.push(Plan { ..copy self, bells: others }) }
  for floor in 1..=top_floor {
    plans.push(Plan { ..copy self, bells: others + [Bell { floor, minute }] })
  }

  plans
}

// The first of the plans that earn the most over all the guesses.
fn choose(plans: [Plan], hand: Hand, edit guesses: [Deal]) -> Plan {
  plans.max_by(each => total_tips(each.typed_into(hand), edit guesses))
    else panic("there's always a plan to try")
}

// Puts the hand into each guess, and runs the lift.
fn total_tips(hand: Hand, edit guesses: [Deal]) -> Int {
  var total = 0
  for edit guess in guesses {
    edit own = guess.hands.first_where(each => each.waiter == hand.waiter)
      else panic("the robot is dealt in")
    own = hand
    total += outcome.settle(guess).tips(hand.waiter)
  }

  total
}

fn Plan.typed_into(self, hand: Hand) -> Hand {
  claim is_planned(hand, result)

  var planned = copy hand
  {
    planned.load(@desserts)
    for bell in @bells { planned.ring(bell) }
  } catch _ {
    panic("a robot only uses its own desserts and cards")
  }

  planned
}

// Whether `after` has the same orders and cards as `before`, and loads a dish and plays a card.
// Every Hand's plan is one that a person could type.
pub spec fn is_planned(before: Hand, after: Hand) -> Bool {
  after.waiter == before.waiter
    and after.orders == before.orders
    and after.cards.map(card => card.minute) == before.cards.map(card => card.minute)
    and after.dishes.size > 0
    and any card in after.cards { card.floor is not none }
}
