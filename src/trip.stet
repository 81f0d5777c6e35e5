// One trip of the loaded lift, which hands out its frontmost dish at every stop.
import ./dessert { Condition, Order }
import ./lift { Bell, Level, Minute, Step }

pub data Delivery { dish: Order, minute: Minute, floor: Level, condition: Condition }

pub data Trip {
  steps: List<Step>,
  deliveries: List<Delivery>,
  aboard: List<Order>,  // what's still in the lift at closing time
}

// `load` has the frontmost dish first.
pub fn run(load: [Order], bells: [Bell]) -> Trip {
  claim result.steps == lift.route(bells)

  // Dishes leave in the order they were loaded, and those that don't leave are still aboard.
  claim result.deliveries.map(delivery => delivery.dish) + result.aboard == load

  // Every stop gets one dish until there are none left.
  claim result.deliveries.size == min(load.size, stop_count(result.steps))
  claim every n, delivery in result.deliveries { is_at_stop(delivery, n, result.steps) }

  steps = lift.route(bells)
  var deliveries = List<Delivery>()
  for at, step in steps {
    if step.action is :stop and load.get(deliveries.size) is some(dish) {
      minute = at + 1
      condition = dish.dessert.condition(minute, has_reversed(steps[..at]))
      deliveries.push(Delivery { dish, minute, floor: step.level, condition })
    }
  }

  Trip { steps, aboard: load[deliveries.size..], deliveries }
}

// The lift sets off upward, so it has reversed if it has ever headed down.
fn has_reversed(steps: [Step]) -> Bool { steps.any(step => step.heading is :down) }

spec fn stop_count(steps: [Step]) -> Int { steps.count(step => step.action is :stop) }

// Whether a delivery has the time and floor of the stop that has `n` stops before it, and is in the
// condition that the journey there leaves it in.
spec fn is_at_stop(delivery: Delivery, n: Int, steps: [Step]) -> Bool {
  step = steps.get(delivery.minute - 1) else return false
  past = steps[..delivery.minute - 1]
  is_jolted = any earlier in past { earlier.heading != lift.start.heading }
  step.action is :stop
    and step.level == delivery.floor
    and stop_count(past) == n
    and delivery.condition == delivery.dish.dessert.condition(delivery.minute, is_jolted)
}
