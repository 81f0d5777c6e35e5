// Writes the trip log: a row for each minute, with a picture of the shaft and what happened.
import ./dessert { Order }
import ./lift { Floor, Step, top_floor }
import ./outcome { Outcome, tip_for }
import ./trip { Delivery }

const header = "min  K 1 2 3 4 5 6 7 8 9   > < moving   O stop   = resting   * call"

pub fn describe(round: Outcome) -> Text {
  var lines: List<Text> = ["Loaded, front first: {list_dishes(round.load)}."]
  lines.append(describe_minutes(round))
  lines.push("Still in the lift: {list_dishes(round.trip.aboard)}.")
  lines.push("Still in the kitchen: {list_dishes(round.kitchen)}.")
  lines.join("\n")
}

fn name_dish(dish: Order) -> Text { "{dish.waiter}'s {dish.dessert.name}" }

fn list_dishes(dishes: [Order]) -> Text {
  if dishes.is_empty() { "nothing" } else { dishes.map(name_dish).join(", ") }
}

// The log ends once nothing more can matter: the lift is empty, or it rests until closing time.
fn last_minute(round: Outcome) -> Int {
  if round.trip.aboard.is_empty() { return round.trip.deliveries.last()?.minute else 0 }
  last_busy = round.trip.steps.find_last_where(step => step.action is not :wait) else return 0
  last_busy + 1
}

fn describe_minutes(round: Outcome) -> List<Text> {
  steps = round.trip.steps[..last_minute(round)]
  if steps.is_empty() { return ["The lift delivers nothing."] }

  var lines: List<Text> = [header], calls = List<Floor>(), heading = lift.start.heading
  for at, step in steps {
    minute = at + 1
    var events = List<Text>()
    for hand in round.hands {
      for bell in hand.bells().filter(bell => bell.minute == minute) {
        calls.push(bell.floor)
        events.push("{hand.waiter} rings {bell.floor}.")
      }
    }

    if step.action is :stop { calls.retain(floor => floor != step.level) }
    if step.heading != heading { events.push("The lift reverses with a jolt.") }
    heading = step.heading
    if round.trip.deliveries.first_where(each => each.minute == minute) is some(delivery) {
      events.push(describe_delivery(delivery, round))
    }

    row = "{"{minute}".pad_start(3)}  {draw_shaft(step, calls)}   {events.join(" ")}"
    lines.push(row.trim_end())
  }

  lines
}

fn draw_shaft(step: Step, calls: [Floor]) -> Text {
  car = match step.action {
    :wait => "="
    :stop => "O"
    :move => if step.heading is :up { ">" } else { "<" }
  }

  cells: List<Str> = List.filled_by(top_floor + 1, level => {
    if level == step.level { car } else if calls.any(floor => floor == level) { "*" } else { "." }
  })

  cells.join(" ")
}

fn describe_delivery(delivery: Delivery, round: Outcome) -> Text {
  is_astray = delivery.floor != delivery.dish.floor
  verdict = match (delivery.condition, tip_for(delivery, round.guests)) {
    (:melted, _) => "melted"
    (:sunk, _) => "sunk"
    (:good, none) => "nobody there"
    (:good, some(tip)) => {
      guest = if is_astray { "wrong guest" } else { "as ordered" }
      "{guest}, {tip.waiter} +{tip.coins}"
    }
  }

  meant_for = if is_astray { " (for {delivery.dish.floor})" } else { "" }
  "{name_dish(delivery.dish)}{meant_for} to {delivery.floor}: {verdict}."
}
