// The lift's fixed habits. Its route depends only on the bells, and not on what it carries.

pub const top_floor = 9
pub const closing_minute = 20

pub type Level = Int where 0 <= it <= top_floor  // The kitchen is level 0.
pub type Floor = Int where 1 <= it <= top_floor
pub type Minute = Int where 1 <= it <= closing_minute

// A bell rings at the start of its minute, and its call waits until the lift stops at its floor.
pub data Bell { floor: Floor, minute: Minute }

pub type Heading = up | down
pub type Action = wait | move | stop

// What the lift did for one minute, and how that left it.
pub data Step { action: Action, level: Level, heading: Heading }

pub const start = Step { action: :wait, level: 0, heading: :up }

fn Step.is_heading_for(self, floor: Floor) -> Bool {
  if @heading is :up { floor > @level } else { floor < @level }
}

fn Step.next(self, calls: [Floor]) -> Step {
  if calls.is_empty() { return Step { ..self, action: :wait } }
  if calls.any(floor => floor == @level) { return Step { ..self, action: :stop } }

  has_call_ahead = calls.any(floor => @is_heading_for(floor))
  goes_up = if @heading is :up { has_call_ahead } else { not has_call_ahead }
  if goes_up {
    Step { action: :move, level: @level + 1, heading: :up }
  } else {
    Step { action: :move, level: @level - 1, heading: :down }
  }
}

// Returns a step for each minute of the round, so minute 1 is at index 0.
pub fn route(bells: [Bell]) -> List<Step> {
  claim result.size == closing_minute
  claim every at, step in result { abandons_no_call(bells, result[..at], step) }
  claim every at, step in result { answers_calls(bells, result[..at], step) }
  claim every at, step in result { moves_one_level(result[..at], step) }

  var steps = List<Step>(), calls = List<Floor>(), step = start
  for at in 0..closing_minute {
    // `calls` has just the floors of the bells that rang in earlier minutes and are still waiting.
    invariant steps.size == at and step == latest(steps)
    invariant every bell in bells {
      if bell.minute <= at and is_waiting(bell, steps) { calls.has(bell.floor) }
    }

    invariant every floor in calls {
      any bell in bells {
        bell.floor == floor and bell.minute <= at and is_waiting(bell, steps)
      }
    }

    calls.append(bells.filter(bell => bell.minute == at + 1).map(bell => bell.floor))
    prove every bell in bells {
      if is_waiting(bell, steps) { calls.has(bell.floor) }
    }

    prove every floor in calls {
      any bell in bells { bell.floor == floor and is_waiting(bell, steps) }
    }

    step = step.next(calls)
    prove answers_calls(bells, steps, step)
    if step.action is :stop { calls.retain(floor => floor != step.level) }
    steps.push(step)
  }

  steps
}

// The rest of this file says what each step has to be like, given the bells and the `past` steps.

spec fn latest(past: [Step]) -> Step { past.last() else start }

// Whether a bell has rung by the start of the next minute, and hasn't had a stop since it rang.
spec fn is_waiting(bell: Bell, past: [Step]) -> Bool {
  bell.minute <= past.size + 1 and every at, step in past {
    not (at + 1 >= bell.minute and step.action is :stop and step.level == bell.floor)
  }
}

// The lift never reverses while a call is waiting ahead of it.
spec fn abandons_no_call(bells: [Bell], past: [Step], step: Step) -> Bool {
  from = latest(past)
  step.heading == from.heading or every bell in bells {
    if is_waiting(bell, past) {
      if from.heading is :up { bell.floor < from.level } else { bell.floor > from.level }
    }
  }
}

// It stops exactly where a call is waiting, rests only when none is, and only moves toward one.
spec fn answers_calls(bells: [Bell], past: [Step], step: Step) -> Bool {
  level = latest(past).level
  match step.action {
    :wait => every bell in bells { not is_waiting(bell, past) }
    :stop => any bell in bells { is_waiting(bell, past) and bell.floor == level }
    :move => (every bell in bells {
      if is_waiting(bell, past) { bell.floor != level }
    })
      and any bell in bells {
        is_waiting(bell, past) and (bell.floor > level) == (step.heading is :up)
      }
  }
}

// A move is one level in the direction of its heading, and nothing else moves or turns the lift.
spec fn moves_one_level(past: [Step], step: Step) -> Bool {
  from = latest(past)
  if step.action is :move {
    step.level == from.level + (if step.heading is :up { 1 } else { -1 })
  } else {
    step.level == from.level and step.heading == from.heading
  }
}
