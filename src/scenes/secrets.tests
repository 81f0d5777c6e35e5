// Plays a round in two worlds, which differ only in what ann mustn't know.
import random
import sim
import server/scenarios { wait }
import ../deal
import ../game { Game }
import ../main { with_seeds }
import ../name { Name }
import ./helpers/client { receive, send }
import ./helpers/player { PlanningStep, join_all }

const staff: List<Name> = ["bob", "ann", "cy", "di"]
const robot_staff: List<Name> = ["otto", "pia", "rex"]

// Searches for two seeds that deal the same guests and the same cards to ann, while every other
// card differs. It takes a few thousand deals.
fn twin_seeds(waiters: [Name], first_seed: u32) -> [u64; 2] {
  var seen = Map<List<Int>, (u64, List<Int>)>()
  for offset in 0..100_000 {
    seed = u64(Int(first_seed) + offset)
    var rng = random.new(seed), known = List<Int>(), hidden = List<Int>()
    for hand in deal.deal(waiters, edit rng).hands {
      for order in hand.orders { known.push(order.floor) }
      for card in hand.cards {
        if hand.waiter == "ann" { known.push(card.minute) } else { hidden.push(card.minute) }
      }
    }

    if seen.get(known) is some((twin, other))
        and every at, minute in hidden { other[at] != minute } {
      return [twin, seed]
    }

    seen[known] = (seed, hidden)
  }

  panic("the guests and ann's own cards give away a rival's card")
}

type Word = ready | pass | start | help | rules
type Rival = bob | cy | di

// An array has what happens in each world.
type Event =
  | ann_plans(PlanningStep)
  | ann_says(Word)
  | ann_pries
  | rival_plans(Rival, [PlanningStep; 2])
  | rival_is_ready(Rival, by_passing: [Bool; 2])
  | rival_quits(Rival)
  | time_passes

type Events = List<Event> where it.size <= 16

// Everything that ann, or a friend outside the game, could try in the hope of a telling reply.
fn pry() -> Text {
  var lines = "look\nload ice\nload souffle\nload cake\n"
  for minute in 1..=12 {
    for floor in 1..=9 { lines.add("ring {floor} at {minute}\n") }
  }

  send("ann", "{lines}preview\nlook\nclear\npreview\nready\njoin bob")
    + send("friend", "join bob\nlook\npreview")
}

// The simulated network's delays vary by a few milliseconds from run to run, and ann is shown the
// seconds left. So deals and events each start at their own point in a second, well away from each
// other and from the server's tick, and the delays never add up.
fn wait_for_millisecond(ms: Int) {
  wait(Duration.from_ms((ms - Clock.monotonic_micros() / 1000).floor_mod(1000)))
}

// Returns what ann and her friend read as it happens.
fn Event.happen(self, world: Int) -> Text {
  wait_for_millisecond(700)
  match self {
    :ann_plans(secret) => return send("ann", secret.lines())
    :ann_says(word) => return send("ann", word.name)
    :ann_pries => return pry()
    :rival_plans(rival, secrets) => _ = send(rival.name, secrets[world].lines())
    :rival_is_ready(rival, by_passing) => {
      _ = send(rival.name, if by_passing[world] { "pass" } else { "load ice\nready" })
    }
    :rival_quits(rival) => _ = send(rival.name, "quit")
    :time_passes => wait(75s)
  }

  receive("ann")
}

// Everybody passes until `round`, whose cards differ. Returns all that ann and her friend are sent
// before that round's trip log, which has to be the same in both worlds.
fn heard_in_both_worlds(
  people: [Name],
  round: Int,
  first_seed: u32,
  events: [Event],
  robots: [Name] = [],
) -> Text {
  waiters = people + robots
  loads_first = (round - 1) % waiters.size
  twins = twin_seeds(waiters[loads_first..] + waiters[..loads_first], first_seed)
  var heard: List<Text> = ["", ""], seen_by_bob = Set<Text>()
  for world, seed in twins {
    codes = people.map(waiter => if waiter == "ann" { u64(0) } else { seed })
    coming = codes + List.filled(round - 1, u64(0)) + [seed]
    with_seeds(coming, () => {
      join_all(people.map(waiter => waiter[..]))
      for robot in robots { _ = send("ann", "hire {robot}") }
      wait_for_millisecond(400)
      var screen = send("ann", "start")
      for _ in 1..round {
        for waiter in people {
          wait_for_millisecond(400)
          reply = send(waiter, "pass")
          if waiter == "ann" { screen.add(reply) }
        }
      }

      seen_by_bob.add(receive("bob"))
      for event in events {
        screen.add(event.happen(world))
        if event is :ann_pries and people.size == 1 { break }  // Her friend has ended the round.
      }

      heard[world] = (screen + receive("ann")).cut_text("== Trip log for round {round}").0
    })
  }

  expect seen_by_bob.size == 2 or not people.has("bob")
  expect heard[0].contains("== Round {round} of")
  expect heard[0] == heard[1]
  heard[0]
}

test "ann can't pry into a rival's cards or plan, or read them in the news" with scenarios {
  heard = heard_in_both_worlds(staff[..each(2..=4)], each(1..=3), 1, [
    :rival_plans(:bob, [:load([:souffle, :ice]), :load([:ice, :ice])]),
    :rival_plans(:bob, [:ring(3, 0), :ring(8, 2)]),
    :ann_pries,
    :rival_is_ready(:bob, [false, true]),
    :ann_pries,
    :rival_plans(:bob, [:ring(5, 2), :look]),
    :rival_plans(:bob, [:preview, :look]),
    :rival_quits(:bob),
    :ann_pries,
    :time_passes,
    :time_passes,
    :time_passes,
  ])
  for news in [
    "no bell card", "== Preview", "bob is ready.", "bob has left.", "Hurry!", "Time is up.",
  ] {
    expect heard.contains(news)
  }
}

test "whatever happens before the lift runs, ann hears nothing of a rival's cards or plan" (
  first_seed: u32,
  events: Events,
) with scenarios {
  _ = heard_in_both_worlds(staff[..2 + Sim.below(3)], 1 + Sim.below(3), first_seed, events)
}

test "ann hears nothing of a robot's cards or plan, whether or not bob is playing" (
  first_seed: u32,
  events: Events,
) with scenarios {
  people = staff[Sim.below(2)..2]
  robots = robot_staff[..1 + Sim.below(4 - people.size)]
  _ = heard_in_both_worlds(people, 1 + Sim.below(3), first_seed, events, robots)
}

test "a robot's plan is the same whatever cards its rivals are dealt" (first_seed: u32) {
  waiters = staff[..2 + Sim.below(3)]
  robots = waiters[Sim.below(2)..]  // ann is one of them in this test, and bob may be.
  hands = twin_seeds(waiters, first_seed).map(seed => {
    var rng = random.new(seed)
    copy Game(waiters, edit rng, robots).hand_of("ann")
  })

  expect hands[0].has_plan() and hands[0] == hands[1]
}
