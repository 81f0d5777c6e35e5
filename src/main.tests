// These tests run the real main on a simulated network and clock, so a wait takes no time and a
// race can be repeated.
import random
import sim
import tasks
import server/scenarios { checkpoint, send_sigterm, wait, write_bytes, write_bytes_until }
import ./deal
import ./game { Game }
import ./name { Name }
import ./scenes/helpers/client { is_prompt, listen, receive, send }
import ./scenes/helpers/crowd {
  Errand, expect_little_news, hang_up, hires_and_fires, keep_asking, keep_visiting, long_hotel,
  long_name, visit,
}
import ./scenes/helpers/messages {
  hotel_full, no_such_robot, no_such_seat, replaced, shutting_down,
}
import ./scenes/helpers/model { Deed, Model, Robot, Waiter }
import ./scenes/helpers/player { PlanningStep, join, join_all }

const address = "127.0.0.1:8090"

pub fn with_server(scenario: fn()) {
  scenarios.run(main, settings: ["--listen", address], scenario)
}

pub fn with_planning_time(seconds: PlanningSeconds, scenario: fn()) {
  settings: List<Text> = ["--listen", address, "--planning-seconds", "{seconds}"]
  scenarios.run(main, settings: settings, scenario)
}

// Each code and each deal uses up the next of the seeds that are coming.
pub fn with_seeds(coming: [u64], scenario: fn()) {
  scenarios.run(
    () => with Random = Seeds { coming } { main() },
    settings: ["--listen", address],
    scenario,
  )
}

shared type Seeds { coming: List<u64> }

Seeds is Random {
  fn bytes(edit self, n: Int) -> List<u8> {
    seed = if @coming.is_empty() { 0 } else { @coming.remove(0) }
    seed.le_bytes()[..n]
  }

  forward below
}

// This server is full once it has two connections.
pub fn with_room_for_two(scenario: fn()) {
  scenarios.run(serve_just_two, settings: ["--listen", address], scenario)
}

fn serve_just_two() -> u8 {
  options = cli.read<Options>("dessert-lift") catch _ { return 2 }
  with Shared = state.new(3m) {
    _ = listener.serve(
      options.listen.host,
      scenarios.port,
      listener.Options { ..talk.options, max_connections: 2 },
      _ => {},
      connection => talk.handle_connection(edit connection),
      talk.send_goodbye,
    )
  }

  0
}

test "a shutdown says goodbye, and doesn't wait for idle players" with scenarios {
  with_server(() => {
    join_all(["ann"])
    since = checkpoint()
    send_sigterm()
    expect since.exit_codes() == [0]
    expect checkpoint().at - since.at < 1000
    expect receive("ann") == shutting_down
  })
}

test "a rival who keeps rejoining is let in each time, and brings ann little news" with scenarios {
  crowd_size = each(1, 20, 100)
  with_server(() => {
    join("ann", long_hotel)
    rejoin = join(long_name(0), long_hotel).rejoin
    _ = send("ann", "start")
    end = Clock.monotonic() + 5s
    (news, replies) = tasks.all(
      () => listen("ann", end),
      () => keep_asking("rival", crowd_size, _ => rejoin, " seconds.\n", end),
    )
    expect news.size <= 50_000
    expect replies.all(reply => reply.contains("{long_name(0)} is back.\n== Round 1 of 4 =="))
  })
}

test "a flood of rejoins makes none of ann's moves wait, nor her deadline, nor another hotel"
    with scenarios {
  (crowd_size, is_her_seat) = each((1, false), (20, false), (20, true))
  with_planning_time(10, () => {
    rejoin = join("ann", long_hotel).rejoin
    rivals_line = join(long_name(0), long_hotel).rejoin
    line = if is_her_seat { "rejoin ann {long_hotel} 000000000000" } else { rivals_line }
    answer = if is_her_seat { no_such_seat } else { " is back." }
    started = Clock.monotonic()
    _ = send("ann", "start")
    _ = tasks.all(
      () => {
        wait(2s)
        expect is_prompt("ann", "load ice", "Your load: ice")
        for i in 0..20 { expect is_prompt("ann{i}", rejoin, "Your load: ice") }
        expect is_prompt("cy", "join cy ritz\n{hires_and_fires("x", 9)}start", "== Round 1")
        expect is_prompt("ann19", "look", "== Round 1")
        expect listen("ann19", started + 11500ms).contains("Time is up.")
        wait(5s)
        expect is_prompt("ann19", "load ice\nready\npass", "Your load: nothing")
        expect is_prompt("ann19", "quit", "Goodbye.")
      },
      () => keep_asking("rival", crowd_size, _ => line, answer, started + 18s),
    )
  })
}

test "hiring and firing in a flood doesn't cost ann her seat, or keep cy out" with scenarios {
  with_server(() => {
    for name in ["ann", "bob"] { join(name, long_hotel) }
    end = Clock.monotonic() + 5s
    _ = tasks.all(
      () => expect listen("ann", end).size <= 50_000,
      () => write_bytes_until("bob", hires_and_fires("x", 5000), 5s, _ => false),
      () => {
        wait(1s)
        join("cy", long_hotel, patience: 2s)
        expect Clock.monotonic() < end - 2s
      },
    )
    expect is_prompt("ann", "start", "== Round 1")
  })
}

test "nor do strangers who keep joining and quitting" with scenarios {
  crowd_size = each(20, 200)
  with_server(() => {
    join("ann", long_hotel)
    end = Clock.monotonic() + 5s
    (news, replies) = tasks.all(
      () => listen("ann", end),
      () => keep_asking(
        "stranger",
        crowd_size,
        i => "join {long_name(i)} {long_hotel}\nquit",
        "Goodbye.",
        end,
      ),
    )
    expect news.size <= 50_000
    expect replies.all(reply => reply.contains(" joins the staff ") or reply.contains(hotel_full))
    expect is_prompt("ann", "start", "== Round 1")
  })
}

test "whatever others keep doing, ann is sent little enough for a slow link" with scenarios {
  errands = [each(Errand.nothing, :hires, :starts), each(Errand.all)]
  own_lines = each("", "start\npass\n")
  with_planning_time(1, () => {
    join("ann", long_hotel)
    end = Clock.monotonic() + 11s
    _ = tasks.all(() => expect_little_news(own_lines, end), () => keep_visiting(errands, end))
  })
}

test "commands that wait are all carried out, in order, and the news still comes" with scenarios {
  with_server(() => {
    for name in ["ann", "bob"] { join(name, long_hotel) }
    _ = write_bytes("bob", "{hires_and_fires("x", 30)}fire x\nhire y\n", 0s)
    wait(2s)
    join("cy", long_hotel, patience: 2s)
    screen = listen("bob", Clock.monotonic() + 10s)
    expect screen.count("bob fires x.\n") == 30 and screen.count("Sorry") == 1
    expect screen.cut_text("cy joins").1 is some(rest) and rest.contains("bob fires x.")
    expect screen.cut_text(no_such_robot).1 is some(last) and last.starts_with("bob hires y ")
  })
}

test "others' floods don't make ann's own hiring wait, or what she types after it" with scenarios {
  with_server(() => {
    join("ann", long_hotel)
    _ = tasks.all(
      () => {
        wait(5s)
        expect is_prompt("ann", "{hires_and_fires("x", 10)}quit", "Goodbye.")
      },
      () => keep_visiting([:rejoins], Clock.monotonic() + 6s),
    )
  })
}

test "a waiter can take their seat back from a connection that's still flooding" with scenarios {
  with_server(() => {
    rejoin = join("ann", long_hotel).rejoin
    _ = write_bytes("ann", hires_and_fires("x", 500), 1s)
    expect write_bytes_until("ann2", "{rejoin}\n", 400ms, _ => false).bytes().contains("is back.")
    expect receive("ann").ends_with(replaced) and receive("ann2") == ""
  })
}

test "newcomers who have to wait get in in order of arrival" with scenarios {
  with_server(() => {
    join("ann", long_hotel)
    for i in 0..60 {
      _ = write_bytes("p{i}", "join p{i} {long_hotel}\nquit\n", 5ms)
    }

    news = listen("ann", Clock.monotonic() + 10s)
    expect news.lines().filter(line => line.ends_with(" has left.")).join(" ")
      == List.filled_by(60, i => "p{i} has left.").join(" ")
  })
}

test "a flood on one connection at a time holds up a join for 2 seconds at most" with scenarios {
  (errand, arrival) = (each(Errand.nothing, :hires, :rejoins), 5s + 250ms * each(0..4))
  hangs_up = each(false, true)
  with_server(() => {
    join("ann", long_hotel)
    end = Clock.monotonic() + 9s
    _ = tasks.all(
      () => {
        wait(arrival)
        reply = write_bytes_until("cy", "join cy {long_hotel}\n", 2s, _ => false)
        expect reply.bytes().contains("cy joins")
      },
      () => while Clock.monotonic() < end {
        if hangs_up { hang_up(long_name(0)) }
        visit(long_name(0), [errand], quits: true)
      },
    )
  })
}

test "a shutdown says goodbye to those who are waiting their turn" with scenarios {
  with_server(() => {
    join("ann", long_hotel)
    _ = write_bytes("ann", hires_and_fires("x", 500), 0s)
    for i in 0..60 {
      _ = write_bytes("p{i}", "join p{i} {long_hotel}\nquit\n", 0s)
    }

    wait(500ms)
    since = checkpoint()
    send_sigterm()
    expect since.exit_codes() == [0] and checkpoint().at - since.at < 2000
    for waiter in ["ann", "p59"] { expect receive(waiter).ends_with(shutting_down) }
  })
}

test "ordinary comings and goings don't wait, and nor do 20 quick games" with scenarios {
  players = ["ann", "bob", "cy", "di"]
  with_server(() => {
    var rejoins = List<Text>()
    for player in players {
      began = Clock.monotonic()
      rejoins.push(join(player, long_hotel).rejoin)
      expect Clock.monotonic() - began < 150ms  // It takes 100 ms to see that a reply has ended.
      if player == "ann" {
        expect is_prompt("ann", "hire x\nhire y\nhire z\nfire x\nfire y\nfire z", "fires z.")
      }
    }

    for i, player in players {
      expect is_prompt("{player}2", rejoins[i], "{player} is back.")
    }

    for _ in 0..20 {
      expect is_prompt("ann2", "start", "ann starts the game.")
      for _ in 0..4 {
        for player in players { expect is_prompt("{player}2", "pass", "{player} is ready.") }
      }
    }
  })
}

type Deeds = List<(Waiter, Deed)> where it.size <= 40

test "however waiters come and go, the seats, plans and deadlines follow the model" (deeds: Deeds)
    with scenarios {
  with_planning_time(model.planning_seconds, () => {
    var hotel = Model()
    for waiter in Waiter.all[..1 + Sim.below(3)] { hotel.act(waiter, :joins) }
    hotel.act(:ann, :starts)
    for (waiter, deed) in deeds { hotel.act(waiter, deed) }
  })
}

test "however people and robots come and go, the staff and the rounds follow the model" (
  deeds: Deeds,
) with scenarios {
  with_planning_time(model.planning_seconds, () => {
    var hotel = Model()
    hotel.act(:ann, :joins)
    for robot in Robot.all[..1 + Sim.below(3)] { hotel.act(:ann, :hires(robot)) }
    for waiter in Waiter.all[1..1 + Sim.below(3)] { hotel.act(waiter, :joins) }
    if Sim.below(2) == 0 { hotel.act(:ann, :starts) }
    for (waiter, deed) in deeds { hotel.act(waiter, deed) }
  })
}

// The rest of this file plays a round in two worlds, which differ only in what ann mustn't know.

const staff: List<Name> = ["bob", "ann", "cy", "di"]

// Searches for two seeds that deal the same guests and the same cards to ann, while every other
// card differs. It takes a few thousand deals.
fn twin_seeds(waiters: [Name], first_seed: u32) -> [u64; 2] {
  var seen = Map<List<Int>, (u64, List<Int>)>()
  for offset in 0..100_000 {
    seed = u64(Int(first_seed) + offset)
    var rng = random.new(seed), known = List<Int>(), hidden = List<Int>()
    for hand in deal.deal(waiters, edit rng).hands {
      for order in hand.orders { known.push(order.floor) }
      for card in hand.cards {
        if hand.waiter == "ann" { known.push(card.minute) } else { hidden.push(card.minute) }
      }
    }

    if seen.get(known) is some((twin, other))
        and every at, minute in hidden { other[at] != minute } {
      return [twin, seed]
    }

    seen[known] = (seed, hidden)
  }

  panic("the guests and ann's own cards give away a rival's card")
}

type Word = ready | pass | start | help | rules
type Rival = bob | cy | di

// An array has what happens in each world.
type Event =
  | ann_plans(PlanningStep)
  | ann_says(Word)
  | ann_pries
  | rival_plans(Rival, [PlanningStep; 2])
  | rival_is_ready(Rival, by_passing: [Bool; 2])
  | rival_quits(Rival)
  | time_passes

type Events = List<Event> where it.size <= 16

// Everything that ann, or a friend outside the game, could try in the hope of a telling reply.
fn pry() -> Text {
  var lines = "look\nload ice\nload souffle\nload cake\n"
  for minute in 1..=12 {
    for floor in 1..=9 { lines.add("ring {floor} at {minute}\n") }
  }

  send("ann", "{lines}preview\nlook\nclear\npreview\nready\njoin bob")
    + send("friend", "join bob\nlook\npreview")
}

// The simulated network's delays vary by a few milliseconds from run to run, and ann is shown the
// seconds left. So deals and events each start at their own point in a second, well away from each
// other and from the server's tick, and the delays never add up.
fn wait_for_millisecond(ms: Int) {
  wait(Duration.from_ms((ms - Clock.monotonic_micros() / 1000).floor_mod(1000)))
}

// Returns what ann and her friend read as it happens.
fn Event.happen(self, world: Int) -> Text {
  wait_for_millisecond(700)
  match self {
    :ann_plans(secret) => return send("ann", secret.lines())
    :ann_says(word) => return send("ann", word.name)
    :ann_pries => return pry()
    :rival_plans(rival, secrets) => _ = send(rival.name, secrets[world].lines())
    :rival_is_ready(rival, by_passing) => {
      _ = send(rival.name, if by_passing[world] { "pass" } else { "load ice\nready" })
    }
    :rival_quits(rival) => _ = send(rival.name, "quit")
    :time_passes => wait(75s)
  }

  receive("ann")
}

// Everybody passes until `round`, whose cards differ. Returns all that ann and her friend are sent
// before that round's trip log, which has to be the same in both worlds.
fn heard_in_both_worlds(
  people: [Name],
  round: Int,
  first_seed: u32,
  events: [Event],
  robots: [Name] = [],
) -> Text {
  waiters = people + robots
  loads_first = (round - 1) % waiters.size
  twins = twin_seeds(waiters[loads_first..] + waiters[..loads_first], first_seed)
  var heard: List<Text> = ["", ""], seen_by_bob = Set<Text>()
  for world, seed in twins {
    codes = people.map(waiter => if waiter == "ann" { u64(0) } else { seed })
    coming = codes + List.filled(round - 1, u64(0)) + [seed]
    with_seeds(coming, () => {
      join_all(people.map(waiter => waiter[..]))
      for robot in robots { _ = send("ann", "hire {robot}") }
      wait_for_millisecond(400)
      var screen = send("ann", "start")
      for _ in 1..round {
        for waiter in people {
          wait_for_millisecond(400)
          reply = send(waiter, "pass")
          if waiter == "ann" { screen.add(reply) }
        }
      }

      seen_by_bob.add(receive("bob"))
      for event in events {
        screen.add(event.happen(world))
        if event is :ann_pries and people.size == 1 { break }  // Her friend has ended the round.
      }

      heard[world] = (screen + receive("ann")).cut_text("== Trip log for round {round}").0
    })
  }

  expect seen_by_bob.size == 2 or not people.has("bob")
  expect heard[0].contains("== Round {round} of")
  expect heard[0] == heard[1]
  heard[0]
}

test "ann can't pry into a rival's cards or plan, or read them in the news" with scenarios {
  heard = heard_in_both_worlds(staff[..each(2..=4)], each(1..=3), 1, [
    :rival_plans(:bob, [:load([:souffle, :ice]), :load([:ice, :ice])]),
    :rival_plans(:bob, [:ring(3, 0), :ring(8, 2)]),
    :ann_pries,
    :rival_is_ready(:bob, [false, true]),
    :ann_pries,
    :rival_plans(:bob, [:ring(5, 2), :look]),
    :rival_plans(:bob, [:preview, :look]),
    :rival_quits(:bob),
    :ann_pries,
    :time_passes,
    :time_passes,
    :time_passes,
  ])
  for news in [
    "no bell card", "== Preview", "bob is ready.", "bob has left.", "Hurry!", "Time is up.",
  ] {
    expect heard.contains(news)
  }
}

test "whatever happens before the lift runs, ann hears nothing of a rival's cards or plan" (
  first_seed: u32,
  events: Events,
) with scenarios {
  _ = heard_in_both_worlds(staff[..2 + Sim.below(3)], 1 + Sim.below(3), first_seed, events)
}

const robot_staff: List<Name> = ["otto", "pia", "rex"]

test "ann hears nothing of a robot's cards or plan, whether or not bob is playing" (
  first_seed: u32,
  events: Events,
) with scenarios {
  people = staff[Sim.below(2)..2]
  robots = robot_staff[..1 + Sim.below(4 - people.size)]
  _ = heard_in_both_worlds(people, 1 + Sim.below(3), first_seed, events, robots)
}

test "a robot's plan is the same whatever cards its rivals are dealt" (first_seed: u32) {
  waiters = staff[..2 + Sim.below(3)]
  robots = waiters[Sim.below(2)..]  // ann is one of them in this test, and bob may be.
  hands = twin_seeds(waiters, first_seed).map(seed => {
    var rng = random.new(seed)
    copy Game(waiters, edit rng, robots).hand_of("ann")
  })

  expect hands[0].has_plan() and hands[0] == hands[1]
}
