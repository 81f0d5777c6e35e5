// Planning, getting ready and playing a game through.
import tasks
import server/scenarios { close }
import ../main { with_seeds, with_server }
import ./helpers/client { receive, send }
import ./helpers/messages { already_started, empty_plan, hotel_busy }
import ./helpers/player { join_all, plan_ice, start_game }
import ./helpers/screen { Dealt, read_deal, read_mark }

const readme: Str = embed "../../README.md"

test "README.md's first example plays a round, whatever the deal" (seed: u64) with scenarios {
  after_intro = readme.cut_text("and type:\n\n").1 else panic("the example has moved")
  with_seeds([0, seed], () => {
    screen = send("ann", after_intro.cut_text("\n\n").0)
    expect not screen.contains("Sorry")
    expect screen.contains("The lift delivers nothing.") and screen.contains("== Round 2 of 3 ==")
  })
}

test "waiters who start at once get one game" with scenarios {
  with_server(() => {
    players = ["ann", "bob", "cy"]
    join_all(players)
    replies = simulate(only: [], () => tasks.map(players, player => send(player, "start")))
    expect replies.all(reply => reply.count("== Round 1 of 3 ==") == 1)
    expect replies.count(reply => reply.contains(already_started)) == 2
  })
}

test "a waiter makes a plan, and the others hear nothing of it" with scenarios {
  with_server(() => {
    join_all(["ann", "bob"])
    screen = send("ann", "start")
    expect screen.starts_with("ann starts the game.\n\n== Round 1 of 4 ==\n")
    expect receive("bob").contains("== Round 1 of 4 ==")

    Dealt { ice_floor, first_minute } = read_deal("ann", screen)
    expect send("ann", "load ice").starts_with("Your load: ice (for {ice_floor}).\n")
    expect send("ann", "ring 7 at {first_minute}")
      .contains("cards: ring 7 at {first_minute}, ring _")
    expect send("ann", "ring 7 at 13") == "Sorry: you have no bell card for that minute.\n"
    expect send("ann", "load cake cake") == "Sorry: you have only one of each dessert.\n"
    expect send("ann", "look").contains("Your load: ice")
    expect receive("bob") == ""
    expect send("bob", "look").contains("Your load: nothing.")
    expect screen.contains(send("ann", "clear"))
  })
}

test "a ready waiter may still change their plan" with scenarios {
  with_server(() => {
    join_all(["ann", "bob"])
    _ = send("ann", "start\nload ice\nready")
    expect receive("bob").ends_with("ann is ready. Waiting for bob.\n")
    expect send("ann", "load cake\nready").ends_with("ann is ready. Waiting for bob.\n")
    expect receive("bob") == ""
    expect send("bob", "load ice\npass").contains("Loaded, front first: ann's cake.")
  })
}

test "a plan stands while rivals plan, get ready and leave at once" with scenarios {
  with_server(() => {
    join_all(["ann", "bob", "cy", "di"])
    Dealt { ice_floor, first_minute } = read_deal("ann", send("ann", "start"))
    _ = send("ann", "load souffle ice")
    plan = send("ann", "ring {ice_floor} at {first_minute}")
    rivals = [
      ("bob", "ring 9 at {first_minute}\nclear\nload ice\nready"),
      ("cy", "load ice\npass"),
      ("di", "quit"),
    ]
    _ = simulate(only: [], () => tasks.map(rivals, ((rival, lines)) => send(rival, lines)))
    expect send("ann", "look").contains(plan)

    log = send("ann", "ready")
    expect log.contains("Loaded, front first: ann's souffle, bob's ice, ann's ice.")
    expect log.contains("ann rings {ice_floor}.") and log.count(" rings ") == 1
  })
}

test "a second ready doesn't throw away the next round" with scenarios {
  with_server(() => {
    join_all(["ann"])
    screen = send("ann", "start\nload ice\nready\nready")
    expect screen.count("== Trip log") == 1
    expect screen.contains(empty_plan)
  })
}

test "waiters who are ready at once get one trip, and the same log" with scenarios {
  with_server(() => {
    players = ["ann", "bob", "cy"]
    join_all(players)
    _ = send("ann", "start")
    for player in players { _ = plan_ice(player) }
    replies = simulate(only: [], () => tasks.map(players, player => send(player, "ready")))
    var logs = Set<Text>()
    for i, player in players {
      screen = replies[i] + receive(player)
      expect screen.count("== Trip log") == 1 and screen.count("== Round 2 of 3 ==") == 1
      logs.add((screen.cut_text("== Trip log").1 else "").cut_text("Your tips").0)
    }

    expect logs.size == 1
    expect logs.keys()[0].contains("Loaded, front first: ann's ice, bob's ice, cy's ice.")
  })
}

test "the lift leaves when the last unready waiter drops out, and nobody gets their seat"
    with scenarios {
  with_server(() => {
    join_all(["ann", "bob"])
    _ = send("ann", "start\npass")
    _ = send("bob", "load cake")
    close("bob")
    screen = receive("ann")
    expect screen.starts_with(
      "bob was cut off.\n\n== Trip log for round 1 ==\nLoaded, front first: bob's cake."
    )
    expect screen.contains("== Round 2 of 4 ==") and read_mark("bob", screen) == "away"
    expect send("thief", "join bob").contains(hotel_busy)
  })
}

test "the lift leaves when the last unready waiter quits, and they aren't dealt in again"
    with scenarios {
  with_server(() => {
    join_all(["ann", "bob"])
    _ = send("ann", "start\npass")
    _ = send("bob", "load cake\nquit")
    screen = receive("ann")
    expect screen.starts_with(
      "bob has left.\n\n== Trip log for round 1 ==\nLoaded, front first: bob's cake."
    )
    expect screen.contains("== Round 2 of 4 ==") and not screen.contains("\n  bob ")
  })
}

test "two waiters play a whole game, and can start another" with scenarios {
  with_server(() => {
    join_all(["ann", "bob"])
    _ = send("ann", "start")
    var total = 0, screen = ""
    for round in 1..=4 {
      tip = plan_ice("ann")
      total += tip
      expect send("ann", "ready") == "ann is ready. Waiting for bob.\n"
      expect send("bob", "pass").contains("Your tips this round: 0 coins.")
      screen = receive("ann")
      expect screen.contains("== Trip log for round {round} ==\nLoaded, front first: ann's ice.")
      expect screen.contains("Your tips this round: {tip} coins.")
    }

    verdict = if total > 0 { "ann wins!" } else { "ann and bob share the win!" }
    expect screen.contains("== Game over ==\nTips: ann {total}, bob 0.\n{verdict}\n")
    expect send("cy", "join cy").contains("cy joins")
    expect send("bob", "start").contains("== Round 1 of 3 ==")
  })
}

test "three who tie share the win, and one whose rivals have quit wins alone" with scenarios {
  with_server(() => {
    players = ["ann", "bob", "cy"]
    start_game(players)
    for _ in 0..3 {
      for player in players { _ = send(player, "pass") }
    }

    expect receive("ann").contains("Tips: ann 0, bob 0, cy 0.\nann and bob and cy share the win!\n")

    _ = send("ann", "start")
    for player in players[1..] { _ = send(player, "quit") }
    expect send("ann", "pass\npass\npass").contains("Tips: ann 0.\nann wins!\n")
  })
}

test "with four waiters there's no cake to load, and asking for it changes nothing" with scenarios {
  with_server(() => {
    _ = send("ann", "join ann\nhire otto\nhire pia\nhire rex\nstart")
    plan = send("ann", "load souffle")
    expect plan.starts_with("Your load: souffle (for ") and not plan.contains(", then ")
    expect send("ann", "load ice cake") == "Sorry: none of your guests ordered that.\n"
    expect send("ann", "look").contains(plan)
  })
}
