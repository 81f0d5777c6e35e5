// What `preview` shows, and that it changes nothing.
import random
import tasks
import server/scenarios { close, wait }
import ../deal
import ../main { with_planning_time, with_seeds, with_server }
import ./helpers/client { connect, receive, send }
import ./helpers/messages { empty_plan, no_command, not_joined, not_started, too_soon }
import ./helpers/player { join_all, plan_ice, sit_out_round, start_game }
import ./helpers/screen { read_events, read_mark, read_table }

// ann is alone in round 1. Her ice is for 3, her souffle for 5 and her cake for 2, and her cards
// are for minutes 2, 6 and 10.
fn with_known_deal(scenario: fn()) {
  coming: List<u64> = [0, 27_250]  // her code, and then the deal
  with_seeds(coming, () => {
    screen = send("ann", "join ann\nstart")
    expect screen.contains("\n  ann     3    5        2     0\n")
    expect screen.contains("ring _ at 2, ring _ at 6, ring _ at 10.")
    expect screen.ends_with("(preview), and then type ready.\n")
    scenario()
  })
}

// Starts a game for ann and either bob or a robot. Her cake is for 2, and she plans
// to send it there with her card for minute 2.
fn with_cake_planned(is_robot: Bool, scenario: fn()) {
  seed = List.filled_by(1000, at => u64(at)).first_where(seed => {
    var rng = random.new(seed)
    hand = deal.deal(["ann", "bob"], edit rng).hands[0]
    hand.orders[2].floor == 2 and hand.cards[0].minute == 2
  }) else panic("such a deal is common")

  coming = List.filled(3, seed)  // the codes, and then the deal
  with_seeds(coming, () => {
    join_all(["ann", "bob"][..if is_robot { 1 } else { 2 }])
    if is_robot { _ = send("ann", "hire otto") }
    _ = send("ann", "start\nload cake\nring 2 at 2")
    scenario()
  })
}

test "a preview has the round, the trip and the tips, and nothing else" with scenarios {
  with_known_deal(() => {
    _ = send("ann", "load cake\nring 3 at 2")
    expect send("ann", "PREVIEW") == """
      == Preview of round 1 ==
      Loaded, front first: ann's cake.
      min  K 1 2 3 4 5 6 7 8 9   > < moving   O stop   = resting   * call
        1  = . . . . . . . . .
        2  . > . * . . . . . .   ann rings 3.
        3  . . > * . . . . . .
        4  . . . > . . . . . .
        5  . . . O . . . . . .   ann's cake (for 2) to 3: wrong guest, ann +1.
      Still in the lift: nothing.
      Still in the kitchen: ann's ice, ann's souffle.
      Your tips would be: 1 coin.

      """
  })
}

test "ann previews a slip, mends her plan, and gets the trip that she was shown" with scenarios {
  with_known_deal(() => {
    _ = send("ann", "load ice cake souffle\nring 3 at 2\nring 2 at 6\nring 5 at 10")
    round = send("ann", "look")
    slip = send("ann", "preview")
    expect read_events(slip) == [
      "5: ann's ice to 3: as ordered, ann +5.",
      "6: ann rings 2. The lift reverses with a jolt.",
      "7: ann's cake to 2: as ordered, ann +3.",
      "10: ann rings 5. The lift reverses with a jolt.",
      "13: ann's souffle to 5: sunk.",
    ]
    expect slip.ends_with("\nYour tips would be: 8 coins.\n") and send("ann", "preview") == slip
    expect send("ann", "look") == round
    expect round.starts_with("== Round 1 of 3 ==") and read_table(round) == ["ann 0"]

    _ = send("ann", "load ice souffle cake\nring 5 at 6\nring 2 at 10")
    mended = send("ann", "preview")
    expect read_events(mended) == [
      "5: ann's ice to 3: as ordered, ann +5.",
      "8: ann's souffle to 5: as ordered, ann +4.",
      "10: ann rings 2. The lift reverses with a jolt.",
      "13: ann's cake to 2: as ordered, ann +3.",
    ]
    expect mended.ends_with("\nYour tips would be: 12 coins.\n")

    trip = mended.trim_prefix("== Preview of round 1 ==\n").cut_text("Your tips").0
    expect send("ann", "ready")
      .contains("== Trip log for round 1 ==\n{trip}Your tips this round: 12 coins.\n")
    next = send("ann", "preview")
    expect next.starts_with("== Preview of round 2 ==\n")
    expect next.ends_with("\nYour tips would be: 0 coins.\n")
  })
}

test "a preview shows an ice that would melt" with scenarios {
  with_known_deal(() => {
    _ = send("ann", "load souffle ice\nring 5 at 6\nring 3 at 10")
    preview = send("ann", "preview")
    expect read_events(preview) == [
      "11: ann's souffle to 5: as ordered, ann +4.",
      "12: The lift reverses with a jolt.",
      "14: ann's ice to 3: melted.",
    ]
    expect preview.ends_with("\nStill in the kitchen: ann's cake.\nYour tips would be: 4 coins.\n")
  })
}

test "an empty plan can be previewed, and is still refused by ready" with scenarios {
  with_known_deal(() => {
    expect send("ann", "preview") == """
      == Preview of round 1 ==
      Loaded, front first: nothing.
      The lift delivers nothing.
      Still in the lift: nothing.
      Still in the kitchen: ann's ice, ann's souffle, ann's cake.
      Your tips would be: 0 coins.

      """
    expect send("ann", "ready") == empty_plan
    expect send("ann", "load ice\npreview").contains("\nStill in the lift: ann's ice.\n")
  })
}

test "outside a game, a preview is refused as look is" with scenarios {
  with_server(() => {
    expect connect("ann", "preview") == not_joined
    expect send("ann", "preview 2") == no_command
    join_all(["ann"])
    expect send("ann", "preview") == not_started
    expect send("ann", "start\npreview 2").ends_with(no_command)
    expect send("ann", "pass\npass\npass").contains("== Game over ==")
    expect send("ann", "preview") == not_started
  })
}

test "previews leave readiness and the deadline alone, and are never too soon" with scenarios {
  with_planning_time(20, () => {
    join_all(["ann", "bob"])
    began = Clock.monotonic()
    _ = send("ann", "start\nload ice\nready")
    _ = receive("bob")
    for _ in 0..5 {
      wait(2s)
      expect send("ann", "preview")
        .starts_with("== Preview of round 1 ==\nLoaded, front first: ann's ice.\n")
    }

    expect receive("bob") == "" and read_mark("ann", send("ann", "look")) == "ready"
    sit_out_round("ann")

    // The server looks at the clock once a second.
    expect 20s <= Clock.monotonic() - began < 21500ms

    wait(1s)
    expect send("ann", "preview").starts_with("== Preview of round 2 ==\n")
    expect send("ann", "pass") == too_soon
  })
}

test "waiters who preview at once each see their own plan, and no rival's or robot's"
    with scenarios {
  with_server(() => {
    players = ["ann", "bob", "cy"]
    join_all(players)
    _ = send("ann", "hire otto\nstart")
    tips = players.map(player => plan_ice(player))
    replies = simulate(only: [], () => tasks.map(players, player => send(player, "preview")))
    for i, player in players {
      expect replies[i].starts_with(
        "== Preview of round 1 ==\nLoaded, front first: {player}'s ice.\n"
      )
      expect replies[i].count(" rings ") == 1 and replies[i].contains(" {player} rings ")
      expect replies[i].contains("otto's ice, otto's souffle.\n")
      expect replies[i].ends_with(
        "\nIf everybody else passed, your tips would be: {tips[i]} coins.\n"
      )
      expect replies[i].count("== Preview") == 1 and receive(player) == ""
    }
  })
}

test "against a rival, a preview says that it leaves them out" with scenarios {
  rival = each("is a robot", "load ice", "pass", "is cut off", "quit")
  with_cake_planned(rival == "is a robot", () => {
    match rival {
      "is a robot" => {}
      "is cut off" => close("bob")
      else => _ = send("bob", rival)
    }

    _ = receive("ann")
    preview = send("ann", "preview")
    expect read_events(preview) == ["4: ann's cake to 2: as ordered, ann +3."]
    expect preview.ends_with("\nIf everybody else passed, your tips would be: 3 coins.\n")
    if rival == "quit" {
      expect send("ann", "ready\npreview").ends_with("\nYour tips would be: 0 coins.\n")
    }
  })
}

test "alone, a preview just gives the tips" with scenarios {
  with_known_deal(() => {
    expect send("ann", "load cake\nring 2 at 2\npreview")
      .ends_with("\nYour tips would be: 3 coins.\n")
  })
}

test "a waiter who rejoins gets the same preview as before" with scenarios {
  with_server(() => {
    code = start_game(["ann", "bob"])["ann"]
    _ = plan_ice("ann")
    preview = send("ann", "preview")
    expect preview.contains("Loaded, front first: ann's ice.")
    close("ann")
    _ = send("bob", "load cake")
    _ = connect("ann", "rejoin ann grand {code}")
    expect send("ann", "preview") == preview
  })
}
