// Who gets into a hotel, and how a newcomer ends a game for one.
import tasks
import server/scenarios { close, wait, write_bytes }
import ../main { with_seeds, with_server }
import ./helpers/client { connect, receive, send }
import ./helpers/messages { hotel_busy, hotel_full, name_taken, no_deadline, too_soon }
import ./helpers/player { join, join_all, plan_ice, sit_out_round }
import ./helpers/screen { read_table, read_tips, read_waiters }

test "waiters hear who joins and leaves their own hotel, and no other" with scenarios {
  with_server(() => {
    expect receive("ann").starts_with("Welcome to the Dessert Lift,")
    expect send("ann", "join ann").starts_with("ann joins the staff of hotel grand: ann.")
    expect send("cy", "join ann ritz").contains("ann joins the staff of hotel ritz: ann.")
    expect send("bob", "join bob\r").contains("bob joins the staff of hotel grand: ann, bob.")
    expect receive("ann").starts_with("bob joins the staff of hotel grand: ann, bob.")

    reply = write_bytes("bob", "quit\n", 1s)
    expect reply.bytes() == "Goodbye.\n" and reply.is_closed()
    expect receive("ann") == "bob has left.\n"
    expect receive("cy") == ""
  })
}

test "a name is free again once its connection drops" with scenarios {
  with_server(() => {
    join_all(["ann"])
    expect send("other", "join ann").ends_with(name_taken)
    close("ann")
    wait(1s)
    expect send("other", "join ann").starts_with("ann joins the staff of hotel grand: ann.")
  })
}

test "of six who join at once, four get in" with scenarios {
  with_server(() => {
    replies = simulate(only: [], () => tasks.map_index(6, i => send("p{i}", "join p{i}")))
    expect replies.count(reply => reply.contains("joins the staff")) == 4
    expect replies.count(reply => reply.contains(hotel_full)) == 2
  })
}

test "a hotel is free again when everybody leaves at once in mid-game" with scenarios {
  with_server(() => {
    players = ["ann", "bob", "cy"]
    join_all(players)
    _ = send("ann", "start\npass")
    replies = simulate(only: [], () => tasks.map(players, player => send(player, "quit")))
    expect replies.all(reply => reply.ends_with("Goodbye.\n"))
    expect send("di", "join di").contains("di joins the staff of hotel grand: di.")
  })
}

test "a newcomer ends a game for one, unless their name is taken" with scenarios {
  with_server(() => {
    join_all(["ann"])
    _ = send("ann", "start")
    expect send("bob", "join ann").ends_with(name_taken)
    expect send("ann", "look").starts_with("== Round 1 of 3 ==")

    expect send("bob", "join bob").starts_with("bob joins the staff of hotel grand: ann, bob.\n")
    expect receive("ann")
      == "Your game for one is over, because bob has arrived.\nTips so far: ann 0.\n"
        + "bob joins the staff of hotel grand: ann, bob.\n"
    screen = send("ann", "start")
    expect screen.contains("== Round 1 of 4 ==") and screen.count("  0\n") == 2
    expect send("cy", "join cy").contains(hotel_busy)
  })
}

test "a game that's down to one waiter gives way once a round is dealt to them alone"
    with scenarios {
  with_server(() => {
    join_all(["ann", "bob"])
    _ = send("bob", "start\nquit")
    for name in ["ann", "bob", "cy"] { expect send("cy", "join {name}").contains(hotel_busy) }

    sit_out_round("ann")
    expect send("cy", "join cy\nstart\npass").ends_with(too_soon)
    wait(5s)
    expect send("cy", "pass").ends_with("cy is ready. Waiting for ann.\n")
    expect receive("ann").starts_with(
      "Your game for one is over, because cy has arrived.\nTips so far: ann 0.\ncy joins"
    )
  })
}

test "a game gives way to a newcomer once a round is dealt to one person and a robot"
    with scenarios {
  with_server(() => {
    join_all(["ann", "bob"])
    _ = send("ann", "hire otto\nstart")
    _ = send("bob", "quit")
    expect send("ann", "look").ends_with(" seconds.\n") and connect("cy", "join cy") == hotel_busy

    screen = send("ann", "pass")
    expect screen.contains("== Round 2 of 3 ==") and read_waiters(screen) == ["otto", "ann"]
    expect screen.count("ring _ at") == 2 + 3 and screen.ends_with(no_deadline)
    wait(20m)
    join("cy")
    (ann, otto) = (read_tips("ann", screen), read_tips("otto", screen))
    totals = if ann > otto { "ann {ann}, otto {otto}" } else { "otto {otto}, ann {ann}" }
    expect receive("ann")
      == "Your game for one is over, because cy has arrived.\nTips so far: {totals}.\n"
        + "cy joins the staff of hotel grand: ann, otto (robot), cy.\n"
  })
}

test "a waiter whose game a passer-by ends is told the tips so far" with scenarios {
  coming: List<u64> = [0, 45, 3, 31]  // her code, and then the deals
  with_seeds(coming, () => {
    _ = send("ann", "join ann\nhire otto\nhire pia\nhire rex\nstart")
    _ = plan_ice("ann")
    screen = send("ann", "ready\npass\npass")
    expect screen.contains("== Round 4 of 4 ==")
    expect read_table(screen) == ["rex 7 robot", "ann 5", "otto 9 robot", "pia 2 robot"]
    expect not send("zed", "join zed").contains("Tips")
    expect receive("ann") == """
      Your game for one is over, because zed has arrived.
      Tips so far: otto 9, rex 7, ann 5, pia 2.
      rex makes room for zed.
      zed joins the staff of hotel grand: ann, otto (robot), pia (robot), zed.

      """
  })
}

type RobotCount = Int where 0 <= it <= 3
type RoundsPlayed = Int where 0 <= it <= 4

test "whenever and however her game ends, a waiter gets the totals, with ties in order of arrival" (
  robot_count: RobotCount,
  rounds_played: RoundsPlayed,
) with scenarios {
  waiters = ["ann", "otto", "pia", "rex"][..1 + robot_count]
  with_server(() => {
    join_all(["ann"])
    for robot in waiters[1..] { _ = send("ann", "hire {robot}") }
    var screen = send("ann", "start{"\npass".repeat(rounds_played)}")
    is_over = screen.contains("== Game over ==")
    expect not send("zed", "join zed").contains("Tips")
    screen.add(receive("ann"))

    ranked = waiters.sorted_by(waiter => -read_tips(waiter, screen))
    totals = ranked.map(waiter => "{waiter} {read_tips(waiter, screen)}").join(", ")
    expect screen.lines().filter(line => line.starts_with("Tips"))
      == [if is_over { "Tips: {totals}." } else { "Tips so far: {totals}." }]
  })
}
