// A round's deadline, and the reminder that comes before it.
import server/scenarios { wait }
import ../main { with_planning_time, with_server }
import ./helpers/client { listen, receive, send }
import ./helpers/player { join, join_all }

test "a waiter who stalls is reminded, and then the lift leaves with their plan so far"
    with scenarios {
  with_server(() => {
    join_all(["ann", "bob"])
    expect send("ann", "start\npass").contains("or in 180 seconds.")
    _ = send("bob", "load cake")
    wait(145s)
    expect receive("bob") == ""
    wait(10s)
    expect receive("bob").starts_with("Hurry! The lift leaves when all have typed ready, or in ")
    wait(20s)
    expect receive("ann") == "" and receive("bob") == ""
    wait(5s)
    screen = receive("ann")
    expect screen.starts_with("Time is up.") and screen.contains("front first: bob's cake.")
    expect screen.contains("== Round 2 of 4 ==")

    wait(10m)
    screen_later = receive("ann")
    expect screen_later.count("Time is up.") == 3
    expect screen_later.ends_with("Type start to play again.\n")
  })
}

test "no chatter puts off the deadline, however many are playing" with scenarios {
  players = ["ann", "bob", "cy", "di"][..each(2..=4)]
  with_server(() => {
    join_all(players)
    join("cal", "ritz")
    _ = send("dot", "join dot ritz\nstart")
    _ = send("ann", "start")
    for _ in 0..8 {
      wait(21s)
      _ = send("ann", "pass\nload ice\nready")
      _ = send("bob", "load ice\nlook\nclear\nstart\nhelp")
    }

    expect not receive("ann").contains("Time is up.")
    wait(12s)
    expect receive("ann").contains("Time is up.") and receive("cal").contains("Time is up.")
  })
}

test "a round that ends early doesn't shorten the next" with scenarios {
  with_server(() => {
    join_all(["ann", "bob"])
    _ = send("ann", "start\npass")
    wait(170s)
    _ = send("bob", "pass")
    _ = send("ann", "pass")
    wait(170s)
    expect receive("ann") == ""
  })
}

test "a last ready that races the deadline runs the lift once" with scenarios {
  with_planning_time(10, () => {
    join_all(["ann", "bob"])
    _ = send("ann", "start\npass")
    _ = send("bob", "load cake")
    wait(9s + 100ms * each(0..20))
    _ = send("bob", "ready")
    screen = receive("ann")
    expect screen.count("== Trip log") == 1 and screen.contains("front first: bob's cake.")
    expect not send("bob", "look").contains("  ready")
  })
}

test "with 31 seconds to plan, only the unready are reminded, almost at once" with scenarios {
  with_planning_time(31, () => {
    join_all(["ann", "bob"])
    _ = send("ann", "start\npass")
    expect listen("bob", Clock.monotonic() + 2s).ends_with(
      "Waiting for bob.\nHurry! The lift leaves when all have typed ready, or in 30 seconds.\n"
    )
    expect receive("ann") == ""
  })
}

test "with 30 seconds to plan, nobody is reminded" with scenarios {
  with_planning_time(30, () => {
    join_all(["ann", "bob"])
    _ = send("ann", "start\npass")
    expect listen("bob", Clock.monotonic() + 32s).contains(
      "ann is ready. Waiting for bob.\nTime is up. The lift leaves with the plans as they stand.\n"
    )
  })
}
