// Hiring and firing robots, and playing beside them.
import tasks
import server/scenarios { close, wait }
import ../main { with_planning_time, with_server }
import ./helpers/client { connect, receive, send }
import ./helpers/messages {
  already_started, bad_name, hotel_busy, hotel_full, name_taken, no_deadline, no_room_to_hire,
  no_such_robot, no_such_seat, not_joined, too_soon,
}
import ./helpers/player { join, join_all, sit_out_round }
import ./helpers/screen { read_code, read_mark, read_table, read_tips, read_waiters }

test "ann hires a robot, plays a whole game against it, and can start another" with scenarios {
  with_server(() => {
    join_all(["ann"])
    expect send("ann", "HIRE Otto") == "ann hires otto for hotel grand: ann, otto (robot).\n"
    var screen = send("ann", "start")
    expect screen.contains("== Round 1 of 4 ==") and read_table(screen) == ["ann 0", "otto 0 robot"]
    expect screen.count("ring _") == 3 and screen.contains(no_deadline)

    screen = send("ann", "pass")
    expect screen.contains("== Trip log for round 1 ==\nLoaded, front first: otto's ")
    expect screen.contains("== Round 2 of 4 ==")
    expect read_table(screen)
      == ["otto {read_tips("otto", screen)} robot", "ann {read_tips("ann", screen)}"]

    screen.add(send("ann", "pass\npass\npass"))
    (ann, otto) = (read_tips("ann", screen), read_tips("otto", screen))
    totals = if otto > ann { "otto {otto}, ann {ann}" } else { "ann {ann}, otto {otto}" }
    expect screen.contains("Tips: {totals}.\n") and screen.contains("otto wins!") == (otto > ann)
    expect not screen.contains("otto is ready")

    screen = send("ann", "start")
    expect screen.contains("== Round 1 of 4 ==") and read_table(screen) == ["ann 0", "otto 0 robot"]
  })
}

test "hire and fire are refused for the first reason that applies, and nothing changes"
    with scenarios {
  with_server(() => {
    join_all(["ann"])
    _ = send("ann", "hire otto")
    expect send("ann", "hire otto\nhire ann") == name_taken.repeat(2)
    expect send("ann", "fire ann\nfire zed") == no_such_robot.repeat(2)
    expect send("ann", "hire\nhire a b").count("Sorry: type hire NAME") == 2
    expect send("ann", "fire").starts_with("Sorry: type fire NAME")
    expect send("ann", "hire o!") == bad_name

    expect send("ann", "hire pia\nhire rex")
      .ends_with("grand: ann, otto (robot), pia (robot), rex (robot).\n")
    expect send("ann", "hire sam") == no_room_to_hire
    expect send("ann", "hire pia") == name_taken

    screen = send("ann", "start")
    expect not screen.contains("cake") and screen.count("ring _") == 2
    expect send("ann", "hire sam\nhire pia\nfire otto\nfire zed") == already_started.repeat(4)
    expect send("ann", "fire o!") == bad_name
    expect read_waiters(send("ann", "look")) == ["ann", "otto", "pia", "rex"]

    expect connect("new", "hire sam\nfire otto") == not_joined.repeat(2)
    expect send("new", "hire").starts_with("Sorry: type hire NAME")
  })
}

test "robots make room for newcomers, the last hired first" with scenarios {
  with_server(() => {
    _ = send("ann", "join ann\nhire otto\nhire pia\nhire rex\nstart")
    expect connect("bob", "join pia") == name_taken and receive("ann") == ""

    screen = send("bob", "join bob")
    joining = "bob joins the staff of hotel grand: ann, otto (robot), pia (robot), bob.\n"
    expect receive("ann")
      == "Your game for one is over, because bob has arrived.\n"
        + "Tips so far: ann 0, otto 0, pia 0, rex 0.\nrex makes room for bob.\n{joining}"
    expect screen
      == "{joining}If you're cut off, connect again and type: rejoin bob grand {read_code(screen)}\n"
        + "Type start when everybody is here.\n"

    for name in ["cy", "di"] { join(name) }
    expect receive("bob") == """
      pia makes room for cy.
      cy joins the staff of hotel grand: ann, otto (robot), bob, cy.
      otto makes room for di.
      di joins the staff of hotel grand: ann, bob, cy, di.

      """
    expect connect("eve", "join eve") == hotel_full
  })
}

test "anybody may fire a robot, and one that's hired again is the last hired" with scenarios {
  with_server(() => {
    _ = send("ann", "join ann\nhire otto\nhire pia")
    join("bob")
    expect receive("ann")
      == "bob joins the staff of hotel grand: ann, otto (robot), pia (robot), bob.\n"
    expect send("bob", "fire otto") == "bob fires otto.\n" and receive("ann") == "bob fires otto.\n"

    hiring = "bob hires otto for hotel grand: ann, pia (robot), bob, otto (robot).\n"
    expect send("bob", "hire otto") == hiring and receive("ann") == hiring
    join("cy")
    expect receive("ann")
      == "otto makes room for cy.\ncy joins the staff of hotel grand: ann, pia (robot), bob, cy.\n"
  })
}

test "people who join while robots are being hired all get in" with scenarios {
  with_server(() => {
    join_all(["ann"])
    lines = [
      ("ann", "hire otto\nhire pia\nfire otto\nhire rex\nhire sam"),
      ("bob", "join bob\nhire tom"),
      ("cy", "join cy\nfire pia\nhire una"),
      ("di", "join di"),
    ]
    _ = simulate(only: [], () => tasks.map(lines, ((player, typed)) => send(player, typed)))
    expect read_waiters(send("ann", "start")).sorted() == ["ann", "bob", "cy", "di"]
  })
}

test "a round for two people and a robot has a deadline, but never waits for the robot"
    with scenarios {
  with_planning_time(20, () => {
    join_all(["ann", "bob"])
    expect send("ann", "hire otto\nstart").contains("== Round 1 of 3 ==")
    _ = receive("bob")
    expect connect("cy", "join cy") == hotel_busy and send("cy", "join otto") == hotel_busy
    expect send("ann", "pass").ends_with("ann is ready. Waiting for bob.\n")
    expect receive("bob") == "ann is ready. Waiting for bob.\n"

    sit_out_round("bob")
    screen = receive("ann")
    expect screen.contains("Loaded, front first: otto's ") and screen.contains(" otto rings ")
    expect screen.contains("== Round 2 of 3 ==") and read_waiters(screen) == ["bob", "otto", "ann"]
    wait(1s)
    expect send("ann", "pass") == too_soon
    wait(6s)
    expect send("ann", "pass").ends_with("ann is ready. Waiting for bob.\n")
    expect send("bob", "pass").contains("== Trip log for round 2 ==\nLoaded, front first: otto's ")
  })
}

test "somebody who is away counts as a person, and the robots go once nobody is connected"
    with scenarios {
  with_server(() => {
    codes = join_all(["ann", "bob"])
    _ = send("ann", "hire otto\nstart")
    close("bob")
    wait(1s)
    screen = send("ann", "pass")
    expect screen.contains("== Round 2 of 3 ==") and screen.ends_with("or in 180 seconds.\n")
    expect read_waiters(screen) == ["bob", "otto", "ann"]
    expect read_mark("bob", screen) == "away" and read_mark("otto", screen) == "robot"
    expect connect("cy", "join cy") == hotel_busy
    expect send("cy", "rejoin otto grand {codes["ann"]}") == no_such_seat

    close("ann")
    wait(1s)
    for name, code in codes {
      expect send("cy", "rejoin {name} grand {code}") == no_such_seat
    }

    expect send("cy", "join otto").starts_with("otto joins the staff of hotel grand: otto.\n")
  })
}

test "the robots go with the last person, however and whenever that person goes" with scenarios {
  (lines, quits) = (each("", "start", "start\npass\npass\npass"), each(false, true))
  with_server(() => {
    _ = send("ann", "join ann\nhire otto\n{lines}")
    if quits { _ = send("ann", "quit") } else { close("ann") }
    wait(1s)
    expect connect("bob", "join bob").starts_with("bob joins the staff of hotel grand: bob.\n")
  })
}
