// A seat's code, being cut off, and coming back.
import tasks
import server/scenarios { close, wait, write_bytes }
import ../main { with_seeds, with_server }
import ./helpers/client { connect, receive, send, stop_reading }
import ./helpers/messages { already_joined, no_such_seat, not_joined, replaced, too_long }
import ./helpers/player { join, join_all, plan_ice, start_game }
import ./helpers/screen { read_code, read_mark }

test "each join gives a new code, to that waiter alone" with scenarios {
  with_server(() => {
    join("bob", "ritz")
    var codes = Set<Text>()
    for i in 0..20 {
      screen = send("p{i}", "join ann ritz\nquit")
      code = read_code(screen)
      expect screen.contains(
        "bob, ann.\nIf you're cut off, connect again and type: rejoin ann ritz {code}\nType start when"
      )
      expect code.size == 12 and code.bytes.all(byte => byte.is_letter() or byte.is_digit())
      expect codes.add(code)
      expect receive("bob") == "ann joins the staff of hotel ritz: bob, ann.\nann has left.\n"
    }

    for at in 0..12 { expect Set.of(codes.map(code => code[at])).size > 6 }
  })
}

test "a waiter can rejoin while their old connection is open, until they quit" with scenarios {
  with_server(() => {
    rejoin = "rejoin ann grand {start_game(["ann", "bob"])["ann"]}"
    _ = send("ann", "load ice\nready")
    _ = receive("bob")
    screen = connect("ann2", rejoin)
    expect screen.starts_with("ann is back.\n== Round 1 of 4 ==\n")
    expect read_mark("ann", screen) == "ready" and screen.contains("Your load: ice")
    reply = write_bytes("ann", "", 1s)
    expect reply.bytes() == replaced and reply.is_closed()
    close("ann")
    expect receive("bob") == "ann is back.\n" and receive("bob") == ""

    expect send("ann2", "quit") == "Goodbye.\n"
    expect receive("bob") == "ann has left.\n"
    expect read_mark("ann", send("bob", "look")) == "left"
    expect connect("ann3", rejoin) == no_such_seat
  })
}

test "between games, a waiter can rejoin and keep their place in line, but not after a drop"
    with scenarios {
  with_server(() => {
    rejoin = join("ann").rejoin
    join_all(["bob"])
    expect send("bob", rejoin) == already_joined
    expect connect("ann2", rejoin) == "ann is back.\n"
    expect connect("cy", "join cy")
      .starts_with("cy joins the staff of hotel grand: ann, bob, cy.\n")
    close("ann2")
    expect receive("cy") == "ann has left.\n"
    expect connect("ann3", rejoin) == no_such_seat
  })
}

test "a wrong name, hotel or code all get the same answer, and nobody hears of it" with scenarios {
  with_server(() => {
    codes = start_game(["ann", "bob"])
    (code, ritz_code) = (codes["ann"], read_code(send("other", "join ann ritz")))
    _ = receive("thief")
    for wrong in [codes["bob"], ritz_code, copy code[..11], "{code}0", "é"] {
      expect send("thief", "rejoin ann grand {wrong}") == no_such_seat
    }

    for wrong in ["bob grand", "cy grand", "ann ritz", "ann savoy", "ann! grand", "ann grand!"] {
      expect send("thief", "rejoin {wrong} {code}") == no_such_seat
    }

    expect send("thief", "look") == not_joined
    for player in ["ann", "bob", "other"] { expect receive(player) == "" }
  })
}

test "of connections that rejoin at once, just one keeps the seat" with scenarios {
  with_server(() => {
    rejoin = "rejoin ann grand {start_game(["ann", "bob"])["ann"]}"
    replies = simulate(only: [], () => tasks.map_index(3, i => send("ann{i}", rejoin)))
    expect replies.count(reply => reply.ends_with(replaced)) == 2 and receive("ann") == replaced
    expect receive("bob") == "ann is back.\n".repeat(3)
    keeper = replies.find_where(reply => not reply.ends_with(replaced)) else panic("one is left")
    expect send("ann{keeper}", "pass").ends_with("ann is ready. Waiting for bob.\n")
  })
}

test "lines that were stuck on an old connection do nothing, whoever has the name by then"
    with scenarios {
  (stuck, has_new_owner) = (each("pass", "quit", "dance"), each(false, true))
  with_server(() => {
    rejoin = "rejoin ann grand {start_game(["ann"])["ann"]}"
    stop_reading("ann")
    _ = write_bytes("ann", "{stuck}\n", 0s)
    wait(1s)
    _ = connect("new", rejoin)
    if has_new_owner {
      _ = send("new", "quit")
      close("new")
      _ = connect("new", "join ann\nstart")
    }

    _ = send("new", "load ice")
    screen = send("new", "look")
    reply = write_bytes("ann", "", 1s)
    expect reply.bytes().ends_with("make that stop yours.\n{replaced}") and reply.is_closed()
    close("ann")
    expect receive("new") == "" and send("new", "look") == screen
  })
}

test "a waiter who is cut off comes back to the same cards, plan and deadline" with scenarios {
  with_server(() => {
    codes = start_game(["ann", "bob"])
    started = Clock.monotonic() - 1200ms  // That long was spent reading the deal.
    plan = send("ann", "load cake")
    close("ann")
    expect receive("bob") == "ann was cut off.\n"
    expect read_mark("ann", send("bob", "look")) == "away"
    expect connect("ann", "rejoin ann grand {codes["bob"]}") == no_such_seat
    expect send("ann", "rejoin ann ritz {codes["ann"]}") == no_such_seat
    expect receive("bob") == ""

    wait(started + 60500ms - Clock.monotonic())
    screen = send("ann", "rejoin ann grand {codes["ann"].upper_ascii()}")
    expect screen == "ann is back.\n{send("ann", "look")}" and receive("bob") == "ann is back.\n"
    expect screen.ends_with("{plan}The lift leaves when all have typed ready, or in 120 seconds.\n")
    expect send("bob", "pass").ends_with("bob is ready. Waiting for ann.\n")
  })
}

test "a waiter who is away is dealt in, and isn't sent the news that they missed" with scenarios {
  with_server(() => {
    codes = start_game(["ann", "bob"])
    _ = send("bob", "pass")
    close("ann")
    news = receive("bob")
    expect news.starts_with("ann was cut off.\n\n== Trip log for round 1 ==")
    expect news.ends_with("or in 180 seconds.\n") and read_mark("ann", news) == "away"
    expect news.cut_text("\n  bob ").1 is some(rest) and rest.contains("\n  ann ")

    screen = connect("ann", "rejoin ann grand {codes["ann"]}")
    expect screen.starts_with("ann is back.\n== Round 2 of 4 ==\n")
      and not screen.contains("Trip log")
    expect screen.contains("Your load: nothing.") and screen.count("ring _") == 3
  })
}

test "a leader who is cut off in the last round wins, and then leaves" with scenarios {
  coming: List<u64> = [101, 102, 2, 2, 2, 2, 2, 103]  // With these deals, her ice can arrive.
  with_seeds(coming, () => {
    code = start_game(["ann", "bob"])["ann"]
    expect plan_ice("ann") == 5
    for line in ["ready", "pass", "pass"] {
      _ = send("ann", line)
      _ = send("bob", "pass")
    }

    close("ann")
    expect receive("bob") == "ann was cut off.\n"
    expect send("bob", "pass")
      .ends_with("Tips: ann 5, bob 0.\nann wins!\nType start to play again.\nann has left.\n")
    expect connect("ann", "rejoin ann grand {code}") == no_such_seat
    expect join("ann").code != code
    expect connect("other", "rejoin ann grand {code}") == no_such_seat
  })
}

test "the waiters who are away leave once nobody is connected" with scenarios {
  (players, last_quits) = (["ann", "bob", "di"][..each(1..=3)], each(false, true))
  with_server(() => {
    codes = start_game(players)
    if last_quits {
      for player in players[1..] { close(player) }
      wait(1s)
      expect send("ann", "quit").ends_with("Goodbye.\n")
    } else {
      for player in players { close(player) }
      wait(1s)
    }

    _ = receive("cy")
    for player, code in codes {
      expect send("cy", "rejoin {player} grand {code}") == no_such_seat
    }

    expect send("cy", "join cy").starts_with("cy joins the staff of hotel grand: cy.\n")
  })
}

test "a waiter whom the server disconnects in mid-game can come back too" with scenarios {
  with_server(() => {
    codes = start_game(["ann", "bob"])
    expect send("ann", "x".repeat(300)) == too_long
    expect receive("bob") == "ann was cut off.\n"
    expect connect("ann2", "rejoin ann grand {codes["ann"]}").starts_with("ann is back.\n")
  })
}
