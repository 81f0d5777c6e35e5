// These tests run the real main on a simulated network and clock, so a wait takes no time and a
// race can be repeated.
import tasks
import server/scenarios { checkpoint, close, send_sigterm, wait, write_bytes }

fn with_server(scenario: fn()) {
  scenarios.run(main, settings: ["--listen", "127.0.0.1:8090"], scenario)
}

// Sends a line on the named connection, which stays open, and returns what arrives within a second.
fn send(player: Str, line: Str) -> Text { write_bytes(player, "{line}\n", 1s).bytes().utf8_lossy() }

fn receive(player: Str) -> Text { write_bytes(player, "", 1s).bytes().utf8_lossy() }

// Connects and joins the default hotel, and then reads all that the players have been sent.
fn join_all(players: [Str]) {
  for player in players {
    expect send(player, "join {player}").contains("{player} joins")
  }

  for player in players { _ = receive(player) }
}

test "waiters hear who joins and leaves their own hotel, and no other" with scenarios {
  with_server(() => {
    expect receive("ann").starts_with("Welcome to the Dessert Lift.")
    expect send("ann", "join ann").starts_with("ann joins the staff of hotel grand: ann.")
    expect send("cy", "join ann ritz").contains("ann joins the staff of hotel ritz: ann.")
    expect send("bob", "join bob\r").contains("bob joins the staff of hotel grand: ann, bob.")
    expect receive("ann").starts_with("bob joins the staff of hotel grand: ann, bob.")

    reply = write_bytes("bob", "quit\n", 1s)
    expect reply.bytes() == "Goodbye.\n" and reply.is_closed()
    expect receive("ann") == "bob has left.\n"
    expect receive("cy") == ""
  })
}

test "a name is free again once its connection drops" with scenarios {
  with_server(() => {
    join_all(["ann"])
    expect send("other", "join ann").ends_with("Sorry: somebody in that hotel has that name.\n")
    close("ann")
    wait(1s)
    expect send("other", "join ann").starts_with("ann joins the staff of hotel grand: ann.")
  })
}

test "of six who join at once, four get in" with scenarios {
  with_server(() => {
    replies = simulate(only: [], () => tasks.map_index(6, i => send("p{i}", "join p{i}")))
    expect replies.count(reply => reply.contains("joins the staff")) == 4
    expect replies.count(reply => reply.contains("that hotel has four waiters")) == 2
  })
}

test "a typo gets advice, and an endless line ends the connection" with scenarios {
  with_server(() => {
    expect send("ann", "jion ann").contains("Sorry: that isn't a command.")
    join_all(["ann"])
    expect send("ann", "") == ""
    expect send("ann", "join bob") == "Sorry: you've already joined.\n"

    reply = write_bytes("ann", "x".repeat(300), 1s)
    expect reply.bytes() == "Goodbye: that line was too long.\n" and reply.is_closed()
  })
}

test "a shutdown says goodbye, and doesn't wait for idle players" with scenarios {
  with_server(() => {
    join_all(["ann"])
    since = checkpoint()
    send_sigterm()
    expect since.exit_codes() == [0]
    expect checkpoint().at - since.at < 1000
    expect receive("ann") == "Goodbye: the server is shutting down.\n"
  })
}
