// What the server does with a connection's lines, and with one that stops reading.
import server/scenarios { wait, write_bytes }
import ../main { with_server }
import ./helpers/client { connect, receive, send, stop_reading }
import ./helpers/crowd { keep_visiting, long_hotel }
import ./helpers/messages {
  already_joined, already_started, hotel_busy, no_command, not_joined, not_started, too_long,
}
import ./helpers/player { join, join_all }

test "a typo gets advice, and an endless line ends the connection" with scenarios {
  with_server(() => {
    expect send("ann", "jion ann").contains(no_command)
    join_all(["ann"])
    expect send("ann", "") == ""
    expect send("ann", "join bob") == already_joined

    reply = write_bytes("ann", "x".repeat(300), 1s)
    expect reply.bytes() == too_long and reply.is_closed()
  })
}

test "help and the rules are there before and after joining, and fit a terminal" with scenarios {
  with_server(() => {
    _ = receive("ann")
    commands = send("ann", "help")
    rules = send("ann", "rules")
    expect commands.contains("ring FLOOR at MINUTE") and rules.contains("melts after minute 10")
    expect commands.contains("rejoin NAME HOTEL CODE")
    expect commands.contains("\nhire NAME ") and commands.contains("\nfire NAME ")
    expect commands.contains("\npreview ")
    expect (commands + rules).lines().all(line => line.size <= 80)

    join_all(["ann"])
    expect send("ann", "help") == commands and send("ann", "rules") == rules
  })
}

test "commands that come too early or too late are refused" with scenarios {
  with_server(() => {
    expect send("ann", "start").ends_with(not_joined)
    join_all(["ann"])
    for line in ["load ice", "look", "ready", "pass"] { expect send("ann", line) == not_started }

    join_all(["bob"])
    _ = send("ann", "start")
    expect send("ann", "start") == already_started
    expect send("cy", "join cy").contains(hotel_busy)
  })
}

test "a waiter who stops reading doesn't hold up the others" with scenarios {
  with_server(() => {
    join_all(["ann", "bob"])
    _ = send("ann", "start")
    stop_reading("bob")
    expect send("ann", "pass").ends_with("ann is ready. Waiting for bob.\n")
    wait(2m)
    expect receive("ann").starts_with("bob was cut off.\n\n== Trip log for round 1 ==")
  })
}

test "a waiter who falls too far behind the news is told so, and leaves" with scenarios {
  with_server(() => {
    join("bob", long_hotel)
    stop_reading("bob")
    keep_visiting([:hires], Clock.monotonic() + 40s)

    reply = write_bytes("bob", "", 1s)
    expect reply.bytes().ends_with("\nGoodbye: you fell too far behind.\n") and reply.is_closed()
    expect send("ann", "join ann {long_hotel}").contains("hotel {long_hotel}: ann.")
  })
}

test "quitting before joining gets a goodbye, and the connection closes" with scenarios {
  with_server(() => {
    _ = receive("ann")
    reply = write_bytes("ann", "quit\n", 1s)
    expect reply.bytes() == "Goodbye.\n" and reply.is_closed()
  })
}

test "a line may have 256 bytes, which needn't be text, but not 257" with scenarios {
  with_server(() => {
    expect connect("ann", "join ann".pad_end(256)).starts_with("ann joins")
    join_all(["bob"])
    _ = receive("ann")
    expect write_bytes("ann", [0xFF, 0xFE, '\n'], 1s).bytes() == no_command
    expect send("ann", "look".pad_end(257)) == too_long
    expect receive("bob") == "ann has left.\n"
  })
}
