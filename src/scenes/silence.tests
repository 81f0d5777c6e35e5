// How long a quiet waiter is kept: through any round that has a deadline, and otherwise for 30
// minutes.
import server/scenarios { close, wait, write_bytes }
import ../main { PlanningSeconds, with_planning_time, with_room_for_two, with_server }
import ./helpers/client { ask, receive, send }
import ./helpers/crowd { hires_and_fires }
import ./helpers/messages { no_deadline, too_silent }
import ./helpers/player { join_all, sit_out_round }

type LobbyMinutes = Int where 0 <= it < 30
type Passes = [Bool; 4]  // for each round, whether the waiter passes or says nothing
type TypedSoFar = Int where 0 <= it <= 4  // how many letters of `pass` come before each silence

test "a waiter who is alone has no deadline, short of the idle timeout" with scenarios {
  with_server(() => {
    join_all(["ann"])
    expect send("ann", "start").contains(no_deadline)
    wait(29m)
    expect receive("ann") == ""
    wait(5m)
    expect receive("ann") == too_silent
  })
}

test "a waiter may be quiet until late in the next round, even with the longest planning time"
    with scenarios {
  with_planning_time(600, () => {
    join_all(["ann", "bob"])
    _ = send("ann", "start\npass")
    wait(1190s)
    expect send("ann", "pass").ends_with("ann is ready. Waiting for bob.\n")
  })
}

test "a waiter who waited long for a friend still gets their whole planning time" with scenarios {
  with_server(() => {
    join_all(["ann"])
    wait(29m)
    _ = send("bob", "join bob\nstart")
    expect receive("ann").contains("or in 180 seconds.")
    wait(2m)
    expect receive("ann") == ""
    expect send("ann", "pass").ends_with("ann is ready. Waiting for bob.\n")
  })
}

test "however quiet the waiters have been, all who are dealt in see the game to its end" (
  planning_seconds: PlanningSeconds,
  lobby_minutes: LobbyMinutes,
  ann_passes: Passes,
  typed: TypedSoFar,
) with scenarios {
  with_planning_time(planning_seconds, () => {
    join_all(["ann", "bob"])
    _ = write_bytes("ann", "pass"[..typed], 0s)
    wait(1m * lobby_minutes)
    _ = send("bob", "start")
    var screen = receive("ann")
    for passes in ann_passes {
      if passes {
        screen.add(
          write_bytes("ann", "{"pass"[typed..]}\n{"pass"[..typed]}", 1s).bytes().utf8_lossy()
        )
      }

      wait(1s * planning_seconds + 1s)  // The server looks at the clock once a second.
      screen.add(receive("ann"))
    }

    for heard in [screen, receive("bob")] {
      (game, result) = heard.cut_text("== Game over ==")
      expect game.count("== Trip log") == 4 and not game.contains("has left")
      expect not game.contains("was cut off")
      expect result is some(text) and text.contains("share the win!")
    }
  })
}

test "a game only puts off the idle timeout until 30 minutes after it's over" with scenarios {
  typed = each("", "ring ")
  with_server(() => {
    join_all(["ann", "bob"])
    _ = write_bytes("ann", typed, 0s)
    wait(29m)
    _ = send("bob", "start")
    wait(13m)
    expect receive("ann").ends_with("to play again.\n")
    wait(28m)
    _ = send("bob", "help")
    expect receive("ann") == ""
    wait(2m)
    expect receive("ann") == too_silent and receive("bob") == "ann has left.\n"
  })
}

test "a waiter who waited long isn't dropped as she's dealt a round for one" with scenarios {
  typed = each("", "ring ")
  with_planning_time(90, () => {
    join_all(["ann"])
    joined = Clock.monotonic()
    _ = write_bytes("ann", typed, 0s)
    wait(29m)
    _ = send("bob", "join bob\nhire otto\nstart\nquit")
    wait(2m)
    screen = receive("ann")
    expect screen.contains("== Round 2 of 3 ==") and screen.ends_with(no_deadline)
    wait(joined + 60m - Clock.monotonic())
    expect receive("ann") == ""
    wait(55s)
    expect receive("ann") == too_silent
  })
}

test "somebody who only joins and quits doesn't restart a waiter's 30 minutes" with scenarios {
  with_planning_time(90, () => {
    join_all(["ann"])
    wait(29m)
    _ = send("bob", "join bob\nquit")
    expect receive("ann").ends_with("bob has left.\n")
    wait(1m)
    expect receive("ann") == too_silent
  })
}

type Ending = runs_out | bob_passes | bob_quits | bob_drops

test "however the last round with a deadline ends, a waiter then has just 30 minutes" (
  lobby_minutes: LobbyMinutes,
  endings: [Ending; 4],
  typed: TypedSoFar,
) with scenarios {
  with_planning_time(300, () => {
    join_all(["ann", "bob"])
    _ = write_bytes("ann", "pass"[..typed], 0s)
    wait(1m * lobby_minutes)
    _ = send("bob", "start")
    var is_bob_here = true
    for ending in endings {
      _ = receive("ann")
      if ending is :runs_out or not is_bob_here {
        sit_out_round("ann")
        continue
      }

      wait(5s)
      _ = write_bytes("ann", "{"pass"[typed..]}\n{"pass"[..typed]}", 1s)
      wait(4m)
      is_bob_here = ending is :bob_passes
      if ending is :bob_drops {
        close("bob")
      } else {
        _ = send("bob", if is_bob_here { "pass" } else { "quit" })
      }

      expect receive("ann").contains("== Trip log")
      if ending is :bob_quits { break }
    }

    ended = Clock.monotonic()
    wait(15m)
    _ = send("cy", "join cy\nhire otto\nquit")
    wait(ended + 29m + 55s - Clock.monotonic())
    expect not receive("ann").contains(too_silent)
    wait(10s)
    expect receive("ann").ends_with(too_silent)
  })
}

test "a waiter who thinks in mid-line hears the news, and can finish the line" with scenarios {
  with_server(() => {
    join_all(["ann", "bob"])
    _ = send("ann", "start")
    _ = write_bytes("ann", "load i", 1s)
    _ = send("bob", "pass")
    expect receive("ann") == "bob is ready. Waiting for ann.\n"
    wait(100s)
    expect send("ann", "ce").starts_with("Your load: ice")
  })
}

test "with no deadline, a silence may last 30 minutes, wherever in a line it comes" with scenarios {
  (lines, typed) = (each("help", "join ann", "join ann\nstart"), each(0..=4))
  with_server(() => {
    _ = send("ann", lines)
    if typed > 0 { wait(20m) }  // The silence begins again with each letter.
    _ = write_bytes("ann", "pass"[..typed], 0s)
    wait(29m + 50s)
    expect receive("ann") == ""
    wait(4m)
    expect receive("ann") == too_silent
  })
}

test "a full server doesn't make room by dropping a waiter who is thinking" with scenarios {
  typed = each(0..=4)
  with_room_for_two(() => {
    join_all(["ann", "bob"])
    _ = write_bytes("ann", "pass"[..typed], 0s)
    wait(29m)
    _ = send("bob", "start")
    for letter in "pass "[typed..].bytes {
      wait(33s)
      expect write_bytes("cy", "", 10s).bytes() == "Goodbye: the server is full.\n"
      close("cy")
      _ = write_bytes("ann", [letter], 0s)
    }

    expect send("ann", "").ends_with("ann is ready. Waiting for bob.\n")
  })
}

test "a start that was held up behind a flood still leaves 30 minutes" with scenarios {
  with_server(() => {
    join_all(["ann"])
    _ = ask("ann", "{hires_and_fires("x", 300)}start", "== Round 1")
    wait(29m + 50s)
    expect receive("ann") == ""
    wait(15s)
    expect receive("ann") == too_silent
  })
}
