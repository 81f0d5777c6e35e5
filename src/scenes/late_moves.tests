// The 5 seconds after a round runs out, in which `ready` and `pass` are refused as too soon.
import sim
import tasks
import server/scenarios { close, wait }
import ../main { PlanningSeconds, with_planning_time }
import ./helpers/client { connect, receive, send }
import ./helpers/messages { not_started, too_soon }
import ./helpers/player { PlanningStep, join_all, sit_out_round, start_game }
import ./helpers/screen { read_table }

// ann and bob pass three rounds, and are dealt the last.
fn reach_last_round() {
  join_all(["ann", "bob"])
  _ = send("ann", "start")
  for _ in 1..4 {
    for player in ["bob", "ann"] { _ = send(player, "pass") }
  }
}

test "a pass or a ready that just misses the deadline doesn't count for the next round"
    with scenarios {
  with_planning_time(20, () => {
    join_all(["ann", "bob"])
    _ = send("ann", "start")
    for player in ["ann", "bob"] { sit_out_round(player) }
    wait(1s)
    expect send("ann", "load ice").starts_with("Your load: ice")
    expect send("ann", "pass") == too_soon and send("ann", "ready") == too_soon
    expect send("ann", "look").contains("Your load: ice")
    expect receive("bob") == ""

    wait(4500ms)
    expect send("ann", "ready") == "ann is ready. Waiting for bob.\n"
    screen = send("bob", "pass\npass")
    expect screen.contains("== Trip log for round 2 ==\nLoaded, front first: ann's ice.")
    expect screen.ends_with("bob is ready. Waiting for ann.\n")
  })
}

type Lateness = Int where 0 <= it <= 4800  // in milliseconds, with room for the network's delays
type LateLines = List<PlanningStep> where it.size <= 3

test "whatever is sent too late for one round, nobody is ready in the next until it's 5 seconds old" (
  planning_seconds: PlanningSeconds,
  lateness: Lateness,
  plan: LateLines,
  others_quit: Bool,
) with scenarios {
  players = ["ann", "bob", "cy", "di"][..2 + Sim.below(3)]
  round = 1 + Sim.below(2)
  with_planning_time(planning_seconds, () => {
    join_all(players)
    _ = send("ann", "start")
    for _ in 1..round { sit_out_round("ann") }
    staying = if others_quit { players[..1] } else { players }
    for player in players[staying.size..] { _ = send(player, "quit") }
    sit_out_round("ann")

    // A very quick game mustn't be over by the time that the lines arrive.
    rounds_left = (if players.size == 3 { 3 } else { 4 }) - round
    delay = min(1ms * lateness, 1s * planning_seconds * rounds_left - 200ms)
    wait(delay)
    lines = "{plan.map(step => step.lines()).join("\n")}\nready\npass\nlook"
    for reply in tasks.map(staying, player => send(player, lines)) {
      expect reply.count(too_soon) == 2
      expect not reply.contains(" is ready.") and not reply.contains("  ready")
    }

    if others_quit or planning_seconds > 6 {
      wait(5s - delay)
      expect send("ann", "pass").contains("ann is ready.")
    }
  })
}

test "the wait to be ready puts off no deadline" with scenarios {
  with_planning_time(3, () => {
    join_all(["ann", "bob"])
    _ = send("ann", "start")
    sit_out_round("ann")
    for _ in 2..=4 {
      began = Clock.monotonic()
      expect send("ann", "pass") == too_soon
      sit_out_round("ann")
      expect Clock.monotonic() - began < 4500ms  // The server looks at the clock once a second.
    }

    expect send("ann", "pass") == not_started
    screen = send("ann", "start\npass")
    expect screen.contains("or in 3 seconds.") and screen.ends_with(too_soon)
  })
}

test "a pass that just misses a game's last deadline doesn't count in the next game"
    with scenarios {
  with_planning_time(20, () => {
    reach_last_round()
    sit_out_round("ann")
    ran_out = Clock.monotonic()
    expect send("ann", "pass") == not_started
    wait(ran_out + 1s - Clock.monotonic())
    expect send("bob", "start").contains("or in 20 seconds.")
    wait(1s)
    expect send("ann", "pass").ends_with(too_soon)
    expect send("bob", "load ice").starts_with("Your load: ice")
    expect send("bob", "ready") == too_soon
    expect read_table(send("ann", "look")) == ["ann 0", "bob 0"]

    wait(ran_out + 5500ms - Clock.monotonic())
    expect send("ann", "pass").ends_with("ann is ready. Waiting for bob.\n")
  })
}

test "after a game that didn't run out, a start and a pass are accepted at once" with scenarios {
  with_planning_time(20, () => {
    reach_last_round()
    _ = send("bob", "pass")
    expect send("ann", "pass\nstart\npass").ends_with("ann is ready. Waiting for bob.\n")
  })
}

test "a late pass doesn't count in a newcomer's game either" with scenarios {
  with_planning_time(20, () => {
    join_all(["ann", "bob"])
    _ = send("bob", "start\nquit")
    sit_out_round("ann")
    wait(1s)
    _ = send("cy", "join cy\nstart")
    wait(1s)
    expect send("ann", "pass").ends_with(too_soon)
  })
}

test "a hotel's wait to be ready outlasts its staff, and its robots don't" with scenarios {
  with_planning_time(20, () => {
    join_all(["ann", "bob"])
    _ = send("bob", "hire otto\nstart\nquit")
    sit_out_round("ann")
    _ = send("ann", "quit")
    wait(2s)
    expect connect("cy", "join cy").starts_with("cy joins the staff of hotel grand: cy.\n")
    expect send("cy", "start\npass").ends_with(too_soon)
    expect send("di", "join di ritz\nstart\npass").contains("== Trip log")
    wait(3s)
    expect send("cy", "pass").contains("== Trip log")
  })
}

test "a waiter who rejoins just after a round ran out has to wait too" with scenarios {
  with_planning_time(20, () => {
    code = start_game(["ann", "bob"])["ann"]
    close("ann")
    sit_out_round("bob")
    ran_out = Clock.monotonic()
    wait(1s)
    expect connect("ann", "rejoin ann grand {code}").starts_with("ann is back.\n== Round 2 of 4 ==")
    expect send("ann", "pass") == too_soon
    wait(ran_out + 6s - Clock.monotonic())
    expect send("ann", "pass").ends_with("ann is ready. Waiting for bob.\n")
  })
}
