// Starts the server for a scene, and tests how it starts and stops. A scene runs the real main on a
// simulated network and clock, so a wait takes no time and a race can be repeated. The scenes of
// every other subject are in scenes/.
import server/scenarios { checkpoint, run_command, send_sigterm }
import ./scenes/helpers/client { receive, send }
import ./scenes/helpers/messages { shutting_down }
import ./scenes/helpers/player { join_all }

const address = "127.0.0.1:8090"

pub fn with_server(scenario: fn()) {
  scenarios.run(main, settings: ["--listen", address], scenario)
}

pub fn with_planning_time(seconds: PlanningSeconds, scenario: fn()) {
  settings: List<Text> = ["--listen", address, "--planning-seconds", "{seconds}"]
  scenarios.run(main, settings: settings, scenario)
}

// Each code and each deal uses up the next of the seeds that are coming.
pub fn with_seeds(coming: [u64], scenario: fn()) {
  scenarios.run(
    () => with Random = Seeds { coming } { main() },
    settings: ["--listen", address],
    scenario,
  )
}

shared type Seeds { coming: List<u64> }

Seeds is Random {
  fn bytes(edit self, n: Int) -> List<u8> {
    seed = if @coming.is_empty() { 0 } else { @coming.remove(0) }
    seed.le_bytes()[..n]
  }

  forward below
}

// This server is full once it has two connections.
pub fn with_room_for_two(scenario: fn()) {
  scenarios.run(serve_just_two, settings: ["--listen", address], scenario)
}

fn serve_just_two() -> u8 {
  options = cli.read<Options>("dessert-lift") catch _ { return 2 }
  with Shared = state.new(3m) {
    _ = listener.serve(
      options.listen.host,
      scenarios.port,
      listener.Options { ..talk.options, max_connections: 2 },
      _ => {},
      connection => talk.handle_connection(edit connection),
      talk.send_goodbye,
    )
  }

  0
}

test "a bad planning time exits with 2, before listening" with scenarios {
  seconds = each("0", "601", "x")
  scenarios.run(main, autostart: false, () => {
    ended = run_command("--listen {address} --planning-seconds {seconds}")
    expect ended.exit_code == 2 and not (ended.stdout + ended.stderr).contains("listening on")
  })
}

test "an address that's in use exits with 1, and the first server carries on" with scenarios {
  with_server(() => {
    join_all(["ann"])
    ended = run_command("--listen {address}")
    expect ended.exit_code == 1 and not (ended.stdout + ended.stderr).contains("listening on")
    expect send("bob", "join bob").contains("bob joins the staff of hotel grand: ann, bob.")
  })
}

test "a shutdown says goodbye, and doesn't wait for idle players" with scenarios {
  with_server(() => {
    join_all(["ann"])
    since = checkpoint()
    send_sigterm()
    expect since.exit_codes() == [0]
    expect checkpoint().at - since.at < 1000
    expect receive("ann") == shutting_down
  })
}
