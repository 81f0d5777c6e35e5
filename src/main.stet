// The Dessert Lift: a card game that players reach with any line-by-line TCP client.

import cli
import net
import tasks
import server/listener
import ./state { Shared }
import ./talk

// A waiter who stalls can keep the others waiting this long in each round.
pub type PlanningSeconds = Int where 1 <= it <= 600

data Options is cli.Cli {
  listen: net.Address,                      // where players connect
  planning_seconds: PlanningSeconds = 180,  // how long waiters have to plan each round
}

// The exit code is 2 for a bad option, and 1 for any other failure.
fn main() {
  Options { listen: address, planning_seconds } = cli.read<Options>("dessert-lift")
  with Shared = state.new(Duration.from_seconds(planning_seconds)) {
    has_listened = listener.serve(
      address.host,
      address.port,
      talk.options,
      port => Console.line("listening on {address.line_with_port(port)}"),
      connection => talk.handle_connection(edit connection),
      talk.send_goodbye,
      background: state.keep_time,
    )
    if not has_listened { tasks.quit(1) }
  }
}
