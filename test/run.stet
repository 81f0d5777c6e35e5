// Runs the built server, for what a simulation can't show: real sockets and many players. It
// plays a whole game in each of many full hotels at once. Everybody previews each plan, and loses
// their connection and rejoins once.
import net
import ./harness { connect, long_name, read_cards, read_rejoin, read_through, start_server }

const hotel_count = 100
const waiters_per_hotel = 4
const round_count = 4

// Loads both desserts, and plays every card that's on the screen.
fn full_plan(player: Int, screen: Str) -> Text {
  var lines = "load ice souffle\n"
  for minute in read_cards(screen) { lines.add("ring {1 + (player + minute) % 9} at {minute}\n") }

  lines
}

fn trip_log(screen: Str) -> Text {
  rest = screen.cut_text("== Trip log").1 else panic("no trip log in {screen}")
  rest.cut_text("Your tips").0
}

fn main() {
  server = start_server()
  var clients = List<net.Conn>()
  for _ in 0..hotel_count * waiters_per_hotel { clients.push(connect(server.port)) }
  for i, client in clients {
    client.add("join {long_name(i)} h{i / waiters_per_hotel}\n".bytes)
  }

  rejoins = clients.map(client => read_rejoin(read_through(client, ["Type start"])))
  for i in 0..clients.size by waiters_per_hotel { clients[i].add("start\n".bytes) }

  var screens = clients.map(client => read_through(client, ["and then type ready."]))
  for round in 1..=round_count {
    for i in round - 1..clients.size by waiters_per_hotel {
      clients[i] = connect(server.port)
      clients[i].add("{rejoins[i]}\n".bytes)
      screen = read_through(clients[i], [" seconds.\n"])
      if full_plan(i, screen) != full_plan(i, screens[i]) { panic("the cards changed: {screen}") }
    }

    for i, client in clients { client.add("{full_plan(i, screens[i])}preview\n".bytes) }
    for i, client in clients {
      preview = read_through(client, ["If everybody else passed, your tips would be: "])
      if not preview.contains(
        "Loaded, front first: {long_name(i)}'s ice, {long_name(i)}'s souffle.\n"
      ) {
        panic("the preview isn't of just this waiter's plan: {preview}")
      }
    }

    for client in clients { client.add("ready\n".bytes) }
    ending = if round < round_count { " seconds.\n" } else { "to play again.\n" }
    screens = clients.map(client => read_through(client, [ending]))
    for i, screen in screens {
      log = trip_log(screen)
      if log != trip_log(screens[i - i % waiters_per_hotel]) { panic("a hotel's logs differ") }
      loaded = log.lines()[1]
      if loaded.count("'s ") != 6 { panic("the lift wasn't full: {loaded}") }
    }
  }

  if not server.stop() { panic("the server didn't stop cleanly") }
}
