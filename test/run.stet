// Runs the built server, for what a simulation can't show: real sockets and many players. It
// plays a whole game in each of many full hotels at once. Everybody previews each plan, and loses
// their connection and rejoins once.
//
// This starts in an empty folder, with the program's path in PROGRAM and a free port in PORT.
import exec
import net
import settings
import unix

const hotel_count = 100
const waiters_per_hotel = 4
const round_count = 4

// Reads until `marker` has arrived, and returns all that was read.
fn read_through(client: net.Conn, marker: Str) -> Text {
  var bytes = List<u8>()
  while not bytes.contains(marker) {
    bytes.extend(client.next() else panic("the connection closed before {marker}"))
  }

  bytes.utf8_lossy()
}

// As long as a name can be.
fn name(player: Int) -> Text { "waiter-{player.zero_pad(9)}" }

// Loads both desserts, and plays every card that's on the screen.
fn full_plan(player: Int, screen: Str) -> Text {
  cards = screen.lines().last_where(line => line.starts_with("Your bell cards:"))
    else panic("no cards in {screen}")
  var lines = "load ice souffle\n"
  for minute in cards.words().filter_map(word => word.trim_chars(ascii_set(",.")).to_int()) {
    lines.add("ring {1 + (player + minute) % 9} at {minute}\n")
  }

  lines
}

fn rejoin_line(screen: Str) -> Text {
  rest = screen.cut_text("connect again and type: ").1 else panic("no code in {screen}")
  "{rest.cut('\n').0}\n"
}

fn trip_log(screen: Str) -> Text {
  rest = screen.cut_text("== Trip log").1 else panic("no trip log in {screen}")
  rest.cut_text("Your tips").0
}

fn main() {
  program = Env.get("PROGRAM") else panic("PROGRAM isn't set")
  port = settings.port("PORT") else panic("PORT isn't set")
  command = exec.any_program(program, ["--listen", "127.0.0.1:{port}"])
  :started(server) = exec.start(command, exec.Start { output: :pipe, error: :inherit })
    else panic("the server didn't start")
  if Exec.stream(server, :output)?.next() is none { panic("the server didn't start") }

  var clients = List<net.Conn>()
  for _ in 0..hotel_count * waiters_per_hotel { clients.push(net.connect("127.0.0.1", port)) }
  for i, client in clients {
    client.add("join {name(i)} h{i / waiters_per_hotel}\n".bytes)
  }

  rejoins = clients.map(client => rejoin_line(read_through(client, "Type start")))
  for i in 0..clients.size by waiters_per_hotel { clients[i].add("start\n".bytes) }

  var screens = clients.map(client => read_through(client, "and then type ready."))
  for round in 1..=round_count {
    for i in round - 1..clients.size by waiters_per_hotel {
      clients[i] = net.connect("127.0.0.1", port)
      clients[i].add(rejoins[i].bytes)
      screen = read_through(clients[i], " seconds.\n")
      if full_plan(i, screen) != full_plan(i, screens[i]) { panic("the cards changed: {screen}") }
    }

    for i, client in clients { client.add("{full_plan(i, screens[i])}preview\n".bytes) }
    for i, client in clients {
      preview = read_through(client, "If everybody else passed, your tips would be: ")
      if not preview.contains("Loaded, front first: {name(i)}'s ice, {name(i)}'s souffle.\n") {
        panic("the preview isn't of just this waiter's plan: {preview}")
      }
    }

    for client in clients { client.add("ready\n".bytes) }
    ending = if round < round_count { " seconds.\n" } else { "to play again.\n" }
    screens = clients.map(client => read_through(client, ending))
    for i, screen in screens {
      log = trip_log(screen)
      if log != trip_log(screens[i - i % waiters_per_hotel]) { panic("a hotel's logs differ") }
      loaded = log.lines()[1]
      if loaded.count("'s ") != 6 { panic("the lift wasn't full: {loaded}") }
    }
  }

  // On Windows, :term is a kill.
  stopped = exec.stop(server, :term, 10s)
  if stopped is not :exited(0) and Process.system() is not :windows {
    panic("the server didn't stop cleanly")
  }
}
