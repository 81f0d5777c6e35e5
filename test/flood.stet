// Floods the built server, for what a simulation can't show: full speed, and how real connections
// close. Each flood has a hotel of its own, and they all run at once.
import net
import tasks
import ./harness { connect, long_name, read_rejoin, read_through, start_server }

const flood_time = 9s

table Flood     | connections: Int {
  rejoins       | 1
  many_rejoins  | 20
  hirings       | 1
  visits        | 1
  many_visits   | 20
  hang_ups      | 1
  long_hang_ups | 1
}

// The longest names make the most news.
fn Flood.hotel(self) -> Text { @name.pad_end(16, '-') }

fn hires_and_fires(times: Int) -> Text {
  "hire robot-0123456789\nfire robot-0123456789\n".repeat(times)
}

// Connects, reads the greeting and sends the lines.
fn open(port: net.Port, lines: Str) -> net.Conn {
  client = connect(port)
  _ = read_through(client, ["for the commands.\n"])
  client.add("{lines}\n".bytes)
  client
}

// Does one connection's part, and then closes it.
fn Flood.strike(self, port: net.Port, rejoin: Str, number: Int) {
  visit = "join {long_name(number + 1)} {@hotel()}\n{hires_and_fires(10)}quit"
  match self {
    :rejoins | :many_rejoins => {
      // The next rejoin may take the seat before this one has been sent anything else.
      _ = open(port, rejoin).next()
    }
    :hirings => _ = read_through(open(port, "{rejoin}\n{hires_and_fires(2000)}quit"), ["Goodbye."])
    :visits | :many_visits => _ = read_through(open(port, visit), ["Goodbye."])
    :hang_ups => _ = open(port, visit)
    :long_hang_ups => _ = open(port, visit + "\nlook".repeat(50_000))
  }

  _ = tasks.sleep(2ms)
}

// ann and a rival have seats. The rejoins come in mid-game, where a drop doesn't cost him his.
fn Flood.check(self, port: net.Port) {
  ann = open(port, "join ann {@hotel()}")
  _ = read_through(ann, ["Type start"])
  rival = open(port, "join {long_name(0)} {@hotel()}")
  rejoin = read_rejoin(read_through(rival, ["Type start"]))
  if self is :rejoins | :many_rejoins { ann.add("start\n".bytes) }
  if self is :visits | :many_visits | :hang_ups | :long_hang_ups { rival.add("quit\n".bytes) }

  (waits, _) = tasks.all(
    () => List.filled_by(if @connections == 1 { 3 } else { 0 }, _ => @time_a_join(port)),
    () => tasks.within(flood_time, () => tasks.map_index(@connections, number => {
      while not tasks.is_canceled() {
        @strike(port, rejoin, number) catch e {
          if not tasks.is_canceled() { panic("{e}") }
        }
      }
    })),
  )

  ann.add("quit\n".bytes)
  news = read_through(ann, ["Goodbye.\n"])
  Console.print("{@name}: {news.size} bytes of news, and joins waited {waits}")
  if news.size > 50_000 { panic("{@name} made too much news") }
  if waits.any(wait => wait > 2s) { panic("{@name} held up a join") }
}

// cy is a script, which closes its sending side and still expects its answers.
fn Flood.time_a_join(self, port: net.Port) -> Duration {
  _ = tasks.sleep(1500ms)
  sent = Clock.monotonic()
  cy = open(port, "join cy {@hotel()}\nquit")
  Net.shutdown(cy)
  reply = read_through(cy, ["Goodbye.\n"])
  if not reply.contains(if self is :rejoins { "middle of a game" } else { "cy joins" }) {
    panic("cy was told {reply}")
  }

  Clock.monotonic() - sent
}

fn main() {
  server = start_server()
  _ = tasks.map(Flood.all, flood => flood.check(server.port))
  _ = server.stop()
}
