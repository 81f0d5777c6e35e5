// Floods the built server, for what a simulation can't show: full speed, and how real connections
// close. Each flood has a hotel of its own, and they all run at once.
//
// This starts in an empty folder, with the program's path in PROGRAM and a free port in PORT.
import exec
import net
import settings
import tasks

const flood_time = 9s

table Flood     | connections: Int {
  rejoins       | 1
  many_rejoins  | 20
  hirings       | 1
  visits        | 1
  many_visits   | 20
  hang_ups      | 1
  long_hang_ups | 1
}

// The longest names make the most news.
fn Flood.hotel(self) -> Text { @name.pad_end(16, '-') }

fn long_name(number: Int) -> Text { "waiter-{number.zero_pad(9)}" }

fn hires_and_fires(times: Int) -> Text {
  "hire robot-0123456789\nfire robot-0123456789\n".repeat(times)
}

// Reads until `marker` has arrived, and returns all that was read.
fn read_through(client: net.Conn, marker: Str) -> Text {
  var bytes = List<u8>()
  while not bytes.contains(marker) {
    bytes.extend(client.next() else panic("the connection closed before {marker}"))
  }

  bytes.utf8_lossy()
}

// Connects, reads the greeting and sends the lines.
fn open(port: net.Port, lines: Str) -> net.Conn {
  client = net.connect("127.0.0.1", port)
  _ = read_through(client, "for the commands.\n")
  client.add("{lines}\n".bytes)
  client
}

// Does one connection's part, and then closes it.
fn Flood.strike(self, port: net.Port, rejoin: Str, number: Int) {
  visit = "join {long_name(number + 1)} {@hotel()}\n{hires_and_fires(10)}quit"
  match self {
    :rejoins | :many_rejoins => {
      // The next rejoin may take the seat before this one has been sent anything else.
      _ = open(port, rejoin).next()
    }
    :hirings => _ = read_through(open(port, "{rejoin}\n{hires_and_fires(2000)}quit"), "Goodbye.")
    :visits | :many_visits => _ = read_through(open(port, visit), "Goodbye.")
    :hang_ups => _ = open(port, visit)
    :long_hang_ups => _ = open(port, visit + "\nlook".repeat(50_000))
  }

  _ = tasks.sleep(2ms)
}

// ann and a rival have seats. The rejoins come in mid-game, where a drop doesn't cost him his.
fn Flood.check(self, port: net.Port) {
  ann = open(port, "join ann {@hotel()}")
  _ = read_through(ann, "Type start")
  rival = open(port, "join {long_name(0)} {@hotel()}")
  welcome = read_through(rival, "Type start")
  rejoin = (welcome.cut_text("and type: ").1 else panic("no code in {welcome}")).cut('\n').0
  if self is :rejoins | :many_rejoins { ann.add("start\n".bytes) }
  if self is :visits | :many_visits | :hang_ups | :long_hang_ups { rival.add("quit\n".bytes) }

  (waits, _) = tasks.all(
    () => List.filled_by(if @connections == 1 { 3 } else { 0 }, _ => @time_a_join(port)),
    () => tasks.within(flood_time, () => tasks.map_index(@connections, number => {
      while not tasks.is_canceled() {
        @strike(port, rejoin, number) catch e {
          if not tasks.is_canceled() { panic("{e}") }
        }
      }
    })),
  )

  ann.add("quit\n".bytes)
  news = read_through(ann, "Goodbye.\n")
  Console.print("{@name}: {news.size} bytes of news, and joins waited {waits}")
  if news.size > 50_000 { panic("{@name} made too much news") }
  if waits.any(wait => wait > 2s) { panic("{@name} held up a join") }
}

// cy is a script, which closes its sending side and still expects its answers.
fn Flood.time_a_join(self, port: net.Port) -> Duration {
  _ = tasks.sleep(1500ms)
  sent = Clock.monotonic()
  cy = open(port, "join cy {@hotel()}\nquit")
  Net.shutdown(cy)
  reply = read_through(cy, "Goodbye.\n")
  if not reply.contains(if self is :rejoins { "middle of a game" } else { "cy joins" }) {
    panic("cy was told {reply}")
  }

  Clock.monotonic() - sent
}

fn main() {
  program = Env.get("PROGRAM") else panic("PROGRAM isn't set")
  port = settings.port("PORT") else panic("PORT isn't set")
  command = exec.any_program(program, ["--listen", "127.0.0.1:{port}"])
  :started(server) = exec.start(command, exec.Start { output: :pipe, error: :inherit })
    else panic("the server didn't start")
  if Exec.stream(server, :output)?.next() is none { panic("the server didn't start") }

  _ = tasks.map(Flood.all, flood => flood.check(port))
  _ = exec.stop(server, :term, 10s)
}
