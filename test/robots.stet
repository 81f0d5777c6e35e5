// Runs the built server, to measure how well and how quickly its robots play. It prints what it
// finds, and README.md quotes that.
import net
import tasks
import ./harness { connect, last_line, read_cards, read_numbers, read_through, start_server }

const robot_names = ["otto", "pia", "rex"]
const desserts = ["ice", "souffle", "cake"]
const time_limit = 100ms

// The deals are random, and three robots have the smallest lead. They play more rounds, so that bad
// luck hardly ever fails this.
data Trial { robot_count: Int, rounds: Int, least_average: F64 }

const trials = [
  Trial { robot_count: 1, rounds: 2400, least_average: 5.2 },
  Trial { robot_count: 2, rounds: 2400, least_average: 3.1 },
  Trial { robot_count: 3, rounds: 3600, least_average: 2.1 },
]

// Returns a connection for ann, who has hired her robots.
fn open_hotel(port: net.Port, hotel: Str, robot_count: Int) -> net.Conn {
  client = connect(port)
  client.add("join ann {hotel}\n".bytes)
  _ = read_through(client, ["everybody is here.\n"])
  for robot in robot_names[..robot_count] {
    client.add("hire {robot}\n".bytes)
    _ = read_through(client, ["{robot} (robot).\n"])
  }

  client
}

fn start_game(client: net.Conn) -> Text {
  client.add("start\n".bytes)
  read_through(client, ["and then type ready.\n"])
}

// Loads everything, lowest floor first, and rings those floors in that order, earliest card first.
fn plain_plan(screen: Str) -> Text {
  row = read_numbers(last_line(screen, "  ann "))
  dishes = List.filled_by(row.size - 1, at => (row[at], desserts[at])).sorted()
  var lines = "load {dishes.map(dish => dish.1).join(" ")}\n"
  for at, minute in read_cards(screen) { lines.add("ring {dishes[at].0} at {minute}\n") }

  lines + "ready\n"
}

// The machine itself may stall now and then, so overlong waits may take up a tenth of the time.
fn expect_quick(what: Str, waits: [Duration]) {
  sorted = waits.sorted()
  Console.print("  {what}: usually {sorted[sorted.size / 2]}, at most {sorted[sorted.size - 1]}")
  overlong = waits.filter(wait => wait > time_limit).sum(wait => wait.micros())
  if overlong * 10 > waits.sum(wait => wait.micros()) { panic("{what} takes too long") }
}

fn Trial.run(self, port: net.Port) {
  client = open_hotel(port, "trial-{@robot_count}", @robot_count)
  var screen = start_game(client), waits = List<Duration>(), ann_total = 0, robots_total = 0
  for _ in 0..@rounds {
    sent = Clock.monotonic()
    client.add(plain_plan(screen).bytes)
    screen = read_through(client, ["when you type ready.\n", "to play again.\n"])
    waits.push(Clock.monotonic() - sent)
    if screen.ends_with("to play again.\n") {
      for entry in last_line(screen, "Tips: ").trim_prefix("Tips: ").split_text(", ") {
        tips = read_numbers(entry)[0]
        if entry.starts_with("ann ") { ann_total += tips } else { robots_total += tips }
      }

      screen = start_game(client)
    }
  }

  ann = F64(ann_total) / F64(@rounds)
  robot = F64(robots_total) / F64(@rounds * @robot_count)
  Console.print("{@robot_count + 1} waiters: a robot {robot.to_fixed(2)}, ann {ann.to_fixed(2)}")
  if robot < @least_average or robot <= ann { panic("the robots aren't worth playing") }
  expect_quick("a round", waits)
}

fn time_a_look(client: net.Conn) -> Duration {
  sent = Clock.monotonic()
  client.add("look\n".bytes)
  _ = read_through(client, ["when you type ready.\n"])
  Clock.monotonic() - sent
}

// One waiter sends the lines for 200 games at once, while another keeps looking at her own round.
fn race(port: net.Port) {
  games = 200
  (racer, bystander) = (open_hotel(port, "racing", 3), open_hotel(port, "quiet", 0))
  _ = start_game(bystander)
  racer.add("{"start\npass\npass\npass\npass\n".repeat(games)}quit\n".bytes)
  (waits, news) = tasks.all(
    () => List.filled_by(300, _ => time_a_look(bystander)),
    () => read_through(racer, ["Goodbye.\n"]),
  )

  if news.count("== Game over ==") != games { panic("the racer's games weren't all played") }
  Console.print("Beside somebody who races through games with three robots:")
  expect_quick("a reply", waits)
}

fn main() {
  server = start_server()
  for trial in trials { trial.run(server.port) }
  race(server.port)
  _ = server.stop()
}
