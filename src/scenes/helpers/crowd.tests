// Plays the people who flood a hotel, and measures the news that it brings ann.
import tasks
import server/scenarios { close, wait, write_bytes, write_bytes_until }
import ./client { ask }
import ./screen { read_code }

// The longest names make the most news.
pub const long_hotel = "grand-as-can-be-"

pub fn long_name(number: Int) -> Text { "waiter-{number.zero_pad(9)}" }

pub fn hires_and_fires(robot: Str, times: Int) -> Text {
  "hire {robot}\nfire {robot}\n".repeat(times)
}

// Keeps `crowd` connections sending `lines` until `end`. Each is closed once `marker` has come, and
// a new one soon takes its place. Returns the replies.
pub fn keep_asking(
  label: Str,
  crowd: Int,
  lines: fn(Int) -> Text,
  marker: Str,
  end: MonotonicTime,
) -> List<Text> {
  replies = tasks.map_index(crowd, number => {
    var own = List<Text>()
    while Clock.monotonic() < end {
      own.push(ask("{label}-{number}", lines(number), marker))
      close("{label}-{number}")
      wait(30ms)
    }

    own
  })

  replies.flat_map(own => own)
}

// What a stranger does between joining and going.
pub type Errand = nothing | hires | rejoins | starts | plays

// Sends the lines, and reads until they've all been answered.
fn get_answers(connection: Str, lines: Str) -> Text {
  ask(connection, "{lines}\nring", "Sorry: type ring FLOOR")
}

pub fn visit(name: Str, errands: [Errand], quits: Bool) {
  welcome = get_answers(name, "join {name} {long_hotel}")
  if not welcome.contains("Type start when") { return close(name) }
  var connection: Text = name
  for at, errand in errands {
    match errand {
      :nothing => {}
      :hires => _ = get_answers(connection, hires_and_fires("robot-{name[6..]}", 10))
      :starts => _ = get_answers(connection, "start")
      :plays => _ = get_answers(connection, "look\nload ice\nready\npass\n".repeat(10))
      :rejoins => {
        rejoin = "rejoin {name} {long_hotel} {read_code(welcome)}"
        _ = tasks.map_index(19, number => get_answers("{name}-{number}", rejoin))
        close(connection)
        connection = "{name}-back-{at}"
        _ = get_answers(connection, rejoin)
        for number in 0..19 { close("{name}-{number}") }
      }
    }
  }

  if quits { _ = get_answers(connection, "quit") }
  close(connection)
}

// Asks to join and to make news on 30 connections in turn, and waits for no answer.
pub fn hang_up(name: Str) {
  for _ in 0..30 {
    _ = write_bytes(
      name,
      "join {name} {long_hotel}\n{hires_and_fires("robot-{name[6..]}", 10)}",
      2ms,
    )
    close(name)
  }
}

// Six strangers keep joining until `end`. Each runs the errands, and then quits or just goes.
pub fn keep_visiting(errands: [Errand], end: MonotonicTime) {
  _ = tasks.map_index(6, number => {
    while Clock.monotonic() < end { visit(long_name(number), errands, quits: number % 2 == 0) }
  })
}

const staff_news = [
  " joins ", " hires ", " fires ", " makes room ", " has left.", " is back.", " was cut off.",
  " has arrived.", "Tips so far",
]

// What ann was sent in a short while: all of it, and just the news of the staff.
data Reading { began: MonotonicTime, size: Int, news_size: Int }

// ann sends `lines` a few times a second until `end`, and checks every 10 seconds of what she
// reads.
pub fn expect_little_news(lines: Str, end: MonotonicTime) {
  var readings = List<Reading>()
  while Clock.monotonic() < end {
    began = Clock.monotonic()
    reply = write_bytes_until("ann", lines, 300ms, _ => false)
    expect not reply.is_closed()
    text = reply.bytes().utf8_lossy()
    news = text.lines().filter(line => staff_news.any(words => line.contains(words)))
    news_size = news.sum(line => line.size + 1)
    readings.push(Reading { began, size: text.size, news_size })
    recent = readings.filter(reading => reading.began >= Clock.monotonic() - 10s)
    expect recent.sum(reading => reading.news_size) <= 50_000
    expect recent.sum(reading => reading.size) <= 10 * 20_000
  }
}
