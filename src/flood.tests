// Plays the people who flood a hotel in a scenario test, and measures the news that it brings ann.
import tasks
import server/scenarios { close, wait, write_bytes, write_bytes_until }
import ./client { read_code }

// The longest names make the most news.
pub const hotel = "grand-as-can-be-"

pub fn long_name(number: Int) -> Text { "waiter-{number.zero_pad(9)}" }

// Reads until `marker` has arrived or the connection has closed, however long that takes.
pub fn ask(connection: Str, lines: Str, marker: Str) -> Text {
  reply = write_bytes_until(connection, "{lines}\n", 5m, so_far => so_far.bytes().contains(marker))
  reply.bytes().utf8_lossy()
}

// Joins the hotel, and returns the line that takes the seat back.
pub fn join(name: Str) -> Text {
  "rejoin {name} {hotel} {read_code(ask(name, "join {name} {hotel}", "Type start"))}"
}

pub fn hires_and_fires(robot: Str, times: Int) -> Text {
  "hire {robot}\nfire {robot}\n".repeat(times)
}

// Keeps `crowd` connections sending `lines` until `end`. Each is closed once `marker` has come, and
// a new one soon takes its place. Returns the replies.
pub fn keep_asking(
  label: Str,
  crowd: Int,
  lines: fn(Int) -> Text,
  marker: Str,
  end: MonotonicTime,
) -> List<Text> {
  replies = tasks.map_index(crowd, number => {
    var own = List<Text>()
    while Clock.monotonic() < end {
      own.push(ask("{label}-{number}", lines(number), marker))
      close("{label}-{number}")
      wait(30ms)
    }

    own
  })

  replies.flat_map(own => own)
}

// Returns all that's sent until `end`.
pub fn listen(connection: Str, end: MonotonicTime) -> Text {
  reply = write_bytes_until(connection, "", end - Clock.monotonic(), _ => false)
  expect not reply.is_closed()
  reply.bytes().utf8_lossy()
}

// Whether the reply comes at once.
pub fn is_prompt(connection: Str, lines: Str, marker: Str) -> Bool {
  reply =
    write_bytes_until(connection, "{lines}\n", 30ms, so_far => so_far.bytes().contains(marker))
  reply.bytes().contains(marker)
}
