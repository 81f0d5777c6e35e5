// Sends and receives on a named connection, as a client would.
import server/scenarios { write_bytes, write_bytes_until }

// Sends a line on the named connection, which stays open, and returns what arrives within a second.
pub fn send(player: Str, line: Str) -> Text {
  write_bytes(player, "{line}\n", 1s).bytes().utf8_lossy()
}

pub fn receive(player: Str) -> Text { write_bytes(player, "", 1s).bytes().utf8_lossy() }

// Opens a connection and sends its first line. Returns what arrives after the greeting.
pub fn connect(connection: Str, line: Str) -> Text {
  expect receive(connection).starts_with("Welcome")
  send(connection, line)
}

// Reads until `marker` has arrived or the connection has closed, even through pauses.
pub fn ask(connection: Str, lines: Str, marker: Str, patience: Duration = 5m) -> Text {
  reply =
    write_bytes_until(connection, "{lines}\n", patience, so_far => so_far.bytes().contains(marker))
  reply.bytes().utf8_lossy()
}

// Returns all that's sent until `end`.
pub fn listen(connection: Str, end: MonotonicTime) -> Text {
  reply = write_bytes_until(connection, "", end - Clock.monotonic(), _ => false)
  expect not reply.is_closed()
  reply.bytes().utf8_lossy()
}

// Whether the reply comes at once.
pub fn is_prompt(connection: Str, lines: Str, marker: Str) -> Bool {
  ask(connection, lines, marker, patience: 30ms).contains(marker)
}

// Asks for more than the connection can hold, so that the server has to wait to send it.
pub fn stop_reading(player: Str) { _ = write_bytes(player, "rules\n".repeat(300), 0s) }
