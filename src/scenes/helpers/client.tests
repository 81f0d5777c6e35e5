// Plays a client's part in a scenario test.
import server/scenarios { write_bytes }

// Sends a line on the named connection, which stays open, and returns what arrives within a second.
pub fn send(player: Str, line: Str) -> Text {
  write_bytes(player, "{line}\n", 1s).bytes().utf8_lossy()
}

pub fn receive(player: Str) -> Text { write_bytes(player, "", 1s).bytes().utf8_lossy() }

// Opens a connection and sends its first line. Returns what arrives after the greeting.
pub fn connect(connection: Str, line: Str) -> Text {
  expect receive(connection).starts_with("Welcome")
  send(connection, line)
}

// Reads until the player is told that time is up.
pub fn sit_out_round(player: Str) {
  reply =
    scenarios.write_bytes_until(player, "", 11m, so_far => so_far.bytes().contains("Time is up."))
  expect reply.bytes().contains("Time is up.")
}
