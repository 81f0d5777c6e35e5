// What a player does to get a seat and to play.
import server/scenarios { write_bytes_until }
import /src/dessert { Dessert }
import /src/lift { Floor }
import ./client { ask, receive, send }
import ./screen { Dealt, read_code, read_deal }

// What a waiter is given on joining: a code, and the whole line that takes the seat back.
pub data Welcome { code: Text, rejoin: Text }

// Seats the player, on the connection that has their name.
pub fn join(player: Str, hotel: Str? = none, patience: Duration = 1s) -> ignorable Welcome {
  line = if hotel is some(name) { "join {player} {name}" } else { "join {player}" }
  screen = ask(player, line, "Type start", patience)
  expect screen.contains("{player} joins")
  code = read_code(screen)
  Welcome { code, rejoin: "rejoin {player} {hotel else "grand"} {code}" }
}

// Seats the players in the default hotel, and reads all that they've been sent. Returns their
// codes.
pub fn join_all(players: [Str]) -> ignorable Map<Text, Text> {
  var codes = Map<Text, Text>()
  for player in players { codes[player] = join(player).code }
  for player in players { _ = receive(player) }
  codes
}

// Like `join_all`, but the first player then starts a game.
pub fn start_game(players: [Str]) -> ignorable Map<Text, Text> {
  codes = join_all(players)
  _ = send(players[0], "start")
  for player in players { _ = receive(player) }
  codes
}

// Sends the player's ice to its guest with their first card. Returns the tip, if nobody interferes.
pub fn plan_ice(player: Str) -> Int {
  Dealt { ice_floor, first_minute } = read_deal(player, send(player, "look"))
  _ = send(player, "load ice\nring {ice_floor} at {first_minute}")
  if first_minute + ice_floor <= 10 { 5 } else { 0 }
}

// Reads until the player is told that time is up.
pub fn sit_out_round(player: Str) {
  reply = write_bytes_until(player, "", 11m, so_far => so_far.bytes().contains("Time is up."))
  expect reply.bytes().contains("Time is up.")
}

type Period = Int where 0 <= it < 3
type Desserts = List<Dessert> where it.size <= 3

// A step in planning, which is answered to its sender alone. `ring` plays the card from one of the
// three periods, by trying each of its minutes.
pub type PlanningStep = load(Desserts) | ring(Floor, Period) | clear | look | preview

pub fn PlanningStep.lines(self) -> Text {
  match self {
    :load(desserts) => "load {desserts.map(dessert => dessert.name).join(" ")}"
    :ring(floor, period) =>
      List.filled_by(4, at => "ring {floor} at {period * 4 + at + 1}").join("\n")
    :clear => "clear"
    :look => "look"
    :preview => "preview"
  }
}
