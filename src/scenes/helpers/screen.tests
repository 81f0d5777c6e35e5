// Reads what's on a player's screen.

// The player's mark in the last table on the screen, or their tips if they have no mark.
pub fn read_mark(player: Str, screen: Str) -> Text {
  row = screen.lines().last_where(line => line.starts_with("  {player} "))
  row?.words().last() else panic("no row: {screen}")
}

// The code that a waiter is shown on joining.
pub fn read_code(screen: Str) -> Text {
  line = screen.lines().first_where(line => line.starts_with("If you're cut off"))
  line?.words().last() else panic("no code: {screen}")
}

// What a player reads off the screen when a round is dealt.
pub data Dealt { ice_floor: Int, first_minute: Int }

pub fn read_deal(player: Str, screen: Str) -> Dealt {
  lines = screen.lines()
  row = lines.last_where(line => line.starts_with("  {player} ")) else panic("no row: {screen}")
  cards = lines.last_where(line => line.starts_with("Your bell cards:")) else panic("no cards")
  Dealt {
    ice_floor: row.words().list()[1].to_int() else panic("no floor"),
    first_minute: cards.words().list()[6].trim_suffix(",").to_int() else panic("no minute"),
  }
}

// Each waiter in the last table on the screen, with their tips and any mark.
pub fn read_table(screen: Str) -> List<Text> {
  rows = screen.lines().map(line => line.words().list())
  header = rows.find_last_where(row => row.first() == "waiter") else panic("no table: {screen}")
  count = rows[header + 1..].find_where(row => row[0] == "Your") else panic("no plan: {screen}")
  rows[header + 1..][..count].map(row => "{row[0]} {row[rows[header].size - 1..].join(" ")}")
}

pub fn read_waiters(screen: Str) -> List<Text> { read_table(screen).map(row => "{row.cut(' ').0}") }

// What the trip logs on the screen give the waiter.
pub fn read_tips(waiter: Str, screen: Str) -> Int {
  screen.lines().sum(line => {
    line.cut_text(", {waiter} +").1.map(coins => coins[..1].to_int() else panic("{line}")) else 0
  })
}

// The rows of the trip in which a dish gets off or the lift reverses, without their pictures.
pub fn read_events(screen: Str) -> List<Text> {
  screen.lines()
    .filter(line => line.contains(" to ") or line.contains("reverses"))
    .map(row => "{row[..3].trim()}: {row[27..]}")
}
