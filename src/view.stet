// What a waiter is shown of a game.
import unicode
import ./dessert { Dessert }
import ./game { Game, Player }
import ./hand { Card, Hand }
import ./name { Name }
import ./trip_log

// The public table, and then the waiter's own cards and plan.
pub fn describe_round(game: Game, waiter: Name) -> Text {
  [
    "== Round {game.round} of {game.round_count} ==",
    "The floors that ordered, with the waiters in loading order:",
    describe_orders(game),
    describe_plan(game.hand_of(waiter)),
  ].join("\n")
}

// That screen is the same whatever cards and plans the other waiters have.
pub proof fn round_hides_rivals(a: Game, b: Game, viewer: Name) {
  require a.looks_like(b, viewer)

  claim describe_round(a, viewer) == describe_round(b, viewer)
}

fn describe_orders(game: Game) -> Text {
  menu = Dessert.all.filter(dessert => game.guests().any(guest => guest.dessert == dessert))
  var rows: List<List<Text>> = [["waiter"]]
  for dessert in menu { rows[0].push(dessert.name) }
  rows[0].push("tips")
  for player in game.players {
    var row: List<Text> = [player.name]
    for guest in game.guests().filter(guest => guest.waiter == player.name) {
      row.push("{guest.floor}")
    }

    row.push("{player.tips}")
    match player.presence {
      :here if player.is_robot => row.push("robot")
      :here => if player.is_ready { row.push("ready") }
      :away | :left => row.push(player.presence.name)
    }

    rows.push(row)
  }

  unicode.format_table(rows, []).lines().map(line => "  {line}").join("\n")
}

pub fn describe_plan(hand: Hand) -> Text {
  dishes = hand.dishes.map(dish => "{dish.dessert.name} (for {dish.floor})")
  load = if dishes.is_empty() { "nothing" } else { dishes.join(", then ") }
  "Your load: {load}.\nYour bell cards: {hand.cards.map(describe_card).join(", ")}."
}

fn describe_card(card: Card) -> Text {
  if card.floor is some(floor) {
    "ring {floor} at {card.minute}"
  } else {
    "ring _ at {card.minute}"
  }
}

pub fn describe_preview(game: Game, waiter: Name) -> Text {
  outcome = game.preview(waiter)
  your_tips = if game.players.size > 1 {
    "If everybody else passed, your tips"
  } else {
    "Your tips"
  }

  [
    "== Preview of round {game.round} ==",
    trip_log.describe(outcome),
    "{your_tips} would be: {outcome.tips(waiter).with_noun("coin", "coins")}.",
  ].join("\n")
}

// A preview is the same whatever cards and plans the other waiters have.
pub proof fn preview_hides_rivals(a: Game, b: Game, viewer: Name) {
  require a.looks_like(b, viewer)

  claim if describe_preview(a, viewer) returns in_a and describe_preview(b, viewer) returns in_b {
    in_a == in_b
  }
}

pub fn describe_ready(waiter: Name, unready: [Name]) -> Text {
  "{waiter} is ready. Waiting for {unready.join(", ")}."
}

pub fn describe_leaving(waiter: Name) -> Text { "{waiter} has left." }

pub fn describe_departure(time_left: Duration?) -> Text {
  left = time_left else return "The lift leaves when you type ready."
  seconds = max(left.ms().ceil_div(1000), 0)  // The lift may be a moment overdue.
  "The lift leaves when all have typed ready, or in {seconds.with_noun("second", "seconds")}."
}

fn list_totals(players: [Player]) -> Text {
  players.sorted_by(player => -player.tips).map(player => "{player.name} {player.tips}").join(", ")
}

// Ties are listed as they would be at the end.
pub fn describe_tips_so_far(game: Game) -> Text {
  "Tips so far: {list_totals(game.final_order())}."
}

pub fn describe_result(game: Game) -> Text {
  leaders = game.leaders()
  verdict = if leaders.size == 1 { "wins" } else { "share the win" }
  "== Game over ==\nTips: {list_totals(game.players)}.\n{leaders.join(" and ")} {verdict}!"
}
