import random { Rng }
import ./game { Presence }
import ./helpers { plan_at_random, planned }
import ./lift { Bell }
import ./outcome { Outcome }

const names: List<Name> = ["ann", "bob", "cy", "di"]

// Plays a round, and adds each waiter's tips to `totals`.
fn play_round(edit game: Game, edit totals: Map<Name, Int>, edit rng: Rng) -> Outcome {
  for name in totals.keys() { plan_at_random(edit game, name, edit rng) }
  round = game.finish_round(edit rng)
  for name in totals.keys() { totals[name] += round.tips(name) }
  round
}

test "a waiter sees the table, and then their own cards and plan" {
  var rng = random.new(3), game = Game(names[..3], edit rng)
  var totals = Map.of(names[..3], name => (name, 0))
  _ = play_round(edit game, edit totals, edit rng)
  game.change_plan("ann", :load([:cake, :ice]))
  game.mark_ready("cy")
  expect describe_round(game, "ann") == """
    == Round 2 of 3 ==
    The floors that ordered, with the waiters in loading order:
      waiter  ice  souffle  cake  tips
      bob     2    8        7     0
      cy      3    6        9     0     ready
      ann     4    1        5     0
    Your load: cake (for 5), then ice (for 4).
    Your bell cards: ring _ at 2, ring _ at 11.
    """
}

test "the table has the floors and loading order that the lift then uses, and the tips so far" (
  seed: Int,
) {
  for count in 1..=4 {
    var rng = random.new(seed), game = Game(names[..count], edit rng)
    var totals = Map.of(names[..count], name => (name, 0))
    menu: List<Str> = if count == 4 { ["ice", "souffle"] } else { ["ice", "souffle", "cake"] }
    while not game.is_over() {
      ready = rng.sample(names[..count], rng.below(count))
      for name in ready { game.mark_ready(name) }
      screens = names[..count].map(name => describe_round(game, name))
      earned = copy totals

      var rows: List<Text> = ["waiter {menu.join(" ")} tips"]
      for hand in play_round(edit game, edit totals, edit rng).hands {
        orders = menu.flat_map(name => hand.orders.filter(order => order.dessert.name == name))
        floors = orders.map(order => "{order.floor}").join(" ")
        mark = if ready.has(hand.waiter) { " ready" } else { "" }
        rows.push("{hand.waiter} {floors} {earned[hand.waiter]}{mark}")
      }

      for screen in screens {
        shown = screen.lines().filter(line => line.starts_with("  "))
        expect shown.map(line => line.words().list().join(" ")) == rows
      }
    }
  }
}

test "a plan lists its dishes front first, and each card with its own floor" {
  hand = planned("ann", [3, 1, 9], [:cake, :ice, :souffle], [(2, 7), (8, 1), (12, 4)])
  expect describe_plan(hand) == """
    Your load: cake (for 9), then ice (for 3), then souffle (for 1).
    Your bell cards: ring 7 at 2, ring 1 at 8, ring 4 at 12.
    """
}

test "in a preview, a rival's guest tips the rival, whose desserts stay in the kitchen" {
  var rng = random.new(1), game = Game(names[..2], edit rng, robots: ["bob"])
  bell = Bell {
    floor: game.hand_of("bob").orders[0].floor,
    minute: game.hand_of("ann").cards[0].minute,
  }

  game.change_plan("ann", :load([:cake]))
  game.change_plan("ann", :ring(bell))
  expect describe_preview(game, "ann").ends_with("""
    to {bell.floor}: wrong guest, bob +1.
    Still in the lift: nothing.
    Still in the kitchen: ann's ice, ann's souffle, bob's ice, bob's souffle, bob's cake.
    If everybody else passed, your tips would be: 0 coins.
    """)
}

test "a preview only promises tips that are then paid, and otherwise says what it supposes" (
  seed: Int,
  presences: [Presence; 3],
) {
  var rng = random.new(seed)
  count = 1 + rng.below(4)
  people = 1 + rng.below(count)
  var game = Game(names[..count], edit rng, robots: names[people..count])
  while not game.is_over() {
    for player in copy game.players {
      if not player.is_robot { plan_at_random(edit game, player.name, edit rng) }
    }

    for at, rival in names[1..people] { game.mark_presence(rival, presences[at]) }
    is_alone = describe_orders(game).lines().size == 2
    preview = describe_preview(game, "ann")
    supposed = game.preview("ann").tips("ann")
    paid = game.finish_round(edit rng).tips("ann")
    expect preview.lines().last()
      == if is_alone {
        "Your tips would be: {paid.with_noun("coin", "coins")}."
      } else {
        "If everybody else passed, your tips would be: {supposed.with_noun("coin", "coins")}."
      }
  }
}

test "the time left is rounded up, and is never negative" {
  (left, words) = each((1001ms, "2 seconds"), (1s, "1 second"), (0s - 2s, "0 seconds"))
  expect describe_departure(left) == "The lift leaves when all have typed ready, or in {words}."
}

test "the result ranks everybody's total, and those with the most win" (seed: Int) {
  for count in 1..=4 {
    var rng = random.new(seed), game = Game(names[..count], edit rng)
    var totals = Map.of(names[..count], name => (name, 0))
    while not game.is_over() { _ = play_round(edit game, edit totals, edit rng) }

    most = totals.values().max() else panic("somebody played")
    var ranked = List<Text>()
    for tips in reverse 0..most + 1 {
      for name, total in totals {
        if total == tips { ranked.push("{name} {tips}") }
      }
    }

    winners = totals.keys().filter(name => totals[name] == most)
    verdict = if winners.size == 1 { "wins" } else { "share the win" }
    expect describe_result(game)
      == "== Game over ==\nTips: {ranked.join(", ")}.\n{winners.join(" and ")} {verdict}!"
  }
}

test "a tie is a shared win" {
  var rng = random.new(1), game = Game(names[..2], edit rng)
  while not game.is_over() { _ = game.finish_round(edit rng) }
  expect describe_result(game) == "== Game over ==\nTips: ann 0, bob 0.\nann and bob share the win!"
}

test "the tips so far list a tie as the result then does, even after somebody has left" {
  var rng = random.new(1), game = Game(names[..each(3..=4)], edit rng)
  if each(false, true) { game.mark_presence("bob", :left) }
  for _ in 0..each(1..=2) { _ = game.finish_round(edit rng) }
  totals = describe_tips_so_far(game).trim_prefix("Tips so far: ")
  while not game.is_over() { _ = game.finish_round(edit rng) }
  expect describe_result(game).lines()[1] == "Tips: {totals}"
}

test "away and left take the place of ready" {
  var rng = random.new(1), game = Game(names[..3], edit rng)
  is_ready = each(false, true)
  if is_ready {
    for name in names[..3] { game.mark_ready(name) }
  }

  game.mark_presence("bob", :away)
  game.mark_presence("cy", :left)
  rows = describe_orders(game).lines().map(line => line.words().list()[4..].join(" "))
  expect rows == ["tips", if is_ready { "0 ready" } else { "0" }, "0 away", "0 left"]
}

test "a robot is marked as one, in place of ready" {
  var rng = random.new(1), game = Game(names[..3], edit rng, robots: ["bob"])
  game.mark_ready("cy")
  rows = describe_orders(game).lines().map(line => line.words().list()[4..].join(" "))
  expect rows == ["tips", "0", "0 robot", "0 ready"]
}
