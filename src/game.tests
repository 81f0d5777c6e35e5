import ./helpers { plan_at_random }
import ./trip_log

const names: List<Name> = ["ann", "bob", "cy", "di"]

// Sends the waiter's ice to its guest with their first card. Returns the tip, if nobody interferes.
fn Game.send_ice(edit self, waiter: Name) -> Int {
  hand = @hand_of(waiter)
  bell = Bell { floor: hand.orders[0].floor, minute: hand.cards[0].minute }
  @change_plan(waiter, :load([:ice]))
  @change_plan(waiter, :ring(bell))
  if bell.minute + bell.floor <= 10 { 5 } else { 0 }
}

test "everybody loads first equally often" {
  (count, expected) =
    each((1, "ann ann ann"), (2, "ann bob ann bob"), (3, "ann bob cy"), (4, "ann bob cy di"))
  var rng = random.new(1), game = Game(names[..count], edit rng), firsts = List<Text>()
  while not game.is_over() { firsts.push(game.finish_round(edit rng).hands[0].waiter) }
  expect firsts.join(" ") == expected
}

test "tips add up over the rounds, and the most tips win" (seed: Int) {
  var rng = random.new(seed), game = Game(names[..3], edit rng), total = 0
  while not game.is_over() {
    expect not game.hand_of("bob").has_plan()
    total += game.send_ice("bob")
    _ = game.finish_round(edit rng)
  }

  expect game.players.map(player => player.tips) == [0, total, 0]
  expect game.leaders() == if total > 0 { names[1..2] } else { names[..3] }
}

test "the lift waits for each player in each round" {
  var rng = random.new(1), game = Game(names[..2], edit rng)
  game.mark_ready("bob")
  game.mark_ready("bob")
  expect game.unready() == ["ann"]
  game.mark_ready("ann")
  expect game.unready() == []
  _ = game.finish_round(edit rng)
  expect game.unready() == ["bob", "ann"]
}

test "a player who leaves isn't waited for or dealt in again, but their plan stands" {
  var rng = random.new(1), game = Game(names, edit rng)
  _ = game.send_ice("bob")
  game.mark_presence("bob", :left)
  expect game.unready() == ["ann", "cy", "di"]
  expect game.finish_round(edit rng).load.map(dish => dish.waiter) == ["bob"]
  expect game.unready() == ["cy", "di", "ann"]
  expect not game.guests().any(guest => guest.waiter == "bob")
}

test "a player who is away isn't waited for, but earns tips and is dealt in" (seed: Int) {
  var rng = random.new(seed), game = Game(names[..2], edit rng)
  tips = game.send_ice("bob")
  game.mark_presence("bob", :away)
  expect game.unready() == ["ann"]
  _ = game.finish_round(edit rng)
  expect game.players[0] == Player { name: "bob", tips, presence: :away }
  expect game.hand_of("bob").cards.size == 3
  game.mark_presence("bob", :here)
  expect game.unready() == ["bob", "ann"]
}

test "robots have a plan as each round is dealt, earn tips, and are never waited for" (seed: Int) {
  var rng = random.new(seed)
  waiters = names[..rng.between(2, 4)]
  robots = rng.sample(waiters, rng.between(1, waiters.size - 1))
  var game = Game(waiters, edit rng, robots), totals = Map.of(waiters, name => (name, 0))
  expect game.has_several_people() == (waiters.size - robots.size >= 2)
  while not game.is_over() {
    for name in waiters {
      expect game.hand_of(name).has_plan() == robots.has(name)
      expect game.unready().has(name) != robots.has(name)
    }

    round = game.finish_round(edit rng)
    for name in waiters { totals[name] += round.tips(name) }
  }

  expect game.players.all(player => player.tips == totals[player.name])
}

test "a game that has only robots here is deserted" {
  var rng = random.new(1), game = Game(names[..2], edit rng, robots: ["bob"])
  expect not game.is_deserted()
  game.mark_presence("ann", each(:away, :left))
  expect game.is_deserted()
}

test "whatever the others plan, a preview is the trip that the lift makes once they pass" (
  seed: Int,
) {
  var rng = random.new(seed)
  waiters = names[..rng.between(1, 4)]
  var game = Game(waiters, edit rng)
  while not game.is_over() {
    for name in waiters { plan_at_random(edit game, name, edit rng) }
    viewer = waiters[rng.below(waiters.size)]
    previewed = game.preview(viewer)

    for rival in waiters.filter(name => name != viewer) { game.change_plan(rival, :clear) }
    real = game.finish_round(edit rng)
    expect trip_log.describe(previewed) == trip_log.describe(real)
    expect previewed.tips(viewer) == real.tips(viewer)
  }
}
