// A game, from its start through each round's planning and trip to its end.
part of hotel

// Each deal has a seed of its own, so that earlier deals give away nothing about it.
fn fresh_rng() -> random.Rng { random.new(Random.bytes(8).load_le64(0)) }

// Whether a round for two or more people is being planned.
fn Hotel.is_busy(self) -> Bool { @game is some(game) and game.has_several_people() }

fn Hotel.start(edit self, waiter: Name) {
  require not @seats[waiter].is_robot()  // A game needs a person to wait for.

  claim if cannot_stall(old self) { cannot_stall(self) }

  if @game is not none { fail Refusal.already_started }
  var rng = fresh_rng()
  @game = Game(@seats.keys(), edit rng, @robots())
  prove @game is some(game)
    and any player in game.players { player.name == waiter and player.is_awaited() }
  prove has_its_players(self)
  @tell_everyone("{waiter} starts the game.")
  @begin_round()
  @tell_everyone(help.first_steps)
}

fn Hotel.begin_round(edit self) {
  claim @seats.keys() == old @seats.keys() and is_timed(self) and keeps_robots(old self, self)
  claim has_rivals(self) or @countdown == old @countdown
  claim if has_rivals(self) {
    any Clock.monotonic returned now { @countdown?.ends == now + @planning_time }
  }

  now = Clock.monotonic()
  @start_timers(now)
  @tell_everyone("")
  for waiter in @seats.keys() { @show_round(waiter, now) }
}

fn Hotel.look(edit self, waiter: Name, now: MonotonicTime) {
  if @game is none { fail Refusal.not_started }
  @show_round(waiter, now)
}

fn Hotel.show_round(edit self, waiter: Name, now: MonotonicTime) {
  claim @seats.keys() == old @seats.keys() and was_shown(self, waiter, old @seats[waiter], now)
  claim every other: Name {
    other == waiter or @seats.get(other) == (old @seats).get(other)
  }

  game = @game else panic("there's only a round in a game")
  @tell(waiter, view.describe_round(game, waiter))
  @tell(waiter, view.describe_departure(@time_left(now)))
}

fn Hotel.preview(edit self, waiter: Name) {
  game = @game else fail Refusal.not_started
  @tell(waiter, view.describe_preview(game, waiter))
}

fn Hotel.change_plan(edit self, waiter: Name, change: PlanChange) {
  claim if old @game is some(was) {
    succeeds or (fails PlanError(why) and why == change.refusal(was.hand_of(waiter)))
  }

  claim if succeeds and @game is some(game) {
    were_told(old self, self, [waiter], view.describe_plan(game.hand_of(waiter)))
  }

  claim identical(
    self,
    if fails { old self } else { Hotel { ..old self, game: @game, seats: @seats } },
  )
  claim if old @game is some(was) {
    @game is some(game)
      and game.is_replanned(was, waiter)
      and (succeeds or change is not :clear)
      and every viewer: Name {
        viewer == waiter or was.is_over() or was.looks_like(game, viewer)
      }
  }

  claim if cannot_stall(old self) { cannot_stall(self) }

  edit game = @game else fail Refusal.not_started
  game.change_plan(waiter, change)
  @tell(waiter, view.describe_plan(game.hand_of(waiter)))
}

// An empty plan is refused, so that a `ready` which arrives just after its round has ended doesn't
// throw away the next one.
fn Hotel.ready(edit self, waiter: Name, now: MonotonicTime) {
  claim if succeeds { others_heard_ready(old self, self, waiter) }

  game = @game else fail Refusal.not_started
  if @is_too_soon(now) { fail Refusal.too_soon }
  if not game.hand_of(waiter).has_plan() { fail Refusal.empty_plan }
  @mark_ready(waiter)
}

// To the others, this looks just like `ready`.
fn Hotel.pass(edit self, waiter: Name, now: MonotonicTime) {
  claim if old @game is some(was) and not (old self).is_too_soon(now) {
    succeeds and (@game?.round != was.round) == awaits_only(old self, waiter)
  } else {
    fails and identical(self, old self)
  }

  claim if succeeds { others_heard_ready(old self, self, waiter) }
  claim if succeeds { heard_own_pass(old self, self, waiter) }

  if @game is none { fail Refusal.not_started }
  if @is_too_soon(now) { fail Refusal.too_soon }
  @change_plan(waiter, :clear)
  spec cleared = self
  @mark_ready(waiter)

  // Being ready leaves the plan that was shown alone. The proof is much slower without this step.
  prove if cleared.game is some(was) and @game is some(game) and game.round == was.round {
    game.hand_of(waiter) == was.hand_of(waiter)
      and @seats[waiter] == cleared.seats[waiter].after(view.describe_ready(waiter, game.unready()))
  }
}

fn Hotel.mark_ready(edit self, waiter: Name) {
  claim if old @game is some(was) {
    succeeds and (@game?.round != was.round) == awaits_only(old self, waiter)
  }

  claim if old @game is some(was) and @game is some(game) and game.round == was.round {
    game == was.after_ready(waiter)
      and identical(self, Hotel { ..old self, game: @game, seats: @seats })
  }

  claim if old @game is some(was) and @game is some(game) and game.round == was.round {
    listeners = if awaited(was.players).has(waiter) { @seats.keys() } else { [waiter] }
    were_told(old self, self, listeners, view.describe_ready(waiter, game.unready()))
  }

  claim if cannot_stall(old self) { cannot_stall(self) }

  edit game = @game else fail Refusal.not_started
  is_news = game.unready().has(waiter)
  game.mark_ready(waiter)
  unready = game.unready()
  if unready.is_empty() {
    @tell_everyone("{waiter} is ready.")
    return @run_lift()
  }

  line = view.describe_ready(waiter, unready)
  if is_news { @tell_everyone(line) } else { @tell(waiter, line) }
}

fn Hotel.go_on_without(edit self, waiter: Name, presence: Presence) {
  proved require presence is not :here

  // The lift leaves at once if it was waiting for nobody else.
  claim if old @game is some(was) { (@game?.round != was.round) == awaits_only(old self, waiter) }
  claim if @game?.round == (old @game)?.round { identical(self, Hotel { ..old self, game: @game }) }
  claim if can_go_on_without(old self, waiter, presence) { cannot_stall(self) }

  edit game = @game else return
  game.mark_presence(waiter, presence)
  if game.unready().is_empty() { @run_lift() }
}

fn Hotel.run_lift(edit self) {
  // The lift runs once, with the plans as they stand.
  claim before Game.finish_round(settled, _) { settled == old @game }
  claim Game.finish_round.calls.size == 1
  claim @game?.round != (old @game)?.round and is_fresh(self)
  claim if has_its_players(old self) { cannot_stall(self) }

  // The game goes on, with the tips paid, unless that was its last round or no person is here.
  claim if old @game is some(was) {
    if @game is some(game) {
      game.follows(was) and not game.is_over()
    } else {
      was.is_ending()
        or every player in was.players { player.is_robot or player.presence is not :here }
    }
  }

  // Just the waiters who are away lose their seats, and only as the game ends.
  claim if @game is not none { @seats.keys() == old @seats.keys() }
  claim if @game is none and old @game is some(was) {
    every name: Name {
      @seats.has(name) == ((old @seats).has(name) and not is_away(was.players, name))
    }
  }

  @stop_timers()
  var game = @game.take() else panic("the lift only runs in a game")
  var rng = fresh_rng()
  round = game.round
  outcome = game.finish_round(edit rng)
  @tell_everyone("\n== Trip log for round {round} ==\n{trip_log.describe(outcome)}")
  for waiter in @seats.keys() {
    @tell(waiter, "Your tips this round: {outcome.tips(waiter).with_noun("coin", "coins")}.")
  }

  if game.is_over() or game.is_deserted() {
    @close_game(game)
  } else {
    @game = game
    prove keeps_robots(old self, self)
    prove if has_its_players(old self) { has_its_players(self) }
    @begin_round()
  }
}

fn Hotel.close_game(edit self, game: Game) {
  claim every name: Name {
    @seats.has(name) == ((old @seats).has(name) and not is_away(game.players, name))
  }

  @tell_everyone("\n{view.describe_result(game)}\nType start to play again.")
  for at, player in game.players {
    invariant keeps_seats(old self, self, none)
    invariant every name: Name {
      @seats.has(name) == ((old @seats).has(name) and not is_away(game.players[..at], name))
    }

    if player.presence is :away { @unseat(player.name, view.describe_leaving(player.name)) }
  }
}
