// The terms that the hotel's claims use. None of this runs.
part of hotel

// A round only stays open for a person who is here and isn't ready, and it has a deadline unless
// they're the only person in it.
spec fn cannot_stall(hotel: Hotel) -> Bool {
  game = hotel.game else return hotel.countdown is none
  not game.is_over()
    and has_its_players(hotel)
    and (any player in game.players { player.is_awaited() })
    and is_timed(hotel)
}

spec fn is_timed(hotel: Hotel) -> Bool { not has_rivals(hotel) or hotel.countdown is not none }

// Whether the round is sound, allowing that a waiter who is leaving has already lost their seat.
spec fn can_go_on_without(hotel: Hotel, waiter: Name, presence: Presence) -> Bool {
  game = hotel.game else return false
  not game.is_over() and is_timed(hotel) and every player in game.players {
    matches_seat(hotel, player, if player.name == waiter { presence } else { player.presence })
  }
}

spec fn has_its_players(hotel: Hotel) -> Bool {
  game = hotel.game else return true
  every player in game.players { matches_seat(hotel, player, player.presence) }
}

// A player has a seat unless they've left, and it's a robot's just if they're a robot.
spec fn matches_seat(hotel: Hotel, player: Player, presence: Presence) -> Bool {
  if not hotel.seats.has(player.name) { return presence is :left }
  has_robot(hotel, player.name) == player.is_robot
}

spec fn has_robot(hotel: Hotel, name: Name) -> Bool {
  hotel.seats.get(name) is some(seat) and seat.is_robot()
}

// Whether the round, if any, was dealt to two or more people.
spec fn has_rivals(hotel: Hotel) -> Bool {
  hotel.game is some(game) and game.players.count(player => not player.is_robot) >= 2
}

spec fn is_fresh(hotel: Hotel) -> Bool {
  game = hotel.game else return true
  every player in game.players { not player.is_ready and player.presence is not :left }
}

// Whether the lift is waiting for nobody, or for this waiter alone.
spec fn awaits_only(hotel: Hotel, waiter: Name) -> Bool {
  hotel.game is some(game)
    and every player in game.players { player.name == waiter or not player.is_awaited() }
}

// Whether the round that was being planned `before`, if any, still is, with every hand as it was,
// except perhaps `planner`'s.
spec fn keeps_hands(before: Hotel, after: Hotel, planner: Name?) -> Bool {
  was = before.game else return true
  after.game is some(game) and game.keeps_hands(was, planner)
}

// Whether the players, if any, and their tips are as they were `before`, except that `readied` is
// now ready.
spec fn marks_only(before: Hotel, after: Hotel, readied: Name?) -> Bool {
  was = before.game else return true
  after.game is some(game)
    and game.players == was.players.map(player => {
      Player { ..player, is_ready: player.is_ready or player.name == readied }
    })
}

// Whether the game, if any, is as it was `before`, except that `waiter` now has this presence.
spec fn moves_only(before: Hotel, after: Hotel, waiter: Name, presence: Presence) -> Bool {
  was = before.game else return after.game is none
  after.game is some(game)
    and game.keeps_round(was)
    and game.players == was.players.map(player => {
      Player { ..player, presence: if player.name == waiter { presence } else { player.presence } }
    })
}

// Whether no seat has a new code or a new holder, and none is new but a robot's. `taker`'s is let
// off.
spec fn keeps_seats(before: Hotel, after: Hotel, taker: Name?) -> Bool {
  every name, seat in after.seats {
    name == taker
      or if before.seats.get(name) is some(was) { seat.is_kept(was) } else { seat.is_robot() }
  }
}

// Whether the same people and the same robots have seats.
spec fn keeps_robots(before: Hotel, after: Hotel) -> Bool {
  every name: Name {
    after.seats.has(name) == before.seats.has(name)
      and has_robot(after, name) == has_robot(before, name)
  }
}

spec fn keeps_people(before: Hotel, after: Hotel) -> Bool {
  every name, seat in before.seats { seat.is_robot() or after.seats.has(name) }
}

spec fn last_robot(hotel: Hotel) -> Name? {
  hotel.seats.keys().filter(name => has_robot(hotel, name)).last()
}

spec fn unseats_only(before: Hotel, after: Hotel, waiter: Name) -> Bool {
  after.seats.keys() == before.seats.keys().filter(name => name != waiter)
}

// The one waiter, if any, whose hand a move may change.
spec fn planner_of(move: Move, waiter: Name) -> Name? {
  if move is :plan(_) | :pass { waiter } else { none }
}

// Whether `lines` were added to these waiters' mail, and nothing was added to anybody else's.
spec fn were_told(before: Hotel, after: Hotel, waiters: [Name], lines: Str) -> Bool {
  after.seats.keys() == before.seats.keys() and every name, seat in before.seats {
    after.seats.get(name) == if waiters.has(name) { seat.after(lines) } else { seat }
  }
}

spec fn others_were_told(before: Hotel, after: Hotel, waiter: Name, lines: Str) -> Bool {
  every name, seat in before.seats { name == waiter or after.seats.get(name) == seat.after(lines) }
}

// Whether the waiter's seat is `before` with the round added to its mail.
spec fn was_shown(hotel: Hotel, waiter: Name, before: Seat, now: MonotonicTime) -> Bool {
  hotel.game is some(game)
    and hotel.seats.get(waiter) == before
      .after(view.describe_round(game, waiter))
      .after(view.describe_departure(hotel.countdown.map(countdown => countdown.ends - now)))
}

// Whether the others were told that `waiter` is ready, if that's news, and were told nothing else.
// It doesn't apply if the lift has run.
spec fn others_heard_ready(before: Hotel, after: Hotel, waiter: Name) -> Bool {
  was = before.game else return true
  game = after.game else return true
  if game.round != was.round { return true }
  is_news = awaited(was.players).has(waiter)
  after.seats.keys() == before.seats.keys() and every name, seat in before.seats {
    name == waiter
      or after.seats.get(name)
        == if is_news { seat.after(view.describe_ready(waiter, game.unready())) } else { seat }
  }
}

// Whether the waiter was told just who is awaited.
spec fn heard_own_ready(before: Hotel, after: Hotel, waiter: Name) -> Bool {
  seat = before.seats.get(waiter) else return after.seats.get(waiter) is none
  after.game is some(game)
    and after.seats.get(waiter) == seat.after(view.describe_ready(waiter, game.unready()))
}

// Whether the waiter was told just their plan and who is awaited. It doesn't apply if the lift has
// run.
spec fn heard_own_pass(before: Hotel, after: Hotel, waiter: Name) -> Bool {
  was = before.game else return true
  game = after.game else return true
  if game.round != was.round { return true }
  before.seats.get(waiter) is some(seat)
    and after.seats.get(waiter) == seat
      .after(view.describe_plan(game.hand_of(waiter)))
      .after(view.describe_ready(waiter, game.unready()))
}

spec fn is_overdue(hotel: Hotel, now: MonotonicTime) -> Bool {
  hotel.countdown is some(countdown) and now >= countdown.ends
}
