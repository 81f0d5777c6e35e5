// Who has a seat: joining, rejoining, leaving and being cut off, and hiring and firing robots.
part of hotel

// Those who are away count too.
pub fn Hotel.people_count(self) -> Int { @seats.count((_, seat) => not seat.is_robot()) }

// In the order that they were hired.
fn Hotel.robots(self) -> List<Name> { @seats.keys().filter(name => @seats[name].is_robot()) }

fn Hotel.describe_staff(self) -> Text {
  @seats.map((name, seat) => if seat.is_robot() { "{name} (robot)" } else { "{name}" }).join(", ")
}

pub fn Hotel.holder_of(self, waiter: Name) -> Holder? { @seats.get(waiter)?.holder }

pub fn Hotel.join(edit self, waiter: Name, holder: Holder) {
  // A newcomer ends a game for one, and can't touch any other. Only people can fill a hotel.
  claim succeeds
    == (not has_rivals(old self)
      and not (old @seats).has(waiter)
      and (old @seats).count((_, seat) => not seat.is_robot()) < 4)
  claim if succeeds { @game is none } else { identical(self, old self) }
  claim keeps_seats(old self, self, waiter)

  // The newcomer is last. Nobody makes room but the last robot, and only in a full hotel.
  claim if succeeds {
    displaced = if old @seats.size < 4 { none } else { last_robot(old self) }
    @seats.keys() == (old @seats.keys()).filter(name => name != displaced) + [waiter]
  }

  claim keeps_people(old self, self)

  if @is_busy() { fail Refusal.hotel_busy }
  if @seats.has(waiter) { fail Refusal.name_taken }
  if @people_count() >= max_waiters { fail Refusal.hotel_full }
  @end_game_for_one(waiter)
  if @seats.size >= max_waiters { @make_room(waiter) }
  @welcome(waiter, holder)
}

fn Hotel.end_game_for_one(edit self, newcomer: Name) {
  claim @game is none and @countdown is none
  claim @seats.keys() == old @seats.keys() and keeps_robots(old self, self)
  claim last_robot(self) == last_robot(old self)

  @stop_timers()
  game = @game.take() else return
  tips = view.describe_tips_so_far(game)
  @tell_everyone("Your game for one is over, because {newcomer} has arrived.\n{tips}")
}

fn Hotel.welcome(edit self, waiter: Name, holder: Holder) {
  proved require not @seats.has(waiter)

  claim @seats.keys() == old @seats.keys() + [waiter] and keeps_seats(old self, self, waiter)

  @seats[waiter] = Seat(holder)
  @tell_everyone("{waiter} joins the staff of hotel {@name}: {@describe_staff()}.")
  @seats[waiter].tell_code("If you're cut off, connect again and type: rejoin {waiter} {@name}")
  @tell(waiter, "Type start when everybody is here.")
}

fn Hotel.make_room(edit self, newcomer: Name) {
  claim last_robot(old self) is some(robot) and unseats_only(old self, self, robot)
  claim keeps_people(old self, self)

  robot = @robots().last() else panic("a full hotel with room for a person has a robot")
  @unseat(robot, "{robot} makes room for {newcomer}.")
}

pub fn Hotel.rejoin(edit self, waiter: Name, code: Str, holder: Holder, now: MonotonicTime) {
  // The seat's own code always works, and nothing else changes anything.
  claim succeeds == ((old @seats).get(waiter) is some(was) and was.has_code(code))
  claim if succeeds { @holder_of(waiter) == holder } else { identical(self, old self) }
  claim if succeeds { @seats.get(waiter) is some(kept) and kept.has_code(code) }
  claim keeps_seats(old self, self, waiter) and @seats.keys() == old @seats.keys()

  // Nobody's cards, plan, tips or readiness change.
  claim if succeeds { moves_only(old self, self, waiter, :here) }

  // The others are told just that the waiter is back. The waiter is told that, and shown the round.
  claim if succeeds and @game is not none {
    was_shown(self, waiter, (old @seats[waiter]).held_by(holder).after("{waiter} is back."), now)
  }

  claim if succeeds {
    others_were_told(old self, self, waiter, "{waiter} is back.")
  }

  edit seat = @seats.get(waiter) else fail Refusal.no_such_seat
  if not seat.take_back(code, holder) { fail Refusal.no_such_seat }
  @tell_everyone("{waiter} is back.")
  prove keeps_robots(old self, self)
  edit game = @game else return
  game.mark_presence(waiter, :here)
  @show_round(waiter, now)
}

pub fn Hotel.leave(edit self, waiter: Name) {
  claim not @seats.has(waiter)
  claim before Hotel.run_lift(hotel) { unseats_only(old self, hotel, waiter) }
  claim Hotel.run_lift called or unseats_only(old self, self, waiter)

  // Leaving can't send the lift before the others are ready, or change anything else in the game.
  claim before Hotel.run_lift(_) { awaits_only(old self, waiter) }
  claim before Hotel.run_lift(hotel) { moves_only(old self, hotel, waiter, :left) }
  claim Hotel.run_lift called or moves_only(old self, self, waiter, :left)

  // The lift doesn't wait for the waiter. If it waits for others, they're told just what happened.
  claim if old @game is some(was) { (@game?.round != was.round) == awaits_only(old self, waiter) }
  claim if old @game is some(was) and @game?.round == was.round {
    moves_only(old self, self, waiter, :left)
      and unseats_only(old self, self, waiter)
      and others_were_told(old self, self, waiter, view.describe_leaving(waiter))
      and identical(self, Hotel { ..old self, game: @game, seats: @seats })
  }

  @unseat(waiter, view.describe_leaving(waiter))
  @go_on_without(waiter, :left)
}

// The waiter's connection has ended, and they didn't quit.
pub fn Hotel.cut_off(edit self, waiter: Name) {
  claim @holder_of(waiter) is none
  claim if @game is not none { @seats.keys() == old @seats.keys() }

  // Like leaving, it can't send the lift early, or change anybody's cards, plan, tips or readiness.
  claim before Hotel.run_lift(_) { awaits_only(old self, waiter) }
  claim before Hotel.run_lift(hotel) { moves_only(old self, hotel, waiter, :away) }
  claim Hotel.run_lift called or moves_only(old self, self, waiter, :away)

  // The lift doesn't wait for the waiter. If it waits for others, they're told just what happened.
  claim if old @game is some(was) { (@game?.round != was.round) == awaits_only(old self, waiter) }
  claim if old @game is some(was) and @game?.round == was.round {
    moves_only(old self, self, waiter, :away)
      and others_were_told(old self, self, waiter, "{waiter} was cut off.")
      and @seats.get(waiter) == (old @seats[waiter]).held_by(none)
      and identical(self, Hotel { ..old self, game: @game, seats: @seats })
  }

  if @game is none { return @unseat(waiter, view.describe_leaving(waiter)) }
  @seats[waiter].vacate()
  @tell_everyone("{waiter} was cut off.")
  prove @seats.get(waiter) == (old @seats[waiter]).held_by(none)
  prove @seats.has(waiter) and keeps_robots(old self, self)
  @go_on_without(waiter, :away)
}

fn Hotel.unseat(edit self, waiter: Name, news: Str) {
  claim unseats_only(old self, self, waiter) and @seats.size <= old @seats.size
  claim others_were_told(old self, self, waiter, news)

  @seats.retain((name, _) => name != waiter)
  @tell_everyone(news)
}

fn Hotel.hire(edit self, waiter: Name, robot: Name) {
  if @game is not none { fail Refusal.already_started }
  if @seats.has(robot) { fail Refusal.name_taken }
  if @seats.size >= max_waiters { fail Refusal.no_room_to_hire }
  @seats[robot] = Seat.for_robot()
  @tell_everyone("{waiter} hires {robot} for hotel {@name}: {@describe_staff()}.")
}

fn Hotel.fire(edit self, waiter: Name, robot: Name) {
  if @game is not none { fail Refusal.already_started }
  if not @robots().has(robot) { fail Refusal.no_such_robot }
  @unseat(robot, "{waiter} fires {robot}.")
}
