// Proves that a hotel tells a waiter nothing of a rival's cards or plan until the lift runs. Two
// hotels that differ only in those secrets still do after each thing that can happen in a round,
// so the waiter's mail is the same in both. Nothing calls this code.
//
// There are three groups of proofs: the viewer's own moves, a rival's moves, and everything else.
// A new move needs an arm in `own_move_tells_nothing`, and a new public method that sends mail
// needs a proof in the last group.
//
// Where `play` is too much for a proof to look inside twice, the proof calls a wrapper whose claims
// say all that one move does. `play_own_pass`, for instance, serves `own_pass_tells_nothing`.
part of hotel

// Whether two hotels in mid-round differ only in the hands and seats of waiters other than
// `viewer`.
spec fn look_alike(a: Hotel, b: Hotel, viewer: Name) -> Bool {
  a.game is some(game)
    and b.game is some(other)
    and game.looks_like(other, viewer)
    and a.name == b.name
    and a.planning_time == b.planning_time
    and a.countdown == b.countdown
    and a.ready_from == b.ready_from
    and a.seats.keys() == b.seats.keys()
    and a.seats.get(viewer) == b.seats.get(viewer)
}

// Whether the lift has run in both hotels, or else they still look alike.
spec fn stay_alike(a: Hotel, b: Hotel, viewer: Name, round: Int?) -> Bool {
  (a.game?.round != round and b.game?.round != round) or look_alike(a, b, viewer)
}

// Unlike the wrappers below, this claims nothing. It just returns the words of any refusal.
inline fn Hotel.play_any_move(edit self, waiter: Name, move: Move, now: MonotonicTime) -> Text? {
  @play(waiter, move, now) catch refusal { return "{refusal}" }
  none
}

fn Hotel.running_game(self) -> Game { @game else panic("it's in mid-round") }

// First, the viewer's own moves.

// The viewer can't pry with a move: its reply or refusal is the same in both hotels. This names the
// proof that covers each, so a new move doesn't compile until it has one.
pub fn own_move_tells_nothing(
  edit a: Hotel,
  edit b: Hotel,
  viewer: Name,
  move: Move,
  now: MonotonicTime,
) -> ProofOnly<Bool> {
  proved require look_alike(a, b, viewer)
  claim succeeds and result

  match move {
    :plan(change) => own_plan_tells_nothing(edit a, edit b, viewer, change, now)
    :ready => own_ready_tells_nothing(edit a, edit b, viewer, now)
    :pass if a.is_too_soon(now) => own_early_pass_tells_nothing(edit a, edit b, viewer, now)
    :pass => own_pass_tells_nothing(edit a, edit b, viewer, now)
    :look => own_look_tells_nothing(edit a, edit b, viewer, now)
    :preview => own_preview_tells_nothing(edit a, edit b, viewer, now)
    :start | :hire(_) | :fire(_) => {
      in_a = staffing_tells_nothing(edit a, viewer, move, now)
      in_b = staffing_tells_nothing(edit b, viewer, move, now)
      proof_only(in_a and in_b and look_alike(a, b, viewer))
    }
  }
}

// Says all that a change of plan does, and why it's refused if it is.
fn Hotel.play_own_plan(
  edit self,
  waiter: Name,
  change: PlanChange,
  now: MonotonicTime,
) -> PlanError? {
  proved require @game is not none

  claim succeeds and result == change.refusal((old self).running_game().hand_of(waiter))
  claim @game is some(game) and old @game is some(was) and game.is_replanned(was, waiter)
  claim identical(self, Hotel { ..old self, game: @game, seats: @seats })
  claim if succeeds and old @game is some(was) and @game is some(game) {
    if result is none {
      change.is_carried_out(was.hand_of(waiter), game.hand_of(waiter))
        and were_told(old self, self, [waiter], view.describe_plan(game.hand_of(waiter)))
    } else {
      identical(self, old self)
    }
  }

  @play(waiter, :plan(change), now) catch PlanError(why) { return why }
  none
}

proof fn has_one_outcome(change: PlanChange, before: Hand, a: Hand, b: Hand) {
  claim if change.is_carried_out(before, a) and change.is_carried_out(before, b) { a == b }
}

pub fn own_plan_tells_nothing(
  edit a: Hotel,
  edit b: Hotel,
  viewer: Name,
  change: PlanChange,
  now: MonotonicTime,
) -> ProofOnly<Bool> {
  proved require look_alike(a, b, viewer)
  claim succeeds and result

  (was_a, was_b) = (a.running_game(), b.running_game())
  (held_a, held_b) = (was_a.hand_of(viewer), was_b.hand_of(viewer))
  prove held_a == held_b
  in_a = a.play_own_plan(viewer, change, now)
  in_b = b.play_own_plan(viewer, change, now)
  prove in_a == in_b
  (game_a, game_b) = (a.running_game(), b.running_game())
  (hand_a, hand_b) = (game_a.hand_of(viewer), game_b.hand_of(viewer))
  proof has_one_outcome(change, held_a, hand_a, hand_b)
  proof_only(in_a == in_b and look_alike(a, b, viewer))
}

// Says all that a `ready` does for its sender, and why it's refused if it is.
fn Hotel.play_own_ready(edit self, waiter: Name, now: MonotonicTime) -> Refusal? {
  proved require @game is not none

  claim succeeds
    and result
      == if (old self).is_too_soon(now) {
        Refusal.too_soon
      } else if (old self).running_game().hand_of(waiter).has_plan() {
        none
      } else {
        Refusal.empty_plan
      }

  claim if succeeds and result is not none { identical(self, old self) }
  claim if succeeds and result is none {
    (@game?.round != (old @game)?.round) == awaits_only(old self, waiter)
  }

  claim if succeeds
      and result is none
      and old @game is some(was)
      and @game is some(game)
      and game.round == was.round {
    game == was.after_ready(waiter)
      and @seats.keys() == old @seats.keys()
      and identical(self, Hotel { ..old self, game: @game, seats: @seats })
      and heard_own_ready(old self, self, waiter)
  }

  @play(waiter, :ready, now) catch Refusal(why) { return why }
  none
}

pub fn own_ready_tells_nothing(
  edit a: Hotel,
  edit b: Hotel,
  viewer: Name,
  now: MonotonicTime,
) -> ProofOnly<Bool> {
  proved require look_alike(a, b, viewer)
  claim succeeds and result

  spec round = a.game?.round
  (hand_a, hand_b) = (a.running_game().hand_of(viewer), b.running_game().hand_of(viewer))
  prove hand_a == hand_b
  was_seat = copy a.seats.get(viewer)
  in_a = a.play_own_ready(viewer, now)
  in_b = b.play_own_ready(viewer, now)

  // The prover only uses what's claimed of these calls once it has seen that they return.
  if a.game is some(game) and was_seat is some(seat) {
    _ = seat.after(view.describe_ready(viewer, game.unready()))
  }

  proof_only(in_a == in_b and stay_alike(a, b, viewer, round))
}

// Says all that a `pass` does for its sender, when it isn't too soon.
fn Hotel.play_own_pass(edit self, waiter: Name, now: MonotonicTime) {
  proved require @game is not none and not @is_too_soon(now)

  claim succeeds and heard_own_pass(old self, self, waiter)
  claim (@game?.round != (old @game)?.round) == awaits_only(old self, waiter)
  claim if old @game is some(was) and @game is some(game) and game.round == was.round {
    game.is_replanned(was.after_ready(waiter), waiter)
      and PlanChange.clear.is_carried_out(was.hand_of(waiter), game.hand_of(waiter))
      and @seats.keys() == old @seats.keys()
      and identical(self, Hotel { ..old self, game: @game, seats: @seats })
  }

  @play(waiter, :pass, now)
}

pub fn own_pass_tells_nothing(
  edit a: Hotel,
  edit b: Hotel,
  viewer: Name,
  now: MonotonicTime,
) -> ProofOnly<Bool> {
  proved require look_alike(a, b, viewer) and not a.is_too_soon(now)
  claim succeeds and result

  spec round = a.game?.round
  (hand_a, hand_b) = (a.running_game().hand_of(viewer), b.running_game().hand_of(viewer))
  prove hand_a == hand_b
  a.play_own_pass(viewer, now)
  b.play_own_pass(viewer, now)
  prove if a.game?.round == round {
    a.game is some(game) and b.game is some(other) and game.looks_like(other, viewer)
  }

  proof_only(stay_alike(a, b, viewer, round))
}

pub fn own_early_pass_tells_nothing(
  edit a: Hotel,
  edit b: Hotel,
  viewer: Name,
  now: MonotonicTime,
) -> ProofOnly<Bool> fails nothing {
  proved require look_alike(a, b, viewer) and a.is_too_soon(now)
  claim result

  in_a = a.play_any_move(viewer, :pass, now)
  in_b = b.play_any_move(viewer, :pass, now)
  proof_only(in_a == in_b and look_alike(a, b, viewer))
}

// `look` shows the time left, so both hotels are asked at the same moment.
pub fn own_look_tells_nothing(
  edit a: Hotel,
  edit b: Hotel,
  viewer: Name,
  now: MonotonicTime,
) -> ProofOnly<Bool> {
  proved require look_alike(a, b, viewer)
  claim succeeds and result

  a.play(viewer, :look, now)
  b.play(viewer, :look, now)
  proof_only(look_alike(a, b, viewer))
}

pub fn own_preview_tells_nothing(
  edit a: Hotel,
  edit b: Hotel,
  viewer: Name,
  now: MonotonicTime,
) -> ProofOnly<Bool> {
  proved require look_alike(a, b, viewer)
  claim succeeds and result

  (game_a, game_b) = (a.running_game(), b.running_game())
  proof view.preview_hides_rivals(game_a, game_b, viewer)
  a.play(viewer, :preview, now)
  b.play(viewer, :preview, now)
  proof_only(look_alike(a, b, viewer))
}

// In any game, asking to start, hire or fire changes nothing, and has just one refusal.
pub fn staffing_tells_nothing(
  edit hotel: Hotel,
  waiter: Name,
  move: Move,
  now: MonotonicTime,
) -> ProofOnly<Bool> {
  proved require hotel.game is not none and move is :start | :hire(_) | :fire(_)
  claim succeeds and result

  before = copy hotel
  hotel.play(waiter, move, now) catch Refusal.already_started {}
  proof_only(identical(hotel, before))
}

// Second, a rival's moves.

// Of a rival's moves, the viewer only notices a `ready` or a `pass` that's accepted.
pub fn rivals_move_tells_nothing(
  edit hotel: Hotel,
  viewer: Name,
  rival: Name,
  move: Move,
  now: MonotonicTime,
) -> ProofOnly<Bool> fails nothing {
  proved require hotel.game is some(game) and not game.is_over() and viewer != rival
  claim result

  before = copy hotel
  is_accepted = hotel.play_any_move(rival, move, now) is none
  proof_only((is_accepted and move is :ready | :pass) or look_alike(before, hotel, viewer))
}

// Says all that the others can notice of a `ready` or a `pass` that's accepted.
fn Hotel.play_rivals_ready(edit self, waiter: Name, by_passing: Bool, now: MonotonicTime) {
  claim if succeeds and old @game is some(was) and @game is some(game) and game.round == was.round {
    game.is_replanned(was.after_ready(waiter), waiter)
      and others_heard_ready(old self, self, waiter)
      and identical(self, Hotel { ..old self, game: @game, seats: @seats })
  }

  if by_passing { @play(waiter, :pass, now) } else { @play(waiter, :ready, now) }
}

// A rival's `ready` and `pass` look the same, whatever their hand.
pub fn rivals_ready_tells_nothing(
  edit a: Hotel,
  edit b: Hotel,
  viewer: Name,
  rival: Name,
  passes_in_a: Bool,
  passes_in_b: Bool,
  now: MonotonicTime,
) -> ProofOnly<Bool> fails nothing {
  proved require look_alike(a, b, viewer) and viewer != rival
  claim result

  spec round = a.game?.round
  a.play_rivals_ready(rival, passes_in_a, now) catch _ { return proof_only(true) }
  b.play_rivals_ready(rival, passes_in_b, now) catch _ { return proof_only(true) }

  proof_only(stay_alike(a, b, viewer, round))
}

// Last, what isn't a move: coming, going and the clock.

// While two or more people are playing, asking to join changes nothing, and has just one refusal.
pub fn latecomers_learn_nothing(
  edit hotel: Hotel,
  waiter: Name,
  holder: Holder,
) -> ProofOnly<Bool> {
  proved require has_rivals(hotel)
  claim succeeds and result

  before = copy hotel
  hotel.join(waiter, holder) catch :hotel_busy {}
  proof_only(identical(hotel, before))
}

pub fn leaving_tells_nothing(
  edit a: Hotel,
  edit b: Hotel,
  viewer: Name,
  waiter: Name,
) -> ProofOnly<Bool> fails nothing {
  proved require look_alike(a, b, viewer)
  claim result

  spec round = a.game?.round
  a.leave(waiter)
  b.leave(waiter)

  proof_only(stay_alike(a, b, viewer, round))
}

pub fn cutting_off_tells_nothing(
  edit a: Hotel,
  edit b: Hotel,
  viewer: Name,
  waiter: Name,
) -> ProofOnly<Bool> fails nothing {
  proved require look_alike(a, b, viewer)
  claim result

  spec round = a.game?.round
  a.cut_off(waiter)
  b.cut_off(waiter)

  proof_only(stay_alike(a, b, viewer, round))
}

// The waiter may be the viewer, who is then shown the time left. A wrong code changes nothing.
pub fn rejoining_tells_nothing(
  edit a: Hotel,
  edit b: Hotel,
  viewer: Name,
  waiter: Name,
  codes: (Text, Text),
  holder: Holder,
  now: MonotonicTime,
) -> ProofOnly<Bool> fails nothing {
  proved require look_alike(a, b, viewer)
  claim result

  a.rejoin(waiter, codes.0, holder, now) catch _ { return proof_only(true) }
  b.rejoin(waiter, codes.1, holder, now) catch _ { return proof_only(true) }
  (game_a, game_b) = (a.running_game(), b.running_game())
  proof view.round_hides_rivals(game_a, game_b, viewer)
  proof_only(look_alike(a, b, viewer))
}

pub fn reminder_tells_nothing(
  edit a: Hotel,
  edit b: Hotel,
  viewer: Name,
  now: MonotonicTime,
) -> ProofOnly<Bool> fails nothing {
  proved require look_alike(a, b, viewer)
  claim result

  spec round = a.game?.round
  a.tick(now)
  b.tick(now)
  prove if a.game?.round == round { a.name == b.name and a.countdown == b.countdown }
  prove if a.game?.round == round {
    a.game is some(game) and b.game is some(other) and game.looks_like(other, viewer)
  }

  prove if a.game?.round == round { a.seats.get(viewer) == b.seats.get(viewer) }
  proof_only(stay_alike(a, b, viewer, round))
}
