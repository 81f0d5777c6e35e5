// The hotels, which all connections share. A change runs on a draft, so if it fails or panics, the
// hotel stays as it was and the other connections carry on.
part timer

import clock
import shared_state { SharedState, Table, Visitor }
import tasks
import ./name { Name }
import ./command { Move }
import ./hotel { Hotel, Refusal }
import ./seat { Holder, Outbox }
import ./turns { Request, TicketNumber, Turns }

const hotel_changed = tasks.Notify.new()

pub shared port Shared = SharedState<State>

// A hotel and its robots exist only while a person in it is connected, so the limit on connections
// limits these too. Just after a round has run out, an empty hotel is kept for a few seconds.
pub type State {
  planning_time: Duration,
  hotels: Table<Name, Hotel> = Table(),
  pub turns: Turns = Turns(),
  holder_count: Int = 0,
}

fn State.visit_tables(edit self, edit visitor: Visitor) {
  @hotels.visit(edit visitor)
  @turns.visit_tables(edit visitor)
}

pub fn new(planning_time: Duration) -> SharedState<State> {
  shared_state.new(State { planning_time }, State.visit_tables)
}

fn State.new_holder(edit self) -> Holder {
  @holder_count += 1
  Holder(@holder_count)
}

// The seat that a connection was given. It may since have gone to another connection, and then its
// waiter may have left, and its name and its hotel's name may be somebody else's.
data Place { hotel: Name, waiter: Name, holder: Holder }

fn State.is_held(self, place: Place) -> Bool {
  @hotels.get(place.hotel) is some(hotel) and hotel.holder_of(place.waiter) == place.holder
}

fn State.close_if_empty(edit self, name: Name, now: MonotonicTime) {
  hotel = @hotels.at(name)
  if hotel.people_count() > 0 { return }
  @turns.forget_pace(name)
  if hotel.is_too_soon(now) { @hotels.put(name, hotel.emptied()) } else { @hotels.remove(name) }
}

// Does nothing if the connection has lost its seat.
fn change_hotel<E>(place: Place, change: pure fn(edit State) fails E allowing clock.Rerunnable)
    fails E {
  shared_state.change(Shared, (state, tx) => {
    if not state.is_held(place) { return }
    change(edit state)
    state.close_if_empty(place.hotel, Clock.monotonic())
    tx.wake_all(hotel_changed.derive_from_text(place.hotel))
  })
}

// However the connection ends, this is dropped. If it still holds its seat, the waiter is cut off.
pub unique type Member { place: Place } cleanup cut_off(place)

pub fn join(hotel: Name, waiter: Name, ticket: TicketNumber?) -> Member {
  place = shared_state.change(Shared, (state, tx) => {
    holder = state.new_holder()
    state.hotels.get_or_insert(hotel, Hotel(hotel, state.planning_time)).join(waiter, holder)
    state.turns.use_turn(Request { hotel, waiter, change: :join }, ticket)
    tx.wake_all(hotel_changed.derive_from_text(hotel))
    Place { hotel, waiter, holder }
  })

  Member { place }
}

pub fn rejoin(hotel_word: Str, waiter_word: Str, code: Str, ticket: TicketNumber?) -> Member {
  hotel = Name.of(hotel_word) else fail Refusal.no_such_seat
  waiter = Name.of(waiter_word) else fail Refusal.no_such_seat
  place = shared_state.change(Shared, (state, tx) => {
    if not state.hotels.has(hotel) { fail Refusal.no_such_seat }
    holder = state.new_holder()
    state.hotels.at_to_edit(hotel).rejoin(waiter, code, holder, Clock.monotonic())
    state.turns.use_turn(Request { hotel, waiter, change: :rejoin }, ticket)
    tx.wake_all(hotel_changed.derive_from_text(hotel))
    Place { hotel, waiter, holder }
  })

  Member { place }
}

fn cut_off(place: Place) {
  change_hotel(place, state => state.hotels.at_to_edit(place.hotel).cut_off(place.waiter))
}

// Gives up the seat, and returns the last of its mail.
pub fn Member.leave(take self) -> Text {
  outbox = @take_mail()
  change_hotel(@place, state => state.hotels.at_to_edit(@place.hotel).leave(@place.waiter))
  outbox.text
}

pub fn Member.play(self, move: Move) {
  Place { hotel, waiter, .. } = @place
  change_hotel(@place, state => {
    state.hotels.at_to_edit(hotel).play(waiter, move, Clock.monotonic())
    match move {
      :hire(_) => state.turns.use_turn(Request { hotel, waiter, change: :hire })
      :fire(_) => state.turns.use_turn(Request { hotel, waiter, change: :fire })
      :start | :look | :preview | :plan(_) | :ready | :pass => {}
    }
  })
}

// This is woken whenever the member may have been sent something, or may no longer be silent.
pub fn Member.mail_signal(self) -> tasks.Notify { hotel_changed.derive_from_text(@place.hotel) }

pub fn Member.has_mail(self) -> Bool {
  shared_state.read(Shared, state => {
    not state.is_held(@place) or state.hotels.at(@place.hotel).has_mail(@place.waiter)
  })
}

pub fn Member.may_be_silent(self) -> Bool {
  now = Clock.monotonic()
  shared_state.read(Shared, state => {
    state.is_held(@place) and state.hotels.at(@place.hotel).allows_silence(now)
  })
}

pub fn Member.take_mail(self) -> Outbox {
  shared_state.change(Shared, (state, _) => {
    if not state.is_held(@place) {
      return Outbox { text: "Goodbye: you rejoined from somewhere else.\n", is_last: true }
    }

    state.hotels.at_to_edit(@place.hotel).take_mail(@place.waiter)
  })
}

// Replies go through the outbox too, which keeps them in order with the hotel's news.
pub fn Member.tell(self, lines: Str) {
  shared_state.change(Shared, (state, _) => {
    if state.is_held(@place) {
      state.hotels.at_to_edit(@place.hotel).tell(@place.waiter, lines)
    }
  })
}
