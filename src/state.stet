// The hotels, which all connections share. A change runs on a draft, so if it fails or panics, the
// hotel stays as it was and the other connections carry on.
import shared_state { SharedState, Table, Visitor }
import tasks
import ./name { Name }
import ./command { Move }
import ./hotel { Hotel }
import ./seat { Outbox }

const hotel_changed = tasks.Notify.new()

pub shared port Shared = SharedState<State>

// A hotel exists only while somebody is in it, so the limit on connections limits these too.
pub type State { planning_time: Duration, hotels: Table<Name, Hotel> = Table() }

fn State.visit_tables(edit self, edit visitor: Visitor) { @hotels.visit(edit visitor) }

pub fn new(planning_time: Duration) -> SharedState<State> {
  shared_state.new(State { planning_time }, State.visit_tables)
}

// A connection's place in a hotel. However the connection ends, this is dropped and the waiter
// leaves.
pub unique type Member { hotel: Name, waiter: Name } cleanup leave(hotel, waiter)

pub fn join(hotel: Name, waiter: Name) -> Member {
  shared_state.change(Shared, (state, tx) => {
    state.hotels.get_or_insert(hotel, Hotel(hotel, state.planning_time)).join(waiter)
    tx.wake_all(hotel_changed.derive_from_text(hotel))
  })

  Member { hotel, waiter }
}

fn leave(hotel: Name, waiter: Name) {
  shared_state.change(Shared, (state, tx) => {
    state.hotels.at_to_edit(hotel).leave(waiter)
    if state.hotels.at(hotel).is_empty() { state.hotels.remove(hotel) }
    tx.wake_all(hotel_changed.derive_from_text(hotel))
  })
}

pub fn Member.play(self, move: Move) {
  shared_state.change(Shared, (state, tx) => {
    state.hotels.at_to_edit(@hotel).play(@waiter, move, Clock.monotonic())
    tx.wake_all(hotel_changed.derive_from_text(@hotel))
  })
}

// This is woken whenever the member may have been sent something.
pub fn Member.mail_signal(self) -> tasks.Notify { hotel_changed.derive_from_text(@hotel) }

pub fn Member.has_mail(self) -> Bool {
  shared_state.read(Shared, state => state.hotels.at(@hotel).has_mail(@waiter))
}

pub fn Member.has_deadline(self) -> Bool {
  shared_state.read(Shared, state => state.hotels.at(@hotel).has_deadline())
}

pub fn Member.take_mail(self) -> Outbox {
  shared_state.change(Shared, (state, _) => state.hotels.at_to_edit(@hotel).take_mail(@waiter))
}

// Replies go through the outbox too, which keeps them in order with the hotel's news.
pub fn Member.tell(self, lines: Str) {
  shared_state.change(Shared, (state, _) => state.hotels.at_to_edit(@hotel).tell(@waiter, lines))
}

// Sends reminders and runs the lifts whose time is up, until the server stops.
pub fn keep_time() {
  while tasks.sleep(1s) is :woke {
    now = Clock.monotonic()
    due = shared_state.read(
      Shared,
      state => state.hotels.keys_where((_, hotel) => hotel.is_due(now)),
    )
    for hotel in due {
      // A bug in one hotel's round mustn't stop the server.
      tasks.isolated(() => tick(hotel)) catch why { Log.line("a round couldn't be ended: {why}") }
    }
  }
}

fn tick(name: Name) {
  shared_state.change(Shared, (state, tx) => {
    edit hotel = state.hotels.get_to_edit(name) else return  // Its last waiter has just left.
    hotel.tick(Clock.monotonic())
    tx.wake_all(hotel_changed.derive_from_text(name))
  })
}
