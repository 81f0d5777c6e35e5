// The server's timer, which looks at every hotel once a second.
part of state

// Until the server stops, this sends reminders, runs the lifts whose time is up, closes empty
// hotels and wakes the members who may no longer be silent.
pub fn keep_time() {
  var now = Clock.monotonic()
  while tasks.sleep(1s) is :woke {
    before = replace(edit now, Clock.monotonic())
    due = shared_state.read(Shared, state => state.hotels.keys_where((_, hotel) => {
      hotel.is_due(now)
        or hotel.people_count() == 0
        or hotel.allows_silence(now) != hotel.allows_silence(before)
    }))

    for hotel in due {
      // A bug in one hotel's round mustn't stop the server.
      tasks.isolated(() => tick(hotel)) catch why { Log.line("a round couldn't be ended: {why}") }
    }
  }
}

fn tick(name: Name) {
  shared_state.change(Shared, (state, tx) => {
    edit hotel = state.hotels.get_to_edit(name) else return  // Its last person has just left.
    now = Clock.monotonic()
    hotel.tick(now)
    state.close_if_empty(name, now)
    tx.wake_all(hotel_changed.derive_from_text(name))
  })
}
