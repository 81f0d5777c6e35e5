// What each waiter has yet to be told.
part of hotel

pub fn Hotel.has_mail(self, waiter: Name) -> Bool { @seats[waiter].has_mail() }

pub fn Hotel.take_mail(edit self, waiter: Name) -> Outbox { @seats[waiter].take_mail() }

pub fn Hotel.tell(edit self, waiter: Name, lines: Str) {
  claim @seats.keys() == old @seats.keys()
  claim @seats[waiter] == (old @seats[waiter]).after(lines)
  claim every other: Name {
    other == waiter or @seats.get(other) == (old @seats).get(other)
  }

  @seats[waiter].tell(lines)
}

fn Hotel.tell_each(edit self, waiters: [Name], lines: Str) {
  proved require waiters.all_distinct(name => name)

  claim were_told(old self, self, waiters, lines)

  for at, waiter in waiters {
    invariant were_told(old self, self, waiters[..at], lines)

    @tell(waiter, lines)
  }
}

fn Hotel.tell_everyone(edit self, lines: Str) {
  claim were_told(old self, self, old @seats.keys(), lines)

  @tell_each(@seats.keys(), lines)
}
