const names: List<Name> = ["ann", "bob", "cy", "di"]

test "every waiter is dealt the same orders, and cards from the same periods" (seed: Int) {
  var rng = random.new(seed)
  for count in 1..=4 {
    dealt = deal(names[..count], edit rng)
    menu: List<Dessert> = if count == 4 { [:ice, :souffle] } else { [:ice, :souffle, :cake] }
    earliest: List<Int> = if count <= 2 { [1, 5, 9] } else { [1, 9] }
    expect dealt.hands.map(hand => hand.waiter) == names[..count]
    expect Set.of(dealt.guests.map(guest => guest.floor)).size == count * menu.size
    for hand in dealt.hands {
      expect hand.orders == dealt.guests.filter(guest => guest.waiter == hand.waiter)
      expect hand.orders.map(order => order.dessert) == menu
      expect hand.cards.size == earliest.size and not hand.has_plan()
      for i, card in hand.cards { expect earliest[i] <= card.minute <= earliest[i] + 3 }
    }
  }
}

test "every floor and every minute up to 12 comes up" {
  var rng = random.new(1), floors = Set<Int>(), minutes = Set<Int>()
  for _ in 0..100 {
    hand = deal(["ann"], edit rng).hands[0]
    floors.add(hand.orders[0].floor)
    for card in hand.cards { minutes.add(card.minute) }
  }

  expect floors.size == 9 and minutes.size == 12
}
