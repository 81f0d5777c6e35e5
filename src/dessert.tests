test "an ice melts after minute 10, and doesn't mind a jolt" {
  is_jolted = each(false, true)
  expect Dessert.ice.condition(10, is_jolted) == :good
  expect Dessert.ice.condition(11, is_jolted) == :melted
}

test "a souffle sinks after minute 15, or at a jolt" {
  expect Dessert.souffle.condition(15, false) == :good
  expect Dessert.souffle.condition(16, false) == :sunk
  expect Dessert.souffle.condition(5, true) == :sunk
}

expect Dessert.cake.condition(20, true) == :good
