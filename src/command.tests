test "join names a waiter, and may name a hotel" {
  expect parse("join ann") == :join("ann", "grand")
  expect parse("  JOIN  Ann\tRitz-2 ") == :join("ann", "ritz-2")
  expect parse("join") fails :bad_join
  expect parse("join ann of cleves") fails :bad_join
}

test "a name is short and plain" {
  expect parse("join abcdefghijklmnop") == :join("abcdefghijklmnop", "grand")
  name = each("abcdefghijklmnopq", "ann:", "zoë", "a\u{1b}[2J")
  expect parse("join {name}") fails :bad_name
  expect parse("join ann {name}") fails :bad_name
}

expect parse("dance") fails :unknown_command
