test "join names a waiter, and may name a hotel" {
  expect parse("join ann") == :join("ann", "grand")
  expect parse("  JOIN  Ann\tRitz-2 ") == :join("ann", "ritz-2")
  expect parse("join") fails :bad_join
  expect parse("join ann of cleves") fails :bad_join
}

test "a name is short and plain" {
  expect parse("join abcdefghijklmnop") == :join("abcdefghijklmnop", "grand")
  name = each("abcdefghijklmnopq", "ann:", "zoë", "a\u{1b}[2J")
  expect parse("join {name}") fails :bad_name
  expect parse("join ann {name}") fails :bad_name
}

test "rejoin takes three words, whatever their case" {
  expect parse("REJOIN Ann Ritz AB12") == :rejoin("ann", "ritz", "ab12")
  expect parse("rejoin {each("", "ann", "ann ab12", "ann ritz ab12 now")}") fails :bad_rejoin
}

test "hire and fire take one name" {
  expect parse("HIRE Otto") == :play(:hire("otto")) and parse("Fire OTTO") == :play(:fire("otto"))
  expect parse(each("hire", "hire a b", "hire o! b")) fails :bad_hire
  expect parse(each("fire", "fire a b")) fails :bad_fire
  expect parse(each("hire o!", "fire o!", "hire abcdefghijklmnopq")) fails :bad_name
}

test "preview takes no more words" {
  expect parse(" PREVIEW ") == :play(:preview)
  expect parse(each("preview 2", "preview bob", "preview my plan")) fails :unknown_command
}

expect parse("dance") fails :unknown_command

test "load lists desserts, with or without the accent" {
  expect parse("load Cake soufflé ice") == :play(:plan(:load([:cake, :souffle, :ice])))
  expect parse(each("load", "load ice pie")) fails :bad_load
}

test "the accent may be a capital, or a character of its own" {
  souffle = each("SOUFFLÉ", "souffle\u{301}", "SOUFFLE\u{301}")
  expect parse("LOAD {souffle}") == :play(:plan(:load([:souffle])))
}

test "ring takes a guest's floor and a minute of the round" {
  expect parse("ring 9 at 1") == :play(:plan(:ring(Bell { floor: 9, minute: 1 })))
  rest = each("", "3", "3 2", "0 at 1", "10 at 1", "3 at 0", "3 at 21", "3 at 99999999999999999999")
  expect parse("ring {rest}") fails :bad_ring
}
