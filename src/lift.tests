// Returns the minute and floor of each stop, for bells given the same way.
fn stops(rings: [(Minute, Floor)]) -> List<(Int, Int)> {
  var found = List<(Int, Int)>()
  for at, step in route(rings.map(((minute, floor)) => Bell { floor, minute })) {
    if step.action is :stop { found.push((at + 1, step.level)) }
  }

  found
}

test "with no bells, the lift stays in the kitchen" { expect route([]).all(step => step == start) }

test "a floor takes a minute, and so does a stop" {
  expect stops([(1, 3), (1, 5)]) == [(4, 3), (7, 5)]
}

test "a later bell is answered first if it's on the way" {
  expect stops([(1, 6), (3, 2)]) == [(3, 2), (8, 6)]
}

test "a bell just behind the lift waits for every call ahead, even later ones" {
  expect stops([(1, 6), (4, 2), (8, 8)]) == [(7, 6), (10, 8), (17, 2)]
}

test "a resting lift keeps its heading, which settles a tie" {
  expect stops([(1, 4), (9, 3), (9, 5)]) == [(5, 4), (10, 5), (13, 3)]
  expect stops([(1, 4), (6, 3), (9, 4), (9, 2)]) == [(5, 4), (7, 3), (10, 2), (13, 4)]
}

test "bells that wait at one floor share a stop, and a later one gets its own" {
  expect stops([(1, 2), (2, 2), (3, 2)]) == [(3, 2)]
  expect stops([(1, 2), (4, 2)]) == [(3, 2), (4, 2)]
}

test "a call may still be waiting at closing time" {
  expect stops([(11, 9)]) == [(20, 9)]
  expect stops([(12, 9)]) == []
}

test "the order in which bells are listed doesn't matter" (bells: List<Bell>) {
  expect route(bells) == route(bells.reversed())
}
