import ./helpers { planned, settled }

test "the log shows every bell, turn and delivery, and ends when the lift is empty" {
  round = settled([
    planned("ann", [3, 1, 9], [:ice, :souffle], [(2, 3), (8, 1), (12, 9)]),
    planned("bob", [7, 8, 2], [:cake, :ice], [(4, 4), (8, 2)]),
  ])
  expect describe(round) == """
    Loaded, front first: ann's ice, bob's cake, ann's souffle, bob's ice.
    min  K 1 2 3 4 5 6 7 8 9   > < moving   O stop   = resting   * call
      1  = . . . . . . . . .
      2  . > . * . . . . . .   ann rings 3.
      3  . . > * . . . . . .
      4  . . . > * . . . . .   bob rings 4.
      5  . . . O * . . . . .   ann's ice to 3: as ordered, ann +5.
      6  . . . . > . . . . .
      7  . . . . O . . . . .   bob's cake (for 2) to 4: nobody there.
      8  . * * < . . . . . .   ann rings 1. bob rings 2. The lift reverses with a jolt.
      9  . * < . . . . . . .
     10  . * O . . . . . . .   ann's souffle (for 1) to 2: sunk.
     11  . < . . . . . . . .
     12  . O . . . . . . . *   ann rings 9. bob's ice (for 7) to 1: melted.
    Still in the lift: nothing.
    Still in the kitchen: ann's cake, bob's souffle.
    """
}

test "the log ends when the lift rests for good, and says what's still in it" {
  round = settled([planned("ann", [3, 1, 9], [:cake, :ice], [(1, 1)])])
  expect describe(round).lines()[2..] == [
    "  1  . > . . . . . . . .   ann rings 1.",
    "  2  . O . . . . . . . .   ann's cake (for 9) to 1: wrong guest, ann +1.",
    "Still in the lift: ann's ice.",
    "Still in the kitchen: ann's souffle.",
  ]
}

test "with no dishes or no bells, there's no trip to draw" {
  no_dishes = planned("ann", [3, 1, 9], [], [(1, 1)])
  no_bells = planned("ann", [3, 1, 9], [:ice], [])
  expect describe(settled([each(no_dishes, no_bells)])).lines()[1] == "The lift delivers nothing."
}
