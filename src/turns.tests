// Whole conversations that wait their turn are in scenes/turns.tests.

test next_pause {
  400us, false, :timed_out  => 1600us
  400us, true, :peer_closed => 1600us
  400ms, false, :timed_out  => 1s
  30ms, true, :timed_out    => 100ms
  1s, false, :condition_met => 400us
}
