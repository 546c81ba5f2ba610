const costs = Costs {
  fast: Timing { seek: 1ms, per_block: 10us },
  slow: Timing { seek: 9ms, per_block: 50us },
}

test "a random read saves a seek, and a sequential one only counts after the first pass" {
  expect costs.saving(Reads { random: 2_500_000, sequential: 100 * one_read }, 100) == 20_100us
  expect costs.saving(Reads { random: 0, sequential: 300 * one_read }, 100) == 8ms
  expect costs.move_cost(100) == 16ms
}

fn piece(saving: Duration, cost: Duration) -> Piece {
  Piece { file: 0, span: Span { start: 0, end: 1 }, saving, cost }
}

test "a tie isn't enough to displace anything" {
  outgoing = [piece(5ms, 0s), piece(3ms, 2ms)]
  expect Move.approve(piece(11ms, 1ms), outgoing) is none
  expect Move.approve(piece(11_001us, 1ms), outgoing) is not none
}
