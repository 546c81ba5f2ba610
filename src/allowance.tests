test "the allowance is renewed every 24 hours, and doesn't build up" {
  var allowance = Allowance(10)
  allowance.spend(7)
  expect not allowance.advance(24h - 1us) and allowance.left() == 3
  expect allowance.advance(1us) and allowance.left() == 10
  expect allowance.advance(24h * 1000 + 23h) and allowance.left() == 10
  expect allowance.advance(1h)
}
