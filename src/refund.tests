// Returns what comes back for a packet on which a board used this much.
fn Refund.lose(edit self, cost: Duration) -> Duration {
  @start_packet(500ms)
  amount = @draw(500ms + cost)
  @finish_packet()
  amount
}

test "10 s can come back in a burst, however long the board has gone without a loss" {
  var refund = Refund()
  for _ in 0..each(0, 10_000) { refund.finish_packet() }
  for _ in 0..4 { expect refund.lose(2500ms) == 2500ms }

  expect refund.lose(2500ms) == 80ms
}

test "50 packets earn a second" {
  var refund = Refund()
  expect refund.lose(10s) == 10s
  for _ in 0..49 { refund.finish_packet() }

  expect refund.lose(2s) == 1s
}

test "a loss that held nobody up takes nothing from the allowance" {
  var refund = Refund()
  for _ in 0..100 { expect refund.lose(0s) == 0s }

  expect refund.allowance == 10s
}
