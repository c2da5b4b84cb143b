import ./helpers { at }

test "a stopwatch counts just the seconds for which it was running" (seconds: List<Bool?>) {
  var stopwatch = Stopwatch(), is_running = false, counted = 0s
  for second, setting in seconds {
    if setting is some(wanted) {
      stopwatch.set_running(wanted, at(1s * second))
      is_running = wanted
    }

    if is_running { counted += 1s }
    expect stopwatch.is_running() == is_running
    expect stopwatch.total(at(1s * (second + 1))) == counted
  }
}

test "a stopwatch goes on as before when some time is taken off" {
  is_running = each(false, true)
  var stopwatch = Stopwatch()
  stopwatch.set_running(true, at(0s))
  stopwatch.set_running(is_running, at(2s))
  stopwatch.take_off(500ms, at(3s))
  expect stopwatch.total(at(4s)) == if is_running { 3500ms } else { 1500ms }
}
