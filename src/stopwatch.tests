import ./helpers { at }

test "a stopwatch counts just the seconds for which it was running" (seconds: List<Bool?>) {
  var stopwatch = Stopwatch(), is_running = false, counted = 0s
  for second, setting in seconds {
    if setting is some(wanted) {
      stopwatch.set_running(wanted, at(1s * second))
      is_running = wanted
    }

    if is_running { counted += 1s }
    expect stopwatch.is_running() == is_running
    expect stopwatch.total(at(1s * (second + 1))) == counted
  }
}
