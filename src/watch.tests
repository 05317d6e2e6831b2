fn at(seconds: Int) -> MonotonicTime {
  MonotonicTime.distant_past() + Duration.from_seconds(seconds)
}

test "a refused file is tried again after 10, 20 and 40 seconds, and then every minute" {
  var watch = Watch { seen: none }
  for delay in [10, 20, 40, 60, 60] {
    watch.mark_refused(at(0))
    expect not watch.is_due(at(delay - 1)) and watch.is_due(at(delay))
  }
}

test "a SIGHUP makes a read due at once, and the retries begin again" {
  var watch = Watch { seen: none }
  watch.mark_refused(at(0))
  expect watch.see(none, is_asked: true, at(1)) is :nothing_wrong and watch.is_due(at(1))

  watch.mark_refused(at(1))
  expect watch.is_due(at(11))
}
