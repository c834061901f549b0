test "keys that were set aside come first, in order, and keep the lane that they saw" {
  var tracker = LaneTracker.new()
  for (keys, lane) in [("x", 1), ("abc", 2), ("d", 3)] {
    tracker.name_next(lane)
    tracker.set_keys_aside(copy keys.bytes)
    tracker.mark_drawn()
  }

  reads: List<(Text, Size?)> = [("x", none), ("ab", 1), ("c", 1), ("d", 2)]
  for (keys, lane) in reads {
    expect tracker.next_keys(2) == keys.bytes and tracker.at_key() == lane
  }

  expect tracker.next_keys(2) is none and tracker.at_key() == 3
}
