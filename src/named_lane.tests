test "keys that were set aside come first, in order, and keep the lane that they saw" {
  var frames = Frames.new()
  for (keys, lane) in [("x", 1), ("abc", 2), ("d", 3)] {
    frames.name_next(lane)
    frames.keep(copy keys.bytes)
    frames.mark_drawn()
  }

  reads: List<(Text, Size?)> = [("x", none), ("ab", 1), ("c", 1), ("d", 2)]
  for (keys, lane) in reads {
    expect frames.next_keys(2) == keys.bytes and frames.at_key() == lane
  }

  expect frames.next_keys(2) is none and frames.at_key() == 3
}
