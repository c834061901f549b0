import ./helpers/stores { noon }

// It serves one shopper a minute.
fn open_lane() -> Lane { Lane.new(60).after(:open, noon) }

fn lines(arrivals: List<Size>, lanes: [Lane]) -> List<Int> {
  project(Outlook { start: noon, line: 0, arrivals }, lanes).map(point => point.line)
}

test "the line grows by what the lanes can't serve, and idle time isn't saved up" {
  expect lines([0, 0, 3000, 1500, 0, 0, 0], [open_lane()]) == [0, 0, 2000, 2500, 1500, 500, 0]
}

test "a called lane starts to shorten the line when its cashier arrives" {
  lanes = [open_lane(), Lane.new(60).after(:call(150), noon)]
  expect lines([2000, 2000, 2000, 2000], lanes) == [1000, 2000, 2500, 2500]
}

test Point.wait {
  Point { line: 0, speed: 0 }       => 0
  Point { line: 1, speed: 0 }       => none
  Point { line: 5000, speed: 2000 } => 150
  Point { line: 5001, speed: 2000 } => 151
}
