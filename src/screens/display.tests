// How the advice, the waits and the time are put on the screen.
import server/scenarios
import ../main
import ../helpers/logs { quiet_log, rush_log }
import ../helpers/screens { Screen, default_options, read_log }

test "a rush shows how many cashiers are needed, and how long the waits are" with scenarios {
  scenarios.run(main.main, autostart: false, () => {
    lines = Screen.on_replay(0s, rush_log(), default_options)
      .text()
      .lines()
      .map(line => Text(line.trim()))
    expect lines[1] == "Call a cashier to lane 2 now, with 6 more to follow"

    title = lines.find_where(line => line.starts_with("Projected wait")) else panic("it's there")
    expect lines[title + 1].starts_with("9m+│")
    expect lines[19].ends_with("without lane 1, shoppers would have no lane")
  })
}

test "the screen has local times, and the log has UTC" with scenarios {
  scenarios.run(main.main, autostart: false, settings: ["TZ=JST-9"], () => {
    now = -74m  // This is 10:46 UTC.
    screen = Screen.on_replay(now, quiet_log().map(line => (now, line.1)), default_options)
    screen.press("n3\r")
    expect screen.shows("Counted 3 at 19:46") and screen.text().lines()[0].contains("Mon 19:46:")

    added = read_log().lines()[2..].map(line => Text(line))
    expect added.size == 1
    expect added[0].starts_with("2027-03-01T10:46:") and added[0].ends_with("Z 3 waiting")
  })
}
