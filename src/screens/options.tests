// The command line.
import server/scenarios { run_command }
import ../main
import ../helpers/logs { quiet_log }
import ../helpers/screens { Screen, default_options, lane_details }

test "a wrong command line is refused" with scenarios {
  scenarios.run(main.main, autostart: false, () => {
    wrong =
      each("", "store.log --demo", "--demo --lanes 0", "--demo --walk 0", "--demo --target 3601")
    expect run_command(wrong).exit_code == 2
  })
}

test "a lane shows the time that --sale gives until it has timed its own" with scenarios {
  scenarios.run(main.main, autostart: false, () => {
    (options, shown) = each((default_options, "90s"), ("--sale 45", "45s"))
    expect lane_details(Screen.on_replay(0s, quiet_log(), options).text()) == shown
  })
}
