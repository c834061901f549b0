// The command line.
import server/scenarios { run_command }
import ../main

test "a wrong command line is refused" with scenarios {
  scenarios.run(main.main, autostart: false, () => {
    wrong =
      each("", "store.log --demo", "--demo --lanes 0", "--demo --walk 0", "--demo --target 3601")
    expect run_command(wrong).exit_code == 2
  })
}
