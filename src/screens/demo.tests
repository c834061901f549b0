// The keys that only the demo has. src/view.tests tries them in the demo itself.
import server/scenarios { wait }
import ../main
import ../helpers/logs { quiet_log }
import ../helpers/screens { Screen, added_actions, default_options }

test "the demo's keys do nothing on a real log" with scenarios {
  scenarios.run(main.main, autostart: false, () => {
    screen = Screen.on_replay(0s, quiet_log(), default_options)
    footer = Text(screen.text().lines()[23])
    expect footer.contains("a accept call") and footer.contains("q quit")
    for key in ["b", "+", "-", " "] {
      screen.press(key)
      wait(1s)
      expect screen.text().contains("→ 0 shopping") and screen.text().lines()[23] == footer
    }

    expect added_actions(quiet_log()).is_empty()
    screen.press("?")
    expect screen.shows("Give a head count") and not screen.text().contains("coachload")
  })
}
