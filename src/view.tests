// Returns the text on the screen after these keys are typed.
fn screen_after(keys: Str) -> Text {
  var app = App.new(), session = ui.Session.new((80, 24))
  session.send_keys(keys)
  now = Clock.now()
  frame = session.render((edit provider) => with ui.View = edit provider { show(edit app, now) })
  frame.text()
}

test "keys call, open and close the selected lane" {
  expect screen_after("3c").contains("walking") and screen_after("3c").contains("3:00")
  expect screen_after("o").contains("90s")
  expect screen_after("ox").lines()[1].starts_with("closing")
}
