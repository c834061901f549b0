// What the screen shows, and what each key does.
import extra/term_ui as ui
import ./app { App }
import ./lane_tiles

// This runs again after every key or timer, so the state changes only inside a handler.
pub fn show(edit app: App, now: Moment) {
  _ = ui.every("clock", 1s)
  app.selected = lane_tiles.show(app.lanes, app.selected, now)
  edit lane = app.lanes[app.selected]
  if ui.is_pressed(:char('c'), help: "call") { lane.obey(:call(180), now) }
  if ui.is_pressed(:char('o'), help: "open") { lane.obey(:open, now) }
  if ui.is_pressed(:char('x'), help: "closing") { lane.obey(:close, now) }
  if ui.is_pressed(:char('q'), help: "quit") { ui.quit() }
  ui.key_help()
}
