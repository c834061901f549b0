// What the screen shows, and what each key does.
import zone { Zone }
import extra/term_ui as ui
import extra/tui { Style }
import ./app { App }
import ./banner
import ./demo
import ./lane_tiles

const notice_time = 5s

// This runs again after every key or timer, so the state changes only inside a handler.
pub fn show(edit app: App, local: Zone) {
  if ui.every("update", demo.tick) { app.update() }

  ui.column(padding: (1, 0), () => {
    header(app, local)
    banner.show(app.report, app.policy, app.store.now, local)
    ui.spacer()
    app.selected = lane_tiles.show(app.store.lanes, app.selected, app.store.now)
    footer(edit app)
  })

  if ui.is_pressed(:char('a'), help: "accept call") { app.accept_call() }
  if ui.is_pressed(:char('c'), help: "call") { app.give(:call(app.policy.walk)) }
  if ui.is_pressed(:char('o'), help: "open") { app.give(:open) }
  if ui.is_pressed(:char('x'), help: "closing") { app.give(:close) }
  if ui.is_pressed(:char('q'), help: "quit") { ui.quit() }
  demo_keys(edit app)
}

fn demo_keys(edit app: App) {
  if ui.is_pressed(:char('b')) { app.send_coach() }
  if ui.is_pressed(:char(' ')) { app.demo.is_paused = not app.demo.is_paused }
  if ui.is_pressed(:char('+')) { app.demo.speed_up() }
  if ui.is_pressed(:char('-')) { app.demo.slow_down() }
}

fn header(app: App, local: Zone) {
  ui.row(gap: 2, () => {
    ui.label("Checkout Rush Warning", style: Style { bold: true })
    pace = if app.demo.is_paused { "paused" } else { "×{app.demo.speed()}" }
    ui.label(
      "demo {pace}, true line {app.demo.crowd.line.size}",
      style: ui.theme().muted,
      width: :fill,
    )
    ui.label(local.format("%a %H:%M:%S", app.store.now), style: Style { bold: true })
  })
}

fn footer(edit app: App) {
  if app.notice.is_empty() { return ui.key_help() }
  ui.label(app.notice, style: Style { bold: true })
  if ui.after(app.notice, notice_time) { app.notice.clear() }
}
