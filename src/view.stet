// What the screen shows, and what each key does.
import zone { Zone }
import extra/term_ui as ui
import extra/tui { Event, Style }
import ./app { App }
import ./banner
import ./advice { after_order }
import ./chart
import ./history { Waiting }
import ./lane_tiles
import ./units { one_shopper }
import ./waits

const notice_time = 5s

// How long the latest head count is shown.
const head_count_time = 30m

const max_digits = 3

const key_guide = """
  a         Accept the advised call, even before its time
  1-9 ← →   Choose a lane, which the next three keys act on
  c         Call a cashier, who counts once the walk is over
  o         Mark it open, if its cashier is there already
  x         Mark it as closing, or cancel its call
  n         Give a head count of those who are waiting
  """

const demo_key_guide = """
  b         Send in a coachload of shoppers
  + -       Run the demo faster or slower
  Space     Pause it
  """

// This runs again after every key or timer, so the state changes only inside a handler. `named` is
// the lane that the screen said to call when the key was pressed.
pub fn show(edit app: App, local: Zone, named: Size?) {
  if ui.every("update", app.tick()) { app.update() }
  ui.intercept_keys(event => answer(edit app, event))

  ui.column(padding: (1, 0), () => {
    header(app, local)
    banner.show(app.board.advice, app.report, app.policy, app.store.now, local)
    estimates(app)
    latest_head_count(app, local)
    if app.report.advice is :shut { ui.spacer() } else { charts(app, local) }
    lanes_title(app)
    app.selected = lane_tiles.show(app.store.lanes, app.selected, app.store.now)
    log_trouble(app)
    footer(edit app)
  })

  if ui.is_pressed(:char('a'), help: "accept call") { app.accept_call(named) }
  if ui.is_pressed(:char('c'), help: "call") { app.give(:call(app.policy.walk)) }
  if ui.is_pressed(:char('o'), help: "open") { app.give(:open) }
  if ui.is_pressed(:char('x'), help: "closing") { app.give(:close) }
  if ui.is_pressed(:char('n'), help: "head count") { (app.digits, app.notice) = ("", "") }
  if ui.is_pressed(:char('?'), help: "help") { app.is_showing_help = true }
  if ui.is_pressed(:char('q'), help: "quit") { ui.quit() }
  demo_keys(edit app)
  if app.is_showing_help { help(edit app) }
}

// While it's asking for a head count, this takes every key but the terminal's own, and returns
// true.
fn answer(edit app: App, event: Event) -> Bool {
  edit digits = app.digits else return false
  match event {
    :key(:char('c' | 'l' | 'z'), :ctrl) => return false
    :key(:char(digit), :plain) if digit is '0'..='9' and digits.size < max_digits =>
      digits.push_char(digit)
    :key(:backspace, :plain) => _ = digits.pop()
    :key(:enter, :plain) => if digits.to_int() is some(waiting) {
      app.digits = none
      app.give_head_count(Waiting(waiting))
    }
    // An Escape that's followed at once by another key arrives as Alt and that key.
    :key(:escape, _) | :key(_, :alt) => app.digits = none
    else => {}
  }

  true
}

fn charts(app: App, local: Zone) {
  chart.show_arrivals(app.report, height: :weighted(3))
  chart.show_waits(app.report, app.policy.target, height: :weighted(2))
  chart.show_times(app.report.forecast.start, local)
}

fn help(edit app: App) {
  ui.dialog("help", "Keys", width: :fixed(66), () => {
    ui.text(key_guide)
    if app.source is :demo(_) { ui.text(demo_key_guide) }
    if ui.is_pressed(:escape, help: "back") or ui.is_pressed(:char('?')) {
      app.is_showing_help = false
    }

    if ui.is_pressed(:char('q'), help: "quit") { ui.quit() }
    ui.key_help()
  })
}

fn demo_keys(edit app: App) {
  if app.source is :demo(_) and ui.is_pressed(:char('b')) { app.send_coach() }
  :demo(demo) = edit app.source else return
  if ui.is_pressed(:char(' ')) { demo.is_paused = not demo.is_paused }
  if ui.is_pressed(:char('+')) { demo.speed_up() }
  if ui.is_pressed(:char('-')) { demo.slow_down() }
}

fn header(app: App, local: Zone) {
  ui.row(gap: 2, () => {
    ui.label("Checkout Rush Warning", style: Style { bold: true })
    ui.label(demo_status(app), style: ui.theme().muted, width: :fill)
    ui.label(local.format("%a %H:%M:%S", app.store.now), style: Style { bold: true })
  })
}

fn demo_status(app: App) -> Text {
  :demo(demo) = app.source else return ""
  pace = if demo.is_paused { "paused" } else { "×{demo.speed()}" }
  "demo {pace}, true line {demo.crowd.line.size}"
}

fn log_trouble(app: App) {
  if app.read_failure is some(reason) {
    ui.label("Can't read {reason}", style: ui.theme().error)
  } else if app.source is :log(log) and log.skipped is some(skipped) {
    count = skipped.count.with_noun("bad line", "bad lines")
    ui.label(
      "{count} skipped. Line {skipped.last_line}: {skipped.problem.message}",
      style: ui.theme().error,
    )
  }
}

fn estimates(app: App) {
  forecast = app.report.forecast
  habits = app.store.learner.habits()
  shopping = whole_people(forecast.in_store.sum() + forecast.later)
  line = if app.report.advice is :shut { "" } else { " → {whole_people(forecast.line)} in line" }
  source = if habits.is_learned { "learned" } else { "assumed" }
  ui.row(gap: 2, () => {
    door = chart.shoppers(app.store.past.door_pace())
    ui.label("Door {door}/min → {shopping} shopping{line}", width: :fill)
    ui.label(
      "{habits.minutes} min a trip, {habits.buyers / 10}% pay ({source})",
      style: ui.theme().muted,
    )
  })
}

fn latest_head_count(app: App, local: Zone) {
  counts = app.store.past.head_counts()
  latest = counts.last() else return
  if app.report.advice is :shut or app.store.now - latest.time >= head_count_time { return }
  ui.label("Counted {latest.waiting} at {local.format("%H:%M", latest.time)}")
}

fn whole_people(thousandths: Int) -> Int { (thousandths + one_shopper / 2) / one_shopper }

// The supervisor may close any lane, so this shows what closing the selected one would do.
fn lanes_title(app: App) {
  store = app.store
  var effect = ""
  if store.lanes[app.selected].status(store.now) is :open {
    remaining = after_order(store.lanes, app.selected, :close, store.now)
    peak = banner.longest_wait(waits.peaks(app.report.forecast.outlook(), remaining, store.now))
    outcome = if peak is some(wait) {
      "waits would peak at {wait}"
    } else {
      "shoppers would have no lane"
    }

    effect = "without lane {app.selected + 1}, {outcome}"
  }

  chart.title("{store.open_lanes()} of {store.lanes.size} lanes open", effect)
}

fn footer(edit app: App) {
  if app.digits is some(digits) {
    return ui.row(gap: 2, () => {
      ui.label("How many are waiting? {digits}▏", style: Style { bold: true }, width: :fill)
      ui.label("Enter accepts, Escape cancels", style: ui.theme().muted)
    })
  }

  if app.notice.is_empty() { return ui.key_help() }
  ui.label(app.notice, style: Style { bold: true })
  if ui.after(app.notice, notice_time) { app.notice.clear() }
}
