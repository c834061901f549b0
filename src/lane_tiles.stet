// The row of lanes, with a tile for each.
import extra/term_ui as ui
import extra/tui { Style }
import ./lane { Lane, Status }
import ./units { time_left }

const tile_width = 9
const tile_height = 3

table status_style(status: Status) -> Style {
  :closed  => Style { dim: true }
  :walking => Style { color: :cyan, bold: true }
  :open    => Style { color: :green, bold: true }
  :closing => Style { color: :yellow }
}

// Draws the lanes, and returns the one that's selected after any arrow key or digit.
pub fn show(lanes: [Lane], selected: Size, now: Moment) -> Size {
  var chosen = selected
  ui.with_size(height: :fixed(tile_height), (width, _) => {
    columns = (width / tile_width).clamp(1, 1 << 16)
    chosen = ui.grid("lanes", lanes.size, selected, columns, at => tile(at + 1, lanes[at], now))
  })

  for at, digit in "123456789".char_list() {
    if at < lanes.size and ui.is_pressed(:char(digit)) { chosen = at }
  }

  chosen
}

fn tile(number: Int, lane: Lane, now: Moment) {
  status = lane.status(now)
  ui.column(style: status_style(status), () => {
    ui.label("Lane {number}")
    ui.label(status.name)
    ui.label(detail(lane, now))
  })
}

// The rest of the walk, or the time from one shopper to the next. A lane that has stopped selling
// may have lost its cashier, which the supervisor should see.
fn detail(lane: Lane, now: Moment) -> Text {
  claim (result == "idle") == lane.seems_idle(now)

  :staffed(from) = lane.duty else return ""
  if now < from { return time_left(now, from) }
  if lane.seems_idle(now) { "idle" } else { "{lane.pace / 1000}s" }
}
