// Bar charts of the next half hour, each with a line that the bars should stay under.
import zone { Zone }
import extra/term_ui as ui
import extra/tui { Color, Frame, Style }
import ./forecast { forecast_minutes }
import ./report { Report }
import ./units { Seconds, short_time, one_shopper }

const axis_width = 7
const blocks = [" ", "▁", "▂", "▃", "▄", "▅", "▆", "▇", "█"]
const muted = Style { dim: true }

// `faint` is stacked on `solid`.
data Bar { solid: Int, faint: Int = 0, limit: Int }

// `top` is the value at the full height, and `limit_label` is for the first bar's limit.
data Chart { bars: List<Bar>, top: Int, top_label: Text, limit_label: Text, color: Color }

pub fn show_arrivals(report: Report, height: ui.Length) {
  bars = List.filled_by(forecast_minutes, minute => Bar {
    solid: report.forecast.in_store[minute],
    faint: report.forecast.allowance[minute],
    limit: report.speeds[minute],
  })

  highest = bars.map(bar => max(bar.solid + bar.faint, bar.limit)).max() else 0
  top = (highest + 1).round_up(one_shopper)
  chart = Chart {
    bars,
    top,
    top_label: shoppers(top),
    limit_label: shoppers(bars[0].limit),
    color: :cyan,
  }

  title("Arrivals a minute", "█ in the store  ░ yet to come in  ─ speed of open lanes")
  ui.canvas(height: height, (edit frame) => draw(edit frame, chart))
}

pub fn show_waits(report: Report, target: Seconds, height: ui.Length) {
  longest = report.peaks.filter_map(point => point.wait()).max() else 0

  // Very long waits are cut off, so that the target stays clear of the floor.
  top = longest.clamp(target + target / 2, target * 3).round_up(60)

  // With no lane open, the wait has no end, and its bar fills the chart.
  bars = report.peaks.map(point => Bar { solid: point.wait() else top, limit: target })
  chart = Chart {
    bars,
    top,
    top_label: short_time(top) + if longest > top { "+" } else { "" },
    limit_label: short_time(target),
    color: :green,
  }

  title("Projected wait", "─ target")
  ui.canvas(height: height, (edit frame) => draw(edit frame, chart))
}

// Labels the minutes under a chart of the same width.
pub fn show_times(start: Moment, local: Zone) {
  ui.canvas(height: :fixed(1), (edit frame) => {
    width = minute_width(frame)
    step = if width == 1 { 10 } else { 5 }
    for minute in 0..forecast_minutes by step {
      label = if minute == 0 { "now" } else { local.format("%H:%M", start + 1m * minute) }
      frame.put(axis_width + minute * width, 0, "╵{label}", muted)
    }
  })
}

pub fn title(name: Str, legend: Str) {
  ui.row(gap: 3, () => {
    ui.label(name, style: Style { bold: true })
    ui.label(legend, style: muted, width: :fill)
  })
}

pub fn shoppers(thousandths: Int) -> Text { (F64(thousandths) / F64(one_shopper)).to_fixed(1) }

fn minute_width(frame: Frame) -> Int { max((frame.columns - axis_width - 4) / forecast_minutes, 1) }

fn draw(edit frame: Frame, chart: Chart) {
  rows = frame.rows
  if rows == 0 { return }

  for row in 0..rows { frame.put(axis_width - 1, row, "│", muted) }
  put_label(edit frame, 0, chart.top_label, muted)
  put_label(edit frame, row_of(chart.bars[0].limit, chart.top, rows), chart.limit_label, Style {})

  width = minute_width(frame)
  for minute, bar in chart.bars {
    left = axis_width + minute * width
    frame.put(left, row_of(bar.limit, chart.top, rows), "─".repeat(width), Style {})

    style = Style { color: if bar.solid + bar.faint > bar.limit { :red } else { chart.color } }
    solid = (bar.solid * rows * 8).ceil_div(chart.top)
    whole = ((bar.solid + bar.faint) * rows * 8).ceil_div(chart.top)
    for level in 0..rows {
      glyph = cell(solid - level * 8, whole - level * 8)
      if glyph != " " {
        frame.put(left, rows - 1 - level, glyph.repeat(max(width - 1, 1)), style)
      }
    }
  }
}

fn put_label(edit frame: Frame, row: Int, label: Str, style: Style) {
  frame.put(0, row, label.pad_start(axis_width - 1), style)
}

fn row_of(value: Int, top: Int, rows: Int) -> Int { rows - 1 - min(value * rows / top, rows - 1) }

// Takes how far the solid part and the whole bar reach above a cell's floor, in eighths of a cell.
fn cell(solid: Int, whole: Int) -> Str {
  filled = solid.clamp(0, 8)
  if min(whole, 8) - filled >= 4 { "░" } else { blocks[filled] }
}
