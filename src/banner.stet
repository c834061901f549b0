// The advice, with a countdown that can be read from a few steps away.
import zone { Zone }
import extra/term_ui as ui
import extra/tui { Color, Frame, Style }
import ./advice { Advice, Policy }
import ./projection { Point }
import ./report { Report }
import ./units { short_time, time_left }

const badge_width = 17

// The badge is a word on a colored block, or else a countdown in large digits.
type Badge = word(Text) | countdown(Text)
data Banner { badge: Badge, color: Color, headline: Text, reason: Text }

// The advice may be held from an earlier report. All else comes from this one.
pub fn show(advice: Advice, report: Report, policy: Policy, now: Moment, local: Zone) {
  banner = compose(advice, report, policy, now, local)
  ui.row(height: :fixed(3), gap: 2, () => {
    ui.canvas(width: :fixed(badge_width), (edit frame) => draw_badge(edit frame, banner))
    ui.column(width: :fill, () => {
      ui.label(banner.headline, style: Style { color: banner.color, bold: true })
      ui.label(banner.reason)
      if report.doubt is some(doubt) {
        ui.label("{doubt.message()}: no closing advice.", style: Style { color: :yellow })
      }
    })
  })
}

fn compose(advice: Advice, report: Report, policy: Policy, now: Moment, local: Zone) -> Banner {
  // Only the advice that all is well gets a calm word or color.
  claim if result.color is :green | :cyan
      or result.badge == :word("STEADY")
      or result.badge == :word("QUIET") {
    advice is :steady | :close(_)
  }

  claim if result.badge == :word("STEADY") { report.doubt is none }
  claim (result.badge == :word("QUIET")) == (advice is :close(_))
  claim (result.badge == :word("SHUT")) == (advice is :shut)
  claim if advice is :shut { result.color is not :red | :yellow }
  claim if advice is :close(at) { result.headline == "Lane {at + 1} can close" }
  claim if advice is :call(at, _, _) {
    result.headline.starts_with("Call a cashier to lane {at + 1} ")
  }

  claim if advice is :call(_, deadline, _) {
    result.badge
      == if deadline > now { :countdown(time_left(now, deadline)) } else { :word("CALL NOW") }
  }

  target = short_time(policy.target)
  reason = describe_waits(report, policy, local)
  match advice {
    :steady => Banner {
      badge: :word(if report.doubt is none { "STEADY" } else { "UNSURE" }),
      color: if report.doubt is none { :green } else { :yellow },
      headline: if report.doubt is none {
        "No rush is in sight for the next half hour"
      } else {
        "No rush shows in the counts so far"
      },
      reason,
    }
    :close(at) => Banner {
      badge: :word("QUIET"),
      color: :cyan,
      headline: "Lane {at + 1} can close",
      reason: "The others would keep waits within {target}.",
    }
    :call(at, deadline, needed) => {
      is_due = deadline <= now
      when = if is_due { "now" } else { "by {local.format("%H:%M", deadline)}" }
      more = if needed > 1 { ", with {needed - 1} more to follow" } else { "" }
      Banner {
        badge: if is_due { :word("CALL NOW") } else { :countdown(time_left(now, deadline)) },
        color: if is_due { :red } else { :yellow },
        headline: "Call a cashier to lane {at + 1} {when}{more}",
        reason,
      }
    }
    :clearing => Banner {
      badge: :word("HOLD ON"),
      color: :yellow,
      headline: "It will ease before another cashier could come",
      reason,
    }
    :no_lane_left => Banner {
      badge: :word("RUSH"),
      color: :red,
      headline: "No lane is left to call a cashier to",
      reason,
    }
    :shut => Banner {
      badge: :word("SHUT"),
      color: :usual,
      headline: "No lane is open, and nobody is coming in",
      reason: "",
    }
  }
}

fn describe_waits(report: Report, policy: Policy, local: Zone) -> Text {
  target = short_time(policy.target)
  peak = longest_wait(report.peaks) else return "Shoppers are coming, and no lane is open for them."
  first = report.peaks.find_where(point => point.is_over(policy.target))
    else return "Waits peak at {peak}, within the {target} target."

  if first == 0 {
    return "Waits are over the {target} target, and peak at {peak}."
  }

  time = local.format("%H:%M", report.forecast.start + 1m * first)
  "Waits pass the {target} target at {time}, and peak at {peak}."
}

// Returns none if someone would have no lane to wait for.
pub fn longest_wait(points: [Point]) -> Text? {
  var longest = 0
  for point in points { longest = max(longest, try point.wait()) }
  short_time(longest)
}

fn draw_badge(edit frame: Frame, banner: Banner) {
  style = Style { color: banner.color, bold: true }
  match banner.badge {
    :word(word) => {
      block = Style { ..style, reverse: true }
      for row in 0..3 { frame.put(0, row, " ".repeat(badge_width), block) }
      frame.put((badge_width - word.size) / 2, 1, word, block)
    }
    :countdown(time) => for row in 0..3 {
      line = time.char_list().map(char => large(char)[row]).join("")
      frame.put((badge_width - line.char_count()) / 2, row, line, style)
    }
  }
}

table large(char: Char) -> [Str; 3] {
  '0'  => ["┏━┓", "┃ ┃", "┗━┛"]
  '1'  => ["╺┓ ", " ┃ ", "╺┻╸"]
  '2'  => ["╺━┓", "┏━┛", "┗━╸"]
  '3'  => ["╺━┓", " ━┫", "╺━┛"]
  '4'  => ["╻ ╻", "┗━┫", "  ╹"]
  '5'  => ["┏━╸", "┗━┓", "╺━┛"]
  '6'  => ["┏━╸", "┣━┓", "┗━┛"]
  '7'  => ["╺━┓", "  ┃", "  ╹"]
  '8'  => ["┏━┓", "┣━┫", "┗━┛"]
  '9'  => ["┏━┓", "┗━┫", "╺━┛"]
  else => ["   ", " : ", "   "]
}
