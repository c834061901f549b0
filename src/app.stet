// The state of the screen, and what the supervisor can do.
import ./advice { Policy }
import ./demo { Demo }
import ./lane { Order, allows }
import ./report { Report }
import ./store { Event, LaneCount, Store }
import ./units { Seconds, short_time }

pub type App {
  pub readonly store: Store,
  pub readonly policy: Policy,
  pub readonly report: Report,
  pub demo: Demo,
  // The position of the lane that the keys act on.
  pub selected: Size = 0,
  // The answer to the last key.
  pub notice: Text = "",
}

pub fn App.of_demo(lanes: LaneCount, sale_time: Seconds, policy: Policy, seed: Int) -> App {
  (demo, store) = demo.start(lanes, sale_time, policy, seed)
  App { store, policy, report: Report.new(store, policy, is_log_readable: true), demo }
}

// Takes in what has happened since the last call.
pub fn App.update(edit self) {
  @demo.step(edit @store)
  @refresh()
}

fn App.refresh(edit self) { @report = Report.new(@store, @policy, is_log_readable: true) }

// Makes the call that's advised, even if its countdown is still running.
pub fn App.accept_call(edit self) {
  :call(at, _, _) = @report.advice else {
    @notice = "No call is advised. To call anyway, choose a lane and press c."
    return
  }

  @selected = at
  @give(:call(@policy.walk))
}

// Gives an order to the selected lane.
pub fn App.give(edit self, order: Order) {
  name = "Lane {@selected + 1}"
  status = @store.lanes[@selected].status(@store.now)
  if not allows(status, order) {
    @notice = if status is :walking {
      "{name}'s cashier is still on the way."
    } else {
      "{name} is already {status.name}."
    }

    return
  }

  @store.record(Event { time: @store.now, action: :order(@selected, order) })
  @refresh()
  @notice = match order {
    :call(walk) => "{name} is called, and counts in {short_time(walk)}."
    :open => "{name} is open."
    :close => if status is :walking { "{name}'s call is canceled." } else { "{name} is closing." }
  }
}

pub fn App.send_coach(edit self) {
  @demo.send_coach(edit @store)
  @refresh()
  @notice = "A coachload has just come in."
}
