// The state of the screen, and what the supervisor can do.
import ./advice { Policy }
import ./board { Board, is_safe }
import ./demo { Demo }
import ./history { Waiting }
import ./lane { Lane, Order, allows }
import ./log_file { LogFile }
import ./report { Report }
import ./store { Action, Event, Store }
import ./units { short_time }

const saved_but_unread = "Saved. It will show once the log can be read."

// Where the store's events come from.
pub type Source = log(LogFile) | demo(Demo)

pub type App {
  pub source: Source,
  pub readonly store: Store,
  pub readonly policy: Policy,
  pub readonly report: Report,
  pub readonly board: Board,
  // Why the log couldn't be read, if the last try failed.
  pub readonly read_failure: Text? = none,
  // The position of the lane that the keys act on.
  pub selected: Size = 0,
  // The answer to the last key.
  pub notice: Text = "",
  pub is_showing_help: Bool = false,
  // What has been typed, while it's asking for a head count.
  pub digits: Text? = none,
}
  claim every method { @policy == old @policy }
  claim every pub method {
    if is_about(old @report, old @store, @policy, old @read_failure) {
      is_about(@report, @store, @policy, @read_failure)
    }
  }
  claim every pub method {
    if is_fit_to_show(old @board, old @report, old @store, @policy) {
      is_fit_to_show(@board, @report, @store, @policy)
    }
  }

// Whether the report is up to date.
spec fn is_about(report: Report, store: Store, policy: Policy, read_failure: Text?) -> Bool {
  report == Report.new(store, policy, is_log_readable: read_failure is none)
}

// Whether the advice is safe, and is either the forecast's or has been held for under 60 seconds,
// with no order or head count since.
spec fn is_fit_to_show(board: Board, report: Report, store: Store, policy: Policy) -> Bool {
  is_safe(board.advice, report, store, policy)
    and board.interventions == store.interventions
    and (board.advice == report.advice
      or (board.held_since is some(since) and 0s <= store.now - since < 60s))
}

pub fn App.new(take source: Source, take store: Store, policy: Policy) -> App {
  claim result.policy == policy
    and is_about(result.report, result.store, policy, result.read_failure)
  claim is_fit_to_show(result.board, result.report, result.store, policy)
  claim result.board.advice == result.report.advice and result.board.held_since == result.store.now

  report = Report.new(store, policy, is_log_readable: true)
  App { source, store, policy, report, board: Board.new(report, store) }
}

// How often to call `update`.
pub fn App.tick(self) -> Duration {
  if @source is :demo(_) { demo.tick } else { 500ms }
}

pub fn App.update(edit self) {
  if edit @source is :demo(running) { running.step(edit @store) }
  @refresh()
}

// Takes in what has been added to the log, and works out the report again.
fn App.refresh(edit self) {
  claim is_about(@report, @store, @policy, @read_failure)
  claim is_fit_to_show(@board, @report, @store, @policy)

  if edit @source is :log(log) {
    @read_failure = none
    log.catch_up(edit @store, Clock.now()) catch e { @read_failure = "{e}" }
  }

  @report = Report.new(@store, @policy, is_log_readable: @read_failure is none)
  @board.update(@report, @store, @policy)
}

// Calls the lane that the screen named when the key was pressed, if that's still the advice. Its
// countdown may still be running.
pub fn App.accept_call(edit self, named: Size?) {
  claim App.give.calls.size
    == if (old @board).advice is :call(at, _, _) and named == at { 1 } else { 0 }
  claim before App.give(app, order) {
    (old @board).advice is :call(at, _, _)
      and app.selected == at
      and named == at
      and order is :call(_)
  }

  :call(at, _, _) = @board.advice else {
    @notice = "No call is advised. To call anyway, choose a lane and press c."
    return
  }

  if named != at {
    @notice = "Lane {at + 1} wasn't called, since it wasn't named yet when you pressed a."
    return
  }

  @selected = at
  @give(:call(@policy.walk))
}

// Gives an order to the selected lane.
pub fn App.give(edit self, order: Order) {
  // No key calls a cashier with any walk but the store's.
  proved require if order is :call(walk) { walk == @policy.walk }

  // The order is saved as it was given, and isn't dated before the key was pressed.
  claim before LogFile.add(_, event) {
    event.action is :order(at, saved)
      and at == old @selected
      and saved == order
      and any Clock.now returned now { event.time >= now }
  }

  // It's saved once at most, and confirmed only after that.
  claim LogFile.add.calls.size <= 1
  claim before confirmation(_, _, _, _) { (old @source) is :demo(_) or LogFile.add returned _ }

  claim if (old @source) is :demo(_)
      and @read_failure is none
      and @selected < (old @store).lanes.size {
    @store.lanes == (old @store).lanes.with_item_at(
      @selected,
      (old @store).lanes[@selected].after(order, @store.now),
    )
  }

  // A walk is timed from this moment, and another screen may have given an order since the last.
  if not @prepare_to_save() { return }

  name = "Lane {@selected + 1}"
  status = @store.lanes[@selected].status(@store.now)
  if not allows(status, order) {
    @notice = if status is :walking {
      "{name}'s cashier is still on the way."
    } else {
      "{name} is already {status.name}."
    }

    return
  }

  if not @save(:order(@selected, order)) { return }

  // This tells what became of the lane, in case another screen's order reached the log first.
  @notice =
    confirmation(name, @store.lanes[@selected], @store.now, is_log_readable: @read_failure is none)
}

// Takes how many the supervisor sees in the line.
pub fn App.give_head_count(edit self, waiting: Waiting) {
  // It's saved as it was given, and isn't dated before the key was pressed.
  claim before LogFile.add(_, event) {
    event.action == :head_count(waiting) and any Clock.now returned now { event.time >= now }
  }

  // It's saved once at most, and confirmed only after that.
  claim LogFile.add.calls.size <= 1
  claim before head_count_confirmation(_, _) { (old @source) is :demo(_) or LogFile.add returned _ }

  if not @prepare_to_save() or not @save(:head_count(waiting)) { return }
  @notice = head_count_confirmation(waiting, is_log_readable: @read_failure is none)
}

// Brings the store up to this moment. Returns false, and says why, if the log can't be read.
fn App.prepare_to_save(edit self) -> Bool {
  @refresh()
  if @read_failure is not none { @notice = "Not done, since the log can't be read." }
  @read_failure is none
}

// Saves the action at the store's time, and takes it in. Returns false, and says why, if it can't.
fn App.save(edit self, action: Action) -> Bool {
  event = Event { time: @store.now, action }
  match @source {
    :demo(_) => @store.record(event)
    :log(log) => log.add(event) catch e {
      @notice = "Not done, since it couldn't be saved: {e}"
      return false
    }
  }

  @refresh()
  true
}

fn head_count_confirmation(waiting: Waiting, is_log_readable: Bool) -> Text {
  if is_log_readable { "Your head count of {waiting} is in." } else { saved_but_unread }
}

fn confirmation(name: Str, lane: Lane, now: Moment, is_log_readable: Bool) -> Text {
  if not is_log_readable { return saved_but_unread }
  match lane.duty {
    :staffed(from) if from > now =>
      "{name} is called, and counts in {short_time((from - now).ms().ceil_div(1000))}."
    :staffed(_) => "{name} is open."
    :closing(_) => "{name} is closing."
    :closed => "{name} is closed."
  }
}

pub fn App.send_coach(edit self) {
  if edit @source is :demo(running) { running.send_coach(edit @store) }
  @refresh()
  @notice = "A coachload has just come in."
}
