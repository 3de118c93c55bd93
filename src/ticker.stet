// Makes simulated time pass by itself.
import tasks
import server/rules
import ./doubt
import ./state { database }

// How many simulated seconds pass in each real one.
pub type Speed = Int where 0 <= it <= 3_600, "has to be from 0 to 3600"

// Runs until it's canceled. Each step is saved like a command, so a poll never shows a current that
// a crash could lose. A step that's missed or can't be saved isn't made up for, since catching up
// would look like a ramp that's over its limit.
pub fn run(speed: Speed) {
  if speed == 0 { return }

  var is_stalled = false, due = Clock.monotonic()
  loop {
    now = Clock.monotonic()
    due = next_due(due, now)
    if tasks.sleep(due - now) is not :woke { return }

    step(speed) catch e {
      if not is_stalled and not tasks.is_canceled() {
        Log.line("time stands still until it can be saved: {e}")
      }

      is_stalled = true
      continue
    }

    if is_stalled { Log.line("time is passing again") }
    is_stalled = false
  }
}

fn step(speed: Speed) {
  doubt.track(() => database.change(rules.no_caller(), (state, tx) => {
    claim state.supply == (old state.supply).after_ticks(speed, tx.now)

    state.supply.advance(speed, tx.now)
  }))
}

// Steps are due on whole seconds from the start, so the time that one takes doesn't delay the next.
fn next_due(last_due: MonotonicTime, now: MonotonicTime) -> MonotonicTime {
  missed = max(now - last_due, 0s).round_down(1s)
  last_due + missed + 1s
}
