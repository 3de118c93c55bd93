// Keeps track of whether a restart would bring back the state that the store shows. After a save
// whose outcome is unknown, the store goes on showing the state from before it, though the disk may
// have the one from after. It takes no other change until it has undone that one for good, so the
// next change that it takes settles the doubt.
import error
import tasks
import server/rules
import ./state { database }
import ./supply { Supply }

const retry_delay = 500ms
const on_doubt = tasks.Notify.new()

pub shared port Doubts = Tally { raise, count_raised, settle, is_in_doubt }

// How many saves have had an unknown outcome, and how many of those have been settled. A flag
// wouldn't do, since a save that succeeds may return after a later one has failed.
pub type Tally { raised: Int = 0, settled: Int = 0 }

pub fn Tally.new() -> Tally { Tally {} }

fn Tally.raise(edit self) {
  @raised += 1
  on_doubt.wake_all()
}

fn Tally.count_raised(self) -> Int { @raised }

// Settles the doubts that had been raised when `count_raised` returned this count.
fn Tally.settle(edit self, count: Int) { @settled = max(@settled, count) }

fn Tally.is_in_doubt(self) -> Bool { @settled < @raised }

// Returns the supply as it was last saved, or none if a restart might bring back something else.
pub fn sure_supply() -> Supply? {
  claim result is none or Doubts.is_in_doubt returned false

  if Doubts.is_in_doubt() { none } else { database.state().supply }
}

// A save is in doubt unless it's seen to end otherwise, since a limit can stop its task partway.
unique type Attempt {} cleanup Doubts.raise()

// Calls `save`, which makes one change to the store, and takes note of how that ends.
pub fn track<T: Owned, E>(save: fn() -> T fails E | error.Error) -> T fails E | error.Error {
  earlier = Doubts.count_raised()
  attempt = Attempt {}
  saved = save() catch e {
    if e is not error.Error(failure) or failure.had_no_effect() { attempt.cancel_cleanup() }
    fail e
  }

  attempt.cancel_cleanup()
  Doubts.settle(earlier)
  saved
}

// Runs until it's canceled, so that a doubt is settled even if nothing else is being saved.
pub fn keep_settling() {
  while on_doubt.wait_until(forever, () => Doubts.is_in_doubt()) {
    save_nothing() catch _ {
      if tasks.sleep(retry_delay) is not :woke { return }
    }
  }
}

fn save_nothing() {
  track(() => database.change(rules.no_caller(), (state, _) => {
    claim state.supply == old state.supply
  }))
}
