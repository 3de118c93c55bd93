import sim
import ./refusal { Refusal }

with Doubts = Tally()

// Tracks a save that takes `time`, and then fails with `failure` if there is one.
fn save(failure: error.Error? = none, time: Duration = 0s) {
  track(() => {
    _ = tasks.sleep(time)
    if failure is some(reason) { fail reason }
  }) catch _ {}
}

fn unknown() -> error.Error { error.outcome_unknown("the sync failed", :unknown, :app) }

fn rejected() -> error.Error { error.unavailable("the disk is full") }

test "only a save that succeeds settles one whose outcome is unknown" {
  save(unknown())
  save(rejected())
  expect Doubts.is_in_doubt()

  save()
  expect not Doubts.is_in_doubt()
}

test "a refusal, or a failure that saved nothing, raises no doubt" {
  save(rejected())
  track(() => { fail Refusal.busy }) catch _ {}
  expect not Doubts.is_in_doubt()
}

test "a save that returns late doesn't settle a doubt from after it began" {
  _ = tasks.all(() => save(time: 2s), () => save(unknown(), 1s))
  expect Doubts.is_in_doubt()
}

test "a save that returns late doesn't bring back a doubt that has been settled" {
  _ = tasks.all(
    () => save(time: 3s),
    () => {
      save(unknown(), 1s)
      save()
    },
  )
  expect not Doubts.is_in_doubt()
}

test "a save whose task is stopped is in doubt" {
  sim.allow_panics(1)
  tasks.isolated(() => track(() => { panic("stopped") })) catch _ {}
  expect Doubts.is_in_doubt()
}
