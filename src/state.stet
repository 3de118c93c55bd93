// What's saved on disk.
import server/saved_state
import server/store
import ./safety
import ./supply { Supply }

pub type State { pub supply: Supply = Supply() }

pub State is store.Tables

pub State is saved_state.Stored {
  // Each rule is proved of every change, and is checked again before the change is saved.
  fn rules(before: State, after: State, edit tx: saved_state.Tx) {
    now = after.supply
    reached = safety.replay_job(before.supply, now, tx.now)
    was = reached else before.supply

    kept_match = tx.keeps_rule("the heater needs a match", safety.heats_only_on_a_match(was, now))
    proved require kept_match

    kept_rate = tx.keeps_rule("no ramp is too fast", safety.moves_only_at_a_safe_rate(was, now))
    proved require kept_rate

    kept_ramp = tx.keeps_rule("a ramp can finish", safety.lets_ramps_finish(was, now))
    proved require kept_ramp

    kept_current =
      tx.keeps_rule("a trapped current stays", safety.keeps_a_trapped_current(was, now))
    proved require kept_current

    kept_closing =
      tx.keeps_rule("a restart keeps the current", safety.closes_on_the_same_current(was, now))
    proved require kept_closing

    kept_record = tx.keeps_rule("a quench's record is kept", safety.keeps_the_record(was, now))
    proved require kept_record

    kept_trip = tx.keeps_rule(
      "a quench is acknowledged on purpose",
      safety.acknowledges_only_on_purpose(was, now),
    )
    proved require kept_trip

    kept_job = tx.keeps_rule("each second of a job keeps the rules", reached is not none)
    proved require kept_job
  }
}

pub const database = saved_state.Database<State>.new()
