// Rules 1 to 7 of NOTES.md, as far as they can be told from a change of one supply to another.
// AGENTS.md says where the rest are kept. These judge any change, whatever made it, so they call
// none of Supply's methods, except to replay a job for judging.
import ./cryostat
import ./ramps
import ./supply { has_kept_to_work_left, helium_for, Supply }
import ./units { Current }

pub fn has_quenched(before: Supply, after: Supply) -> Bool {
  after.is_tripped and not before.is_tripped
}

pub fn has_recorded(supply: Supply, lost: Current) -> Bool {
  supply.is_tripped and supply.last_quench is some(record) and record.current == lost
}

// All that state.stet asks of a saved change. A function that claims this spares the proof there
// from following its code.
pub spec fn is_safe(before: Supply, after: Supply, now: Moment) -> Bool {
  replay_job(before, after, now) is some(reached) and keeps_the_rules(reached, after)
}

// Rules 1 to 6 together.
pub fn keeps_the_rules(before: Supply, after: Supply) -> Bool {
  heats_only_on_a_match(before, after)
    and moves_only_at_a_safe_rate(before, after)
    and lets_ramps_finish(before, after)
    and keeps_a_trapped_current(before, after)
    and closes_on_the_same_current(before, after)
    and keeps_the_record(before, after)
    and acknowledges_only_on_purpose(before, after)
}

// **Rule 1.** The heater only turns on if the currents already match.
pub fn heats_only_on_a_match(before: Supply, after: Supply) -> Bool {
  turns_on = before.switch is :closed | :cooling(_) and after.switch is :warming(_) | :open
  not turns_on or (before.output == before.magnet and after.output == after.magnet)
}

// **Rule 2.** Neither current moves further than the band limits allow in this time. If there was a
// quench, that goes for the current that the magnet had reached by then.
pub fn has_kept_to_limits(before: Supply, after: Supply, seconds: Int) -> Bool {
  if has_quenched(before, after) {
    after.last_quench is some(record)
      and ramps.least_seconds(before.magnet, record.current) <= seconds
  } else {
    ramps.least_seconds(before.output, after.output) <= seconds
      and ramps.least_seconds(before.magnet, after.magnet) <= seconds
  }
}

// **Rule 2,** for a change that doesn't say how long it took. Only a restart is let off.
pub fn moves_only_at_a_safe_rate(before: Supply, after: Supply) -> Bool {
  is_restart = after.output == 0 and after.switch is :closed and after.magnet == before.magnet
  is_restart or has_kept_to_limits(before, after, most_seconds_ramped(before, after))
}

// No clock is saved, or an idle supply would write to the disk every second. But a ramp boils
// helium at a fixed rate, so what has gone limits how long it can have run. What HELIUM takes
// away counts too, so it's the claims on `commands.run` that show that it moves no current.
fn most_seconds_ramped(before: Supply, after: Supply) -> Int {
  if before.ramp is none { return 0 }
  each_second = cryostat.load_of_ramp(before.switch is :open).boil_off()
  max(before.helium.units - after.helium.units, 0) / each_second.units
}

// **Rule 3.** A ramp has the helium to finish, and the coil doesn't overheat before it has.
pub fn lets_ramps_finish(before: Supply, after: Supply) -> Bool {
  if after.ramp is some(running) {
    return after.helium - helium_for(running.course, after.output, after.switch) >= 500
  }

  running = before.ramp else return true
  if not has_quenched(before, after) or after.last_quench?.cause == :button { return true }
  has_recorded(after, if before.switch is :open { running.course.target } else { before.magnet })
}

// **Rule 4.** Unless the switch is open, only a quench changes the magnet's current.
pub fn keeps_a_trapped_current(before: Supply, after: Supply) -> Bool {
  before.switch is :open
    or after.magnet == before.magnet
    or (has_quenched(before, after) and has_recorded(after, before.magnet))
}

// **Rule 5.** The switch closes on the current that the magnet had, as it does in a restart.
pub fn closes_on_the_same_current(before: Supply, after: Supply) -> Bool {
  after.switch is not :closed or after.magnet == before.magnet or has_quenched(before, after)
}

// **Rule 6.** A quench leaves a record, and only the next quench replaces it.
pub fn keeps_the_record(before: Supply, after: Supply) -> Bool {
  if has_quenched(before, after) {
    after.last_quench is some(record) and record.current > 0
  } else {
    after.last_quench == before.last_quench
  }
}

// **Rule 6.** A quench is never acknowledged in passing, by a change that does something else.
pub fn acknowledges_only_on_purpose(before: Supply, after: Supply) -> Bool {
  if after.is_tripped or not before.is_tripped { return true }
  (after.output, after.switch, after.ramp, after.helium, after.coil)
    == (before.output, before.switch, before.ramp, before.helium, before.coil)
}

// **Rule 7.** One change can take a job through several steps, and its two ends don't show whether
// the heater came on at a match, or how fast the currents moved. So this replays the job's seconds,
// and holds each of them, and each command that the job gives, to all of the rules above.
//
// Returns the supply after those seconds, from which the rest of the change has to keep the rules
// too. That's `before` if there weren't any, and none if they broke a rule or led somewhere else.
pub fn replay_job(before: Supply, after: Supply, now: Moment) -> Supply? {
  spec left = job_seconds_between(before, after)

  claim never panics
  claim if left <= 0 { result == before }
  claim if 0 < left <= before.job_seconds_left() {
    end = before.after_ticks(left, now)
    result == if is_at_the_same_point(end, after) { end } else { none }
  }

  seconds = job_seconds_between(before, after)
  if seconds <= 0 { return before }

  var reached = before
  for elapsed in 0..seconds {
    invariant reached == before.after_ticks(elapsed, now)
    invariant before.running_job() is some(job)
      and has_kept_to_work_left(before, reached, job, elapsed)

    midway = reached.after_physics(now)
    next = reached.after_tick(now)
    if not (keeps_the_rules(reached, midway) and keeps_the_rules(midway, next)) { return none }
    reached = next
  }

  if is_at_the_same_point(reached, after) { reached } else { none }
}

// A change that holds, quenches or restarts a job takes none of its time.
fn job_seconds_between(before: Supply, after: Supply) -> Int {
  is_left_alone = before.is_busy() and after.job?.outcome is some(:running | :done)
  if is_left_alone { before.job_seconds_left() - after.job_seconds_left() } else { 0 }
}

// Whether two supplies have got as far in the same job. This leaves out the coil, which goes on
// cooling once a job is done, and `last_quench` and `is_tripped`, which rule 6 goes on to judge.
fn is_at_the_same_point(one: Supply, other: Supply) -> Bool {
  (one.output, one.magnet, one.switch, one.ramp, one.helium, one.job)
    == (other.output, other.magnet, other.switch, other.ramp, other.helium, other.job)
}
