// The terms that the claims on a supply are written in. They say what has to happen, and are kept
// apart from the code that does it.
part of supply

// ## Restarts and quenches

// Things are as a power cut leaves them. The switch has closed on whatever the magnet was carrying,
// and the supply comes back with no output.
pub spec fn has_restarted(before: Supply, after: Supply) -> Bool {
  after == Supply { ..before, output: 0, switch: :closed, ramp: none, job: after.job }
    and has_ended_job(before, after, :restarted)
}

// All that a quench does.
pub spec fn has_dumped(before: Supply, after: Supply, cause: Cause, now: Moment) -> Bool {
  record = quenches.dump(before.magnet, before.helium, before.coil, cause, now)
  after.is_tripped
    and after.last_quench == record
    and after.output == 0
    and after.magnet == 0
    and after.ramp is none
    and after.switch == before.switch.unheated()
    and after.helium == before.helium - record.helium_lost
    and after.coil == record.peak
    and has_ended_job(before, after, :quenched)
}

// Any quench is still on record, and is no more acknowledged than it was.
spec fn has_kept_any_quench(before: Supply, after: Supply) -> Bool {
  safety.keeps_the_record(before, after) and (after.is_tripped or not before.is_tripped)
}

// ## Ramps

// **Finishing.** A ramp never quenches the magnet or dips into the reserve. It takes just the time
// and the helium that its plan said, and ends only at its target.
spec fn has_kept_to_plan(before: Supply, after: Supply, course: Course, elapsed: Int) -> Bool {
  not after.is_tripped
    and after.helium >= 500
    and after.helium - helium_for(course, after.output, after.switch)
      == before.helium - helium_for(course, before.output, before.switch)
    and course.seconds(after.output) == course.seconds(before.output) - elapsed
    and after.ramp == if after.output == course.target { none } else { before.ramp }
}

// How many seconds after a ramp the coil is sure to stay cold, which is 110 minutes.
const safe_overrun = 6_600

// A ramp ends with 500 L or more, and then the leads and the heater boil at most 5 and 10 mL a
// second. That leaves 401 L at `safe_overrun`, in which a cold coil stays cold and can't quench.
spec fn is_still_cold(supply: Supply, overrun: Int) -> Bool {
  supply.helium.units >= 500_000 - (5 + 10) * overrun
    and (overrun > safe_overrun or supply.coil <= 5)
}

// **Arriving.** A ramp that ended `overrun` seconds ago is still at its target. A heater or leads
// that are left on can boil the coil bare, but not within `safe_overrun`, and the record of that
// quench still shows that the ramp had arrived.
spec fn has_arrived(before: Supply, after: Supply, course: Course, overrun: Int) -> Bool {
  magnet = if before.switch is :open { course.target } else { before.magnet }
  after.ramp is none
    and after.helium <= before.helium - helium_for(course, before.output, before.switch)
    and if after.is_tripped {
      overrun > safe_overrun and has_recorded(after, magnet)
    } else {
      after.output == course.target and after.magnet == magnet
    }
}

// What becomes of any ramp that is left alone for this long.
pub spec fn has_run_its_course(before: Supply, after: Supply, seconds: Int) -> Bool {
  running = before.ramp else return after.ramp is none
  planned = running.course.seconds(before.output)
  (seconds > planned or has_kept_to_plan(before, after, running.course, seconds))
    and (seconds < planned or has_arrived(before, after, running.course, seconds - planned))
}

// ## Jobs

// The magnet is on its own, with this current.
spec fn is_parked(supply: Supply, current: Current) -> Bool {
  supply.magnet == current
    and supply.switch is :closed
    and supply.output == 0
    and supply.ramp is none
}

// The job is on record, and all that was quoted for it is still to come.
pub spec fn has_started_job(before: Supply, after: Supply, course: Course) -> Bool {
  job = after.job else return false
  quote = before.quote(course)
  job.start == before.magnet
    and (quote.seconds() > 0 or is_parked(after, course.target))
    and job.course == course
    and job.step == quote.first_step()
    and job.outcome == (if quote.seconds() == 0 { :done } else { :running })
    and after.work_left(course).seconds() == quote.seconds()
    and after.work_left(course).helium() == quote.helium()
}

// A job never cuts a ramp or a wait short, and changes no reading by itself.
spec fn has_only_begun_a_step(before: Supply, after: Supply) -> Bool {
  is_idle = before.ramp is none and before.switch is :closed | :open
  reversed: Switch = if before.switch is :open { :cooling(60) } else { :warming(30) }
  (after.output, after.magnet, after.helium, after.coil, after.last_quench, after.is_tripped)
      == (
        before.output,
        before.magnet,
        before.helium,
        before.coil,
        before.last_quench,
        before.is_tripped,
      )
    and (after.ramp == before.ramp or is_idle)
    and (after.switch == before.switch or (is_idle and after.switch == reversed))
}

// A job never quenches the magnet, and takes just the time and the helium of the work that it had
// left. The magnet is then on its own with the new current, for however long.
pub spec fn has_kept_to_work_left(before: Supply, after: Supply, job: Job, elapsed: Int) -> Bool {
  work = before.work_left(job.course)
  left = after.work_left(job.course)
  latest = after.job else return false
  not after.is_tripped
    and after.last_quench == before.last_quench
    and after.helium >= 500
    and after.coil <= 5
    and (latest.start, latest.course) == (job.start, job.course)
    and if elapsed < work.seconds() {
      latest.outcome is :running
        and left.seconds() == work.seconds() - elapsed
        and after.helium - left.helium() == before.helium - work.helium()
    } else {
      latest.outcome is :done
        and is_parked(after, job.course.target)
        and after.helium == before.helium - work.helium()
    }
}

// What becomes of the latest job, running or not, if it's left alone for this long.
spec fn has_followed_any_job(before: Supply, after: Supply, seconds: Int) -> Bool {
  job = before.running_job() else return after.job == before.job
  has_kept_to_work_left(before, after, job, seconds)
}

// A running job gets this outcome, in the step that it was in. Any other keeps its record.
pub spec fn has_ended_job(before: Supply, after: Supply, outcome: Outcome) -> Bool {
  job = before.running_job() else return after.job == before.job
  after.job is some(ended)
    and ended.outcome == outcome
    and (ended.start, ended.course, ended.step) == (job.start, job.course, job.step)
}
