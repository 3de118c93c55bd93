// Lets simulated time pass. `run_physics` is what one second does. `tick` does that and then moves
// any job on, and `advance` is a number of ticks in a row.
part of supply

// ## One second

// What one second does to the supply and the magnet, whoever is at the controls.
fn Supply.run_physics(edit self, now: Moment) {
  proved require not @is_busy()

  claim @job == old @job

  // **Speed.** Short of a quench, the currents only move in a ramp, and within its band's limit.
  claim has_quenched(old self, self) or ramps.obeys_limits(old @output, @output)
  claim has_quenched(old self, self) or ramps.obeys_limits(old @magnet, @magnet)
  claim has_quenched(old self, self) or old @ramp is not none or @output == old @output
  claim if old @ramp?.course.max_rate is some(rate) {
    (@output.units - old @output.units).abs() <= rate.units
  }

  // **Persistence.** Behind a closed switch, the magnet keeps its current whatever the output does.
  claim if old @switch is :closed {
    @switch is :closed and (has_quenched(old self, self) or @magnet == old @magnet)
  }

  claim if old @ramp is some(running) { has_kept_to_plan(old self, self, running.course, 1) }
  claim has_quenched(old self, self) or has_counted_down(old @switch, @switch, 1)

  // A cold coil that is well under the liquid never quenches by itself.
  claim if old @coil <= 5 and old @helium >= 401 { not has_quenched(old self, self) }

  // A coil that overheats does quench, and no other does.
  spec helium_left = cryostat.after_boiling(old @helium, (old self).load().boil_off())
  spec coil_reached = cryostat.next_temperature(old @coil, helium_left, (old self).load())

  claim has_quenched(old self, self) == quenches.is_overheated(coil_reached, old @magnet)
  claim if has_quenched(old self, self) {
    record = quenches.dump(old @magnet, helium_left, coil_reached, :overheated, now)
    @last_quench == record and @helium == helium_left - record.helium_lost and @coil == record.peak
  }

  // **Records.** A quench records the current that was lost, and time doesn't erase that.
  claim if has_quenched(old self, self) { has_recorded(self, old @magnet) }
  claim has_quenched(old self, self)
    or (@last_quench == old @last_quench and @is_tripped == old @is_tripped)

  load = @load()
  @helium = cryostat.after_boiling(@helium, load.boil_off())
  @coil = cryostat.next_temperature(@coil, @helium, load)
  if @ramp is some(running) {
    @output = running.course.step(@output)
    if @switch is :open { @magnet = @output }
    if @output == running.course.target { @ramp = none }
  }

  @switch = @switch.after_a_second()
  if quenches.is_overheated(@coil, @magnet) { @quench(:overheated, now) }
}

fn Supply.load(self) -> Load {
  heater_is_on = @switch.is_heated()
  if @ramp is not none { return cryostat.load_of_ramp(heater_is_on) }
  cryostat.load_at_rest(@output, heater_is_on)
}

// Lets one second pass. A job's next step begins in the second that the one before ends.
fn Supply.tick(edit self, now: Moment) {
  claim never panics

  // A second of a job is like any other, followed by a command that keeps the rules too.
  spec midway = (old self).after_physics(now)

  claim if (old self).is_busy() {
    safety.keeps_the_rules(old self, midway)
      and safety.keeps_the_rules(midway, self)
      and has_only_begun_a_step(midway, self)
  } else {
    self == Supply { ..midway, job: old @job }
  }

  claim if (old self).running_job() is some(job) { has_kept_to_work_left(old self, self, job, 1) }

  job = @running_job() else return @run_physics(now)

  // The job is set aside meanwhile, or its own commands would be refused as `busy`.
  @job = none
  @run_physics(now)

  // That was one second of the job's step. A job that's running is always in one.
  prove not @is_tripped and @coil <= 5
  if job.step is some(step) {
    spec work = (old self).work_left(job.course)
    prove @helium == old @helium - work.load_in(step).boil_off()
    proof jobs.work_counts_down(work, @work_left(job.course), old @ramp?.course, step)
  }

  @carry_on(job.start, job.course)
}

// ## Many seconds

// `now` is the real time, for the record of any quench.
pub fn Supply.advance(edit self, seconds: Size, now: Moment) {
  claim never panics
  claim safety.is_safe(old self, self, now)

  // **Speed.** The currents keep to the band limits, and only move while a ramp runs.
  spec ramp_left = if old @ramp is some(running) { running.course.seconds(old @output) } else { 0 }
  spec is_manual = not (old self).is_busy()
  spec moving = if is_manual { ramp_left } else { (old self).job_seconds_left() }

  claim has_kept_to_limits(old self, self, min(seconds, moving))

  // **Ticks.** A long stretch is just its seconds in turn, so no burst of speed can hide in one.
  claim self == (old self).after_ticks(seconds, now)

  // **Jobs.** Left alone, a job does just the work that it had left. An ended one never resumes.
  claim has_followed_any_job(old self, self, seconds)

  // The next three are for time with no job, since a job goes on to its next step. The claims on
  // `tick` and `run_physics` say as much of each of its seconds.

  // **Ramps.** Left alone, a ramp keeps to its plan, and then stays at its target.
  claim if is_manual { has_run_its_course(old self, self, seconds) }

  // **Persistence.** A disconnected magnet keeps its current or records its loss.
  claim if is_manual and old @switch is :closed {
    @magnet == old @magnet or has_recorded(self, old @magnet)
  }

  // **Settling.** The switch settles in just the time that it had left.
  claim if is_manual {
    has_quenched(old self, self) or has_counted_down(old @switch, @switch, seconds)
  }

  // **Records.** Time never erases a quench's record, or acknowledges it.
  claim has_kept_any_quench(old self, self)

  for elapsed in 0..seconds {
    // These seven carry the claims of the same names through the seconds so far.
    invariant has_kept_to_limits(old self, self, min(elapsed, moving))      // Speed
    invariant self == (old self).after_ticks(elapsed, now)                  // Ticks
    invariant has_followed_any_job(old self, self, elapsed)                 // Jobs
    invariant if is_manual { has_run_its_course(old self, self, elapsed) }  // Ramps
    invariant if is_manual and old @switch is :closed {                     // Persistence
      @switch is :closed and (@magnet == old @magnet or has_recorded(self, old @magnet))
    }

    invariant if is_manual {  // Settling
      has_quenched(old self, self) or has_counted_down(old @switch, @switch, elapsed)
    }

    invariant has_kept_any_quench(old self, self)  // Records

    // `is_safe` replays a job only as far as its last second, so it needs to know that the job was
    // done by then.
    invariant if (old self).running_job() is some(job) and elapsed >= moving {
      has_kept_to_work_left(old self, (old self).after_ticks(moving, now), job, moving)
    }

    // For the claim on ramps, this is why no quench comes soon after one has arrived.
    invariant if is_manual and old @ramp is not none and not @is_tripped {
      @switch == old @switch and is_still_cold(self, max(elapsed - ramp_left, 0))
    }

    @tick(now)
  }
}

// ## Looking ahead

// Claims can't call a method that edits, and `safety.replay_job` mustn't change what it judges. So
// each of the three above has a form that returns the supply as it would be afterward.

// The second has passed, but a job hasn't yet acted on it.
pub fn Supply.after_physics(self, now: Moment) -> Supply {
  var next = Supply { ..self, job: none }
  next.run_physics(now)
  next
}

pub fn Supply.after_tick(self, now: Moment) -> Supply {
  var next = self
  next.tick(now)
  next
}

pub spec fn Supply.after_ticks(self, seconds: Int, now: Moment) -> Supply {
  if seconds <= 0 { self } else { @after_ticks(seconds - 1, now).after_tick(now) }
}

// It makes no difference how time is cut up, by SKIP or by `--speed`.
pub proof fn time_adds_up(supply: Supply, first: Size, second: Size, now: Moment) {
  claim supply.after_ticks(first, now).after_ticks(second, now)
    == supply.after_ticks(first + second, now)

  if second > 0 { time_adds_up(supply, first, second - 1, now) }
}

// Nor does the real date matter to a job, though it differs from one SKIP or step to the next.
pub proof fn a_job_ignores_the_date(supply: Supply, one: Moment, other: Moment) {
  require supply.is_busy()

  claim supply.after_tick(one) == supply.after_tick(other)
}
