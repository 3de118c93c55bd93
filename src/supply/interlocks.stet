// The controls that an engineer works by hand, and the interlocks that refuse them.
part of supply

// ## The heater

pub fn Supply.heater_on(edit self) fails Refusal {
  // **The interlock.** The heater turns on exactly when the currents match and aren't moving.
  spec is_matched = old @output == old @magnet and old @ramp is none
  spec is_free = not old @is_tripped and not (old self).is_busy()

  claim succeeds == (old @switch.is_heated() or (is_matched and is_free))
  claim if succeeds { @switch is :warming(_) | :open } else { @switch == old @switch }

  // It never brings the currents together by changing one of them.
  claim self == Supply { ..old self, switch: @switch }

  if @switch.is_heated() { return }
  if @is_busy() { fail Refusal.busy }
  if @is_tripped { fail Refusal.quenched }
  if @ramp is not none { fail Refusal.ramping }
  if @output != @magnet { fail Refusal.mismatch }
  @switch = @switch.heated()
}

pub fn Supply.heater_off(edit self) fails Refusal {
  claim succeeds
    == (not old @switch.is_heated() or (old @ramp is none and not (old self).is_busy()))
  claim if succeeds { @switch is :cooling(_) | :closed } else { @switch == old @switch }
  claim self == Supply { ..old self, switch: @switch }

  if not @switch.is_heated() { return }
  if @is_busy() { fail Refusal.busy }
  if @ramp is not none { fail Refusal.ramping }
  @switch = @switch.unheated()
}

// ## Ramps

pub fn Supply.ramp_refusal(self, course: Course) -> Refusal? {
  @refusal_to_start(helium_for(course, @output, @switch))
}

// Why a ramp or a job that needs this much helium can't start.
fn Supply.refusal_to_start(self, helium_needed: Litres) -> Refusal? {
  if @is_busy() { return :busy }
  if @is_tripped { return :quenched }
  if @ramp is not none { return :ramping }
  if @switch.seconds_to_settle() is not none { return :settling }
  if helium_needed > @helium - cryostat.reserve { return :low_helium }
  if @coil > cryostat.max_ramp_temperature { return :coil_warm }
  none
}

pub fn Supply.start_ramp(edit self, course: Course) fails Refusal {
  spec is_free = not old @is_tripped and old @ramp is none and old @switch is :closed | :open
  spec has_helium = old @helium - helium_for(course, old @output, old @switch) >= 500

  claim succeeds == (is_free and has_helium and old @coil <= 5 and not (old self).is_busy())
  claim if fails { self == old self }
  claim self == Supply { ..old self, ramp: @ramp }
  claim if succeeds and @output != course.target { @ramp?.course == course }

  if @ramp_refusal(course) is some(reason) { fail reason }
  if @output != course.target { @ramp = Ramp { start: @output, course } }
}

// Ends any job, and stops any ramp where it is.
pub fn Supply.hold(edit self) {
  claim self == Supply { ..old self, ramp: none, job: @job }
  claim has_ended_job(old self, self, :held)

  @end_job(:held)
  @ramp = none
}

// ## Helium

pub fn Supply.fill(edit self) {
  claim self == Supply { ..old self, helium: 1_000 }

  @helium = cryostat.capacity
}

// Sets the level for a drill. A ramp or a job that's running was promised the helium to finish, so
// that can't be taken away.
pub fn Supply.set_helium(edit self, level: Level) fails Refusal {
  claim self == if succeeds { Supply { ..old self, helium: level } } else { old self }

  // It can always add helium, as FILL does, and can take any amount while nothing is running.
  claim if level >= old @helium or (old @ramp is none and not (old self).is_busy()) { succeeds }

  if @helium_to_finish() is some(needed) and level - needed < cryostat.reserve {
    fail Refusal.helium_in_use
  }

  @helium = level
}

// What the running job or ramp has yet to boil, if there is one.
fn Supply.helium_to_finish(self) -> Litres? {
  if @running_job() is some(job) { return @work_left(job.course).helium() }
  running = try @ramp
  helium_for(running.course, @output, @switch)
}

// ## Quenches

// The emergency button, which quenches the magnet on purpose.
pub fn Supply.press_quench_button(edit self, now: Moment) fails Refusal {
  claim succeeds == (old @magnet > 0)
  claim if succeeds { has_recorded(self, old @magnet) } else { self == old self }

  if @magnet == 0 { fail Refusal.no_current }
  @quench(:button, now)
}

// Acknowledges a quench. Its record is kept until the next one.
pub fn Supply.reset(edit self) {
  claim self == Supply { ..old self, is_tripped: false }

  @is_tripped = false
}
