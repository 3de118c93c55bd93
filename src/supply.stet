// The supply and its magnet. Other modules can't write its fields, so every change to them goes
// through the interlocks here.
import server/store
import ./cryostat { Level, Load, Temperature }
import ./ramps { Course }
import ./refusal { Refusal }
import ./switch { Switch }
import ./units { Current, Litres }

// A ramp that is running. Its start is only kept to show its progress.
pub data Ramp { start: Current, course: Course }

pub type Supply {
  pub readonly output: Current = 0,  // what the supply drives through its leads
  pub readonly magnet: Current = 0,  // what flows in the coil
  pub readonly switch: Switch = :closed,
  pub readonly ramp: Ramp? = none,
  pub readonly helium: Level = cryostat.capacity,
  pub readonly coil: Temperature = cryostat.boiling_point,
}
  // **Matching.** Unless the switch is fully closed, the two currents are the same.
  claim @switch is :closed or @output == @magnet

  // A ramp ends as soon as it arrives, and never runs while the switch is warming or cooling.
  claim if @ramp is some(running) {
    @output != running.course.target and @switch is :closed | :open
  }

  // **Helium.** A ramp that is running has enough left to finish.
  claim if @ramp is some(running) {
    @helium - helium_for(running.course, @output, @switch) >= cryostat.reserve
  }

  // The coil stays cold all through a ramp.
  claim @ramp is none or @coil <= cryostat.max_ramp_temperature

pub Supply is store.Row

pub fn Supply.new() -> Supply { Supply {} }

// Leaves things as a power cut does. The switch has closed on whatever the magnet was carrying, and
// the supply comes back with no output.
pub fn Supply.restart(edit self) {
  claim self == Supply { ..old self, output: 0, switch: :closed, ramp: none }

  @ramp = none
  @switch = :closed
  @output = 0
}

// ## The heater

pub fn Supply.heater_on(edit self) fails Refusal {
  // **The interlock.** The heater turns on exactly when the currents match and aren't moving.
  claim succeeds == (old @switch.is_heated() or (old @output == old @magnet and old @ramp is none))
  claim if succeeds { @switch is :warming(_) | :open } else { @switch == old @switch }

  // It never brings the currents together by changing one of them.
  claim self == Supply { ..old self, switch: @switch }

  if @switch.is_heated() { return }
  if @ramp is not none { fail Refusal.ramping }
  if @output != @magnet { fail Refusal.mismatch }
  @switch = @switch.heated()
}

pub fn Supply.heater_off(edit self) fails Refusal {
  claim succeeds == (not old @switch.is_heated() or old @ramp is none)
  claim if succeeds { @switch is :cooling(_) | :closed } else { @switch == old @switch }
  claim self == Supply { ..old self, switch: @switch }

  if not @switch.is_heated() { return }
  if @ramp is not none { fail Refusal.ramping }
  @switch = @switch.unheated()
}

// ## Ramps

// The helium that boils while the output follows a course to its end.
pub fn helium_for(course: Course, output: Current, switch: Switch) -> Litres {
  cryostat.load_of_ramp(switch.is_heated()).boil_off() * course.seconds(output)
}

pub fn Supply.ramp_refusal(self, course: Course) -> Refusal? {
  if @ramp is not none { return :ramping }
  if @switch.seconds_to_settle() is not none { return :settling }
  if @helium - helium_for(course, @output, @switch) < cryostat.reserve { return :low_helium }
  if @coil > cryostat.max_ramp_temperature { return :coil_warm }
  none
}

pub fn Supply.start_ramp(edit self, course: Course) fails Refusal {
  spec is_free = old @ramp is none and old @switch is :closed | :open
  spec has_helium = old @helium - helium_for(course, old @output, old @switch) >= 500

  claim succeeds == (is_free and has_helium and old @coil <= 5)
  claim if fails { self == old self }
  claim self == Supply { ..old self, ramp: @ramp }
  claim if succeeds and @output != course.target { @ramp?.course == course }

  if @ramp_refusal(course) is some(reason) { fail reason }
  if @output != course.target { @ramp = Ramp { start: @output, course } }
}

// Stops any ramp where it is.
pub fn Supply.hold(edit self) {
  claim self == Supply { ..old self, ramp: none }

  @ramp = none
}

// ## The cryostat

pub fn Supply.fill(edit self) {
  claim self == Supply { ..old self, helium: 1_000 }

  @helium = cryostat.capacity
}

fn Supply.load(self) -> Load {
  heater_is_on = @switch.is_heated()
  if @ramp is not none { return cryostat.load_of_ramp(heater_is_on) }
  Load { leads_are_live: @output > 0, heater_is_on, field_is_changing: false }
}

// ## Time

pub fn Supply.advance(edit self, seconds: Size) {
  for _ in 0..seconds { @tick() }
}

// Lets one second pass.
fn Supply.tick(edit self) {
  // **Speed.** The output only moves in a ramp, and never faster than its band allows.
  claim ramps.obeys_limits(old @output, @output)
  claim ramps.obeys_limits(old @magnet, @magnet)
  claim if old @ramp is none { @output == old @output }

  // **Persistence.** Behind a closed switch, the magnet keeps its current whatever the output does.
  claim if old @switch is :closed { @magnet == old @magnet and @switch is :closed }

  // A ramp never dips into the reserve, and boils just what its plan said.
  claim if old @ramp is some(running) {
    @helium >= 500
      and @helium - helium_for(running.course, @output, @switch)
        == old @helium - helium_for(running.course, old @output, old @switch)
  }

  load = @load()
  @helium = cryostat.after_boiling(@helium, load.boil_off())
  @coil = cryostat.next_temperature(@coil, @helium, load)
  if @ramp is some(running) {
    @output = running.course.step(@output)
    if @switch is :open { @magnet = @output }
    if @output == running.course.target { @ramp = none }
  }

  @switch = @switch.after_a_second()
}
