// The supply and its magnet. Other modules can't write its fields, so every change to them goes
// through the interlocks here.
import server/store
import ./ramps { Course }
import ./refusal { Refusal }
import ./units { Current }

// A ramp that is running. Its start is only kept to show its progress.
pub data Ramp { start: Current, course: Course }

pub type Supply {
  pub readonly output: Current = 0,  // what the supply drives through its leads
  pub readonly magnet: Current = 0,  // what flows in the coil
  pub readonly ramp: Ramp? = none,
}
  // A ramp ends as soon as it arrives.
  claim if @ramp is some(running) { @output != running.course.target }

pub Supply is store.Row

pub fn Supply.new() -> Supply { Supply {} }

// ## Ramps

pub fn Supply.ramp_refusal(self) -> Refusal? {
  if @ramp is not none { :ramping } else { none }
}

pub fn Supply.start_ramp(edit self, course: Course) fails Refusal {
  claim succeeds == (old @ramp is none)
  claim if fails { self == old self }
  claim self == Supply { ..old self, ramp: @ramp }
  claim if succeeds and @output != course.target { @ramp?.course == course }

  if @ramp_refusal() is some(reason) { fail reason }
  if @output != course.target { @ramp = Ramp { start: @output, course } }
}

// Stops any ramp where it is.
pub fn Supply.hold(edit self) {
  claim self == Supply { ..old self, ramp: none }

  @ramp = none
}

// ## Time

pub fn Supply.advance(edit self, seconds: Size) {
  for _ in 0..seconds { @tick() }
}

// Lets one second pass.
fn Supply.tick(edit self) {
  // **Speed.** The output only moves in a ramp, and never faster than its band allows.
  claim ramps.obeys_limits(old @output, @output)
  claim if old @ramp is none { @output == old @output }

  if @ramp is some(running) {
    @output = running.course.step(@output)
    if @output == running.course.target { @ramp = none }
  }
}
