// A job takes the magnet to a new current and leaves it on its own. This has its record and
// the work that it has left, and supply/job_steps.stet runs it.
import ./cryostat { Load }
import ./ramps { Course }
import ./switch { cooling_seconds, warming_seconds, Switch }
import ./units { Current, Litres }

// The steps of a job, in the order that they're run. The client gets each one's word.
pub table Step | word: Str {
  matching     | "match"  // ramps the output to the magnet's current
  warming      | "warm"   // opens the switch
  ramping      | "ramp"   // ramps to the new current
  cooling      | "cool"   // closes the switch
  parking      | "park"   // ramps the output to 0
}

pub type Outcome = running | done | held | quenched | restarted

// The record of one job.
pub data Job {
  start: Current,  // what the magnet carried when it began
  course: Course,
  outcome: Outcome,
  step: Step?,  // the one that it's in or ended in
} where (step is none) == (outcome is :done)

// What a job has left to do, from these readings. `course` is the one that the magnet has to take.
pub data Work { course: Course, output: Current, magnet: Current, switch: Switch }

// A step that isn't needed, or is over, takes no seconds.
pub fn Work.seconds_in(self, step: Step) -> Size {
  has_to_open = not @switch.is_heated() and @magnet != @course.target
  has_to_close = has_to_open or @switch.is_heated()
  match step {
    :matching => if has_to_open { Course { target: @magnet }.seconds(@output) } else { 0 }
    :warming if has_to_open => warming_seconds
    :warming => if @switch is :warming(left) { left } else { 0 }
    :ramping => @course.seconds(@magnet)
    :cooling if has_to_close => cooling_seconds
    :cooling => if @switch is :cooling(left) { left } else { 0 }
    :parking => Course { target: 0 }.seconds(if has_to_close { @course.target } else { @output })
  }
}

pub fn Work.load_in(self, step: Step) -> Load {
  match step {
    :matching | :parking => cryostat.load_of_ramp(false)
    :warming => cryostat.load_at_rest(@magnet, true)
    :ramping => cryostat.load_of_ramp(true)
    :cooling => cryostat.load_at_rest(@course.target, false)
  }
}

fn Work.helium_in(self, step: Step) -> Litres { @load_in(step).boil_off() * @seconds_in(step) }

pub fn Work.steps(self) -> List<Step> { Step.all.filter(step => @seconds_in(step) > 0) }

pub fn Work.first_step(self) -> Step? { Step.all.first_where(step => @seconds_in(step) > 0) }

// Whether the supply is doing the first step, given the course of any ramp that it's running.
pub fn Work.is_under_way(self, ramp: Course?) -> Bool {
  step = @first_step() else return false
  match step {
    :matching => @switch is :closed and ramp == Course { target: @magnet }
    :warming => @switch is :warming(_) and ramp is none
    :ramping => @switch is :open and ramp == @course
    :cooling => @switch is :cooling(_) and ramp is none
    :parking => @switch is :closed and ramp == Course { target: 0 }
  }
}

pub fn Work.seconds(self) -> Size {
  claim never panics
  claim (result == 0) == (@first_step() is none)

  // A job is three ramps and two waits at most, so sums of its seconds can't overflow.
  claim result <= 3 * ramps.max_seconds + warming_seconds + cooling_seconds

  @seconds_in(:matching)
    + @seconds_in(:warming)
    + @seconds_in(:ramping)
    + @seconds_in(:cooling)
    + @seconds_in(:parking)
}

pub fn Work.helium(self) -> Litres {
  claim never panics
  claim 0 <= result <= 50_000  // The longest job would boil less, even at 30 mL a second.
  claim if @first_step() is none { result == 0 }

  @helium_in(:matching)
    + @helium_in(:warming)
    + @helium_in(:ramping)
    + @helium_in(:cooling)
    + @helium_in(:parking)
}

// Work is costed exactly, so each second of its first step takes off one second, and the helium
// that boiled.
pub proof fn work_counts_down(before: Work, after: Work, ramp: Course?, step: Step) {
  require before.switch is :closed or before.output == before.magnet
  require before.first_step() == step and before.is_under_way(ramp)
  require after.course == before.course and after.switch == before.switch.after_a_second()
  require after.magnet == if before.switch is :open { after.output } else { before.magnet }
  require if ramp is some(course) {
    course.seconds(after.output) == course.seconds(before.output) - 1
  } else {
    after.output == before.output
  }

  claim after.seconds() == before.seconds() - 1
  claim after.helium() == before.helium() - before.load_in(step).boil_off()
  claim if before.seconds_in(step) > 1 { after.is_under_way(ramp) }

  prove every other: Step {
    after.seconds_in(other) == before.seconds_in(other) - if other == step { 1 } else { 0 }
  }
}
