// A job takes the magnet to a new current and leaves it on its own. This has its plan and its
// record, and supply.stet runs it.
import ./cryostat { Load }
import ./ramps { Course }
import ./switch { cooling_seconds, warming_seconds, Switch }
import ./units { Current, Litres }

// The steps of a job, in the order that they're run. The client gets each one's word.
pub table Step | word: Str {
  matching     | "match"  // ramps the output to the magnet's current
  warming      | "warm"   // opens the switch
  ramping      | "ramp"   // ramps to the new current
  cooling      | "cool"   // closes the switch
  parking      | "park"   // ramps the output to 0
}

pub type Outcome = running | done | held | quenched | restarted

// The record of one job.
pub data Job {
  start: Current,  // what the magnet carried when it began
  course: Course,
  outcome: Outcome,
  step: Step?,  // the one that it's in or ended in
} where (step is none) == (outcome is :done)

// What a job has left to do, from these readings. `course` is the one that the magnet has to take.
pub data Plan { course: Course, output: Current, magnet: Current, switch: Switch }

// A step that isn't needed, or is over, takes no seconds.
pub fn Plan.seconds_in(self, step: Step) -> Size {
  has_to_open = not @switch.is_heated() and @magnet != @course.target
  has_to_close = has_to_open or @switch.is_heated()
  match step {
    :matching => if has_to_open { Course { target: @magnet }.seconds(@output) } else { 0 }
    :warming if has_to_open => warming_seconds
    :warming => if @switch is :warming(left) { left } else { 0 }
    :ramping => @course.seconds(@magnet)
    :cooling if has_to_close => cooling_seconds
    :cooling => if @switch is :cooling(left) { left } else { 0 }
    :parking => Course { target: 0 }.seconds(if has_to_close { @course.target } else { @output })
  }
}

fn Plan.load_in(self, step: Step) -> Load {
  match step {
    :matching | :parking => cryostat.load_of_ramp(false)
    :warming => cryostat.load_at_rest(@magnet, true)
    :ramping => cryostat.load_of_ramp(true)
    :cooling => cryostat.load_at_rest(@course.target, false)
  }
}

pub fn Plan.steps(self) -> List<Step> { Step.all.filter(step => @seconds_in(step) > 0) }

pub fn Plan.first_step(self) -> Step? { Step.all.first_where(step => @seconds_in(step) > 0) }

pub fn Plan.seconds(self) -> Size { Step.all.sum(step => @seconds_in(step)) }

pub fn Plan.helium(self) -> Litres {
  Litres.units(Step.all.sum(step => @load_in(step).boil_off().units * @seconds_in(step)))
}
