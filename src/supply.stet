// The supply and its magnet. This file has their state, and what's always true of it. Only this
// module's parts can write the fields, so every change to them goes through the interlocks.
part supply/interlocks, supply/job_steps, supply/time, supply/specs

import server/store
import ./cryostat { Level, Load, Temperature }
import ./jobs { Job, Outcome, Step, Work }
import ./quenches { Cause, Quench }
import ./ramps { Course }
import ./refusal { Refusal }
import ./safety { has_kept_to_limits, has_quenched, has_recorded }
import ./switch { has_counted_down, Switch }
import ./units { Current, Litres }

// A ramp that is running. Its start is only kept to show its progress.
pub data Ramp { start: Current, course: Course } where start != course.target

pub type Supply {
  pub readonly output: Current = 0,  // what the supply drives through its leads
  pub readonly magnet: Current = 0,  // what flows in the coil
  pub readonly switch: Switch = :closed,
  pub readonly ramp: Ramp? = none,
  pub readonly helium: Level = cryostat.capacity,
  pub readonly coil: Temperature = cryostat.boiling_point,
  pub readonly last_quench: Quench? = none,
  pub readonly is_tripped: Bool = false,  // from a quench until someone acknowledges it
  pub readonly job: Job? = none,          // the latest one, even if it has ended
}
  // **Matching.** Unless the switch is fully closed, the two currents are the same.
  claim @switch is :closed or @output == @magnet

  // A ramp ends as soon as it arrives, and never runs while the switch is warming or cooling.
  claim if @ramp is some(running) {
    @output != running.course.target and @switch is :closed | :open
  }

  // **Helium.** A ramp that is running has enough left to finish.
  claim if @ramp is some(running) {
    @helium - helium_for(running.course, @output, @switch) >= cryostat.reserve
  }

  // The coil stays cold all through a ramp.
  claim @ramp is none or @coil <= cryostat.max_ramp_temperature

  // A supply that has tripped is switched off, and has the record of why.
  claim if @is_tripped {
    @last_quench is not none
      and @magnet == 0
      and @output == 0
      and @ramp is none
      and not @switch.is_heated()
  }

  // **Jobs.** A job that is running is in the step that it shows, and has enough helium for the
  // rest.
  claim if @job is some(job) and job.outcome is :running {
    work = Work { course: job.course, output: @output, magnet: @magnet, switch: @switch }
    job.step == work.first_step()
      and work.is_under_way(@ramp?.course)
      and @helium - work.helium() >= cryostat.reserve
      and @coil <= cryostat.max_ramp_temperature
      and not @is_tripped
  }

pub Supply is store.Row

pub fn Supply.new() -> Supply { Supply {} }

// The helium that boils while the output follows a course to its end.
pub fn helium_for(course: Course, output: Current, switch: Switch) -> Litres {
  cryostat.load_of_ramp(switch.is_heated()).boil_off() * course.seconds(output)
}

// ## What no interlock can refuse

pub fn Supply.restart(edit self) {
  claim has_restarted(old self, self)

  @end_job(:restarted)
  @ramp = none
  @switch = :closed
  @output = 0
}

fn Supply.quench(edit self, cause: Cause, now: Moment) {
  @end_job(:quenched)
  record = quenches.dump(@magnet, @helium, @coil, cause, now)
  self = Supply {
    output: 0,
    magnet: 0,
    switch: @switch.unheated(),
    ramp: none,
    helium: @helium - record.helium_lost,
    coil: record.peak,
    last_quench: record,
    is_tripped: true,
    job: @job,
  }
}
