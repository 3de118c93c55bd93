// Starts a job, takes it from each step to the next, and ends it.
part of supply

pub fn Supply.running_job(self) -> Job? {
  if @job?.outcome == :running { @job } else { none }
}

pub fn Supply.is_busy(self) -> Bool { @running_job() is not none }

// What's left of a job that takes the magnet along this course.
pub fn Supply.work_left(self, course: Course) -> Work {
  Work { course, output: @output, magnet: @magnet, switch: @switch }
}

pub fn Supply.job_seconds_left(self) -> Size {
  job = @running_job() else return 0
  @work_left(job.course).seconds()
}

// A quote is all the work of a new job. It goes as if any ramp had stopped and the switch had
// settled.
pub fn Supply.quote(self, course: Course) -> Work {
  Work { ..@work_left(course), switch: @switch.settled() }
}

pub fn Supply.job_refusal(self, course: Course) -> Refusal? {
  @refusal_to_start(@quote(course).helium())
}

pub fn Supply.start_job(edit self, course: Course) fails Refusal {
  spec is_free = not (old self).is_busy()
    and not old @is_tripped
    and old @ramp is none
    and old @switch is :closed | :open
  spec has_helium = old @helium - (old self).quote(course).helium() >= 500

  claim succeeds == (is_free and has_helium and old @coil <= 5)
  claim if fails { self == old self }
  claim if succeeds {
    has_started_job(old self, self, course) and has_only_begun_a_step(old self, self)
  }

  claim safety.keeps_the_rules(old self, self)

  if @job_refusal(course) is some(reason) { fail reason }
  @carry_on(@magnet, course)
}

// Begins a job's next step if none is under way, and records where the job has got to.
fn Supply.carry_on(edit self, start: Current, course: Course) {
  proved require not @is_busy() and not @is_tripped and @coil <= 5
  proved require @helium - @work_left(course).helium() >= 500
  proved require @work_left(course).is_under_way(@ramp?.course)
    or (@ramp is none and @switch is :closed | :open)

  claim never panics
  claim has_only_begun_a_step(old self, self)
  claim safety.keeps_the_rules(old self, self)
  claim @work_left(course).seconds() == (old self).work_left(course).seconds()
  claim @work_left(course).helium() == (old self).work_left(course).helium()
  claim @job is some(job)
    and (job.start, job.course, job.step)
      == (start, course, (old self).work_left(course).first_step())
    and if @work_left(course).seconds() > 0 {
      job.outcome is :running
    } else {
      job.outcome is :done and is_parked(self, course.target)
    }

  step = @work_left(course).first_step()
  if step is some(next) and @ramp is none and @switch.seconds_to_settle() is none {
    @begin(next, course) catch _ { panic("an accepted job's steps are never refused") }
  }

  prove every each: Step {
    @work_left(course).seconds_in(each) == (old self).work_left(course).seconds_in(each)
  }

  @job = Job { start, course, outcome: if step is none { :done } else { :running }, step }
}

// A job gives the commands that an engineer would, so it goes through the same interlocks.
fn Supply.begin(edit self, step: Step, course: Course) fails Refusal {
  match step {
    :matching => @start_ramp(Course { target: @magnet })
    :warming => @heater_on()
    :ramping => @start_ramp(course)
    :cooling => @heater_off()
    :parking => @start_ramp(Course { target: 0 })
  }
}

fn Supply.end_job(edit self, outcome: Outcome) {
  require outcome is :held | :quenched | :restarted

  if @running_job() is some(job) { @job = Job { ..job, outcome } }
}
