// Carries out each request on a Supply, and returns its reply. Nothing here waits.
import ./protocol { Command, Query }
import ./refusal { Refusal }
import ./replies
import ./safety
import ./supply {
  has_dumped, has_ended_job, has_kept_to_work_left, has_run_its_course, has_started_job, helium_for,
  Supply,
}

// `saved` is none while it's in doubt what a restart would bring back.
pub fn answer(saved: Supply?, query: Query) -> Text {
  claim if saved is some(supply) and query is :status { result == replies.status(supply) }
  claim if saved is none and query is not :help { result == replies.refusal(:in_doubt) }

  match (query, saved) {
    (:help, _) => "OK {protocol.forms.join(", ")}"
    (_, none) => replies.refusal(:in_doubt)
    (:status, some(supply)) => replies.status(supply)
    (:plan(course), some(supply)) => replies.ramp_plan(supply, course)
    (:plan_field(course), some(supply)) => replies.job_quote(supply, course)
    (:record, some(supply)) => replies.record(supply)
    (:job, some(supply)) => replies.job(supply)
  }
}

// A command that's added later is held to these claims too.
pub fn run(edit supply: Supply, command: Command, now: Moment) -> Text fails Refusal {
  spec elapsed = if command is :skip(seconds) { seconds } else { 0 }

  claim safety.is_safe(old supply, supply, now)
  claim safety.has_kept_to_limits(old supply, supply, elapsed)

  // Only HOLD and QUENCH stop a ramp or a job, and only RESET acknowledges a quench.
  claim match command {
    :hold | :quench => true
    :skip(seconds) => if (old supply).running_job() is some(job) {
      has_kept_to_work_left(old supply, supply, job, seconds)
    } else {
      has_run_its_course(old supply, supply, seconds) and supply.job == old supply.job
    }
    else => (old supply.ramp is none or supply.ramp == old supply.ramp)
      and (not (old supply).is_busy() or supply.job == old supply.job)
  }

  claim if old supply.is_tripped and command is not :reset { supply.is_tripped }

  // Refusing everything would keep those rules, so these say what has to be done.
  claim succeeds == is_allowed(old supply, command)
  claim if succeeds { is_done(old supply, supply, command, now) } else { supply == old supply }

  // Every reply but a ramp's plan or a job's quote is a poll of the supply as the command left it.
  claim if succeeds and command is not :ramp(_) | :field(_) { result == replies.status(supply) }
  claim if succeeds and command is :field(course) {
    result == replies.job_started((old supply).quote(course))
  }

  match command {
    :ramp(course) => {
      supply.start_ramp(course)
      return replies.ramp_started(supply, course)
    }
    :field(course) => {
      quote = supply.quote(course)
      supply.start_job(course)
      return replies.job_started(quote)
    }
    :hold => supply.hold()
    :heater_on => supply.heater_on()
    :heater_off => supply.heater_off()
    :fill => supply.fill()
    :helium(level) => supply.set_helium(level)
    :quench => supply.press_quench_button(now)
    :reset => supply.reset()
    :skip(seconds) => supply.advance(seconds, now)
  }

  replies.status(supply)
}

// A command leaves alone everything that it isn't for.
spec fn has_no_side_effect(before: Supply, after: Supply, command: Command) -> Bool {
  if command is :quench | :skip(_) { return true }  // `is_done` gives their whole effect.
  (after.output, after.magnet, after.coil) == (before.output, before.magnet, before.coil)
    and after.last_quench == before.last_quench
    and (after.ramp == before.ramp or command is :ramp(_) | :field(_) | :hold)
    and (after.switch == before.switch or command is :heater_on | :heater_off | :field(_))
    and (after.job == before.job or command is :field(_) | :hold)
    and (after.helium == before.helium or command is :fill | :helium(_))
    and (after.is_tripped == before.is_tripped or command is :reset)
}

// README.md's table of refusals.
spec fn is_allowed(supply: Supply, command: Command) -> Bool {
  is_heated = supply.switch is :warming(_) | :open
  is_still = supply.ramp is none and supply.job?.outcome != :running
  is_idle = is_still and not supply.is_tripped
  is_ready = is_idle and supply.switch is :closed | :open and supply.coil <= 5
  match command {
    :ramp(course) =>
      is_ready and supply.helium - helium_for(course, supply.output, supply.switch) >= 500
    :field(course) => is_ready and supply.helium - supply.quote(course).helium() >= 500
    :heater_on => is_heated or (is_idle and supply.output == supply.magnet)
    :heater_off => not is_heated or is_still
    :helium(level) => if supply.running_job() is some(job) {
      level - supply.work_left(job.course).helium() >= 500
    } else if supply.ramp is some(running) {
      level - helium_for(running.course, supply.output, supply.switch) >= 500
    } else {
      true
    }
    :quench => supply.magnet > 0
    :hold | :fill | :reset | :skip(_) => true
  }
}

// README.md's table of commands.
pub spec fn is_done(before: Supply, after: Supply, command: Command, now: Moment) -> Bool {
  was_heated = before.switch is :warming(_) | :open
  has_no_side_effect(before, after, command) and match command {
    :ramp(course) => after.ramp?.course == if after.output == course.target { none } else { course }
    :field(course) => has_started_job(before, after, course)
    :hold => after.ramp is none and has_ended_job(before, after, :held)
    :heater_on => after.switch == if was_heated { before.switch } else { :warming(30) }
    :heater_off => after.switch == if was_heated { :cooling(60) } else { before.switch }
    :fill => after.helium == 1_000
    :helium(level) => after.helium == level
    :quench => safety.has_recorded(after, before.magnet) and has_dumped(before, after, :button, now)
    :reset => not after.is_tripped
    :skip(seconds) => after == before.after_ticks(seconds, now)
  }
}
