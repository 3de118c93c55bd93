// Words the replies, each of which is one line.
import ./jobs { Job, Work }
import ./quenches { Quench }
import ./ramps { Course }
import ./refusal { Refusal }
import ./supply { helium_for, Ramp, Supply }
import ./switch { Switch }
import ./units

pub fn status(supply: Supply) -> Text {
  // A poll says that there was a quench, and shows its record, just until it's acknowledged.
  claim if supply.is_tripped {
    result.starts_with("OK state=quenched ")
      and supply.last_quench is some(quench)
      and result.ends_with(describe_quench(quench))
  } else if supply.ramp is not none {
    result.starts_with("OK state=ramping ")
  } else if supply.switch is :warming(_) | :cooling(_) {
    result.starts_with("OK state=settling ")
  } else {
    result.starts_with("OK state=holding ")
  }

  claim if supply.is_busy() { result.ends_with(job_progress(supply)) }

  if supply.is_tripped and supply.last_quench is some(quench) {
    "OK state=quenched {readings(supply)} {describe_quench(quench)}"
  } else if supply.ramp is some(ramp) {
    "OK state=ramping {readings(supply)} {progress(supply, ramp)}{job_progress(supply)}"
  } else if supply.switch.seconds_to_settle() is some(seconds) {
    "OK state=settling {readings(supply)} remaining={seconds}{job_progress(supply)}"
  } else {
    "OK state=holding {readings(supply)}"
  }
}

fn readings(supply: Supply) -> Text {
  currents = "output={supply.output} magnet={supply.magnet} field={units.field(supply.magnet)}"
  heater = if supply.switch.is_heated() { "on" } else { "off" }
  cold = "helium={supply.helium} coil={supply.coil}"
  "{currents} heater={heater} switch={switch_name(supply.switch)} {cold}"
}

table switch_name(switch: Switch) -> Str {
  :closed     => "closed"
  :warming(_) => "warming"
  :open       => "open"
  :cooling(_) => "cooling"
}

// Progress goes by time, since the last amps of a rising ramp are the slowest.
fn progress(supply: Supply, ramp: Ramp) -> Text {
  total = ramp.course.seconds(ramp.start)
  remaining = ramp.course.seconds(supply.output)
  "target={ramp.course.target} remaining={remaining} progress={100 * (total - remaining) / total}%"
}

// What a running job adds to the end of a poll. It's always in a ramp or a wait.
fn job_progress(supply: Supply) -> Text {
  running = supply.running_job() else return ""
  goal = units.field(running.course.target)
  "{describe_step(running)} goal={goal} job_remaining={supply.job_seconds_left()}"
}

// Describes a ramp from where the supply is now, and says why it would be refused.
pub fn ramp_plan(supply: Supply, course: Course) -> Text {
  "OK {describe_ramp(supply, course)} refusal={supply.ramp_refusal(course)?.word else "none"}"
}

pub fn ramp_started(supply: Supply, course: Course) -> Text { "OK {describe_ramp(supply, course)}" }

fn describe_ramp(supply: Supply, course: Course) -> Text {
  legs = course.legs(supply.output).map(leg => "{leg.from}>{leg.to}@{leg.rate}")
  route: Text = if legs.is_empty() { "none" } else { legs.join(",") }
  helium = helium_for(course, supply.output, supply.switch)
  "seconds={course.seconds(supply.output)} helium_needed={helium} legs={route}"
}

// Describes a job from where the supply is now, and says why it would be refused.
pub fn job_quote(supply: Supply, course: Course) -> Text {
  "OK {describe_quote(supply.quote(course))} refusal={supply.job_refusal(course)?.word else "none"}"
}

pub fn job_started(quote: Work) -> Text { "OK {describe_quote(quote)}" }

fn describe_quote(quote: Work) -> Text {
  steps = quote.steps().map(step => "{step.word}:{quote.seconds_in(step)}")
  route: Text = if steps.is_empty() { "none" } else { steps.join(",") }
  cost = "seconds={quote.seconds()} helium_needed={quote.helium()}"
  "current={quote.course.target} {cost} steps={route}"
}

pub fn job(supply: Supply) -> Text {
  latest = supply.job else return "OK job=none"
  fields = "from={units.field(latest.start)} goal={units.field(latest.course.target)}"
  "OK job={latest.outcome.name} {fields}{describe_step(latest)}"
}

// This begins with a space, since a job that's done has no step to show.
fn describe_step(latest: Job) -> Text {
  step = latest.step else return ""
  " step={step.word}"
}

pub fn record(supply: Supply) -> Text {
  quench = supply.last_quench else return "OK quench=none"
  "OK {describe_quench(quench)}"
}

fn describe_quench(quench: Quench) -> Text {
  dumped = "dumped={quench.current} energy={quench.energy}"
  effects = "helium_lost={quench.helium_lost} peak={quench.peak}"
  "quench={quench.cause.name} at={quench.at} {dumped} {effects}"
}

pub fn refusal(reason: Refusal) -> Text { "ERR {reason.word} {reason.explanation}" }
