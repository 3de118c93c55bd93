// Compares a Supply with a plain model, on random rehearsals. The model shares no code with it. It
// counts in thousandths, and costs a ramp or a job by running it.
import random

type ModelQuench {
  at: Moment,
  was_on_purpose: Bool,
  current: Int,
  joules: Int,
  boiled: Int,
  peak: Int,
}

type ModelJob { from: Int, goal: Int, rate: Int, outcome: Text, step: Text }

type Model {
  output: Int = 0,
  magnet: Int = 0,
  target: Int = 0,  // equal to the output unless a ramp is running
  rate: Int = 500,
  is_heated: Bool = false,
  settling: Int = 0,
  helium: Int = 1_000_000,
  coil: Int = 4_200,
  is_tripped: Bool = false,
  record: ModelQuench? = none,
  job: ModelJob? = none,
}

fn Model.is_ramping(self) -> Bool { @output != @target }

fn Model.is_busy(self) -> Bool { @job is some(job) and job.outcome == "running" }

fn Model.next_output(self) -> Int {
  // Each band has its bottom, its top and its limit.
  bands = [
    (0, 200_000, 500),
    (200_000, 350_000, 250),
    (350_000, 450_000, 100),
    (450_000, 500_000, 50),
  ]
  for (bottom, top, limit) in bands {
    stride = min(limit, @rate)
    if @target > @output and bottom <= @output < top {
      return min(@output + stride, min(top, @target))
    }

    if @target < @output and bottom < @output <= top {
      return max(@output - stride, max(bottom, @target))
    }
  }

  @output
}

fn Model.second(edit self, now: Moment) {
  var boiled = 0, steady = 4_200
  if @is_ramping() or @output > 0 { boiled += 5 }
  if @is_heated {
    boiled += 10
    steady += 100
  }

  if @is_heated and @is_ramping() {
    boiled += 15
    steady += 400
  }

  @helium = max(@helium - boiled, 0)
  if @helium < 400_000 { steady += (400_000 - @helium) / 10 }
  @coil += (steady - @coil).sign() * (((steady - @coil).abs() + 99) / 100)

  @output = @next_output()
  if @is_heated { @magnet = @output }
  if @settling > 0 { @settling -= 1 }
  if @magnet > 0 and F64(@coil) >= 9_200.0 - F64(@magnet) / 125.0 { @quench(false, now) }
  @take_next_steps()
}

// Goes down the list of steps, for as long as the present one is over.
fn Model.take_next_steps(edit self) {
  while @is_busy() and not @is_ramping() and @settling == 0 {
    job = @job else return
    step = match job.step {
      "match" => "warm"
      "warm" => "ramp"
      "ramp" => "cool"
      "cool" => "park"
      else => ""
    }

    @enter(job, step)
  }
}

fn Model.enter(edit self, job: ModelJob, step: Str) {
  match step {
    "match" => self = Model { ..self, target: @magnet, rate: 500 }
    "warm" => self = Model { ..self, is_heated: true, settling: 30 }
    "ramp" => self = Model { ..self, target: job.goal, rate: job.rate }
    "cool" => self = Model { ..self, is_heated: false, settling: 60 }
    "park" => self = Model { ..self, target: 0, rate: 500 }
    else => {}
  }

  @job = ModelJob { ..job, step, outcome: if step == "" { "done" } else { "running" } }
}

fn Model.end_job(edit self, outcome: Str) {
  if @is_busy() and @job is some(job) { @job = ModelJob { ..job, outcome } }
}

fn Model.quench(edit self, was_on_purpose: Bool, at: Moment) {
  @end_job("quenched")
  joules = 20 * @magnet * @magnet / 1_000_000
  helium_left = max(@helium - joules / 8, 0)
  boiled = @helium - helium_left
  @helium = helium_left
  @coil = max(@coil, 4_200 + joules / 100)
  @record = ModelQuench { at, was_on_purpose, current: @magnet, joules, boiled, peak: @coil }
  if @is_heated { @settling = 60 }
  self = Model { ..self, output: 0, magnet: 0, target: 0, is_heated: false, is_tripped: true }
}

fn Model.is_ready(self) -> Bool {
  not (@is_busy() or @is_tripped or @is_ramping() or @settling > 0 or @coil > 5_000)
}

fn Model.start_ramp(edit self, target: Int, rate: Int) -> Bool {
  if not @is_ready() { return false }

  var trial = Model { ..self, target, rate }
  while trial.is_ramping() and trial.helium >= 500_000 { trial.second(Moment.epoch()) }
  if trial.helium < 500_000 { return false }

  self = Model { ..self, target, rate }
  true
}

fn Model.start_job(edit self, goal: Int, rate: Int) -> Bool {
  if not @is_ready() { return false }

  first = if @is_heated { "ramp" } else if @magnet == goal { "park" } else { "match" }
  var started = self
  started.enter(ModelJob { from: @magnet, goal, rate, outcome: "", step: "" }, first)
  started.take_next_steps()

  var trial = copy started
  while trial.is_busy() and trial.helium >= 500_000 { trial.second(Moment.epoch()) }
  if trial.helium < 500_000 { return false }

  self = started
  true
}

fn Model.set_heater(edit self, is_on: Bool) -> Bool {
  if is_on == @is_heated { return true }
  if @is_busy() or @is_ramping() or @is_tripped or @output != @magnet { return false }
  @is_heated = is_on
  @settling = if is_on { 30 } else { 60 }
  true
}

fn Model.set_helium(edit self, level: Int) -> Bool {
  var trial = Model { ..self, helium: level }
  while trial.is_busy() or trial.is_ramping() {
    trial.second(Moment.epoch())
    if trial.helium < 500_000 { return false }
  }

  @helium = level
  true
}

// These few values make it likely that currents match, and that ramps end near a band's edge.
table Target | amps: Current {
  zero       | 0
  tiny       | 0.001
  below_edge | 199.9
  on_edge    | 350
  above_edge | 450.001
  full       | 500
}

table Pace | rate: units.Rate? {
  fastest  | none
  too_fast | 7
  uneven   | 0.13
  crawl    | 0.017
}

table Drill    | level: Level {
  dry          | 0
  coil_bare    | 380
  short        | 499.999
  on_reserve   | 500
  little_spare | 512.345
  full         | 1_000
}

table Wait   | seconds: Size {
  instant    | 1
  warming    | 30
  cooling    | 60
  partway    | 700
  whole_ramp | 4_000
  overnight  | 40_000
}

type Action =
  | ramp(Target, Pace)
  | job(Target, Pace)
  | heater(Bool)
  | hold
  | fill
  | helium(Drill)
  | button
  | reset
  | restart

// Returns false if the action is refused.
fn Model.act(edit self, action: Action, now: Moment) -> Bool {
  match action {
    :ramp(target, pace) => return @start_ramp(target.amps.units, pace.rate?.units else 500)
    :job(target, pace) => return @start_job(target.amps.units, pace.rate?.units else 500)
    :heater(is_on) => return @set_heater(is_on)
    :helium(drill) => return @set_helium(drill.level.units)
    :hold => @target = @output
    :fill => @helium = 1_000_000
    :button => if @magnet > 0 { @quench(true, now) } else { return false }
    :reset => @is_tripped = false
    :restart => self = Model { ..self, output: 0, target: 0, is_heated: false, settling: 0 }
  }

  if action is :hold { @end_job("held") }
  if action is :restart { @end_job("restarted") }

  true
}

fn Supply.act(edit self, action: Action, now: Moment) -> Refusal? {
  {
    match action {
      :ramp(target, pace) => @start_ramp(Course { target: target.amps, max_rate: pace.rate })
      :job(target, pace) => @start_job(Course { target: target.amps, max_rate: pace.rate })
      :heater(is_on) => if is_on { @heater_on() } else { @heater_off() }
      :hold => @hold()
      :fill => @fill()
      :helium(drill) => @set_helium(drill.level)
      :button => @press_quench_button(now)
      :reset => @reset()
      :restart => @restart()
    }
  } catch reason {
    return reason
  }

  none
}

// The same supply, in the model's terms.
fn Supply.as_model(self, rate: Int) -> Model {
  Model {
    output: @output.units,
    magnet: @magnet.units,
    target: (@ramp?.course.target else @output).units,
    rate,
    is_heated: @switch is :warming(_) | :open,
    settling: @switch.seconds_to_settle() else 0,
    helium: @helium.units,
    coil: @coil.units,
    is_tripped: @is_tripped,
    record: @last_quench.map(quench => ModelQuench {
      at: quench.at,
      was_on_purpose: quench.cause is :button,
      current: quench.current.units,
      joules: quench.energy.units,
      boiled: quench.helium_lost.units,
      peak: quench.peak.units,
    }),
    job: @job.map(job => ModelJob {
      from: job.start.units,
      goal: job.course.target.units,
      rate: job.course.max_rate?.units else 500,
      outcome: job.outcome.name,
      step: job.step?.word else "",
    }),
  }
}

fn pick<T: Copy + Owned>(edit rng: random.Rng, choices: [T]) -> T {
  rng.choice(choices) else panic("there's always a choice")
}

// Favors ramps and the heater, so that the magnet is often charged and often disconnected.
fn random_action(edit rng: random.Rng) -> Action {
  match rng.below(13) {
    0..=3 => :ramp(pick(edit rng, Target.all), pick(edit rng, Pace.all))
    4..=6 => :heater(rng.below(2) == 0)
    7 => :fill
    8 | 9 => :job(pick(edit rng, Target.all), pick(edit rng, Pace.all))
    10 => :helium(pick(edit rng, Drill.all))
    else => pick<Action>(edit rng, [:hold, :button, :reset, :reset, :restart])
  }
}

// One long rehearsal gets into corners that many short ones don't, so this checks that it did.
test "a supply agrees with the model" {
  var rng = random.new(each(1, 2, 3)), supply = Supply(), model = Model {}
  var refusals = Set<Refusal>(), causes = Set<Text>(), helium_ran_out = Set<Bool>()
  var coil_was_warmer = Set<Bool>(), outcomes = Set<Text>(), steps = Set<Text>()
  for turn in 0..4_000 {
    now = Moment.from_seconds(turn)
    action = random_action(edit rng)
    refusal = supply.act(action, now)
    expect (refusal is none) == model.act(action, now)
    expect supply.as_model(model.rate) == model

    seconds = pick(edit rng, Wait.all).seconds
    supply.advance(seconds, now)
    for _ in 0..seconds { model.second(now) }
    expect supply.as_model(model.rate) == model

    if refusal is some(reason) { refusals.add(reason) }
    if supply.last_quench is some(record) { causes.add(record.cause.name) }
    if supply.job is some(job) { outcomes.add(job.outcome.name) }
    if supply.job?.step is some(step) { steps.add(step.word) }
    if model.record is some(record) {
      helium_ran_out.add(record.boiled < record.joules / 8)
      coil_was_warmer.add(record.peak > 4_200 + record.joules / 100)
    }
  }

  expect refusals == Set.of(Refusal.all.filter(reason => reason.kind is :interlock))
  expect causes.size == Cause.all.size
  expect outcomes.size == Outcome.all.size and steps.size == Step.all.size
  expect helium_ran_out.size == 2 and coil_was_warmer.size == 2
}
