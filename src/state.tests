// A rule that allowed too much would be proved too, so these show each one refusing a bad change.
// No command makes one, so they jump from the end of one rehearsal to the end of another.
import server/saved_state { fake_tx, run_rules }
import ./commands
import ./protocol

// Runs commands, with commas between them, on a new supply.
fn rehearsed(lines: Str) -> State {
  var state = State {}
  for line in lines.split(',') {
    :command(command) = protocol.parse(line) else panic("{line} isn't a command")
    _ = commands.run(edit state.supply, command, Moment.epoch())
  }

  state
}

fn broken_rule(before: Str, after: Str) -> Text {
  var tx = fake_tx("", Moment.epoch())
  run_rules(rehearsed(before), rehearsed(after), edit tx)
  failure = tx.broken_rule else return "none"
  "{failure}"
}

const unused: Str = "HOLD"
const open: Str = "HEATER ON, SKIP 30, FILL"
const disconnect: Str = "HEATER OFF, SKIP 60, RAMP 0, SKIP 3000"

fn charged(amps: Str) -> Text { "{open}, RAMP {amps}, SKIP 200" }

test "the heater can't come on across a difference" {
  trapped = "{charged("100")}, {disconnect}"
  expect broken_rule(trapped, charged("100")).contains("the heater needs a match")
  expect broken_rule("{trapped}, RAMP 100, SKIP 200", charged("100")) == "none"
}

test "a current can't move without a ramp" {
  expect broken_rule(unused, "RAMP 0.001, SKIP 100").contains("no ramp is too fast")
  expect broken_rule(charged("100"), open).contains("no ramp is too fast")
}

test "a ramp can't be a second early" {
  started = "{each(unused, open)}, RAMP 100"
  expect broken_rule(started, "{started}, SKIP 200") == "none"
  expect broken_rule(started, "{started}, SKIP 1, FILL, SKIP 199").contains("no ramp is too fast")
}

test "a coil can't overheat partway through a ramp" {
  overheated = "{charged("100")}, SKIP 86400"
  expect broken_rule("{open}, RAMP 100", overheated) == "none"
  expect broken_rule("{open}, RAMP 101", overheated).contains("a ramp can finish")
}

test "a trapped current can't drift while the output ramps" {
  before = "{charged("100")}, {disconnect}, RAMP 50"
  after = "{charged("99.999")}, {disconnect}, RAMP 50, SKIP 100"
  expect broken_rule(before, after).contains("a trapped current stays")
}

test "the switch can't close on a different current" {
  closed = "{charged("100")}, HEATER OFF, SKIP 60"
  expect broken_rule("{open}, RAMP 100", closed).contains("a restart keeps the current")
}

test "a quench's record can't be erased or altered" {
  before = "{charged("100")}, QUENCH, RESET, SKIP 60"
  after = each("HOLD", "{charged("99")}, QUENCH, RESET, SKIP 60")
  expect broken_rule(before, after).contains("a quench's record is kept")
}

test "a quench can't be acknowledged by a change that does something else" {
  quenched = "{charged("100")}, QUENCH"
  expect broken_rule(quenched, "{quenched}, RESET") == "none"
  expect broken_rule(quenched, "{quenched}, RESET, {each("FILL", "SKIP 1")}")
    .contains("a quench is acknowledged on purpose")
}

// ## Jobs

// A job from 100 A to 50 A, whose steps take 200, 30, 100, 60 and 100 s.
fn job() -> Text { "{charged("100")}, {disconnect}, FILL, FIELD 0.3" }

test "one change can take a job through any number of its steps" {
  before = "{job()}{each("", ", SKIP 199", ", SKIP 229", ", SKIP 329", ", SKIP 389", ", SKIP 489")}"
  expect broken_rule(before, "{before}, SKIP {each(1, 2, 31, 131, 191, 490, 86_400)}") == "none"
}

test "a job's seconds can't pass without their helium" {
  after = "{job()}, SKIP 1, FILL, SKIP {each(198, 199, 250, 489, 86_400)}"
  expect broken_rule(job(), after) != "none"
  expect broken_rule("{job()}, SKIP 200", "{job()}, SKIP 201, FILL")
    .contains("each second of a job")
}

test "a job is no cover for a change that its seconds don't make" {
  after = each(
    "{charged("100")}, {disconnect}, FILL, FIELD 0.300006, SKIP 490",
    "{job()}, SKIP 490, RAMP 50, SKIP 100",
    "{job()}, SKIP 490, QUENCH",
  )
  expect broken_rule("{job()}, SKIP 200", after) != "none"
}

test "a change that ends a job early can't hide its steps" {
  expect broken_rule(job(), "{job()}, HOLD") == "none"
  expect broken_rule(job(), "{job()}, SKIP 250, HOLD").contains("the heater needs a match")
}

test "a job that wasn't running can't excuse a change" {
  trapped = "{charged("100")}, {disconnect}, FILL"
  expect broken_rule(trapped, "{job()}, SKIP 200").contains("the heater needs a match")
  expect broken_rule("{job()}, HOLD", "{job()}, SKIP 490").contains("no ramp is too fast")
}
