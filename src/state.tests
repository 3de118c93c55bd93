// A rule that allowed too much would be proved too, so these show each one refusing a bad change.
// No command makes one, so they jump from the end of one rehearsal to the end of another.
import server/saved_state { fake_tx, run_rules }
import ./commands
import ./protocol

// Runs commands, with commas between them, on a new supply.
fn rehearsed(lines: Str) -> State {
  var state = State {}
  for line in lines.split(',') {
    :command(command) = protocol.parse(line) else panic("{line} isn't a command")
    _ = commands.run(edit state.supply, command, Moment.epoch())
  }

  state
}

fn broken_rule(before: Str, after: Str) -> Text {
  var tx = fake_tx("", Moment.epoch())
  run_rules(rehearsed(before), rehearsed(after), edit tx)
  failure = tx.broken_rule else return "none"
  "{failure}"
}

const unused: Str = "HOLD"
const open: Str = "HEATER ON, SKIP 30, FILL"
const disconnect: Str = "HEATER OFF, SKIP 60, RAMP 0, SKIP 3000"

fn charged(amps: Str) -> Text { "{open}, RAMP {amps}, SKIP 200" }

test "the heater can't come on across a difference" {
  trapped = "{charged("100")}, {disconnect}"
  expect broken_rule(trapped, charged("100")).contains("the heater needs a match")
  expect broken_rule("{trapped}, RAMP 100, SKIP 200", charged("100")) == "none"
}

test "a current can't move without a ramp" {
  expect broken_rule(unused, "RAMP 0.001, SKIP 100").contains("no ramp is too fast")
  expect broken_rule(charged("100"), open).contains("no ramp is too fast")
}

test "a ramp can't be a second early" {
  started = "{each(unused, open)}, RAMP 100"
  expect broken_rule(started, "{started}, SKIP 200") == "none"
  expect broken_rule(started, "{started}, SKIP 1, FILL, SKIP 199").contains("no ramp is too fast")
}

test "a coil can't overheat partway through a ramp" {
  overheated = "{charged("100")}, SKIP 86400"
  expect broken_rule("{open}, RAMP 100", overheated) == "none"
  expect broken_rule("{open}, RAMP 101", overheated).contains("a ramp can finish")
}

test "a trapped current can't drift while the output ramps" {
  before = "{charged("100")}, {disconnect}, RAMP 50"
  after = "{charged("99.999")}, {disconnect}, RAMP 50, SKIP 100"
  expect broken_rule(before, after).contains("a trapped current stays")
}

test "the switch can't close on a different current" {
  closed = "{charged("100")}, HEATER OFF, SKIP 60"
  expect broken_rule("{open}, RAMP 100", closed).contains("a restart keeps the current")
}

test "a quench's record can't be erased or altered" {
  before = "{charged("100")}, QUENCH, RESET, SKIP 60"
  after = each("HOLD", "{charged("99")}, QUENCH, RESET, SKIP 60")
  expect broken_rule(before, after).contains("a quench's record is kept")
}

test "a quench can't be acknowledged by a change that does something else" {
  quenched = "{charged("100")}, QUENCH"
  expect broken_rule(quenched, "{quenched}, RESET") == "none"
  expect broken_rule(quenched, "{quenched}, RESET, {each("FILL", "SKIP 1")}")
    .contains("a quench is acknowledged on purpose")
}
