// Clients that act at the same time.
import tasks
import server/scenarios { wait }
import ./helpers { poll_amps, reading, rehearse, send, with_server, with_server_at }

with scenarios

test "everyone sees the ramp that one engineer starts" {
  with_server(() => {
    expect send("ann", "RAMP 100").starts_with("OK seconds=200 ")
    expect send("bob", "STATUS").starts_with("OK state=ramping ")
    expect send("bob", "RAMP 5") == "ERR ramping a ramp is running, so wait for it or send HOLD"
  })
}

test "when two engineers start ramps at once, only one runs" {
  with_server(() => {
    replies = simulate(only: [], () => tasks.map(["100", "200"], to => send(to, "RAMP {to}")))
    expect replies.count(reply => reply.starts_with("ERR ramping ")) == 1

    winner = if replies[0].starts_with("OK ") { "100" } else { "200" }
    expect send("ann", "STATUS").contains(" target={winner}.000 ")
  })
}

test "when one engineer heats the switch as another starts a ramp, one of them is refused" {
  with_server(() => {
    replies =
      simulate(only: [], () => tasks.map(["HEATER ON", "RAMP 100"], line => send(line, line)))
    outcome = replies.map(reply => reply.words().get(1) else "")
    expect outcome == ["state=settling", "settling"] or outcome == ["ramping", "seconds=200"]
  })
}

test "when two engineers start jobs at once, the other is told that the supply is busy" {
  with_server(() => {
    goals = ["0.300000", "0.600000"]
    replies = simulate(only: [], () => tasks.map(goals, goal => send(goal, "FIELD {goal}")))
    expect replies.count(reply => reply.starts_with("ERR busy ")) == 1

    winner = if replies[0].starts_with("OK ") { goals[0] } else { goals[1] }
    expect send("ann", "SKIP 86400").contains(" field={winner} heater=off switch=closed ")
  })
}

test "when one engineer holds a job as another skips it, JOB says which came first" {
  with_server(() => {
    rehearse(["FIELD 0.6"])
    _ = simulate(only: [], () => tasks.map(["HOLD", "SKIP 490"], line => send(line, line)))
    outcome = reading(send("ann", "JOB"), "job")
    magnet = poll_amps("magnet")
    expect (outcome == "held" and magnet == 0) or (outcome == "done" and magnet == 100)
  })
}

test "when an instructor drains the vessel as an engineer starts, one of them gets low_helium" {
  (request, seconds, helium_left) =
    each(("RAMP 100", 200, "999.000"), ("FIELD 0.6", 490, "992.400"))
  with_server(() => {
    replies = simulate(only: [], () => tasks.map(["HELIUM 450", request], line => send(line, line)))
    expect replies.count(reply => reply.starts_with("ERR low_helium ")) == 1

    helium = reading(send("ann", "SKIP {seconds}"), "helium")
    expect helium == if replies[0].starts_with("OK ") { "450.000" } else { helium_left }
  })
}

test "skips by several engineers and the clock's own seconds all add up" {
  with_server_at(1, () => {
    began = Clock.now()
    rehearse(["RAMP 200"])
    wait(900ms)  // so that the skips arrive with the clock's first second
    replies =
      simulate(only: [], () => tasks.map(["ann", "bob", "cy"], name => send(name, "SKIP 100")))
    expect replies.all(reply => reply.starts_with("OK state=ramping "))

    wait(began + 10.5s - Clock.now())
    expect poll_amps("output") == 155
  })
}
