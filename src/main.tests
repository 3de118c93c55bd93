// These tests run the real main on a simulated network, disk and clock.
import tasks
import time
import server/scenarios {
  checkpoint, close, kill, move_clock, send_sigterm, set_disk_fault, start, wait,
}
import /src/units { Amps }
import ./scenes/helpers {
  expect_refusal, expect_reply, poll_amps, reading, rehearse, restart_after, send, Stop,
  switch_to_folder, with_server, with_server_at,
}

with scenarios

// Only this file can name `main`, so every scene starts it through here.
pub fn run_main(arguments: [Text], scenario: fn()) {
  scenarios.run(main, settings: arguments, scenario)
}

test "a new supply has no current" {
  with_server(() => {
    expect send("ann", "STATUS")
      == "OK state=holding output=0.000 magnet=0.000 field=0.000000 heater=off switch=closed helium=1000.000 coil=4.200"
  })
}

test "a plan lists a leg for each band" {
  with_server(() => {
    expect send("ann", "PLAN 300")
      == "OK seconds=800 helium_needed=4.000 legs=0.000>200.000@0.500,200.000>300.000@0.250 refusal=none"
    expect send("ann", "PLAN 0") == "OK seconds=0 helium_needed=0.000 legs=none refusal=none"
  })
}

test "everyone sees the ramp that one engineer starts" {
  with_server(() => {
    expect send("ann", "RAMP 100").starts_with("OK seconds=200 ")
    expect send("bob", "STATUS").starts_with("OK state=ramping ")
    expect send("bob", "RAMP 5") == "ERR ramping a ramp is running, so wait for it or send HOLD"
  })
}

test "when two engineers start ramps at once, only one runs" {
  with_server(() => {
    replies = simulate(only: [], () => tasks.map(["100", "200"], to => send(to, "RAMP {to}")))
    expect replies.count(reply => reply.starts_with("ERR ramping ")) == 1

    winner = if replies[0].starts_with("OK ") { "100" } else { "200" }
    expect send("ann", "STATUS").contains(" target={winner}.000 ")
  })
}

test "when one engineer heats the switch as another starts a ramp, one of them is refused" {
  with_server(() => {
    replies =
      simulate(only: [], () => tasks.map(["HEATER ON", "RAMP 100"], line => send(line, line)))
    outcome = replies.map(reply => reply.words().get(1) else "")
    expect outcome == ["state=settling", "settling"] or outcome == ["ramping", "seconds=200"]
  })
}

test "a shutdown doesn't wait for an idle client" {
  with_server(() => {
    expect send("ann", "STATUS").starts_with("OK ")
    since = checkpoint()
    send_sigterm()
    expect since.exit_codes() == [0]
    expect checkpoint().at - since.at < 1000
  })
}

// ## Restarts

test "the magnet's current survives a restart, and the heater needs a match again" {
  with_server(() => {
    rehearse(["HEATER ON", "SKIP 30", "RAMP 321.123", "SKIP 3000", "HEATER OFF", "SKIP 60"])
    restart_after(each(Stop.all))

    expect send("ann", "STATUS").contains(" output=0.000 magnet=321.123 ")
    expect send("ann", "HEATER ON").starts_with("ERR mismatch ")
    for request in ["RAMP 321.123", "SKIP 3000"] { expect send("ann", request).starts_with("OK ") }
    expect reading(send("ann", "HEATER ON"), "heater") == "on"
  })
}

test "a restart in the middle of a ramp traps the current that the last poll showed" {
  with_server(() => {
    rehearse(["HEATER ON", "SKIP 30", "RAMP 300", "SKIP 101"])
    expect reading(send("ann", "STATUS"), "magnet") == "50.500"
    restart_after(each(Stop.all))

    status = send("bob", "SKIP 100")
    expect status.starts_with("OK state=holding output=0.000 magnet=50.500 ")
    expect status.contains(" heater=off switch=closed")
  })
}

test "a restart doesn't acknowledge a quench, refill the helium or cool the coil" {
  with_server(() => {
    rehearse(["HEATER ON", "SKIP 30", "RAMP 100", "SKIP 200", "QUENCH"])
    record = send("ann", "RECORD").trim_prefix("OK ")
    expect reading(record, "dumped") == "100.000"
    restart_after(each(Stop.all))

    status = send("bob", "STATUS")
    expect status.starts_with("OK state=quenched ") and status.ends_with(record)
    expect status.contains(" helium=968.700 coil=6.200 ")
  })
}

test "the server doesn't start if it can't save its restart" {
  with_server(() => {
    rehearse(["HEATER ON", "SKIP 30", "RAMP 300", "SKIP 100"])
    send_sigterm()
    since = checkpoint()
    set_disk_fault(:error)
    start([])
    expect since.exit_codes() == [1]

    set_disk_fault(:ok)
    start([])
    expect send("ann", "STATUS").starts_with("OK state=holding output=0.000 magnet=50.000 ")
  })
}

test "each data folder remembers its own magnet" {
  with_server(() => {
    rehearse(["HEATER ON", "SKIP 30", "RAMP 100", "SKIP 200"])
    switch_to_folder("other")
    expect reading(send("ann", "STATUS"), "magnet") == "0.000"
    switch_to_folder("data")
    expect reading(send("bob", "STATUS"), "magnet") == "100.000"
  })
}

// ## Time that passes by itself

test "a ramp runs at the chosen speed, with nobody connected" {
  speed = each(1, 10)
  with_server_at(speed, () => {
    rehearse(["RAMP 200"])
    close("setup")
    wait(20s)
    expect poll_amps("output") == Amps(10 * speed)
  })
}

test "on a slow disk, a ramp still arrives when its plan said" {
  with_server_at(1, () => {
    expect send("ann", "RAMP 50").starts_with("OK seconds=100 ")
    set_disk_fault(:slow(100ms))  // A minute in, one save waits for seven syncs.
    wait(101s)
    expect poll_amps("output") == 50
  })
}

type SyncMs = Int where 0 <= it <= 980  // The rest of a save takes a few milliseconds too.
type StallSeconds = Int where 1 <= it <= 9

test "time keeps pace while each save takes under a second" (syncs: [SyncMs; 8]) {
  with_server_at(1, () => {
    rehearse(["RAMP 200"])
    for ms in syncs {
      set_disk_fault(:slow(ms * 1ms))
      wait(2s)
    }

    set_disk_fault(:ok)
    wait(4s)
    expect poll_amps("output") == 10
  })
}

test "a longer save loses just the seconds that it spans" (stall: StallSeconds, ms: SyncMs) {
  with_server_at(1, () => {
    rehearse(["RAMP 200"])
    set_disk_fault(:slow(stall * 1s + ms * 1ms))
    wait(1s)
    set_disk_fault(:ok)
    wait(19s)
    expect poll_amps("output").units == 500 * (20 - stall)
  })
}

test "at top speed, a ramp stops at its target" {
  with_server_at(3_600, () => {
    rehearse(["HEATER ON", "SKIP 30", "RAMP 321.123"])
    wait(2s)
    expect send("ann", "STATUS").starts_with("OK state=holding output=321.123 magnet=321.123 ")
  })
}

test "skips by several engineers and the clock's own seconds all add up" {
  with_server_at(1, () => {
    began = Clock.now()
    rehearse(["RAMP 200"])
    wait(900ms)  // so that the skips arrive with the clock's first second
    replies =
      simulate(only: [], () => tasks.map(["ann", "bob", "cy"], name => send(name, "SKIP 100")))
    expect replies.all(reply => reply.starts_with("OK state=ramping "))

    wait(began + 10.5s - Clock.now())
    expect poll_amps("output") == 155
  })
}

test "setting the date doesn't move a ramp" {
  with_server_at(1, () => {
    rehearse(["RAMP 200"])
    move_clock(each(24h, -24h))
    wait(10s)
    expect poll_amps("output") == 5
  })
}

test "time stands still while the server is stopped" {
  with_server_at(1, () => {
    rehearse(["HEATER ON", "SKIP 30", "RAMP 100", "SKIP 200"])
    quenched = send("ann", "QUENCH")
    kill()
    wait(1h)
    start([])
    status = send("bob", "STATUS")
    expect reading(quenched, "coil") == "6.200" and reading(status, "coil") == "6.200"
  })
}

test "a quench is dated by the real clock, whatever caused it" {
  (speed, request) = each((0, "QUENCH"), (0, "SKIP 86400"), (3_600, "STATUS"))
  with_server_at(speed, () => {
    rehearse(["HEATER ON", "SKIP 30", "RAMP 500", "SKIP 3000"])
    began = Clock.now()
    rehearse([request])
    wait(15s)
    at = reading(send("ann", "RECORD"), "at") else panic("there was no quench")
    expect time.parse(at) is some(moment) and began <= moment <= began + 15s
  })
}

test "time stands still while the disk is full, and doesn't catch up afterward" {
  with_server_at(1, () => {
    rehearse(["RAMP 200"])
    wait(10s)
    set_disk_fault(:full)
    wait(60s)
    expect poll_amps("output") == 5

    set_disk_fault(:ok)
    wait(10s)
    expect poll_amps("output") == 10
  })
}

test "a shutdown in the middle of a running ramp is clean" {
  with_server_at(1, () => {
    rehearse(["RAMP 200"])
    wait(3s)
    since = checkpoint()
    send_sigterm()
    expect since.exit_codes() == [0]
  })
}

// ## Jobs

test "an engineer changes the field, and comes back to see how each job went" {
  with_server(() => {
    expect_reply("JOB", "OK job=none")
    expect_refusal(["FIELD 3.000001", "FIELD -1", "FIELD 1.0000001", "PLAN FIELD x"], "bad_field")
    expect_refusal(["FIELD 1 0"], "bad_rate")
    expect_refusal(["FIELD", "PLAN FIELD"], "usage")

    // One SKIP spans a whole job.
    expect_reply(
      "FIELD 3",
      "OK current=500.000 seconds=6090 helium_needed=105.600 steps=warm:30,ramp:3000,cool:60,park:3000",
    )
    expect_reply(
      "SKIP 6090",
      "OK state=holding output=0.000 magnet=500.000 field=3.000000 heater=off switch=closed helium=894.400 coil=4.200",
    )
    expect_reply("JOB", "OK job=done from=0.000000 goal=3.000000")

    // A job with every step keeps the controls to itself.
    expect_reply(
      "FIELD 1.5",
      "OK current=250.000 seconds=6090 helium_needed=90.750 steps=match:3000,warm:30,ramp:2400,cool:60,park:600",
    )
    warming = "OK state=settling output=500.000 magnet=500.000 field=3.000000 heater=on switch=warming helium=879.400 coil=4.200 remaining=30 step=warm goal=1.500000 job_remaining=3090"
    expect_reply("SKIP 3000", warming)
    expect_refusal(["HEATER OFF", "RAMP 0", "FIELD 1"], "busy")
    expect send("ann", "PLAN 0").ends_with(" refusal=busy")
    expect_reply("HEATER ON", warming)
    expect_reply(
      "SKIP 3089",
      "OK state=ramping output=0.500 magnet=250.000 field=1.500000 heater=off switch=closed helium=803.655 coil=4.200 target=0.000 remaining=1 progress=99% step=park goal=1.500000 job_remaining=1",
    )
    expect_reply(
      "SKIP 1",
      "OK state=holding output=0.000 magnet=250.000 field=1.500000 heater=off switch=closed helium=803.650 coil=4.200",
    )

    // A job with no steps is done at once.
    expect_reply("FIELD 1.5", "OK current=250.000 seconds=0 helium_needed=0.000 steps=none")
    expect_reply("JOB", "OK job=done from=1.500000 goal=1.500000")

    // There's helium for this one's first four steps, but not for the last.
    rehearse(["FILL"])
    expect_reply(
      "PLAN FIELD 1.995 0.005",
      "OK current=332.500 seconds=18120 helium_needed=503.400 steps=match:600,warm:30,ramp:16500,cool:60,park:930 refusal=low_helium",
    )
    expect_refusal(["FIELD 1.995 0.005"], "low_helium")
    expect_reply("JOB", "OK job=done from=1.500000 goal=1.500000")

    // HOLD ends a job, and the next one starts from the open switch.
    expect_reply(
      "FIELD 0.6",
      "OK current=100.000 seconds=1290 helium_needed=16.750 steps=match:600,warm:30,ramp:400,cool:60,park:200",
    )
    rehearse(["SKIP 730"])
    expect_reply(
      "HOLD",
      "OK state=holding output=225.000 magnet=225.000 field=1.350000 heater=on switch=open helium=993.550 coil=4.556",
    )
    expect_reply("JOB", "OK job=held from=1.500000 goal=0.600000 step=ramp")
    expect_reply(
      "FIELD 1.35",
      "OK current=225.000 seconds=560 helium_needed=2.800 steps=cool:60,park:500",
    )
    rehearse(["SKIP 560"])

    // A restart ends one.
    expect_reply(
      "FIELD 3",
      "OK current=500.000 seconds=6090 helium_needed=93.250 steps=match:500,warm:30,ramp:2500,cool:60,park:3000",
    )
    rehearse(["SKIP 630"])
    restart_after(:crash)
    for connection in ["ann", "setup"] { close(connection) }
    expect_reply("JOB", "OK job=restarted from=1.350000 goal=3.000000 step=ramp")
    expect_reply(
      "SKIP 6000",
      "OK state=holding output=0.000 magnet=250.000 field=1.500000 heater=off switch=closed helium=984.800 coil=4.200",
    )

    // So does a quench.
    expect_reply(
      "FIELD 0",
      "OK current=0.000 seconds=1290 helium_needed=21.450 steps=match:600,warm:30,ramp:600,cool:60",
    )
    rehearse(["SKIP 10"])
    quenched = send("ann", "QUENCH")
    expect quenched.starts_with("OK state=quenched ") and quenched.ends_with(" peak=16.700")
    expect reading(quenched, "dumped") == "250.000" and reading(quenched, "step") is none
    expect_refusal(["FIELD 1"], "quenched")
    record = "OK job=quenched from=1.500000 goal=0.000000 step=match"
    expect_reply("JOB", record)
    rehearse(["RESET", "HOLD"])
    expect_reply("JOB", record)
    restart_after(:crash)
    expect_reply("JOB", record, "bob")
  })
}

test "when two engineers start jobs at once, the other is told that the supply is busy" {
  with_server(() => {
    goals = ["0.300000", "0.600000"]
    replies = simulate(only: [], () => tasks.map(goals, goal => send(goal, "FIELD {goal}")))
    expect replies.count(reply => reply.starts_with("ERR busy ")) == 1

    winner = if replies[0].starts_with("OK ") { goals[0] } else { goals[1] }
    expect send("ann", "SKIP 86400").contains(" field={winner} heater=off switch=closed ")
  })
}

test "when one engineer holds a job as another skips it, JOB says which came first" {
  with_server(() => {
    rehearse(["FIELD 0.6"])
    _ = simulate(only: [], () => tasks.map(["HOLD", "SKIP 490"], line => send(line, line)))
    outcome = reading(send("ann", "JOB"), "job")
    magnet = poll_amps("magnet")
    expect (outcome == "held" and magnet == 0) or (outcome == "done" and magnet == 100)
  })
}

test "a restart ends a job in any step, and the next restart leaves its record alone" {
  (seconds, step, magnet) = each(
    (100, "match", "100.000"),
    (210, "warm", "100.000"),
    (280, "ramp", "75.000"),
    (340, "cool", "50.000"),
    (400, "park", "50.000"),
  )
  stop = each(Stop.all)
  with_server(() => {
    rehearse(["FIELD 0.6", "SKIP 490", "FIELD 0.3", "SKIP {seconds}"])
    for name in ["ann", "bob"] {
      restart_after(stop)
      expect send(name, "SKIP 1000").starts_with("OK state=holding output=0.000 magnet={magnet} ")
      expect send(name, "JOB") == "OK job=restarted from=0.600000 goal=0.300000 step={step}"
    }
  })
}

test "a job ends the same at any speed, with nobody connected" {
  speed = each(1, 7, 3_600)
  with_server_at(speed, () => {
    expect send("setup", "FIELD 0.06").starts_with("OK current=10.000 seconds=130 ")
    close("setup")
    wait(130.ceil_div(speed) * 1s)
    expect send("ann", "STATUS").starts_with(
      "OK state=holding output=0.000 magnet=10.000 field=0.060000 heater=off switch=closed helium=998.700 "
    )
  })
}

// ## Drills

test "an instructor sets the helium, and the magnet goes by the new level" {
  with_server(() => {
    expect_refusal(["HELIUM 1000.001", "HELIUM -1", "HELIUM 450.0001", "HELIUM full"], "bad_level")
    expect_refusal(["HELIUM", "HELIUM 1 2"], "usage")
    expect reading(send("ann", "STATUS"), "helium") == "1000.000"

    // A low level stops ramps and jobs from starting, and survives a crash.
    rehearse(["FIELD 1.5", "SKIP 1290"])
    low = "OK state=holding output=0.000 magnet=250.000 field=1.500000 heater=off switch=closed helium=450.000 coil=4.200"
    expect_reply("helium 450", low)
    expect_refusal(["FIELD 0", "RAMP 250"], "low_helium")
    restart_after(:crash)
    for connection in ["ann", "setup"] { close(connection) }
    expect_reply("STATUS", low)
    expect_reply("JOB", "OK job=done from=0.000000 goal=1.500000")

    // A millilitre decides whether a job can start.
    rehearse(["HELIUM 521.449"])
    expect_reply(
      "PLAN FIELD 0",
      "OK current=0.000 seconds=1290 helium_needed=21.450 steps=match:600,warm:30,ramp:600,cool:60 refusal=low_helium",
    )
    rehearse(["HELIUM 521.45", "FIELD 0"])
    run_down = "OK state=holding output=0.000 magnet=0.000 field=0.000000 heater=off switch=closed"
    expect_reply("SKIP 1290", "{run_down} helium=500.000 coil=4.455")
    expect_reply("HELIUM 1000", "{run_down} helium=1000.000 coil=4.455")
    expect_reply("FILL", "{run_down} helium=1000.000 coil=4.455")

    // A coil that's out of the liquid warms until it quenches.
    rehearse(["FIELD 3", "SKIP 6090"])
    bare = "OK state=holding output=0.000 magnet=500.000 field=3.000000 heater=off switch=closed helium=380.000"
    expect_reply("HELIUM 380", "{bare} coil=4.200")
    expect_reply("SKIP 66", "{bare} coil=5.193")
    quenched = send("ann", "SKIP 1")
    at = reading(quenched, "at") else panic("there was no quench")
    dumped = "OK state=quenched output=0.000 magnet=0.000 field=0.000000 heater=off switch=closed"
    record =
      "quench=overheated at={at} dumped=500.000 energy=5000.000 helium_lost=380.000 peak=54.200"
    expect quenched == "{dumped} helium=0.000 coil=54.200 {record}"

    // More helium doesn't acknowledge the quench, or cool the coil at once.
    expect_reply("HELIUM 600", "{dumped} helium=600.000 coil=54.200 {record}")
    rehearse(["RESET", "HELIUM 0"])
    expect_reply("SKIP 3000", "{run_down} helium=0.000 coil=44.200")
    rehearse(["HELIUM 1000"])
    expect_refusal(["FIELD 1"], "coil_warm")
  })
}

test "when an instructor drains the vessel as an engineer starts, one of them gets low_helium" {
  (request, seconds, helium_left) =
    each(("RAMP 100", 200, "999.000"), ("FIELD 0.6", 490, "992.400"))
  with_server(() => {
    replies = simulate(only: [], () => tasks.map(["HELIUM 450", request], line => send(line, line)))
    expect replies.count(reply => reply.starts_with("ERR low_helium ")) == 1

    helium = reading(send("ann", "SKIP {seconds}"), "helium")
    expect helium == if replies[0].starts_with("OK ") { "450.000" } else { helium_left }
  })
}

test "a level that would starve a ramp is refused with advice of its own" {
  with_server(() => {
    rehearse(["RAMP 100"])
    expect_reply(
      "HELIUM 450",
      "ERR low_helium the ramp or job would end with less than 500 L, so wait for it or send HOLD",
    )
    rehearse(["HOLD", "HELIUM 450"])
    expect_reply(
      "RAMP 100",
      "ERR low_helium the ramp would end with less than 500 L of helium, so send FILL or go faster",
    )
  })
}

test "a magnet that's left in too little helium quenches by the clock, with nobody connected" {
  with_server_at(1, () => {
    rehearse(["FIELD 3", "SKIP 6090", "HELIUM 380"])
    close("setup")
    wait(66s)
    expect poll_amps("magnet") == 500
    wait(1s)
    expect reading(send("ann", "STATUS"), "quench") == "overheated"
  })
}
