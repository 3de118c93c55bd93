// Scenes about starting and stopping. The rest are in scenes/, with a file for each subject.
import server/scenarios { checkpoint, send_sigterm, set_disk_fault, start, wait }
import ./scenes/helpers {
  expect_refusal, expect_reply, reading, rehearse, restart_after, send, Stop, switch_to_folder,
  with_server, with_server_at,
}

with scenarios

// Only this file can name `main`, so every scene starts it through here.
pub fn run_main(arguments: [Text], scenario: fn()) {
  scenarios.run(main, settings: arguments, scenario)
}

// ## Starting and stopping

test "the server doesn't start if it can't save its restart" {
  with_server(() => {
    rehearse(["HEATER ON", "SKIP 30", "RAMP 300", "SKIP 100"])
    send_sigterm()
    since = checkpoint()
    set_disk_fault(:error)
    start([])
    expect since.exit_codes() == [1]

    set_disk_fault(:ok)
    start([])
    expect send("ann", "STATUS").starts_with("OK state=holding output=0.000 magnet=50.000 ")
  })
}

test "each data folder remembers its own magnet" {
  with_server(() => {
    rehearse(["HEATER ON", "SKIP 30", "RAMP 100", "SKIP 200"])
    switch_to_folder("other")
    expect reading(send("ann", "STATUS"), "magnet") == "0.000"
    switch_to_folder("data")
    expect reading(send("bob", "STATUS"), "magnet") == "100.000"
  })
}

test "a shutdown doesn't wait for an idle client" {
  with_server(() => {
    expect send("ann", "STATUS").starts_with("OK ")
    since = checkpoint()
    send_sigterm()
    expect since.exit_codes() == [0]
    expect checkpoint().at - since.at < 1000
  })
}

test "a shutdown in the middle of a running ramp is clean" {
  with_server_at(1, () => {
    rehearse(["RAMP 200"])
    wait(3s)
    since = checkpoint()
    send_sigterm()
    expect since.exit_codes() == [0]
  })
}

// ## Restarts

test "the magnet's current survives a restart, and the heater needs a match again" {
  with_server(() => {
    rehearse(["HEATER ON", "SKIP 30", "RAMP 321.123", "SKIP 3000", "HEATER OFF", "SKIP 60"])
    restart_after(each(Stop.all))

    expect send("ann", "STATUS").contains(" output=0.000 magnet=321.123 ")
    expect send("ann", "HEATER ON").starts_with("ERR mismatch ")
    for request in ["RAMP 321.123", "SKIP 3000"] { expect send("ann", request).starts_with("OK ") }
    expect reading(send("ann", "HEATER ON"), "heater") == "on"
  })
}

test "a restart in the middle of a ramp traps the current that the last poll showed" {
  with_server(() => {
    rehearse(["HEATER ON", "SKIP 30", "RAMP 300", "SKIP 101"])
    expect reading(send("ann", "STATUS"), "magnet") == "50.500"
    restart_after(each(Stop.all))

    status = send("bob", "SKIP 100")
    expect status.starts_with("OK state=holding output=0.000 magnet=50.500 ")
    expect status.contains(" heater=off switch=closed")
  })
}

test "a restart closes a switch that was warming, and leaves a finished job's record alone" {
  with_server(() => {
    rehearse(["FIELD 0.6", "SKIP 490", "RAMP 100", "SKIP 200", "HEATER ON", "SKIP 10"])
    restart_after(:crash)

    expect_reply(
      "STATUS",
      "OK state=holding output=0.000 magnet=100.000 field=0.600000 heater=off switch=closed helium=991.250 coil=4.210",
    )
    expect_refusal(["HEATER ON"], "mismatch")
    expect_reply("JOB", "OK job=done from=0.000000 goal=0.600000")
  })
}

test "a restart doesn't acknowledge a quench, refill the helium or cool the coil" {
  with_server(() => {
    rehearse(["HEATER ON", "SKIP 30", "RAMP 100", "SKIP 200", "QUENCH"])
    record = send("ann", "RECORD").trim_prefix("OK ")
    expect reading(record, "dumped") == "100.000"
    restart_after(each(Stop.all))

    status = send("bob", "STATUS")
    expect status.starts_with("OK state=quenched ") and status.ends_with(record)
    expect status.contains(" helium=968.700 coil=6.200 ")
  })
}

test "a restart ends a job in any step, and the next restart leaves its record alone" {
  (seconds, step, magnet) = each(
    (100, "match", "100.000"),
    (210, "warm", "100.000"),
    (280, "ramp", "75.000"),
    (340, "cool", "50.000"),
    (400, "park", "50.000"),
  )
  stop = each(Stop.all)
  with_server(() => {
    rehearse(["FIELD 0.6", "SKIP 490", "FIELD 0.3", "SKIP {seconds}"])
    for name in ["ann", "bob"] {
      restart_after(stop)
      expect send(name, "SKIP 1000").starts_with("OK state=holding output=0.000 magnet={magnet} ")
      expect send(name, "JOB") == "OK job=restarted from=0.600000 goal=0.300000 step={step}"
    }
  })
}
