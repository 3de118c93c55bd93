// What one engineer or instructor sees, word for word.
import server/scenarios { close }
import ./helpers {
  expect_refusal, expect_reply, reading, rehearse, restart_after, send, with_server,
}

with scenarios

test "a new supply has no current" {
  with_server(() => {
    expect send("ann", "STATUS")
      == "OK state=holding output=0.000 magnet=0.000 field=0.000000 heater=off switch=closed helium=1000.000 coil=4.200"
  })
}

test "a plan lists a leg for each band" {
  with_server(() => {
    expect send("ann", "PLAN 300")
      == "OK seconds=800 helium_needed=4.000 legs=0.000>200.000@0.500,200.000>300.000@0.250 refusal=none"
    expect send("ann", "PLAN 0") == "OK seconds=0 helium_needed=0.000 legs=none refusal=none"
  })
}

test "zeros after the last decimal that a number may have don't count" {
  with_server(() => {
    expect_reply(
      "PLAN FIELD 1.5000000",
      "OK current=250.000 seconds=1290 helium_needed=21.600 steps=warm:30,ramp:600,cool:60,park:600 refusal=none",
    )
    expect_reply(
      "PLAN 250.0000 0.2500",
      "OK seconds=1000 helium_needed=5.000 legs=0.000>200.000@0.250,200.000>250.000@0.250 refusal=none",
    )
  })
}

// ## Jobs

// Leaves the magnet on its own at 1.5 T, with a full vessel.
fn charge_to_half_field() { rehearse(["FIELD 1.5", "SKIP 1290", "FILL"]) }

test "a malformed field change starts no job" {
  with_server(() => {
    expect_reply("JOB", "OK job=none")
    expect_refusal(["FIELD 3.000001", "FIELD -1", "FIELD 1.0000001", "PLAN FIELD x"], "bad_field")
    expect_refusal(["FIELD 1 0"], "bad_rate")
    expect_refusal(["FIELD", "PLAN FIELD"], "usage")
    expect_reply("JOB", "OK job=none")
  })
}

test "one SKIP spans a whole job" {
  with_server(() => {
    expect_reply(
      "FIELD 3",
      "OK current=500.000 seconds=6090 helium_needed=105.600 steps=warm:30,ramp:3000,cool:60,park:3000",
    )
    expect_reply(
      "SKIP 6090",
      "OK state=holding output=0.000 magnet=500.000 field=3.000000 heater=off switch=closed helium=894.400 coil=4.200",
    )
    expect_reply("JOB", "OK job=done from=0.000000 goal=3.000000")
  })
}

test "a job with every step keeps the controls to itself" {
  with_server(() => {
    rehearse(["FIELD 3", "SKIP 6090"])
    expect_reply(
      "FIELD 1.5",
      "OK current=250.000 seconds=6090 helium_needed=90.750 steps=match:3000,warm:30,ramp:2400,cool:60,park:600",
    )
    warming = "OK state=settling output=500.000 magnet=500.000 field=3.000000 heater=on switch=warming helium=879.400 coil=4.200 remaining=30 step=warm goal=1.500000 job_remaining=3090"
    expect_reply("SKIP 3000", warming)
    expect_refusal(["HEATER OFF", "RAMP 0", "FIELD 1"], "busy")
    expect send("ann", "PLAN 0").ends_with(" refusal=busy")
    expect_reply("HEATER ON", warming)
    expect_reply(
      "SKIP 3089",
      "OK state=ramping output=0.500 magnet=250.000 field=1.500000 heater=off switch=closed helium=803.655 coil=4.200 target=0.000 remaining=1 progress=99% step=park goal=1.500000 job_remaining=1",
    )
    expect_reply(
      "SKIP 1",
      "OK state=holding output=0.000 magnet=250.000 field=1.500000 heater=off switch=closed helium=803.650 coil=4.200",
    )
  })
}

test "a job with no steps is done at once" {
  with_server(() => {
    charge_to_half_field()
    expect_reply("FIELD 1.5", "OK current=250.000 seconds=0 helium_needed=0.000 steps=none")
    expect_reply("JOB", "OK job=done from=1.500000 goal=1.500000")
  })
}

test "a job is refused if there's helium for all but its last step, and leaves no record" {
  with_server(() => {
    charge_to_half_field()
    rehearse(["FIELD 1.5"])
    expect_reply(
      "PLAN FIELD 1.995 0.005",
      "OK current=332.500 seconds=18120 helium_needed=503.400 steps=match:600,warm:30,ramp:16500,cool:60,park:930 refusal=low_helium",
    )
    expect_refusal(["FIELD 1.995 0.005"], "low_helium")
    expect_reply("JOB", "OK job=done from=1.500000 goal=1.500000")
  })
}

test "HOLD ends a job, and the next one starts from the open switch" {
  with_server(() => {
    charge_to_half_field()
    expect_reply(
      "FIELD 0.6",
      "OK current=100.000 seconds=1290 helium_needed=16.750 steps=match:600,warm:30,ramp:400,cool:60,park:200",
    )
    rehearse(["SKIP 730"])
    expect_reply(
      "HOLD",
      "OK state=holding output=225.000 magnet=225.000 field=1.350000 heater=on switch=open helium=993.550 coil=4.556",
    )
    expect_reply("JOB", "OK job=held from=1.500000 goal=0.600000 step=ramp")
    expect_reply(
      "FIELD 1.35",
      "OK current=225.000 seconds=560 helium_needed=2.800 steps=cool:60,park:500",
    )
    expect_reply(
      "SKIP 560",
      "OK state=holding output=0.000 magnet=225.000 field=1.350000 heater=off switch=closed helium=990.750 coil=4.200",
    )
  })
}

test "a restart ends a job, and the next one starts from the current that it left" {
  with_server(() => {
    rehearse(["FIELD 1.35", "SKIP 1090", "HELIUM 990.75"])
    expect_reply(
      "FIELD 3",
      "OK current=500.000 seconds=6090 helium_needed=93.250 steps=match:500,warm:30,ramp:2500,cool:60,park:3000",
    )
    rehearse(["SKIP 630"])
    restart_after(:crash)
    close("ann")
    expect_reply("JOB", "OK job=restarted from=1.350000 goal=3.000000 step=ramp")
    expect_reply(
      "SKIP 6000",
      "OK state=holding output=0.000 magnet=250.000 field=1.500000 heater=off switch=closed helium=984.800 coil=4.200",
    )
    expect_reply(
      "FIELD 0",
      "OK current=0.000 seconds=1290 helium_needed=21.450 steps=match:600,warm:30,ramp:600,cool:60",
    )
  })
}

test "a quench ends a job, whose record outlasts RESET, HOLD and a restart" {
  with_server(() => {
    charge_to_half_field()
    rehearse(["FIELD 0", "SKIP 10"])
    quenched = send("ann", "QUENCH")
    expect quenched.starts_with("OK state=quenched ") and quenched.ends_with(" peak=16.700")
    expect reading(quenched, "dumped") == "250.000" and reading(quenched, "step") is none
    expect_refusal(["FIELD 1"], "quenched")
    record = "OK job=quenched from=1.500000 goal=0.000000 step=match"
    expect_reply("JOB", record)
    rehearse(["RESET", "HOLD"])
    expect_reply("JOB", record)
    restart_after(:crash)
    close("ann")
    expect_reply("JOB", record)
  })
}

// ## Drills

const run_down: Str =
  "OK state=holding output=0.000 magnet=0.000 field=0.000000 heater=off switch=closed"

test "a malformed level changes nothing" {
  with_server(() => {
    expect_refusal(["HELIUM 1000.001", "HELIUM -1", "HELIUM 450.0001", "HELIUM full"], "bad_level")
    expect_refusal(["HELIUM", "HELIUM 1 2"], "usage")
    expect reading(send("ann", "STATUS"), "helium") == "1000.000"
  })
}

test "a low level stops ramps and jobs from starting, and survives a crash" {
  with_server(() => {
    rehearse(["FIELD 1.5", "SKIP 1290"])
    low = "OK state=holding output=0.000 magnet=250.000 field=1.500000 heater=off switch=closed helium=450.000 coil=4.200"
    expect_reply("helium 450", low)
    expect_refusal(["FIELD 0", "RAMP 250"], "low_helium")
    restart_after(:crash)
    close("ann")
    expect_reply("STATUS", low)
    expect_reply("JOB", "OK job=done from=0.000000 goal=1.500000")
  })
}

test "a millilitre decides whether a job can start" {
  with_server(() => {
    charge_to_half_field()
    rehearse(["HELIUM 521.449"])
    expect_reply(
      "PLAN FIELD 0",
      "OK current=0.000 seconds=1290 helium_needed=21.450 steps=match:600,warm:30,ramp:600,cool:60 refusal=low_helium",
    )
    rehearse(["HELIUM 521.45", "FIELD 0"])
    expect_reply("SKIP 1290", "{run_down} helium=500.000 coil=4.455")
    expect_reply("HELIUM 1000", "{run_down} helium=1000.000 coil=4.455")
    expect_reply("FILL", "{run_down} helium=1000.000 coil=4.455")
  })
}

test "a coil that's out of the liquid warms until it quenches" {
  with_server(() => {
    rehearse(["FIELD 3", "SKIP 6090"])
    bare = "OK state=holding output=0.000 magnet=500.000 field=3.000000 heater=off switch=closed helium=380.000"
    expect_reply("HELIUM 380", "{bare} coil=4.200")
    expect_reply("SKIP 66", "{bare} coil=5.193")
    quenched = send("ann", "SKIP 1")
    at = reading(quenched, "at") else panic("there was no quench")
    dumped = "OK state=quenched output=0.000 magnet=0.000 field=0.000000 heater=off switch=closed"
    record =
      "quench=overheated at={at} dumped=500.000 energy=5000.000 helium_lost=380.000 peak=54.200"
    expect quenched == "{dumped} helium=0.000 coil=54.200 {record}"

    // More helium doesn't acknowledge the quench, or cool the coil at once.
    expect_reply("HELIUM 600", "{dumped} helium=600.000 coil=54.200 {record}")
    rehearse(["RESET", "HELIUM 0"])
    expect_reply("SKIP 3000", "{run_down} helium=0.000 coil=44.200")
    rehearse(["HELIUM 1000"])
    expect_refusal(["FIELD 1"], "coil_warm")
  })
}

test "a level that would starve a ramp is refused with advice of its own" {
  with_server(() => {
    rehearse(["RAMP 100"])
    expect_reply(
      "HELIUM 450",
      "ERR low_helium the ramp or job would end with less than 500 L, so wait for it or send HOLD",
    )
    rehearse(["HOLD", "HELIUM 450"])
    expect_reply(
      "RAMP 100",
      "ERR low_helium the ramp would end with less than 500 L of helium, so send FILL or go faster",
    )
  })
}

test "even in a job's last second, a low level has to wait for HOLD" {
  with_server(() => {
    rehearse(["FIELD 3", "SKIP 6089"])
    expect_reply(
      "HELIUM 450",
      "ERR low_helium the ramp or job would end with less than 500 L, so wait for it or send HOLD",
    )
    rehearse(["HOLD"])
    expect_reply(
      "HELIUM 450",
      "OK state=holding output=0.500 magnet=500.000 field=3.000000 heater=off switch=closed helium=450.000 coil=4.200",
    )
    expect_reply(
      "FIELD 3",
      "ERR low_helium the ramp would end with less than 500 L of helium, so send FILL or go faster",
    )
    expect_reply("JOB", "OK job=held from=0.000000 goal=3.000000 step=park")
  })
}
