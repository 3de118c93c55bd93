// Rehearsals, as an engineer would type them.
import ./cryostat { Level }
import ./units { Amps, Current }

// Sends each line in turn, and returns the reply to the last.
fn Supply.send(edit self, lines: [Str]) -> Text {
  var reply = ""
  for line in lines {
    reply = match protocol.parse(line) {
      :query(query) => answer(self, query)
      :command(command) => run(edit self, command, Moment.epoch())
    }
  }

  reply
}

// Whether a reply has each of these words.
fn shows(reply: Str, words: Str) -> Bool { words.words().all(word => reply.words().has(word)) }

test "polls show a ramp's progress, and it arrives when the plan said" {
  var supply = Supply()
  expect shows(supply.send(["RAMP 300"]), "seconds=800")
  expect shows(supply.send(["STATUS"]), "state=ramping target=300.000 remaining=800 progress=0%")
  expect shows(supply.send(["SKIP 400"]), "output=200.000 remaining=400 progress=50%")
  expect shows(supply.send(["SKIP 399"]), "output=299.750 remaining=1 progress=99%")
  expect shows(supply.send(["SKIP 1"]), "state=holding output=300.000")
}

test "a skip that runs past the end of a ramp leaves it at its target" {
  var supply = Supply()
  status = supply.send(["HEATER ON", "SKIP 30", "RAMP 100", "SKIP 1200"])

  // The ramp's 200 s boil 6 L, and the leads and the heater boil 15 L in the other 1,000 s.
  expect shows(status, "state=holding output=100.000 magnet=100.000 helium=978.700")
}

test "HOLD stops a ramp where it is, and another can start from there" {
  var supply = Supply()
  expect shows(
    supply.send(["RAMP 300", "SKIP 10", "HOLD", "SKIP 10"]),
    "state=holding output=5.000",
  )
  expect shows(supply.send(["RAMP 0 0.1", "SKIP 10"]), "output=4.000 remaining=40")
}

test "a ramp to the present current is over at once" {
  var supply = Supply()
  expect shows(supply.send(["RAMP 0", "STATUS"]), "state=holding")
}

test "HELP shows how each command is written" {
  var supply = Supply()
  expect supply.send(["HELP"]).starts_with("OK STATUS, PLAN amps [rate], RAMP amps [rate], HOLD, ")
  expect supply.send(["HELP"]).ends_with(", PLAN FIELD tesla [rate], FIELD tesla [rate], JOB, HELP")
  expect supply.send(["HELP"]).contains(", FILL, HELIUM litres, QUENCH, ")
}

test "PLAN starts nothing" {
  var supply = Supply()
  _ = supply.send(["PLAN 300", "PLAN FIELD 3"])
  expect supply == Supply()
}

// ## The switch

// A magnet that carries this current by itself, with the supply run down to zero.
fn persistent_at(amps: Str) -> Supply {
  var supply = Supply()
  _ = supply.send(["HEATER ON", "SKIP 30", "RAMP {amps}", "SKIP 3000"])
  _ = supply.send(["HEATER OFF", "SKIP 60", "RAMP 0", "SKIP 3000"])
  supply
}

test "the current goes on circulating once the supply has run down" {
  var supply = persistent_at("500")
  expect shows(
    supply.send(["SKIP 86400"]),
    "output=0.000 magnet=500.000 field=3.000000 switch=closed",
  )
}

test "behind a closed switch, a ramp is planned and followed from the output" {
  var supply = persistent_at("300")
  _ = supply.send(["RAMP 100", "SKIP 200"])
  plan = "OK seconds=400 helium_needed=2.000 legs=100.000>200.000@0.500,200.000>250.000@0.250"
  expect supply.send(["PLAN 250"]) == "{plan} refusal=none"
  expect supply.send(["RAMP 250"]) == plan
  expect shows(supply.send(["SKIP 100"]), "output=150.000 remaining=300 progress=25%")
}

test "the heater is refused until the currents match to the milliamp" {
  var supply = persistent_at("250")
  _ = supply.send(["RAMP {each("0", "249.999", "250.001")}", "SKIP 3000"])
  expect supply.send(["HEATER ON"]) fails Refusal.mismatch
  expect shows(supply.send(["RAMP 250", "SKIP 3000", "HEATER ON"]), "heater=on switch=warming")
  expect shows(supply.send(["SKIP 30", "RAMP 100", "SKIP 3000"]), "output=100.000 magnet=100.000")
}

test "the heater is refused while a ramp is only passing the magnet's current" {
  var supply = persistent_at("100")
  expect shows(supply.send(["RAMP 150", "SKIP 200"]), "output=100.000 magnet=100.000")
  expect supply.send(["HEATER ON"]) fails Refusal.ramping
}

test "a ramp has to wait 30 s for the switch to open, and 60 s for it to close" {
  var supply = Supply()
  expect shows(supply.send(["HEATER ON", "SKIP 29"]), "state=settling switch=warming remaining=1")
  expect supply.send(["RAMP 1"]) fails Refusal.settling
  expect shows(supply.send(["SKIP 1"]), "state=holding switch=open")

  expect shows(supply.send(["HEATER OFF", "SKIP 59"]), "heater=off switch=cooling remaining=1")
  expect supply.send(["RAMP 1"]) fails Refusal.settling
  expect shows(supply.send(["SKIP 1"]), "state=holding switch=closed")
}

test "the heater stays on through a ramp" {
  var supply = Supply()
  expect shows(supply.send(["HEATER ON", "SKIP 30", "RAMP 10", "HEATER ON"]), "switch=open")
  expect supply.send(["HEATER OFF"]) fails Refusal.ramping
}

test "repeating a heater command doesn't start the wait again, but reversing it does" {
  var supply = Supply()
  expect shows(supply.send(["HEATER ON", "SKIP 10", "HEATER ON"]), "remaining=20")
  expect shows(supply.send(["HEATER OFF", "SKIP 10", "HEATER OFF"]), "remaining=50")
  expect shows(supply.send(["HEATER ON"]), "remaining=30")
}

// ## Helium

test "a ramp boils what its plan said, and more with the magnet connected" {
  var supply = Supply()
  expect shows(supply.send(["PLAN 500"]), "helium_needed=15.000")
  expect shows(supply.send(["HEATER ON", "SKIP 30"]), "helium=999.700")
  expect shows(supply.send(["RAMP 500"]), "helium_needed=90.000")
  expect shows(supply.send(["SKIP 3000"]), "magnet=500.000 helium=909.700")
}

test "a ramp may end on the reserve exactly, but not below it" {
  var supply = Supply()
  expect shows(supply.send(["HEATER ON", "SKIP 49400"]), "helium=506.000")
  expect shows(supply.send(["PLAN 100.001"]), "helium_needed=6.030 refusal=low_helium")
  expect supply.send(["RAMP 100.001"]) fails Refusal.low_helium
  expect shows(supply.send(["RAMP 100", "SKIP 200"]), "magnet=100.000 helium=500.000")

  expect supply.send(["RAMP 0"]) fails Refusal.low_helium
  expect shows(supply.send(["FILL", "RAMP 0", "SKIP 200"]), "magnet=0.000 helium=994.000")
}

test "a ramp can be too slow for even a full vessel" {
  var supply = Supply()
  expect shows(supply.send(["PLAN 500 0.001"]), "seconds=500000 helium_needed=2500.000")
  expect supply.send(["RAMP 500 0.001"]) fails Refusal.low_helium
  expect Refusal.low_helium.explanation.contains("faster")
}

test "a magnet that is left alone loses no helium" {
  var supply = persistent_at("500")
  expect shows(supply.send(["FILL", "SKIP 86400"]), "helium=1000.000")
}

test "a heater that is left on boils the vessel dry" {
  var supply = Supply()
  expect shows(supply.send(["HEATER ON", "SKIP 86400", "SKIP 86400"]), "helium=0.000")
}

// ## The coil's temperature

test "the heater and a ramp warm the coil, and it cools again afterward" {
  var supply = Supply()
  expect shows(supply.send(["HEATER ON", "SKIP 600"]), "coil=4.300")
  expect shows(supply.send(["RAMP 500", "SKIP 1"]), "coil=4.304")
  expect shows(supply.send(["SKIP 2999"]), "coil=4.700")
  expect shows(supply.send(["HEATER OFF", "SKIP 60", "RAMP 0", "SKIP 600"]), "coil=4.200")
}

test "a coil that was out of the liquid has to cool before it's ramped" {
  var supply = Supply()
  expect shows(supply.send(["HEATER ON", "SKIP 60000"]), "helium=400.000 coil=4.300")
  expect shows(supply.send(["SKIP 86400"]), "helium=0.000 coil=44.300")
  expect supply.send(["FILL", "RAMP 1"]) fails Refusal.coil_warm
  expect shows(supply.send(["SKIP 600", "RAMP 1"]), "seconds=2")
}

// ## Quenches

test "polls show a quench until it's acknowledged, and its record is kept after that" {
  record = "quench=button dumped=500.000 energy=5000.000 helium_lost=625.000 peak=54.200"
  var supply = persistent_at("500")
  expect supply.send(["RECORD"]) == "OK quench=none"
  expect shows(supply.send(["FILL", "QUENCH"]), "magnet=0.000 helium=375.000 coil=54.200 {record}")
  expect shows(supply.send(["SKIP 86400", "FILL", "STATUS"]), "state=quenched {record}")
  expect supply.send([each("HEATER ON", "RAMP 1")]) fails Refusal.quenched

  expect shows(supply.send(["RESET"]), "state=holding")
  expect shows(supply.send(["RECORD"]), record)
}

test "after a quench, the magnet needs helium and time before it can be ramped" {
  var supply = persistent_at("500")
  _ = supply.send(["QUENCH", "RESET", "HEATER ON", "SKIP 30"])
  expect supply.send(["RAMP 500"]) fails Refusal.low_helium
  expect supply.send(["FILL", "RAMP 500"]) fails Refusal.coil_warm
  expect shows(supply.send(["SKIP 600", "RAMP 500", "SKIP 3000"]), "state=holding magnet=500.000")
}

test "a quench ends a ramp, and trips the output and the heater" {
  var supply = Supply()
  status = supply.send(["HEATER ON", "SKIP 30", "RAMP 300", "SKIP 200", "QUENCH"])
  expect shows(status, "state=quenched output=0.000 heater=off switch=cooling dumped=100.000")
  expect shows(supply.send(["RESET", "SKIP 60"]), "state=holding output=0.000 switch=closed")
}

test "a heater that is left on uncovers the coil, which quenches" {
  var supply = Supply()
  _ = supply.send(["HEATER ON", "SKIP 30", "RAMP 500", "SKIP 3000"])
  expect shows(supply.send(["SKIP 34500"]), "state=holding magnet=500.000 helium=392.200")
  expect shows(
    supply.send(["SKIP 300"]),
    "state=quenched quench=overheated dumped=500.000 helium=0.000",
  )
}

test "a ramp arrives before its heater causes a quench, even within one skip" {
  var supply = Supply()
  status = supply.send(["HEATER ON", "SKIP 30", "RAMP 500", "SKIP 86400"])
  expect shows(status, "state=quenched quench=overheated dumped=500.000")
}

test "pressing the button again doesn't overwrite the record" {
  var supply = persistent_at("10")
  _ = supply.send(["QUENCH"])
  expect supply.send(["QUENCH"]) fails Refusal.no_current
  expect shows(supply.send(["RECORD"]), "dumped=10.000")
}

// ## Jobs

test "a job's quote leaves out the steps that take no time" {
  var supply = Supply()
  expect supply.send(["PLAN FIELD 1"])
    == "OK current=166.667 seconds=758 helium_needed=12.290 steps=warm:30,ramp:334,cool:60,park:334 refusal=none"
  expect supply.send(["PLAN FIELD 0.000003"])
    == "OK current=0.001 seconds=92 helium_needed=0.635 steps=warm:30,ramp:1,cool:60,park:1 refusal=none"
  expect supply.send(["PLAN FIELD 0"])
    == "OK current=0.000 seconds=0 helium_needed=0.000 steps=none refusal=none"
}

test "a magnet that already has the current isn't reconnected" {
  var supply = persistent_at("250")
  expect shows(supply.send(["RAMP 100", "SKIP 200", "PLAN FIELD 1.5 0.001"]), "steps=park:200")
}

test "a job is costed as if any ramp had stopped and the switch had settled" {
  var supply = persistent_at("100")
  expect shows(
    supply.send(["RAMP 100", "SKIP 50", "PLAN FIELD 0"]),
    "steps=match:150,warm:30,ramp:200,cool:60 refusal=ramping",
  )
  expect shows(
    supply.send(["SKIP 150", "HEATER ON", "SKIP 10", "PLAN FIELD 0"]),
    "steps=ramp:200,cool:60 refusal=settling",
  )
  expect shows(
    supply.send(["HEATER OFF", "SKIP 10", "PLAN FIELD 0"]),
    "steps=warm:30,ramp:200,cool:60 refusal=settling",
  )
  expect shows(supply.send(["PLAN FIELD 0.6"]), "steps=park:200 refusal=settling")
}

test "a job is refused as a ramp is, in the same order" {
  (setup, reason) = each(
    ("FIELD 1", "busy"),
    ("RAMP 500,SKIP 3000,FIELD 1", "busy"),
    ("QUENCH", "quenched"),
    ("RAMP 500", "ramping"),
    ("RAMP 500,SKIP 3000,HEATER ON", "settling"),
    ("QUENCH,RESET", "low_helium"),
    ("QUENCH,RESET,FILL", "coil_warm"),
  )
  var supply = persistent_at("500")
  _ = supply.send(setup.split(',').list())
  for line in ["PLAN 0", "PLAN FIELD 0"] { expect shows(supply.send([line]), "refusal={reason}") }

  before = copy supply
  reply = supply.send([each("RAMP 0", "FIELD 0")]) catch Refusal(given) { Text(given.word) }
  expect reply == reason and supply == before
}

test "a job may end on the reserve exactly, but not below it" {
  var supply = Supply()
  expect shows(supply.send(["HEATER ON", "SKIP 49270"]), "helium=507.300")
  expect supply.send(["FIELD 0.600003"]) fails Refusal.low_helium
  expect shows(supply.send(["FIELD 0.6", "SKIP 86400"]), "magnet=100.000 helium=500.000")
}

test "in each step of a job, only a change to the heater is refused" {
  (seconds, same, other) = each(
    (1, "OFF", "ON"),
    (200, "ON", "OFF"),
    (230, "ON", "OFF"),
    (330, "OFF", "ON"),
    (390, "OFF", "ON"),
  )
  var supply = persistent_at("100")
  status = supply.send(["FIELD 0.3", "SKIP {seconds}"])
  expect supply.send(["HEATER {other}"]) fails Refusal.busy
  expect supply.send(["HEATER {same}", "RESET"]) == status
  expect shows(supply.send(["FILL", "SKIP {490 - seconds}"]), "state=holding magnet=50.000")
}

test "after HOLD, a job's switch goes on settling, and its next step never begins" {
  var supply = Supply()
  expect shows(supply.send(["FIELD 0.6", "SKIP 10", "HOLD"]), "switch=warming remaining=20")
  expect shows(supply.send(["SKIP 500"]), "state=holding magnet=0.000 heater=on switch=open")
  expect shows(supply.send(["FIELD 0.6", "SKIP 210", "HOLD"]), "switch=cooling remaining=50")
  expect shows(supply.send(["SKIP 500"]), "state=holding output=100.000 switch=closed")
}

test "polls and JOB name each step, from its first second to its last" {
  (step, first, last) = each(
    ("match", 0, 199),
    ("warm", 200, 229),
    ("ramp", 230, 329),
    ("cool", 330, 389),
    ("park", 390, 489),
  )
  elapsed = each(first, last)
  var supply = persistent_at("100")
  _ = supply.send(["FIELD 0.3"])
  if elapsed > 0 { _ = supply.send(["SKIP {elapsed}"]) }

  ending = " step={step} goal=0.300000 job_remaining={490 - elapsed}"
  expect supply.send([each("STATUS", "FILL", "RESET")]).ends_with(ending)
  expect supply.send(["JOB"]) == "OK job=running from=0.600000 goal=0.300000 step={step}"

  (command, outcome) = each(("HOLD", "held"), ("QUENCH", "quenched"))
  expect not supply.send([command]).contains("step=")
  expect supply.send(["SKIP 86400", "RESET", "FILL", "HOLD", "JOB"])
    == "OK job={outcome} from=0.600000 goal=0.300000 step={step}"
}

test "a job's goal is the field of its current, and not the one that was typed" {
  var supply = Supply()
  expect shows(supply.send(["FIELD 1", "STATUS"]), "goal=1.000002")
  expect supply.send(["SKIP 758", "JOB"]) == "OK job=done from=0.000000 goal=1.000002"
}

test "a button that has nothing to dump doesn't end a job" {
  var supply = Supply()
  expect supply.send(["FIELD 1", "QUENCH"]) fails Refusal.no_current
  expect shows(supply.send(["JOB"]), "job=running")
}

// A job by hand, for this many seconds. Each command is sent as soon as the one before has
// finished.
fn Supply.by_hand(edit self, target: Current, rate: Amps, seconds: Int) {
  lines = ["RAMP {@magnet}", "HEATER ON", "RAMP {target} {rate}", "HEATER OFF", "RAMP 0"]
  first = if @magnet == target { 4 } else { 0 }
  var seconds_left = seconds
  for line in lines[first..] {
    _ = @send([line])
    remaining = @ramp?.course.seconds(@output) else @switch.seconds_to_settle() else 0
    if remaining > seconds_left { break }
    @advance(remaining, Moment.epoch())
    seconds_left -= remaining
  }

  @advance(seconds_left, Moment.epoch())
}

type Skip = Int where 1 <= it <= 2_500
type Brisk = Int where 50 <= it <= 600  // in milliamps a second, for which there's always helium

test "however it's skipped, a job reads as if it were done by hand" (
  from: Current,
  to: Current,
  rate: Brisk,
  skips: [Skip; 6],
) {
  start = persistent_at("{from}")
  var supply = copy start, elapsed = 0
  _ = supply.send(["FIELD {units.field(to)} {Amps.units(rate)}"])
  for seconds in skips {
    elapsed += seconds
    var manual = copy start
    manual.by_hand(to, Amps.units(rate), elapsed)
    status = supply.send(["SKIP {seconds}"])
    expect status.cut_text(" step=").0 == manual.send(["STATUS"])
  }
}

// ## Drills

test "HELIUM can leave a running ramp just the helium to finish, but no less" {
  (setup, least, short, magnet) = each(
    ("RAMP 100,SKIP 50", "500.750", "500.749", "0.000"),
    ("HEATER ON,SKIP 30,RAMP 100,SKIP 50", "504.500", "504.499", "100.000"),
  )
  var supply = Supply()
  status = supply.send(setup.split(',').list())
  expect supply.send(["HELIUM {each(short, "0")}"]) fails Refusal.helium_in_use
  expect supply.send(["STATUS"]) == status

  expect shows(supply.send(["HELIUM {least}"]), "state=ramping helium={least} remaining=150")
  expect shows(supply.send(["SKIP 150"]), "output=100.000 magnet={magnet} helium=500.000")
}

test "in each step of a job, HELIUM has to leave enough for all the rest" {
  (seconds, least, short) = each(
    (100, "504.750", "504.749"),
    (200, "504.250", "504.249"),
    (230, "503.800", "503.799"),
    (330, "500.800", "500.799"),
    (489, "500.005", "500.004"),
  )
  var supply = persistent_at("100")
  status = supply.send(["FIELD 0.3", "SKIP {seconds}"])
  expect supply.send(["HELIUM {each(short, "0")}"]) fails Refusal.helium_in_use
  expect supply.send(["STATUS"]) == status

  expect shows(supply.send(["HELIUM {least}"]), "helium={least} job_remaining={490 - seconds}")
  expect shows(supply.send(["SKIP 86400"]), "state=holding magnet=50.000 helium=500.000")
  expect shows(supply.send(["JOB"]), "job=done")
}

test "once a ramp or a job is held or over, HELIUM can empty the vessel" {
  var supply = persistent_at("100")
  _ = supply.send([each("RAMP 100", "FIELD 0.3"), "SKIP 10", each("HOLD", "SKIP 480")])
  coil = supply.coil
  expect shows(supply.send(["HELIUM 0"]), "state=holding helium=0.000 coil={coil}")
}

test "a switch that's settling by hand goes on doing so, and its coil can quench meanwhile" {
  var supply = persistent_at("500")
  _ = supply.send(["RAMP 500", "SKIP 3000", "HEATER ON", "SKIP 10"])
  expect shows(supply.send(["HELIUM 0"]), "switch=warming remaining=20 helium=0.000")
  expect shows(supply.send(["SKIP 3"]), "quench=overheated dumped=500.000 helium_lost=0.000")
}

test "README.md's drill runs as written" {
  var supply = Supply()
  _ = supply.send(["FIELD 3", "SKIP 6090"])
  expect supply.send(["HELIUM 450", "FIELD 0"]) fails Refusal.low_helium
  expect shows(supply.send(["HELIUM 380", "SKIP 120"]), "state=quenched quench=overheated")
  expect shows(supply.send(["RESET", "FILL", "SKIP 3000"]), "state=holding coil=4.200")
}

// ## Advice

// Sends a line, and does what each refusal says to. Returns whether it was accepted in the end.
fn Supply.insist(edit self, request: Str) -> Bool {
  var line = Text(request)
  for _ in 0..Refusal.all.count(reason => reason.kind is :interlock) {
    _ = @send([line]) catch Refusal(reason) {
      expect reason.kind is :interlock

      advice = reason.explanation
      if advice.contains("faster") { line = line.words().list().first_items(2).join(" ") }
      if advice.cut_text("send ").1 is some(rest) {
        _ = @send([rest.cut(' ').0])
      } else if advice.contains("ramp to that") {
        if not @insist("RAMP {@magnet}") { return false }
        _ = @send(["SKIP 3000"])
      } else {
        _ = @send(["SKIP 600"])
      }

      continue
    }

    return true
  }

  false
}

type Milliamps = Int where 1 <= it <= 600

test "an engineer who follows each refusal's advice gets through" (to: Current, rate: Milliamps) {
  var supply = persistent_at("500")
  setup = each("STATUS", "RAMP 100", "QUENCH", "RAMP 1,SKIP 80000", "RAMP 500,SKIP 3000,HEATER ON")
  _ = supply.send(setup.split(',').list())
  expect supply.insist(each("HEATER ON", "HEATER OFF", "RAMP {to} {Amps.units(rate)}"))
}

test "that advice also gets a job through, and gets past one" (to: Current, rate: Milliamps) {
  var supply = persistent_at("500")
  setup = each("STATUS", "RAMP 100", "QUENCH", "FIELD 1", "FIELD 1,SKIP 3010")
  _ = supply.send(setup.split(',').list())
  expect supply.insist(each("HEATER ON", "FIELD {units.field(to)} {Amps.units(rate)}"))
}

test "that advice also gets any level set" (level: Level) {
  var supply = persistent_at("500")
  _ = supply.send([each("RAMP 100", "FIELD 1")])
  expect supply.insist("HELIUM {level}") and supply.helium == level
}
