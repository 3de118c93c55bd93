// Time that passes by itself.
import time
import server/scenarios { close, kill, move_clock, set_disk_fault, start, wait }
import /src/units { Amps }
import ./helpers { poll_amps, reading, rehearse, send, with_server_at }

with scenarios

test "a ramp runs at the chosen speed, with nobody connected" {
  speed = each(1, 10)
  with_server_at(speed, () => {
    rehearse(["RAMP 200"])
    close("setup")
    wait(20s)
    expect poll_amps("output") == Amps(10 * speed)
  })
}

test "at top speed, a ramp stops at its target" {
  with_server_at(3_600, () => {
    rehearse(["HEATER ON", "SKIP 30", "RAMP 321.123"])
    wait(2s)
    expect send("ann", "STATUS").starts_with("OK state=holding output=321.123 magnet=321.123 ")
  })
}

test "a job ends the same at any speed, with nobody connected" {
  speed = each(1, 7, 3_600)
  with_server_at(speed, () => {
    expect send("setup", "FIELD 0.06").starts_with("OK current=10.000 seconds=130 ")
    close("setup")
    wait(130.ceil_div(speed) * 1s)
    expect send("ann", "STATUS").starts_with(
      "OK state=holding output=0.000 magnet=10.000 field=0.060000 heater=off switch=closed helium=998.700 "
    )
  })
}

test "a magnet that's left in too little helium quenches by the clock, with nobody connected" {
  with_server_at(1, () => {
    rehearse(["FIELD 3", "SKIP 6090", "HELIUM 380"])
    close("setup")
    wait(66s)
    expect poll_amps("magnet") == 500
    wait(1s)
    expect reading(send("ann", "STATUS"), "quench") == "overheated"
  })
}

test "time stands still while the server is stopped" {
  with_server_at(1, () => {
    rehearse(["HEATER ON", "SKIP 30", "RAMP 100", "SKIP 200"])
    quenched = send("ann", "QUENCH")
    kill()
    wait(1h)
    start([])
    status = send("bob", "STATUS")
    expect reading(quenched, "coil") == "6.200" and reading(status, "coil") == "6.200"
  })
}

// ## The date

test "setting the date doesn't move a ramp" {
  with_server_at(1, () => {
    rehearse(["RAMP 200"])
    move_clock(each(24h, -24h))
    wait(10s)
    expect poll_amps("output") == 5
  })
}

test "a quench is dated by the real clock, whatever caused it" {
  (speed, request) = each((0, "QUENCH"), (0, "SKIP 86400"), (3_600, "STATUS"))
  with_server_at(speed, () => {
    rehearse(["HEATER ON", "SKIP 30", "RAMP 500", "SKIP 3000"])
    began = Clock.now()
    rehearse([request])
    wait(15s)
    at = reading(send("ann", "RECORD"), "at") else panic("there was no quench")
    expect time.parse(at) is some(moment) and began <= moment <= began + 15s
  })
}

// ## A slow or full disk

test "on a slow disk, a ramp still arrives when its plan said" {
  with_server_at(1, () => {
    expect send("ann", "RAMP 50").starts_with("OK seconds=100 ")
    set_disk_fault(:slow(100ms))  // A minute in, one save waits for seven syncs.
    wait(101s)
    expect poll_amps("output") == 50
  })
}

type SyncMs = Int where 0 <= it <= 980  // The rest of a save takes a few milliseconds too.
type StallSeconds = Int where 1 <= it <= 9

test "time keeps pace while each save takes under a second" (syncs: [SyncMs; 8]) {
  with_server_at(1, () => {
    rehearse(["RAMP 200"])
    for ms in syncs {
      set_disk_fault(:slow(ms * 1ms))
      wait(2s)
    }

    set_disk_fault(:ok)
    wait(4s)
    expect poll_amps("output") == 10
  })
}

test "a longer save loses just the seconds that it spans" (stall: StallSeconds, ms: SyncMs) {
  with_server_at(1, () => {
    rehearse(["RAMP 200"])
    set_disk_fault(:slow(stall * 1s + ms * 1ms))
    wait(1s)
    set_disk_fault(:ok)
    wait(19s)
    expect poll_amps("output").units == 500 * (20 - stall)
  })
}

test "time stands still while the disk is full, and doesn't catch up afterward" {
  with_server_at(1, () => {
    rehearse(["RAMP 200"])
    wait(10s)
    set_disk_fault(:full)
    wait(60s)
    expect poll_amps("output") == 5

    set_disk_fault(:ok)
    wait(10s)
    expect poll_amps("output") == 10
  })
}
