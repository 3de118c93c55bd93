// What clients are told, and what is kept, when the disk or the power fails.
import tasks
import server/scenarios { kill, set_disk_fault, start, wait, write_bytes }
import /src/units { Amps }
import ./helpers {
  Disk, expect_refusal, poll_amps, polls, reading, rehearse, restart_after, send, set_disk, Stop,
  with_server, with_server_at,
}

with scenarios

test "a command that can't be saved has no effect, and the ones behind it aren't run" {
  with_server(() => {
    set_disk_fault(:full)
    reply = write_bytes("ann", "RAMP 100\nSTATUS\n", 10s)
    expect reply.bytes() == "ERR not_saved the command couldn't be saved, and had no effect\n"
    expect reply.is_closed()
    expect send("bob", "STATUS").starts_with("OK state=holding ")

    set_disk_fault(:ok)
    expect send("bob", "RAMP 100").starts_with("OK ")
  })
}

test "a command whose sync fails isn't said to have had no effect" {
  with_server(() => {
    set_disk_fault(:error)
    reply = write_bytes("ann", "RAMP 100\nSTATUS\n", 10s)
    expect reply.bytes()
      == "ERR unconfirmed the command may or may not have been saved, so check with STATUS\n"
    expect reply.is_closed()
  })
}

// ## A fault at each step of a save

// These run many times, each with a different fault inside `simulate`: a crash, a power loss, a
// full disk or a failed sync, at each write and sync in turn.

test "whatever fails, a current that was confirmed or polled is never lost" {
  with_server(() => {
    rehearse(["HEATER ON", "SKIP 30", "RAMP 300", "SKIP 100"])
    (confirmed, polled) = simulate(() => {
      tasks.all(() => send("ann", "SKIP 100"), () => send("bob", "STATUS"))
    })

    restart_after(:power_failure)
    magnet = reading(send("cy", "STATUS"), "magnet")
    was_shown = [confirmed, polled].any(reply => reading(reply, "magnet") == "100.000")
    expect magnet == "100.000" or (magnet == "50.000" and not was_shown)
  })
}

// These commands change nothing here, so they have nothing of their own to wait for on the disk.
test "whatever fails, a current that an idle command's reply showed is never lost" {
  with_server(() => {
    rehearse(["HEATER ON", "SKIP 30", "RAMP 300", "SKIP 100"])
    idle_command = each("RESET", "HEATER ON")
    (_, shown) = simulate(() => {
      tasks.all(() => send("ann", "SKIP 100"), () => send("bob", idle_command))
    })

    restart_after(:power_failure)
    magnet = reading(send("cy", "STATUS"), "magnet")
    expect magnet == "100.000" or (magnet == "50.000" and reading(shown, "magnet") != "100.000")
  })
}

test "whatever fails in a running ramp, the magnet is never behind a poll" {
  with_server_at(1, () => {
    rehearse(["HEATER ON", "SKIP 30", "RAMP 200", "SKIP 10"])
    polled = simulate(() => {
      wait(2s)
      send("ann", "STATUS")
    })

    restart_after(:power_failure)
    magnet = poll_amps("magnet")
    expect magnet >= 5
    if reading(polled, "magnet") is some(shown) {
      expect Amps.read(shown) is some(amps) and magnet >= amps
    }
  })
}

test "whatever fails, a quench is saved with its record or not at all, as its reply said" {
  with_server(() => {
    rehearse(["HEATER ON", "SKIP 30", "RAMP 100", "SKIP 200"])
    (pressed, polled) = simulate(() => {
      tasks.all(() => send("ann", "QUENCH"), () => send("bob", "STATUS"))
    })

    restart_after(:power_failure)
    status = send("cy", "STATUS")
    record = send("cy", "RECORD").trim_prefix("OK ")
    shown = [pressed, polled].filter(reply => reply.starts_with("OK state=quenched "))
    if record == "quench=none" {
      expect status.starts_with("OK state=holding output=0.000 magnet=100.000 ")
      expect shown.is_empty()
    } else {
      expect status.starts_with("OK state=quenched output=0.000 magnet=0.000 ")
      expect reading(record, "dumped") == "100.000" and status.ends_with(record)
      expect shown.all(reply => reply.ends_with(record))
      expect not pressed.starts_with("ERR not_saved ")
    }
  })
}

test "whatever fails, a skip across a whole job is saved with its outcome or not at all" {
  with_server(() => {
    rehearse(["FIELD 0.6"])
    (skipped, polled) = simulate(() => {
      tasks.all(() => send("ann", "SKIP 490"), () => send("bob", "JOB"))
    })

    restart_after(:power_failure)
    record = send("cy", "JOB")
    if poll_amps("magnet") == 100 {
      expect record == "OK job=done from=0.000000 goal=0.600000"
      expect not skipped.starts_with("ERR not_saved ")
    } else {
      expect record == "OK job=restarted from=0.000000 goal=0.600000 step=warm"
      expect poll_amps("magnet") == 0
      expect not skipped.starts_with("OK ") and reading(polled, "job") != "done"
    }
  })
}

test "whatever fails, a level that was confirmed or polled is never lost" {
  with_server(() => {
    (confirmed, polled) = simulate(() => {
      tasks.all(() => send("ann", "HELIUM 450.001"), () => send("bob", "STATUS"))
    })

    restart_after(:power_failure)
    helium = reading(send("cy", "STATUS"), "helium")
    if helium == "450.001" {
      expect not confirmed.starts_with("ERR not_saved ")
    } else {
      expect helium == "1000.000"
      expect not confirmed.starts_with("OK ") and reading(polled, "helium") != "450.001"
    }
  })
}

test "whatever fails during a restart, the magnet keeps its current" {
  with_server(() => {
    rehearse(["HEATER ON", "SKIP 30", "RAMP 300", "SKIP 100"])
    kill()
    simulate(() => start([]))

    restart_after(:power_failure)
    expect send("ann", "STATUS").starts_with("OK state=holding output=0.000 magnet=50.000 ")
  })
}

// ## A disk that stays broken

fn quench_on_a_broken_disk() {
  rehearse(["FIELD 3", "SKIP 6090"])
  set_disk(:broken)
  expect send("presser", "QUENCH").starts_with("ERR unconfirmed ")
}

test "while a quench may or may not have been saved, polls say so, and HELP still answers" {
  with_server(() => {
    quench_on_a_broken_disk()
    expect_refusal(polls, "in_doubt")
    wait(5s)
    expect_refusal(polls, "in_doubt")
    expect send("ann", "HELP").starts_with("OK STATUS, ")

    restart_after(each(Stop.all))
    expect send("bob", "STATUS").starts_with("OK ")
  })
}

test "a malformed poll gets its usual refusal while polls are in doubt" {
  with_server(() => {
    quench_on_a_broken_disk()
    expect_refusal(["PLAN 501"], "bad_current")
    expect_refusal(["PLAN FIELD 4"], "bad_field")
    expect_refusal(["JOB 1"], "usage")
    expect_refusal(["STATUS"], "in_doubt")
  })
}

test "no command's reply shows a reading while polls are in doubt, or ends the doubt" {
  with_server(() => {
    quench_on_a_broken_disk()
    request = each(
      "RAMP 100",
      "FIELD 3",
      "HOLD",
      "HEATER ON",
      "HEATER OFF",
      "FILL",
      "HELIUM 894.4",
      "QUENCH",
      "RESET",
      "SKIP 1",
    )
    expect send("bob", request).starts_with("ERR not_saved ")
    expect_refusal(polls, "in_doubt")
  })
}

test "once the disk works again, polls answer unprompted, and a restart agrees with them" {
  with_server(() => {
    quench_on_a_broken_disk()
    wait(each(0s, 5m))
    set_disk_fault(:ok)
    wait(5s)
    shown = polls.map(poll => send("ann", poll))
    expect shown.all(reply => reply.starts_with("OK "))

    restart_after(each(Stop.all))
    expect polls.map(poll => send("bob", poll)) == shown
  })
}

test "a second that may or may not have been saved puts polls in doubt too" {
  with_server_at(100, () => {
    rehearse(["FIELD 3", "SKIP 6090", "FIELD 0", "SKIP 4800"])
    expect reading(send("ann", "STATUS"), "step") == "ramp"
    set_disk(:broken)
    wait(5s)
    expect_refusal(polls, "in_doubt")

    set_disk_fault(:ok)
    wait(5s)
    expect send("ann", "STATUS").starts_with("OK state=ramping ")
  })
}

table Order | line: Str {
  field     | "FIELD 0.3"
  ramp      | "RAMP 50"
  hold      | "HOLD"
  heater    | "HEATER OFF"
  fill      | "FILL"
  helium    | "HELIUM 700"
  quench    | "QUENCH"
  reset     | "RESET"
  skip      | "SKIP 40"
  status    | "STATUS"
}

type Round { disk: Disk, together: [Order; 2], waits: Bool }

// What a restart has to keep, as a new client is shown it, or none if a poll is in doubt.
fn lasting_readings(client: Str) -> List<Text?>? {
  replies = ["STATUS", "RECORD", "JOB"].map(poll => send(client, poll))
  if replies.any(reply => reply.starts_with("ERR in_doubt ")) { return none }

  expect replies.all(reply => reply.starts_with("OK "))
  ["magnet", "helium", "quench", "at", "dumped", "from", "goal"].map(
    name => reading(replies.join(" "), name)
  )
}

fn expect_a_restart_to_agree_after(rounds: [Round]) {
  with_server_at(each(0, 1), () => {
    began = Clock.now()
    rehearse(["HEATER ON", "SKIP 30", "RAMP 100", "SKIP 180"])
    for number, round in rounds {
      set_disk(round.disk, optional: true)
      _ = tasks.map_index(2, i => send("client {number}.{i}", round.together[i].line))
      if round.waits { wait(5s) }
    }

    // The polls and the power failure all come between two of the clock's seconds.
    wait((Clock.now() - began).round_down(1s) + 1.2s - (Clock.now() - began))
    shown = lasting_readings("ann")
    restart_after(:power_failure)
    if shown is not none {
      expect lasting_readings("bob") == shown
    } else {
      // Doubt takes a broken disk, and doesn't outlast it by more than five seconds.
      last_broken = rounds.find_last_where(round => round.disk is :broken)
      expect last_broken is some(at) and not rounds[at..].any(it => it.disk is :sound and it.waits)
    }
  })
}

test "whichever save meets a failing disk, a restart agrees with the last polls" {
  round = Round {
    disk: each(:full, :broken),
    together: [each(Order.all), :status],
    waits: each(false, true),
  }

  expect_a_restart_to_agree_after([round])
}

test "however the disk fails and mends, a restart agrees with the last polls" (rounds: [Round; 4]) {
  expect_a_restart_to_agree_after(rounds)
}
