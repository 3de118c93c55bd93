// Rehearsals, as an engineer would type them.

// Sends each line in turn, and returns the reply to the last.
fn Supply.send(edit self, lines: [Str]) -> Text {
  var reply = ""
  for line in lines {
    reply = match protocol.parse(line) {
      :query(query) => answer(self, query)
      :command(command) => run(edit self, command)
    }
  }

  reply
}

// Whether a reply has each of these words.
fn shows(reply: Str, words: Str) -> Bool { words.words().all(word => reply.words().has(word)) }

test "polls show a ramp's progress, and it arrives when the plan said" {
  var supply = Supply()
  expect shows(supply.send(["RAMP 300"]), "seconds=800")
  expect shows(supply.send(["STATUS"]), "state=ramping target=300.000 remaining=800 progress=0%")
  expect shows(supply.send(["SKIP 400"]), "output=200.000 remaining=400 progress=50%")
  expect shows(supply.send(["SKIP 399"]), "output=299.750 remaining=1 progress=99%")
  expect shows(supply.send(["SKIP 1"]), "state=holding output=300.000")
}

test "HOLD stops a ramp where it is, and another can start from there" {
  var supply = Supply()
  expect shows(
    supply.send(["RAMP 300", "SKIP 10", "HOLD", "SKIP 10"]),
    "state=holding output=5.000",
  )
  expect shows(supply.send(["RAMP 0 0.1", "SKIP 10"]), "output=4.000 remaining=40")
}

test "a ramp to the present current is over at once" {
  var supply = Supply()
  expect shows(supply.send(["RAMP 0", "STATUS"]), "state=holding")
}

test "a plan starts nothing" {
  var supply = Supply()
  _ = supply.send(["PLAN 300"])
  expect supply == Supply()
}
