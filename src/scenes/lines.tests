// How a line is read, and what ends a connection.
import server/scenarios { close, wait, write_bytes }
import ./helpers {
  expect_reply, reading, rehearse, replies_to, send, switch_to_folder, with_server,
}

with scenarios

test "case, spaces, blank lines and CR LF make no difference" {
  with_server(() => {
    expect send("ann", "\n \r\n  status \r") == send("ann", "STATUS")
  })
}

test "wrong arguments leave the connection open" {
  with_server(() => {
    reply = write_bytes("ann", "STATUS now\n", 1s)
    expect reply.bytes().starts_with("ERR usage ") and not reply.is_closed()
  })
}

test "a line that isn't a command closes the connection, and the lines after it aren't run" {
  with_server(() => {
    reply = write_bytes("stranger", "HELLO\nSTATUS\n", 1s)
    expect reply.bytes() == "ERR unknown there's no such command\n"
    expect reply.is_closed()
  })
}

test "a line that isn't UTF-8 isn't a command" {
  with_server(() => {
    reply = write_bytes("stranger", concat(["JOB\nSTATUS", [0xFF], "\nFIELD 3\n"]), 1s)
    expect reply.bytes() == "OK job=none\nERR unknown there's no such command\n"
    expect reply.is_closed()
    expect_reply("JOB", "OK job=none")
  })
}

test "a web page's request gets no reply, not even for its unfinished body" {
  with_server(() => {
    expect replies_to("POST / HTTP/1.1\r\nHost: a\r\n\r\nQUENCH").is_empty()
  })
}

// ## Limits

test "a line can have 1,024 bytes" {
  with_server(() => {
    expect send("ann", "STATUS".pad_end(1_024)).starts_with("OK ")
    expect send("ann", "STATUS".pad_end(1_025)).starts_with("ERR too_long ")
  })
}

test "a line that's too long ends a script, after the earlier replies" {
  with_server(() => {
    reply = write_bytes("ann", "JOB\n{"JOB".pad_end(each(1_025, 9_000))}\nHELIUM 5\n", 1s)
    expect reply.bytes() == "OK job=none\nERR too_long a line can have 1024 bytes at most\n"
    expect reply.is_closed()
    expect reading(send("bob", "STATUS"), "helium") == "1000.000"
  })
}

test "a client is disconnected after an hour's silence, and its ramp is still there" {
  with_server(() => {
    expect send("ann", "RAMP 100").starts_with("OK ")
    wait(59m, jumps: 10)
    expect not write_bytes("ann", "", 1s).is_closed()
    expect write_bytes("ann", "", 2m).is_closed()
    expect send("bob", "STATUS").starts_with("OK state=ramping ")
  })
}

test "a client has a minute to finish a line, and half a line is never run" {
  with_server(() => {
    expect not write_bytes("ann", "RAMP 10", 55s).is_closed()
    expect write_bytes("ann", "", 10s).is_closed()

    _ = write_bytes("bob", "RAMP 10", 1s)
    close("bob")
    expect send("cy", "STATUS").starts_with("OK state=holding ")
  })
}

test "a line that's on its way doesn't hold up earlier replies, and has a minute of its own" {
  with_server(() => {
    expect write_bytes("ann", "JOB\n{"JOB".pad_end(1_024)}\r", 1s).bytes() == "OK job=none\n"
    wait(55s)
    expect write_bytes("ann", "\nJO", 1s).bytes() == "OK job=none\n"
    expect not write_bytes("ann", "", 55s).is_closed()

    last = write_bytes("ann", "", 10s)
    expect last.is_closed() and last.bytes().is_empty()
  })
}

// ## A last line with no newline

const unfinished: Str = "ERR unfinished the last line had no newline, so it wasn't run"

test "a last line with no newline is refused after the earlier replies, and isn't run" {
  with_server(() => {
    rehearse(["HEATER ON", "SKIP 30", "RAMP 500"])
    charged = "OK state=holding output=500.000 magnet=500.000 field=3.000000 heater=on switch=open helium=909.700 coil=4.700"
    expect replies_to("SKIP 3000\nHEATER OFF") == [charged, unfinished]
    expect_reply("STATUS", charged)
  })
}

test "an only line with no newline is refused too, even if it ends in a CR" {
  with_server(() => {
    expect replies_to(each("FIELD 3", "FIELD 3\r")) == [unfinished]
    expect_reply("JOB", "OK job=none")
  })
}

test "a last line with no newline isn't refused if it's blank" {
  with_server(() => { expect replies_to("STATUS\n   ") == [send("ann", "STATUS")] })
}

test "a last line with no newline gets no reply if an earlier line closed the connection" {
  with_server(() => {
    expect replies_to("STAUTS\nFIELD 3") == ["ERR unknown there's no such command"]
    expect_reply("JOB", "OK job=none")
  })
}

test "a line with no newline that's one byte over the limit is only unfinished" {
  with_server(() => {
    expect replies_to("FIELD 3".pad_end(1_025)) == [unfinished]
    expect_reply("JOB", "OK job=none")
  })
}

test "a line with no newline is still too long if it's well over the limit" {
  with_server(() => {
    expect replies_to("JOB".pad_end(1_024)) == [unfinished]
    expect replies_to("JOB".pad_end(1_026)) == ["ERR too_long a line can have 1024 bytes at most"]
  })
}

// Most of these lines are still commands when they're cut short, but different ones.
test "wherever a script is cut off, each line that it began gets a reply, and only whole ones run" {
  text = "HELIUM 750\r\n \t\r\nSKIP\n ramp 250 0.25 \nSKIP 120\n\nHOLD\n"
  sent = text[..each(0..=text.size)]
  whole = sent[..(sent.find_last('\n') else -1) + 1]
  with_server(() => {
    replies = replies_to(sent)
    status = send("ann", "STATUS")
    expect replies.size == sent.lines().count(line => not line.is_blank())

    switch_to_folder("other")
    whole_replies = replies_to(whole)
    expect status == send("bob", "STATUS")
    expect replies[..whole_replies.size] == whole_replies
    expect replies[whole_replies.size..].all(reply => reply.starts_with("ERR "))
  })
}
