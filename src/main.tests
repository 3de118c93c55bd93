// These tests run the real main on a simulated network, disk and clock.
import server/scenarios { checkpoint, send_sigterm, write_bytes }

with scenarios

fn with_server(scenario: fn()) {
  scenarios.run(main, settings: ["--listen", "127.0.0.1:8090"], scenario)
}

// Sends a request on the named connection, which stays open. Returns the reply, which is empty if
// there wasn't one.
fn send(connection: Str, request: Str) -> Text {
  write_bytes(connection, "{request}\n", 10s).bytes().utf8_lossy().trim_end()
}

test "a new supply has no current" {
  with_server(() => {
    expect send("ann", "STATUS") == "OK output=0.000 magnet=0.000 field=0.000000"
  })
}

test "a plan lists a leg for each band" {
  with_server(() => {
    expect send("ann", "PLAN 300")
      == "OK seconds=800 legs=0.000>200.000@0.500,200.000>300.000@0.250"
    expect send("ann", "PLAN 0") == "OK seconds=0 legs=none"
  })
}

test "case, spaces, blank lines and CR LF make no difference" {
  with_server(() => {
    expect send("ann", "\n \r\n  status \r") == send("ann", "STATUS")
  })
}

test "wrong arguments leave the connection open" {
  with_server(() => {
    reply = write_bytes("ann", "STATUS now\n", 1s)
    expect reply.bytes().starts_with("ERR usage ") and not reply.is_closed()
  })
}

test "a line that isn't a command closes the connection, and the lines after it aren't run" {
  with_server(() => {
    reply = write_bytes("stranger", "HELLO\nSTATUS\n", 1s)
    expect reply.bytes() == "ERR unknown there's no such command\n"
    expect reply.is_closed()
  })
}

test "a line can have 1,024 bytes" {
  with_server(() => {
    expect send("ann", "STATUS".pad_end(1_024)).starts_with("OK ")
    expect send("ann", "STATUS".pad_end(1_025)).starts_with("ERR too_long ")
  })
}

test "a shutdown doesn't wait for an idle client" {
  with_server(() => {
    expect send("ann", "STATUS").starts_with("OK ")
    since = checkpoint()
    send_sigterm()
    expect since.exit_codes() == [0]
    expect checkpoint().at - since.at < 1000
  })
}
