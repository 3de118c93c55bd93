// What the scenes share. A scene runs the real main on a simulated network, disk and clock.
import net
import server/scenarios {
  kill, main_host, power_loss, send_sigterm, set_disk_fault, start, wait, write_bytes,
}
import /src/main { run_main }
import /src/units { Amps }

// ## Starting and stopping

fn arguments(speed: Int) -> List<Text> { ["--listen", "127.0.0.1:8090", "--speed", "{speed}"] }

pub fn with_server_at(speed: Int, scenario: fn()) { run_main(arguments(speed), scenario) }

// Here time only passes by SKIP, so every reading is exact.
pub fn with_server(scenario: fn()) { with_server_at(0, scenario) }

// Restarts the server of `with_server` on this data folder. Its first one is "data".
pub fn switch_to_folder(folder: Str) { start(arguments(0) + ["--data", folder]) }

pub type Stop = shutdown | crash | power_failure

// The server stops on the disk as it is, and starts on a sound one. Connections don't survive, so
// afterward use a new name, or close the old one first.
pub fn restart_after(stop: Stop) {
  match stop {
    :shutdown => send_sigterm()
    :crash => kill()
    :power_failure => power_loss()
  }

  set_disk(:sound)
  start([])
}

// On a broken disk, the next change is written though its sync fails, and the store can't take it
// back.
pub type Disk = sound | full | broken

// Unless the fault is `optional`, the scene fails if nothing runs into it.
pub fn set_disk(disk: Disk, optional: Bool = false) {
  main_host().edit_disk(it => it.false_sync_failures = if disk is :broken { 1 } else { 0 })
  fault: scenarios.DiskFault = match disk {
    :sound => :ok
    :full => :full
    :broken => :error
  }

  set_disk_fault(fault, optional)
}

// ## One request at a time

pub const polls: [Str] = ["STATUS", "RECORD", "JOB", "PLAN 100", "PLAN FIELD 0"]

// Sends a request on the named connection, which stays open. Returns the reply, which is empty if
// there wasn't one.
pub fn send(connection: Str, request: Str) -> Text {
  write_bytes(connection, "{request}\n", 10s).bytes().utf8_lossy().trim_end()
}

pub fn rehearse(requests: [Str]) {
  for request in requests { expect send("setup", request).starts_with("OK ") }
}

pub fn expect_reply(request: Str, reply: Str) { expect send("ann", request) == reply }

pub fn expect_refusal(requests: [Str], name: Str) {
  for request in requests { expect send("ann", request).starts_with("ERR {name} ") }
}

// Returns the value of one of a reply's `name=value` words.
pub fn reading(reply: Str, name: Str) -> Text? {
  word = try reply.words().first_where(word => word.starts_with("{name}="))
  word.trim_prefix("{name}=")
}

pub fn poll_amps(name: Str) -> Amps {
  value = reading(send("poller", "STATUS"), name) else panic("the poll has no {name}")
  Amps.read(value) else panic("{value} isn't a current")
}

// ## Many lines at once

// Sends text at once on a new connection, and reads nothing.
pub fn send_script(text: Str) -> net.Conn {
  socket = net.connect("127.0.0.1", 8090)
  socket.add(text)
  socket
}

pub fn read_to_end(socket: net.Conn, pause: Duration = 0s) -> Text {
  var received = List<u8>()
  while socket.next() is some(bytes) {
    received.extend(bytes)
    wait(pause)
  }

  received.utf8_lossy()
}

// Sends text on a new connection, closes the sending side, and returns all the replies.
pub fn replies_to(text: Str) -> List<Text> {
  socket = send_script(text)
  Net.shutdown(socket)
  read_to_end(socket).lines().map(line => line)
}
