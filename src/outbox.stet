// Holds the replies to a script until it's over, since a write fails if the client has gone, and
// waits if it isn't reading. They don't go through `Connection.send`, which holds only 64 KB, and
// allows no more reads once it has failed.
import net
import server/listener { Connection, EndReason }

const write_timeout = 60s
const write_pause = 100ms  // How long `send_some` waits for a client that isn't reading.

pub type Outbox { unsent: List<u8> = [] }

// A client is `lost` if it has gone, or has read nothing for `write_timeout`.
pub type Delivery = done | stuck | lost

pub fn Outbox.new() -> Outbox { Outbox {} }

pub fn Outbox.add(edit self, reply: Str) { @unsent.extend("{reply}\n") }

// Sends as much as the client takes without a pause, and keeps the rest. `stuck_for` adds up how
// long it has gone without reading, from one call to the next.
pub fn Outbox.send_some(edit self, socket: net.Conn, edit stuck_for: Duration) -> Delivery {
  if @unsent.is_empty() { return :done }

  (end, sent) = net.write_counted(socket, @unsent, write_pause)
  if end is :sent {
    self = Outbox()  // so that an idle connection doesn't keep a long script's memory
    return :done
  }

  @unsent.remove_range(0, sent)
  stuck_for = if sent > 0 { write_pause } else { stuck_for + write_pause }
  if end is :timed_out and stuck_for < write_timeout { :stuck } else { :lost }
}

// Sends the last replies that a connection will get.
pub fn Outbox.send_all(edit self, edit connection: Connection) fails EndReason {
  claim connection.consumed == old connection.consumed

  var stuck_for = 0s
  loop {
    match @send_some(connection.socket, edit stuck_for) {
      :done => return connection.mark_idle()
      :stuck => {}
      :lost => fail EndReason.aborted
    }
  }
}
