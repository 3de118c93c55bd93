// Reads a client's lines and sends their replies, in such a way that a script runs to its end
// whether or not its sender reads them.
import net
import server/listener { Connection, EndReason }
import ./protocol { max_line_size }

const max_script_size = 16_384
const write_timeout = 60s
const write_pause = 100ms  // How often a write that is stuck looks for more of the script.

// The bytes that have been read since the last replies went out, and the replies to them.
//
// A write fails if the client has gone, and waits if it isn't reading, so replies are held until
// the script is over. They don't go through `Connection.send`, which holds only 64 KB, and allows
// no more reads once it has failed.
pub type Script { size: Size = 0, replies: List<u8> = [] }

pub fn Script.new() -> Script { Script {} }

// Sends the replies so far before it waits, or if the script has reached its limit.
pub fn Script.next_line(edit self, edit connection: Connection) -> List<u8> fails EndReason {
  // It takes just one line from the client, and only if that has its newline.
  claim if succeeds {
    connection.consumed
      == old connection.consumed + result + listener.line_ending(connection.had_crlf)
  }

  if not @has_more(edit connection) { @send_replies(edit connection, may_go_on: true) }
  line = connection.read_line(max_line_size)
  @size += line.size + if connection.had_crlf { 2 } else { 1 }
  @read_ahead(edit connection)
  line
}

// Takes in the rest of the script before it runs, since some systems drop unread input at a reset.
// If the input has ended, the read that needs more of it will say so.
fn Script.read_ahead(self, edit connection: Connection) {
  claim connection.consumed == old connection.consumed

  while 0 < connection.buffered_size() < max_script_size - @size
      and Net.peek(connection.socket) is :has_input {
    connection.fill_buffer() catch _ { return }
  }
}

pub fn Script.add_reply(edit self, reply: Str) { @replies.extend("{reply}\n") }

// If the network split a script, more of it may arrive while a write is stuck, or just before one
// fails. With `may_go_on`, this then returns, and keeps the replies that are left.
pub fn Script.send_replies(edit self, edit connection: Connection, may_go_on: Bool = false)
    fails EndReason {
  claim connection.consumed == old connection.consumed

  var stuck_for = 0s
  while not @replies.is_empty() {
    (end, sent) = net.write_counted(connection.socket, @replies, write_pause)
    @replies.remove_range(0, sent)
    if end is :sent { break }
    if may_go_on and @has_more(edit connection) { return }

    stuck_for = if sent > 0 { write_pause } else { stuck_for + write_pause }
    if end is not :timed_out or stuck_for >= write_timeout { fail EndReason.aborted }
  }

  self = Script()
  connection.mark_idle()  // A shutdown doesn't wait for a connection that is between scripts.
}

// Whether the script is within its limit, and `read_line` would end without waiting.
fn Script.has_more(self, edit connection: Connection) -> Bool fails EndReason {
  claim connection.consumed == old connection.consumed

  if @size >= max_script_size { return false }

  // The longest line may be followed by a CR.
  while not connection.buffered().has('\n') and connection.buffered_size() <= max_line_size + 1 {
    if Net.peek(connection.socket) is :quiet { return false }
    connection.fill_buffer()
  }

  true
}
