// Reads a client's lines in such a way that a script runs to its end, whether or not its sender
// reads the replies. A script is all the lines that are read before those have to go out.
import net
import server/listener { Connection, EndReason }
import ./outbox { Outbox }
import ./protocol { max_line_size }

const max_script_size = 16_384

// How much a script's replies can take, since no reply is 64 times as long as its line.
pub const max_replies_size = 64 * max_script_size

// How many bytes have been read since the replies last went out.
pub type Script { size: Size = 0 }

pub fn Script.new() -> Script { Script {} }

// Sends the replies so far before it waits for a line, or if the script has reached its limit.
pub fn Script.next_line(edit self, edit connection: Connection, edit outbox: Outbox) -> List<u8>
    fails EndReason {
  // It takes just one line from the client, and only if that has its newline.
  claim if succeeds {
    connection.consumed
      == old connection.consumed + result + listener.line_ending(connection.had_crlf)
  }

  if @fetch_line(edit connection) is :script_is_over { @answer(edit connection, edit outbox) }
  line = connection.read_line(max_line_size)
  @size += line.size + if connection.had_crlf { 2 } else { 1 }
  @read_ahead(edit connection)
  line
}

// Sends the replies, and begins a new script. But if the network split this one, more of it may
// arrive while a write is stuck, or just before one fails. It then goes on, and the replies wait.
fn Script.answer(edit self, edit connection: Connection, edit outbox: Outbox) fails EndReason {
  claim connection.consumed == old connection.consumed

  var stuck_for = 0s
  loop {
    delivery = outbox.send_some(connection.socket, edit stuck_for)
    if delivery is :done { break }
    if @fetch_line(edit connection) is :ready { return }
    if delivery is :lost { fail EndReason.aborted }
  }

  @size = 0
  connection.mark_idle()  // A shutdown doesn't wait for a connection that is between scripts.
}

// With `ready`, `read_line` will return or fail without waiting.
type Fetch = ready | script_is_over

// Buffers the script's next line, if that has arrived.
fn Script.fetch_line(self, edit connection: Connection) -> Fetch fails EndReason {
  claim connection.consumed == old connection.consumed

  if @size >= max_script_size { return :script_is_over }
  match take_in(edit connection, is_partial_line) {
    :enough | :broken => :ready
    :quiet => :script_is_over
  }
}

// The longest line may be followed by a CR.
fn is_partial_line(input: [u8]) -> Bool { not input.has('\n') and input.size <= max_line_size + 1 }

// Buffers the rest of the script before it runs, since some systems drop unread input at a reset.
// If the input has ended, the read that needs more of it will say so.
fn Script.read_ahead(self, edit connection: Connection) {
  claim connection.consumed == old connection.consumed

  _ = take_in(edit connection, input => 0 < input.size < max_script_size - @size) catch _ {}
}

// Why `take_in` stopped.
type Intake = enough | quiet | broken

// Buffers the input that has already arrived, while what's buffered `needs_more`. It never waits,
// and fails if the client has closed its side.
fn take_in(edit connection: Connection, needs_more: fn([u8]) -> Bool) -> Intake fails EndReason {
  claim connection.consumed == old connection.consumed

  while needs_more(connection.buffered()) {
    match Net.peek(connection.socket) {
      :has_input => connection.fill_buffer()
      :quiet => return :quiet
      :broken => return :broken
    }
  }

  :enough
}
