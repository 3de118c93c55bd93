// Handles one connection: it reads each line, carries it out, and sends the reply.
import error
import net
import server/listener { Connection, EndReason }
import server/rules
import ./commands
import ./doubt
import ./outbox { Outbox }
import ./protocol { Request }
import ./refusal { Refusal }
import ./replies
import ./script { max_replies_size, Script }
import ./state { database }

pub const options: listener.Options = listener.Options {
  idle_timeout: 1h,  // An engineer may sit through a whole ramp without typing.
  request_read_timeout: 60s,
  shutdown_timeout: 4s,
  memory_per_connection: max_replies_size,
}

pub fn handle_connection(edit connection: Connection) {
  // Only a whole line is run, since `RAMP 25` may be a torn `RAMP 250`.
  claim before protocol.parse(line) { last Script.next_line returned line }
  claim before respond(request) { last protocol.parse returned request }

  var outbox = Outbox()
  run_lines(edit connection, edit outbox) catch reason {
    say_goodbye(edit connection, edit outbox, reason)
    fail reason
  }

  outbox.send_all(edit connection)
}

// Returns after a refusal that closes the connection.
fn run_lines(edit connection: Connection, edit outbox: Outbox) {
  var script = Script()
  loop {
    line = script.next_line(edit connection, edit outbox)
    if line.trim().is_empty() { continue }

    reply = respond(protocol.parse(line)) catch e {
      reason: Refusal = match e {
        Refusal(reason) => reason
        error.Error(failure) => {
          Log.line("can't save a command: {failure}")
          if failure.had_no_effect() { :not_saved } else { :unconfirmed }
        }
      }

      outbox.add(replies.refusal(reason))
      if reason.kind is :closing { return }
      continue
    }

    outbox.add(reply)
  }
}

// A query sees only what's on disk, and a command gets its reply only once it's there.
fn respond(request: Request) -> Text {
  match request {
    :query(query) => commands.answer(doubt.sure_supply(), query)
    :command(command) => doubt.track(() => database.change(rules.no_caller(), (state, tx) => {
      claim if succeeds {
        commands.is_done(old state.supply, state.supply, command, tx.now)
      }

      commands.run(edit state.supply, command, tx.now)
    }))
  }
}

// ## Endings

// Sends the replies that are left when no more lines can be read, and any refusal that says why.
fn say_goodbye(edit connection: Connection, edit outbox: Outbox, reason: EndReason) {
  match reason {
    :aborted => return  // Nobody is there to read them.
    :too_long => outbox.add(replies.refusal(:too_long))
    :closed if not connection.buffered().trim().is_empty() =>
      outbox.add(replies.refusal(:unfinished))
    :full => {}  // The listener calls `turn_away` next.
    :closed | :draining | :idle | :stopped(_) => {}
  }

  outbox.send_all(edit connection)
}

// The listener calls this with the reason for each ending. Only `full` is left to it, since a
// client that there's no room for may never get as far as `handle_connection`.
pub fn turn_away(socket: net.Conn, reason: EndReason) {
  if reason is :full { _ = Net.write(socket, "{replies.refusal(:full)}\n") }
}
