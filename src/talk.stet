// Handles one connection: it reads each line, carries it out, and sends the reply.
import error
import net
import server/listener
import server/rules
import ./commands
import ./doubt
import ./outbox { Outbox }
import ./protocol { Request }
import ./refusal { Refusal }
import ./replies
import ./script { max_replies_size, Script }
import ./state { database }

pub const options: listener.Options = listener.Options {
  idle_timeout: 1h,  // An engineer may sit through a whole ramp without typing.
  request_read_timeout: 60s,
  shutdown_timeout: 4s,
  memory_per_connection: max_replies_size,
}

pub fn handle_connection(edit connection: listener.Connection) {
  // Only a whole line is run, since `RAMP 25` may be a torn `RAMP 250`.
  claim before protocol.parse(line) { last Script.next_line returned line }
  claim before respond(request) { last protocol.parse returned request }

  var outbox = Outbox()
  run_lines(edit connection, edit outbox) catch reason {
    if reason is :closed and not connection.buffered().trim().is_empty() {
      outbox.add(replies.refusal(:unfinished))
    }

    if reason is not :aborted { outbox.send_all(edit connection) }
    fail reason
  }

  outbox.send_all(edit connection)
}

// Returns after a refusal that closes the connection.
fn run_lines(edit connection: listener.Connection, edit outbox: Outbox) {
  var script = Script()
  loop {
    line = script.next_line(edit connection, edit outbox)
    if line.trim().is_empty() { continue }

    reply = respond(protocol.parse(line)) catch e {
      reason: Refusal = match e {
        Refusal(reason) => reason
        error.Error(failure) => {
          Log.line("can't save a command: {failure}")
          if failure.had_no_effect() { :not_saved } else { :unconfirmed }
        }
      }

      outbox.add(replies.refusal(reason))
      if reason.kind is :closing { return }
      continue
    }

    outbox.add(reply)
  }
}

// A query sees only what's on disk, and a command gets its reply only once it's there.
fn respond(request: Request) -> Text {
  match request {
    :query(query) => commands.answer(doubt.sure_supply(), query)
    :command(command) => doubt.track(() => database.change(rules.no_caller(), (state, tx) => {
      claim if succeeds {
        commands.is_done(old state.supply, state.supply, command, tx.now)
      }

      commands.run(edit state.supply, command, tx.now)
    }))
  }
}

// The listener calls this whenever a connection ends, unless handle_connection returned normally.
pub fn send_goodbye(socket: net.Conn, reason: listener.EndReason) {
  farewell = match reason {
    :full => replies.refusal(:full)
    :too_long => replies.refusal(:too_long)
    :draining | :idle | :stopped(_) | :closed | :aborted => return
  }

  _ = Net.write(socket, "{farewell}\n")
}
