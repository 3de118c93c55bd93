// Many lines that are sent at once.
import net
import tasks
import server/scenarios {
  close, send_sigterm, set_disk_fault, wait, write_bytes, write_bytes_until,
}
import /src/talk
import ./helpers {
  expect_reply, polls, read_to_end, reading, rehearse, send, send_script, switch_to_folder,
  with_server,
}

with scenarios

const script: Str = "HEATER ON\nSKIP 30\nRAMP 100\nRAMP 5\nSKIP 200\nSTATUS\nHEATER OFF\nSKIP 60\n"

test "requests that are sent together are each answered, in order" {
  with_server(() => {
    set_disk_fault(:slow(200ms))
    replies = write_bytes_until("ann", script, 10s, reply => reply.contains("switch=closed"))
    expect replies.bytes().utf8_lossy().lines().map(line => line.words().get(1) else "") == [
      "state=settling", "state=holding", "seconds=200", "ramping", "state=holding", "state=holding",
      "state=settling", "state=holding",
    ]
  })
}

test "a shutdown answers the script that's running" {
  with_server(() => {
    set_disk_fault(:slow(100ms))
    (replies, _) = tasks.all(
      () => write_bytes("ann", script, 10s),
      () => {
        wait(250ms)
        send_sigterm()
      },
    )
    expect replies.bytes().utf8_lossy().lines().size == script.lines().size
  })
}

test "a script that's over the limit is run and answered in full if its replies are read" {
  with_server(() => {
    text = "{"JOB\n".repeat(10_000)}HELIUM 777\n"
    replies = write_bytes_until("ann", text, 1m, reply => reply.contains("helium=777.000"))
    expect replies.bytes().starts_with("{"OK job=none\n".repeat(10_000)}OK state=holding ")
  })
}

// ## Senders that hang up

test "a short script is run to its end, even if its sender hangs up at once" {
  with_server(() => {
    set_disk_fault(:slow(200ms))
    _ = write_bytes("ann", script, 10ms)
    close("ann")
    wait(10s)
    expect send("bob", "STATUS")
      .contains(" magnet=100.000 field=0.600000 heater=off switch=closed ")
  })
}

test "a long script is run to its end, even if its sender hangs up at once" {
  with_server(() => {
    skips = "SKIP 3\n".repeat(1_000)
    Net.close(send_script("HEATER ON\nSKIP 30\nRAMP 500\n{skips}HEATER OFF\nSKIP 60\n"))
    wait(10s)
    expect_reply(
      "STATUS",
      "OK state=holding output=500.000 magnet=500.000 field=3.000000 heater=off switch=closed helium=909.400 coil=4.455",
    )
  })
}

test "a script whose sender has hung up runs in order, as far as a line that isn't a command" {
  (typo, helium) = each(("", "999.000"), ("STAUTS\n", "900.000"))
  lines = List.filled_by(999, i => "HELIUM {i + 1}\n")
  with_server(() => {
    Net.close(send_script("{lines[..900].join("")}{typo}{lines[900..].join("")}"))
    wait(10s)
    expect reading(send("ann", "STATUS"), "helium") == helium
  })
}

table ScriptLine | text: Str {
  skip           | "SKIP 3\n"
  fill           | "fill\r\n"
  field          | "FIELD 0.3\n"
  hold           | "HOLD\n"
  heater         | "HEATER ON\n"
  help           | "HELP\n"
  plan           | "PLAN 500\n"
  malformed      | "SKIP\n"
  blank          | " \n"
}

type Repeats = Int where 1 <= it <= 1_000
type Sender = hangs_up | resets | stays

// Fills 16 KB with these runs of lines, and ends with a command whose effect always shows.
fn full_script(runs: [(ScriptLine, Repeats)]) -> Text {
  ending = "HOLD\nHELIUM 777\n"
  room = 16_384 - ending.size
  var text = ""
  for (line, repeats) in runs {
    text.add(line.text.repeat(min(repeats, (room - text.size) / line.text.size)))
  }

  text.add("HELP\n".repeat((room - text.size) / "HELP\n".size))
  "{text}{"\n".repeat(room - text.size)}{ending}"
}

// Sends the script to a new magnet, reads every reply, and returns the polls that follow.
fn polls_after_reading_the_replies(text: Str) -> List<Text> {
  switch_to_folder("other")
  replies = write_bytes_until("reader", text, 1m, reply => reply.contains("helium=777.000"))
  expect replies.bytes().utf8_lossy().lines().size == text.lines().count(it => not it.is_blank())
  polls.map(poll => send("reader", poll))
}

test "a script of 16 KB leaves the magnet the same whether or not its replies are read" (
  runs: [(ScriptLine, Repeats); 4],
  sender: Sender,
) {
  set_time_limit(120s)
  text = full_script(runs)
  with_server(() => {
    socket = send_script(text)
    match sender {
      :hangs_up => Net.close(socket)
      :resets => {
        wait(10ms)
        net.reset(socket)
      }
      :stays => {}
    }

    wait(10s)
    unread = polls.map(poll => send("ann", poll))
    Net.close(socket)
    expect unread == polls_after_reading_the_replies(text)
  })
}

test "a script runs to its end if its sender resets the connection partway through" {
  with_server(() => {
    set_disk_fault(:slow(200ms))
    socket = send_script(full_script([(:heater, 1), (:skip, 2)]))
    wait(100ms)
    net.reset(socket)
    wait(10s)
    expect reading(send("ann", "STATUS"), "helium") == "777.000"
  })
}

// ## Replies that back up

test "the rest of a script runs if it arrives while the replies are stuck, and none is lost" {
  with_server(() => {
    socket = send_script("{"HELP\n".repeat(3_000)}HELIUM 7")
    wait(1s)
    socket.add("77\n")
    wait(1s)
    status = send("ann", "STATUS")
    expect reading(status, "helium") == "777.000"

    Net.shutdown(socket)
    expect read_to_end(socket) == "{"{send("ann", "HELP")}\n".repeat(3_000)}{status}\n"
  })
}

// FILL is the shortest line that's answered with a poll, which is longest after a quench.
test "a script's longest replies fit in the memory that a connection is counted as" {
  line = "{each("FILL", "HELP", "JOB", "PLAN 500", "PLAN FIELD 0")}\n"
  with_server(() => {
    rehearse(["FIELD 3", "SKIP 6090", "HELIUM 380", "SKIP 120"])
    replies_size = (send("ann", line.trim_end()).size + 1) * 16_384.ceil_div(line.size)
    expect replies_size <= talk.options.memory_per_connection
  })
}

test "a client that reads its replies slowly isn't disconnected" {
  with_server(() => {
    socket = send_script("HELP\n".repeat(3_000))
    Net.shutdown(socket)
    expect read_to_end(socket, pause: 30s).lines().size == 3_000
  })
}

test "a client that reads none of its replies is disconnected after a minute" {
  with_server(() => {
    socket = send_script("HELP\n".repeat(each(3_000, 12_000)))
    wait(55s)
    expect Net.peek(socket) is :has_input
    wait(10s)
    expect Net.peek(socket) is :broken
  })
}
