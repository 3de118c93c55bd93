# Starts the built server and talks to it, for the scripts in this folder.

fail() { echo "$1"; exit 1; }

# Opens a connection as file descriptor 3.
connect() { exec 3<> "/dev/tcp/127.0.0.1/$PORT"; }

start_server() {
  "$PROGRAM" --listen "127.0.0.1:$PORT" "$@" &
  pid=$!
  for _ in $(seq 200); do
    (connect) 2> /dev/null && break
    sleep 0.1
  done
  connect
}

stop_server() {
  kill "$pid"
  wait "$pid" || fail "the server didn't exit cleanly on SIGTERM"
}

kill_server() {
  kill -9 "$pid"
  wait "$pid" 2> /dev/null || true
}

# Sends the request $1, and leaves its reply in $reply.
ask() {
  printf '%s\n' "$1" >&3
  read -r -t 20 reply <&3 || fail "$1 got no reply"
}

# Sends the request $1, whose reply has to match the pattern $2.
expect_reply() {
  ask "$1"
  [[ $reply == $2 ]] || fail "$1 gave $reply"
}

# Polls until STATUS matches the pattern $1, which has to happen within 20 s.
wait_for_status() {
  for _ in $(seq 200); do
    ask STATUS
    [[ $reply == $1 ]] && return
    sleep 0.1
  done
  fail "STATUS still gives $reply"
}
