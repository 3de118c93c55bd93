#!/bin/bash
# Runs the built server, on real sockets and a real disk. The test runner sets PROGRAM and PORT.
set -e
source "$(dirname "$0")/helpers.sh"
trap 'kill "$pid" 2> /dev/null || true' EXIT

# Runs another server with the arguments after $2. It has to exit with $1, and $2 says why.
# What it printed is left in the file output.
expect_exit() {
  local code=0
  timeout 20 "$PROGRAM" "${@:3}" > output 2>&1 || code=$?
  [ $code = "$1" ] || fail "$2 exited with $code: $(cat output)"
}

start_server --speed 0
expect_reply STATUS 'OK *output=0.000 magnet=0.000 *'
for request in 'HEATER ON' 'SKIP 30' 'RAMP 500' 'SKIP 3000' 'HEATER OFF' 'SKIP 60'; do
  expect_reply "$request" 'OK *'
done

expect_exit 3 'a second supply on the same magnet' --listen 127.0.0.1:0
expect_exit 2 'a bad option' --listen 127.0.0.1:0 --speed 3601
expect_exit 1 'a busy port' --listen "127.0.0.1:$PORT" --data other
expect_reply STATUS 'OK *output=500.000 magnet=500.000 *'

kill_server
start_server --speed 3600
expect_reply STATUS 'OK *output=0.000 magnet=500.000 *'
expect_reply 'HEATER ON' 'ERR mismatch *'
expect_reply 'SKIP 86400' 'OK *magnet=500.000 *'

# At this speed, a whole ramp takes one real second.
expect_reply 'RAMP 500' 'OK seconds=3000 *'
wait_for_status 'OK state=holding *'
expect_reply 'HEATER ON' 'OK *output=500.000 magnet=500.000 *heater=on *'

# The slowest ramp that can be asked for, on the longest line.
expect_reply "$(printf '%-1024s' 'PLAN 0 0.001')" 'OK seconds=500000 *'

# A POST from a web page runs no command. The server hangs up, so the write and the read may fail.
(printf 'POST / HTTP/1.1\r\nHost: a\r\n\r\nQUENCH\n' >&3) 2> /dev/null || true
cat <&3 > /dev/null 2>&1 || true
connect
expect_reply RECORD 'OK quench=none'

# A hundred engineers each skip a day at once. The heater is still on, so the magnet quenches.
clients=()
for _ in $(seq 100); do
  (connect; expect_reply 'SKIP 86400' 'OK state=quenched *quench=overheated *dumped=500.000 *') &
  clients+=($!)
done
for client in "${clients[@]}"; do wait "$client"; done

stop_server

# A job that takes nearly all the helium there is, in one skip. Its record survives a crash.
start_server --speed 0 --data jobs
for request in 'FIELD 3' 'SKIP 86400' FILL; do expect_reply "$request" 'OK *'; done
expect_reply 'PLAN FIELD 0 0.001' 'OK current=0.000 seconds=503090 *refusal=low_helium'
expect_reply 'FIELD 2.9064 0.001' 'OK current=484.400 seconds=21378 helium_needed=497.190 *'
expect_reply 'SKIP 86400' 'OK state=holding output=0.000 magnet=484.400 *helium=502.810 *'
kill_server
start_server --speed 0 --data jobs
expect_reply JOB 'OK job=done from=3.000000 goal=2.906400'

# The highest level, on the longest line, and the lowest, which survives a crash.
expect_reply "$(printf 'HELIUM 1000.%01012d' 0)" 'OK state=holding *helium=1000.000 *'
expect_reply 'HELIUM 0' 'OK state=holding *magnet=484.400 *helium=0.000 coil=4.200'
kill_server
start_server --speed 0 --data jobs
expect_reply STATUS 'OK state=holding *magnet=484.400 *helium=0.000 coil=4.200'
expect_reply 'SKIP 86400' 'OK state=quenched *quench=overheated *dumped=484.400 *'
stop_server

# A script of 16 KB runs to its end, though its sender hangs up on all its replies.
start_server --speed 0 --data scripts
{ yes FILL | head -n 3274; echo 'HELIUM 777.25'; } > script
[ "$(wc -c < script)" = 16384 ] || fail "the script isn't 16 KB"
cat script > "/dev/tcp/127.0.0.1/$PORT"
wait_for_status 'OK *helium=777.250 *'
stop_server

# With few file descriptors, a newcomer is turned away, and those who are connected carry on.
ulimit -n 128
start_server --speed 0
expect_reply STATUS 'OK *'
exec 4<&3
for _ in $(seq 100); do
  exec {kept}<&3
  connect
  ask STATUS
  [[ $reply == OK* ]] || break
done
[[ $reply == 'ERR full '* ]] || fail "a full server gave $reply"
exec 3<&4
expect_reply RESET 'OK state=holding *'
stop_server

# Damaged data isn't taken for a new magnet.
for file in data/*; do echo damaged > "$file"; done
expect_exit 4 'damaged data' --listen 127.0.0.1:0

# Nor is missing data, if it's meant to be there.
DATA_THERE=1 expect_exit 2 'missing data' --listen 127.0.0.1:0 --data missing
if grep -q listening output; then fail "the server listened with its data missing"; fi
