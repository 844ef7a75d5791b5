#!/bin/bash
# Fills the built server's memory with texts and then with reachable phones. Checks that `REACH` is
# refused, and that notices still have room. The test runner sets PROGRAM and PORT.
set -e
trap 'kill "$server" 2> /dev/null || true' EXIT

# Reads a line from the descriptor $1, and fails unless it matches the pattern $2.
expect() {
  read -r -t 30 line <&"$1" || line='no reply'
  [[ $line == $2 ]] || { echo "expected $2, but got $line"; exit 1; }
}

# Sends the line $2 on the descriptor $1, and expects the reply to match $3.
ask() {
  echo "$2" >&"$1"
  expect "$1" "$3"
}

# Connects as the client $1, and leaves the descriptor in $socket.
sign_in() {
  exec {socket}<> "/dev/tcp/127.0.0.1/$PORT"
  ask "$socket" "HELLO the-secret-token-of-$1" 'OK *'
}

body=$(printf '%01600d' 0)
padding=${body::50}  # Long names fill the memory sooner.
echo 'ops 2 the-secret-token-of-ops' > tokens
for name in palo tower-{10..39}-$padding; do echo "$name 0 the-secret-token-of-$name"; done >> tokens
mkfifo output
STET_MEMORY=64M "$PROGRAM" --listen "127.0.0.1:$PORT" --data data --tokens tokens > output &
server=$!
exec 3< output
expect 3 'listening on *'

sign_in ops
ops=$socket
for name in palo tower-{10..39}-$padding; do ask "$ops" "TOWER $name - 5" OK; done
sign_in palo
palo=$socket
ask "$palo" 'REACH +639170000001' OK

# Texts are the quickest way to fill the first half.
sign_in ops
yes "TEXT +639170000002 Nanay $body" | head -n 100000 >&"$socket" 2> /dev/null &
expect 0 'BYE full' < <(grep -m 1 -v '^OK' <&"$socket")

# No tower comes near its quota of phones, so only the memory can refuse them.
for tower in {10..39}; do
  sign_in "tower-$tower-$padding"
  for ((count = 0; count < 20000; count += 250)); do
    ask "$socket" "REACH $(seq -s ' ' -f "+6392$tower%06.0f" $count $((count + 249)))" '@(OK|ERR full)'
    [ "$line" = OK ] || break 2
  done
done
expect 0 'ERR full' <<< "$line"
echo "took $(((tower - 10) * 20000 + count)) phones"
((tower > 10))
ask "$ops" "NODE tower-$tower-$padding" "OK * phones=$count"

# The phones have taken the memory past the notices' usual 60%.
for _ in {1..200}; do ask "$ops" "NOTICE +639170000001 NDRRMC $body" 'OK *'; done
expect "$palo" 'DELIVER 1 * notice *'

kill "$server"
wait "$server"
