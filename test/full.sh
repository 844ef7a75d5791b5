#!/bin/bash
# Fills the built server's memory with texts, and checks that it still takes a notice and delivers
# it. The test runner sets PROGRAM and PORT.
set -e
trap 'kill "$server" 2> /dev/null || true' EXIT

# Reads a line from the descriptor $1, and fails unless it matches the pattern $2.
expect() {
  read -r -t 30 line <&"$1"
  [[ $line == $2 ]] || { echo "expected $2, but got $line"; exit 1; }
}

# Connects as the client $1, and leaves the descriptor in $socket.
sign_in() {
  exec {socket}<> "/dev/tcp/127.0.0.1/$PORT"
  echo "HELLO the-secret-token-of-$1" >&"$socket"
  expect "$socket" 'OK *'
}

printf '%s\n' 'palo 0 the-secret-token-of-palo' 'ops 2 the-secret-token-of-ops' > tokens
mkfifo output
STET_MEMORY=64M "$PROGRAM" --listen "127.0.0.1:$PORT" --data data --tokens tokens > output &
server=$!
exec 3< output
expect 3 'listening on *'

body=$(printf '%01600d' 0)
sign_in ops
yes "TEXT +639170000001 Nanay $body" | head -n 100000 >&"$socket" 2> /dev/null &
flood=$!
refusal=$(grep -m 1 -v '^OK' <&"$socket")
[ "$refusal" = 'BYE full' ]
wait "$flood" || true  # Its writes fail once the server hangs up.

sign_in ops
echo 'TOWER palo - 5' >&"$socket"
expect "$socket" OK
for _ in {1..1000}; do
  echo "NOTICE +639170000001 NDRRMC $body" >&"$socket"
  expect "$socket" 'OK *'
done

sign_in palo
echo 'REACH +639170000001' >&"$socket"
expect "$socket" OK
expect "$socket" 'DELIVER 1 * notice *'
echo 'ACK 1' >&"$socket"
expect "$socket" OK
expect "$socket" 'DELIVER 2 * notice *'

kill "$server"
wait "$server"
