#!/bin/bash
# Fills the built server's memory with texts and then with notices, and checks that each is refused
# in its turn, and that the server still delivers. The test runner sets PROGRAM and PORT.
set -e
trap 'kill "$server" 2> /dev/null || true' EXIT

# Reads a line from the descriptor $1, and fails unless it matches the pattern $2.
expect() {
  read -r -t 30 line <&"$1"
  [[ $line == $2 ]] || { echo "expected $2, but got $line"; exit 1; }
}

# Connects as the client $1, and leaves the descriptor in $socket.
sign_in() {
  exec {socket}<> "/dev/tcp/127.0.0.1/$PORT"
  echo "HELLO the-secret-token-of-$1" >&"$socket"
  expect "$socket" 'OK *'
}

body=$(printf '%01600d' 0)

# Sends the command $1 until the server says that it's full, and leaves the count in $accepted.
flood() {
  sign_in ops
  yes "$1 +639170000001 Nanay $body" | head -n 100000 >&"$socket" 2> /dev/null &
  sed '/^OK/!q' <&"$socket" > replies
  wait $! || true  # Its writes fail once the server hangs up.
  expect 0 'BYE full' < <(tail -n 1 replies)
  accepted=$(grep -c '^OK' replies)
}

printf '%s\n' 'palo 0 the-secret-token-of-palo' 'ops 2 the-secret-token-of-ops' > tokens
mkfifo output
STET_MEMORY=64M "$PROGRAM" --listen "127.0.0.1:$PORT" --data data --tokens tokens > output &
server=$!
exec 3< output
expect 3 'listening on *'

flood TEXT
texts=$accepted

sign_in ops
echo 'TOWER palo - 5' >&"$socket"
expect "$socket" OK
for _ in {1..1000}; do
  echo "NOTICE +639170000001 NDRRMC $body" >&"$socket"
  expect "$socket" 'OK *'
done

# Notices get the tenth of the memory between 50% and 60%. That's less than 4,200 of these bodies,
# and the server only looks once in each batch, which may add up to 500.
flood NOTICE
notices=$((1000 + accepted))
echo "took $texts texts and $notices notices"
((notices < 4700))

# Nothing that was refused is held.
sign_in ops
echo TOTALS >&"$socket"
expect "$socket" "OK held=$((texts + notices)) *"

sign_in palo
echo 'REACH +639170000001' >&"$socket"
expect "$socket" OK
expect "$socket" 'DELIVER 1 * notice *'
echo 'ACK 1' >&"$socket"
expect "$socket" OK
expect "$socket" 'DELIVER 2 * notice *'

kill "$server"
wait "$server"
