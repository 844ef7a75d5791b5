#!/bin/bash
# Opens a data folder from before turns were counted by kind. The test runner sets PROGRAM and PORT.
#
# The folder has the tower Palo, whose capacity is 0. Ben has had one turn, and has text 2 left. Ana
# has text 3, with U+2028 in its body. Cora's text 4 is in flight, as delivery 2.
set -e
trap 'kill "$server" 2> /dev/null || true' EXIT

ana=+639170000001
ben=+639170000002

# Reads a line from the descriptor $1, and fails unless it matches the pattern $2.
expect() {
  LC_ALL=C read -r -t 30 line <&"$1" || line='no reply'
  [[ $line == $2 ]] || { echo "expected $2, but got $line"; exit 1; }
}

# Sends the line $2 on the descriptor $1, and expects the reply to match $3.
ask() {
  echo "$2" >&"$1"
  expect "$1" "$3"
}

cp -R "$(dirname "$0")/support/old-data" data
printf '%s\n' 'palo 0 the-secret-token-of-palo' 'ops 2 the-secret-token-of-ops' > tokens
mkfifo output
"$PROGRAM" --listen "127.0.0.1:$PORT" --data data --tokens tokens > output &
server=$!
exec 3< output
expect 3 'listening on *'

exec {ops}<> "/dev/tcp/127.0.0.1/$PORT" {palo}<> "/dev/tcp/127.0.0.1/$PORT"
ask "$ops" 'HELLO the-secret-token-of-ops' 'OK *'
ask "$palo" 'HELLO the-secret-token-of-palo' 'OK *'
ask "$ops" "NOTICE $ben x surge" 'OK 5'
ask "$ops" "NOTICE $ana x surge" 'OK 6'
ask "$palo" "REACH $ana $ben" OK
ask "$palo" 'ACK 2' OK
ask "$ops" 'CAPACITY palo 1' OK

# Ben's turn was for a text, so his notice is first, and his text is last.
id=3
for message in "5 notice $ben x surge" "6 notice $ana x surge" \
  "3 text $ana x "$'a\xe2\x80\xa8b' "2 text $ben x two"; do
  expect "$palo" "DELIVER $id $message"
  ask "$palo" "ACK $((id++))" OK
done
ask "$ops" TOTALS 'OK held=0 delivered=6 abandoned=0'

kill "$server"
wait "$server"
