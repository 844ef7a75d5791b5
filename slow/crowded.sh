#!/bin/bash
# Fills the built server's memory with each thing that clients can add, and then with each other one.
# It always has to go on draining, and notices and reachable phones mustn't shut each other out. It
# takes over a minute, so run it by hand in an empty folder, with PROGRAM and PORT set.
set -e

# Reads a line from the descriptor $1, and fails unless it matches the pattern $2.
expect() {
  read -r -t 30 line <&"$1" || line='no reply'
  [[ $line == $2 ]] || { echo "expected $2, but got $line"; exit 1; }
}

# Sends the line $2 on the descriptor $1, and expects the reply to match $3.
ask() {
  echo "$2" >&"$1"
  expect "$1" "$3"
}

# Connects as the client $1, and leaves the descriptor in $socket.
sign_in() {
  exec {socket}<> "/dev/tcp/127.0.0.1/$PORT"
  ask "$socket" "HELLO the-secret-token-of-$1" 'OK *'
}

# Sends $1 lines on $socket, numbered by the format $2, and prints each kind of reply once.
flood() {
  seq -f "$2" "$1" >&"$socket" 2> /dev/null &
  head -n "$1" <&"$socket" 2> /dev/null | tr -d 0-9 | sort -u
  wait $! || true  # Its writes fail if the server hangs up.
}

# Expects the file of replies to have the refusal $1, and no other.
expect_refusal() {
  expect 0 "$1" < <(grep -v '^OK' replies | sort -u | paste -s)
}

fill_with_texts() {
  sign_in ops
  flood 20000 "TEXT +63918%07.0f Nanay $body" > replies
  expect_refusal 'BYE full'
}

fill_with_notices() {
  sign_in ops
  flood 25000 "NOTICE +63919%07.0f NDRRMC $body" > replies
  expect_refusal 'BYE full'
}

# The towers all report at once.
fill_with_phones() {
  floods=()
  : > replies
  for tower in {10..39}; do
    sign_in "tower-$tower-$padding"
    flood 20000 "REACH +6392$tower%06.0f" >> replies &
    floods+=($!)
  done
  wait "${floods[@]}"
  expect_refusal 'ERR full'
}

fill_with_links() {
  sign_in ops
  flood 200000 "LINK link-%06.0f-$padding - 1" > replies
  expect_refusal 'ERR full'
}

# Starts a new server that has the towers, and leaves an operator's descriptor in $ops.
start_server() {
  rm -rf data
  STET_MEMORY=64M "$PROGRAM" --listen "127.0.0.1:$PORT" --data data --tokens tokens > output &
  server=$!
  exec 3< output
  expect 3 'listening on *'
  trap 'kill "$server" 2> /dev/null || true' EXIT

  sign_in ops
  ops=$socket
  for name in palo tower-{10..39}-$padding; do ask "$ops" "TOWER $name - 5" OK; done
}

try_filling() {
  echo "filling with $1 and then $2"
  start_server
  ask "$ops" 'TEXT +639170000001 Nanay Ligtas kami' 'OK 1'
  ask "$ops" 'TEXT +639170000001 Nanay Tumawag ka' 'OK 2'
  ask "$ops" 'TEXT +639170000002 Kuya Nasaan ka?' 'OK 3'
  sign_in palo
  palo=$socket
  ask "$palo" 'REACH +639170000001' OK
  expect "$palo" 'DELIVER 1 1 text *'

  "fill_with_$1"
  "fill_with_$2"

  ask "$palo" 'REACH +639170000001' OK
  ask "$palo" 'ACK 1' OK
  expect "$palo" 'DELIVER 2 2 text *'
  ask "$palo" 'ACK 2' OK
  if [[ $* != *notices* ]]; then
    ask "$ops" 'NOTICE +639170000001 NDRRMC Lumikas na' 'OK *'
    expect "$palo" 'DELIVER 3 * notice *'
  elif [[ $* == *texts* ]]; then
    ask "$palo" 'REACH +639170000002' OK
    expect "$palo" 'DELIVER 3 3 text *'
  fi

  kill "$server"
  wait "$server"
}

try_hanging_up() {
  echo 'hanging up at the largest tower, with the memory full'
  start_server
  sign_in palo
  palo=$socket
  expect 0 OK < <(flood 50000 'REACH +63917%07.0f')
  fill_with_texts
  fill_with_phones

  exec {palo}>&-
  for _ in {1..200}; do
    ask "$ops" 'NODE palo' 'OK *'
    [[ $line != *'allowance=0 phones=0' ]] || break
    sleep 0.1
  done
  ask "$ops" 'NODE palo' '* allowance=0 phones=0'

  kill "$server"
  wait "$server"
}

body=$(printf '%01600d' 0)
padding=${body::50}  # Long names fill the memory sooner.
echo 'ops 2 the-secret-token-of-ops' > tokens
for name in palo tower-{10..39}-$padding; do echo "$name 0 the-secret-token-of-$name"; done >> tokens
mkfifo output

for first in texts notices phones links; do
  for second in texts notices phones links; do
    [ "$first" = "$second" ] || (try_filling "$first" "$second")
  done
done
(try_hanging_up)
