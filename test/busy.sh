#!/bin/bash
# Takes every one of the built server's connections, and checks that the next client is told that
# it's busy, while the others are still served. The test runner sets PROGRAM and PORT.
set -e
trap 'kill "$server" 2> /dev/null || true' EXIT

# Sends the line $2 on the descriptor $1, and leaves the answer in $reply.
ask() {
  echo "$2" >&"$1"
  read -r -t 30 reply <&"$1"
}

# Leaves the new connection's descriptor in $socket.
greet() {
  exec {socket}<> "/dev/tcp/127.0.0.1/$PORT"
  ask "$socket" 'HELLO the-secret-token-of-ops'
}

# The server works out how many connections it can have from its limit on open files.
echo 'ops 2 the-secret-token-of-ops' > tokens
mkfifo output
(ulimit -n 200; exec "$PROGRAM" --listen "127.0.0.1:$PORT" --data data --tokens tokens) > output &
server=$!
exec 3< output
read -r -t 30 _ <&3

greet
first=$socket
for _ in {1..200}; do
  greet
  [ "$reply" = 'OK operator ops' ] || break
done
[ "$reply" = 'BYE busy' ] || { echo "expected BYE busy, but got $reply"; exit 1; }

ask "$first" 'TEXT +639170000001 Nanay Ligtas kami'
[ "$reply" = 'OK 1' ] || { echo "expected OK 1, but got $reply"; exit 1; }

kill "$server"
wait "$server"
