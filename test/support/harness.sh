# Starts the built server for a shell script, and talks to it. It needs PROGRAM and PORT, which the
# test runner sets.
set -e

longest_body=$(printf '%01600d' 0)
padding=${longest_body::50}  # Long names fill the memory sooner.

# Gives a token to ops, and to each of these towers.
save_tokens() {
  echo 'ops 2 the-secret-token-of-ops' > tokens
  for name; do echo "$name 0 the-secret-token-of-$name"; done >> tokens
}

# Returns once the server is listening. The caller may set STET_MEMORY, or max_files for its limit
# on open files.
start_server() {
  [ -p output ] || mkfifo output
  (
    [ -z "$max_files" ] || ulimit -n "$max_files"
    exec "$PROGRAM" --listen "127.0.0.1:$PORT" --data data --tokens tokens
  ) > output &
  server=$!
  trap 'kill "$server" 2> /dev/null || true' EXIT
  exec 3< output
  expect 3 'listening on *'
}

# Fails unless the server stops cleanly.
stop_server() {
  kill "$server"
  wait "$server"
}

# Reads a line from the descriptor $1 into $line, and fails unless it matches the pattern $2.
expect() {
  LC_ALL=C read -r -t 30 line <&"$1" || line='no reply'
  [[ $line == $2 ]] || { echo "expected $2, but got $line"; exit 1; }
}

# Sends the line $2 on the descriptor $1, and expects the reply to match $3.
ask() {
  echo "$2" >&"$1"
  expect "$1" "$3"
}

# Connects as the client $1, and leaves the descriptor in $socket. The reply has to match $2, if
# that's given, and otherwise has to be OK.
sign_in() {
  exec {socket}<> "/dev/tcp/127.0.0.1/$PORT"
  ask "$socket" "HELLO the-secret-token-of-$1" "${2:-OK *}"
}

# Sends the first $1 lines of its input on $socket without waiting, and prints their replies. Its
# reads and writes fail if the server hangs up.
flood() {
  head -n "$1" <&0 >&"$socket" 2> /dev/null &
  head -n "$1" <&"$socket" 2> /dev/null || true
  wait $! || true
}

# Expects the file of replies to have the refusal $1, and no other.
expect_refusal() {
  expect 0 "$1" < <(grep -v '^OK' replies | sort -u | paste -s)
}

# Has ops send up to $1 lines of its input, which have to meet the refusal $2. Leaves the number
# that were taken in $accepted.
fill() {
  sign_in ops
  flood "$1" > replies
  expect_refusal "$2"
  accepted=$(grep -c '^OK' replies) || true  # grep fails if there were none.
}
