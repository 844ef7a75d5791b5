#!/bin/bash
# Fills the built server's memory with each thing that clients can add, and then with each other one.
# It always has to go on draining, and notices and reachable phones mustn't shut each other out. It
# takes over a minute, so run it by hand in an empty folder, with PROGRAM and PORT set.
source "$(dirname "$0")/../test/support/harness.sh"

fill_with_texts() {
  fill 20000 'BYE full' < <(seq -f "TEXT +63918%07.0f Nanay $longest_body" inf)
}

fill_with_notices() {
  fill 25000 'BYE full' < <(seq -f "NOTICE +63919%07.0f NDRRMC $longest_body" inf)
}

# The towers all report at once.
fill_with_phones() {
  floods=()
  : > replies
  for tower in {10..39}; do
    sign_in "tower-$tower-$padding"
    seq -f "REACH +6392$tower%06.0f" inf | flood 20000 | sort -u >> replies &
    floods+=($!)
  done
  wait "${floods[@]}"
  expect_refusal 'ERR full'
}

fill_with_links() {
  fill 200000 'ERR full' < <(seq -f "LINK link-%06.0f-$padding - 1" inf)
}

# Starts a new server that has the towers, and leaves an operator's descriptor in $ops.
start_with_towers() {
  rm -rf data
  STET_MEMORY=64M start_server
  sign_in ops
  ops=$socket
  for name in palo tower-{10..39}-$padding; do ask "$ops" "TOWER $name - 5" OK; done
}

try_filling() {
  echo "filling with $1 and then $2"
  start_with_towers
  ask "$ops" 'TEXT +639170000001 Nanay Ligtas kami' 'OK 1'
  ask "$ops" 'TEXT +639170000001 Nanay Tumawag ka' 'OK 2'
  ask "$ops" 'TEXT +639170000002 Kuya Nasaan ka?' 'OK 3'
  sign_in palo
  palo=$socket
  ask "$palo" 'REACH +639170000001' OK
  expect "$palo" 'DELIVER 1 1 text *'

  "fill_with_$1"
  "fill_with_$2"

  ask "$palo" 'REACH +639170000001' OK
  ask "$palo" 'ACK 1' OK
  expect "$palo" 'DELIVER 2 2 text *'
  ask "$palo" 'ACK 2' OK
  if [[ $* != *notices* ]]; then
    ask "$ops" 'NOTICE +639170000001 NDRRMC Lumikas na' 'OK *'
    expect "$palo" 'DELIVER 3 * notice *'
  elif [[ $* == *texts* ]]; then
    ask "$palo" 'REACH +639170000002' OK
    expect "$palo" 'DELIVER 3 3 text *'
  fi

  stop_server
}

try_hanging_up() {
  echo 'hanging up at the largest tower, with the memory full'
  start_with_towers
  sign_in palo
  palo=$socket
  expect 0 OK < <(seq -f 'REACH +63917%07.0f' inf | flood 50000 | sort -u | paste -s)
  fill_with_texts
  fill_with_phones

  exec {palo}>&-
  for _ in {1..200}; do
    ask "$ops" 'NODE palo' 'OK *'
    [[ $line != *'allowance=0 phones=0' ]] || break
    sleep 0.1
  done
  ask "$ops" 'NODE palo' '* allowance=0 phones=0'

  stop_server
}

save_tokens palo tower-{10..39}-$padding
for first in texts notices phones links; do
  for second in texts notices phones links; do
    [ "$first" = "$second" ] || (try_filling "$first" "$second")
  done
done
(try_hanging_up)
