#!/bin/bash
# Fills the built server's memory with texts and then with reachable phones. Checks that `REACH` is
# refused, and that notices still have room.
source "$(dirname "$0")/support/harness.sh"

save_tokens palo tower-{10..39}-$padding
STET_MEMORY=64M start_server

sign_in ops
ops=$socket
for name in palo tower-{10..39}-$padding; do ask "$ops" "TOWER $name - 5" OK; done
sign_in palo
palo=$socket
ask "$palo" 'REACH +639170000001' OK

# Texts are the quickest way to fill the first half.
fill 100000 'BYE full' < <(yes "TEXT +639170000002 Nanay $longest_body")

# No tower comes near its quota of phones, so only the memory can refuse them.
for tower in {10..39}; do
  sign_in "tower-$tower-$padding"
  for ((count = 0; count < 20000; count += 250)); do
    ask "$socket" "REACH $(seq -s ' ' -f "+6392$tower%06.0f" $count $((count + 249)))" '@(OK|ERR full)'
    [ "$line" = OK ] || break 2
  done
done
expect 0 'ERR full' <<< "$line"
echo "took $(((tower - 10) * 20000 + count)) phones"
((tower > 10))
ask "$ops" "NODE tower-$tower-$padding" "OK * phones=$count"

# The phones have taken the memory past the notices' usual 60%.
for _ in {1..200}; do ask "$ops" "NOTICE +639170000001 NDRRMC $longest_body" 'OK *'; done
expect "$palo" 'DELIVER 1 * notice *'

stop_server
