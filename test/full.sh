#!/bin/bash
# Fills the built server's memory with texts and then with notices, and checks that each is refused
# in its turn, and that the server still delivers.
source "$(dirname "$0")/support/harness.sh"

save_tokens palo
STET_MEMORY=64M start_server

fill 100000 'BYE full' < <(yes "TEXT +639170000001 Nanay $longest_body")
texts=$accepted

sign_in ops
ask "$socket" 'TOWER palo - 5' OK
for _ in {1..1000}; do ask "$socket" "NOTICE +639170000001 NDRRMC $longest_body" 'OK *'; done

# Notices get the tenth of the memory between 50% and 60%. That's less than 4,200 of these bodies,
# and the server only looks once in each batch, which may add up to 500.
fill 100000 'BYE full' < <(yes "NOTICE +639170000001 Nanay $longest_body")
notices=$((1000 + accepted))
echo "took $texts texts and $notices notices"
((notices < 4700))

# Nothing that was refused is held.
sign_in ops
ask "$socket" TOTALS "OK held=$((texts + notices)) *"

sign_in palo
ask "$socket" 'REACH +639170000001' OK
expect "$socket" 'DELIVER 1 * notice *'
ask "$socket" 'ACK 1' OK
expect "$socket" 'DELIVER 2 * notice *'

stop_server
