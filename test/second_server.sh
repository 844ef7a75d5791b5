#!/bin/bash
# Checks that a second server won't start on a running server's data, and leaves that one working.
source "$(dirname "$0")/support/harness.sh"

save_tokens
start_server

status=0
timeout 60 "$PROGRAM" --listen "127.0.0.1:$((PORT + 1))" --data data --tokens tokens || status=$?
expect 0 3 <<< "$status"

sign_in ops
ask "$socket" 'TEXT +639170000001 Nanay Ligtas kami' 'OK 1'
stop_server
