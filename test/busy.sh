#!/bin/bash
# Takes every one of the built server's connections, and checks that the next client is told that
# it's busy, while the others are still served.
source "$(dirname "$0")/support/harness.sh"

# The server works out how many connections it can have from its limit on open files.
save_tokens
max_files=200 start_server

sign_in ops
first=$socket
for _ in {1..200}; do
  sign_in ops '@(OK operator ops|BYE busy)'
  [ "$line" = 'OK operator ops' ] || break
done
expect 0 'BYE busy' <<< "$line"

ask "$first" 'TEXT +639170000001 Nanay Ligtas kami' 'OK 1'
stop_server
