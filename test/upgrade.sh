#!/bin/bash
# Opens a data folder from before turns were counted by kind.
#
# The folder has the tower Palo, whose capacity is 0. Ben has had one turn, and has text 2 left. Ana
# has text 3, with U+2028 in its body. Cora's text 4 is in flight, as delivery 2.
source "$(dirname "$0")/support/harness.sh"

ana=+639170000001
ben=+639170000002

cp -R "$(dirname "$0")/support/old-data" data
save_tokens palo
start_server

sign_in ops
ops=$socket
sign_in palo
palo=$socket
ask "$ops" "NOTICE $ben x surge" 'OK 5'
ask "$ops" "NOTICE $ana x surge" 'OK 6'
ask "$palo" "REACH $ana $ben" OK
ask "$palo" 'ACK 2' OK
ask "$ops" 'CAPACITY palo 1' OK

# Ben's turn was for a text, so his notice is first, and his text is last.
id=3
for message in "5 notice $ben x surge" "6 notice $ana x surge" \
  "3 text $ana x "$'a\xe2\x80\xa8b' "2 text $ben x two"; do
  expect "$palo" "DELIVER $id $message"
  ask "$palo" "ACK $((id++))" OK
done
ask "$ops" TOTALS 'OK held=0 delivered=6 abandoned=0'

stop_server
