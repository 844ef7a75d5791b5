# Notes

## Open questions
- Should the deliveries of notices and copies be held back when memory is short? The ticket on storms
  says that a notice doesn't wait, so they aren't. Hundreds of thousands of copies that all fail, or are
  all in flight at once, can therefore still fill the memory.

## Rules that must always hold
1. A new delivery never pushes a shared link, or a tower, beyond its stated capacity.
2. Emergency notices go first. No ordinary text is sent while a notice could be sent in its place.
3. My texts reach me in the order that the center accepted them.
4. If my phone was unreachable at any time during a delivery, that delivery uses none of my message's
   retries.
5. An accepted message is kept, even through a crash, until it's delivered or out of retries. So is
   a copy of an alert, until that alert ends.
6. Nobody gets another turn while someone who has had fewer of that kind could be sent that kind of
   message, however new messages arrive and however deliveries end.
7. A tower's allowance grows with success and shrinks with timeouts. A new delivery never exceeds
   it, and it never falls to nothing.
8. No newly accepted message can be read as more than one line.
9. While an alert is live, no text starts for a phone in its area until that phone's copy is
   delivered or abandoned.
10. Retries aside, nobody is sent an alert twice, or without having been in its area while it was
    live.
11. No delivery of an alert starts after it has ended.
12. No delivery uses more than one retry.
13. A message is never abandoned while it has a retry left, or while its delivery can still be
    answered.
14. A timeout uses no retry unless its agent has been heard from since.
15. If an agent answers a delivery in time, its answer is taken, however busy the center is.
16. Draining texts never takes the room kept for notices, or cuts off an agent, however their
    deliveries end.

## Other rules
- A capacity is a number of deliveries in flight, and not a rate. One that times out is taken to have
  left the network.
- Only an alert expires. A text or a `NOTICE` waits for an unreachable phone for ever.
- A tower keeps its allowance through a capacity of 0.
- A phone is written as `+` and 7 to 15 digits. Local forms, such as 0917…, are refused.
- A name is up to 64 lower-case letters, digits and hyphens, and begins with a letter.
- A body is 1 to 1,600 bytes, with no LF, CR, tab or other byte below a space, and no U+0085, U+2028
  or U+2029. Its `from` is up to 32 visible ASCII characters.
- A phone has one delivery in flight at a time. So a notice waits for a text that's already on its
  way to that phone, though not for that text's retry delay.
- A phone's texts wait for all of its notices, even one that's waiting to be retried.
- Every delivery costs exactly one turn, however it ends. An answer after a timeout isn't a second.
- A phone's turns for notices and for texts are forgotten together. Turns that were saved before the
  two were counted apart are turns for texts.
- A `FAIL` uses a retry only if the phone stayed at that tower from the delivery's start. A `LOST`, a
  `MISS`, a move, a hang-up, a new call or a restart breaks the stay, and a repeated `REACH` doesn't.
  Any other `FAIL` has no retry delay, and leaves the phone's reachability as it is.
- A delivery that timed out can still be answered until its retry delay ends, and the timeout then
  uses nothing. If it uses a retry as that delay ends, the message can be sent again at once, so a
  phone may get a second copy.
- A timeout is free if the phone's stay was broken at any time up to the end of the retry delay, as by
  a restart. So a phone that drops out during every delivery can be retried for ever. Cutting a
  capacity, even to 0, doesn't break a stay.
- An agent whose connection dies without a word is taken to reach its phones until it's dropped, two
  minutes later. Any whole line shows that it's alive, even one that gets `ERR`.
- A message is abandoned at the fifth failure or timeout that counts. That's logged and counted, but
  its sender isn't told. A copy of an alert that has ended is counted as dropped instead.
- Submitting a message again makes a second message.
- Any tower may claim any phone. A phone is at the tower that reported it last, and only that tower
  can report it lost.
- An agent's new call replaces its old one, and starts with no reachable phones. Deliveries from an
  earlier call, or from before a restart, hold their capacity until they're answered or time out.
- An ended call's phones are unreachable at once, but their memory is freed a batch at a time, which
  takes seconds for a million. The tower's next `REACH` waits until its own are gone.
- Cutting a capacity or moving a node recalls nothing. A delivery counts against the links that it
  was sent through.
- A delivery's time to be answered begins once it's written to its agent, and begins again after a
  restart. A stall of the server or its disk counts as half a second at most, and setting the date has
  no effect.
- A tower's timeouts, and the ends of their retry delays, wait while the center is behind with its
  agent's lines, and for about half a second after 16 KB of those were waiting. Other towers' don't.
- If a write to an agent is held up for longer than `--timeout`, its deliveries time out regardless,
  even those that it was never sent.
- Retry delays, quiet times and alerts go by the machine's date, so they run while the server is down.
  Setting the date forward ends them early, and setting it back to before one began restarts it.
- A link or a tower is never removed. Set its capacity to 0.
- The tokens file is read only at startup.
- The quotas are 200,000 links and towers, 32 of them on one route, 50,000 reachable phones at one
  tower, a capacity of 1,000,000,000, and 4,096 bytes in a line.
- The backlog is held in memory. Texts are refused once half of the memory limit (`STET_MEMORY`) is
  in use, and notices at 60%, or at 70% while notices hold less than 5%. All senders share that room.
  Up to 10% that texts' deliveries take doesn't count toward that 60%. Their phones' turns do.
- So that there's room to drain, a new link, tower or reachable phone gets `ERR full` if it could
  take the memory past 65%, counting 40 bytes for each text in line, even behind a link that's down. No
  reachable phone is dropped to make room for another. These shares need a limit of 64 MB or more.
- Once 45% of the memory is in use, the turns of phones with nothing held are forgotten early, longest
  quiet first. That leaves their room to messages and phones, but live chat can then hold back a
  backlog.
- The turns of a phone that has a message held are never forgotten. If they fill the memory, `REACH`
  is refused until the limit is raised.
- An alert's copies share the notices' room. An `ALERT`, a `REACH` or a move whose new copies wouldn't
  fit there gets `ERR full`. One that makes no copy is never refused for that.
- A copy is a message held, so it ends its phone's quiet time, even if it's later dropped.
- An alert's counts are kept for ever. `TOTALS` doesn't count dropped copies.
- An `ALERT` whose node isn't `-` or a well-formed name gets `ERR bad`, as does a `CANCEL` or a
  `STATUS` whose id isn't a number.
- A large alert's copies are made a tower at a time, and those that are made can go before its reply.
- While a large alert's copies are being dropped, messages that are behind them in line wait, even
  outside its area. That's a few seconds for 200,000, and doesn't happen if the area's link is down.
- An `ALERT`, a move or a `CANCEL` that's cut off before its reply may still have been saved. Its copies
  are then made or dropped all the same.
