# Notes

## Rules that must always hold
1. A new delivery never pushes a shared link, or a tower, beyond its stated capacity.
2. Emergency notices go first. No ordinary text is sent while a notice could be sent in its place.
3. My texts reach me in the order that the center accepted them.
4. A delivery uses one of my message's retries at most, and none if my phone was unreachable at any
   time during it. A timeout uses none unless its agent has been heard from since.
5. An accepted message is kept, even through a crash, until it's delivered, or has no retry left and
   its delivery can no longer be answered. So is a copy of an alert, until that alert ends.
6. Nobody gets another turn while someone who has had fewer of that kind could be sent that kind of
   message, however new messages arrive and however deliveries end.
7. A tower's allowance grows with success and shrinks with timeouts. A new delivery never exceeds
   it, and it never falls to nothing.
8. No newly accepted message can be read as more than one line.
9. While an alert is live, no text starts for a phone in its area until that phone's copy is
   delivered or abandoned.
10. Retries aside, nobody is sent an alert twice, or without having been in its area while it was
    live.
11. No delivery of an alert starts after it has ended.
12. If an agent answers a delivery in time, its answer is taken, however busy the center is.
13. Draining texts never takes the room kept for notices, or cuts off an agent, however their
    deliveries end.

## Other rules
These are the ones that neither SPEC.md nor README.md gives.

### Messages and turns
- A phone is written as `+` and 7 to 15 digits. Local forms, such as 0917…, are refused.
- A body is 1 to 1,600 bytes, with no LF, CR, tab or other byte below a space, and no U+0085, U+2028
  or U+2029. Its `from` is up to 32 visible ASCII characters.
- Submitting a message again makes a second message.
- A phone has one delivery in flight at a time. So a notice waits for a text that's already on its
  way to that phone, though not for that text's retry delay. A phone's texts wait for all of its
  notices, even one that's in a retry delay.
- A phone's turns for notices and for texts are forgotten together. Turns that were saved before the
  two were counted apart are turns for texts.

### The network
- A name is up to 64 lower-case letters, digits and hyphens, and begins with a letter.
- A link or a tower is never removed. Set its capacity to 0.
- A delivery counts against the links that it was sent through until it's answered or times out, and
  is then taken to have left the network. Cutting a capacity, moving a node, a new call or a restart
  recalls nothing.
- A phone is at the tower that reported it last, and only that tower can report it lost.
- An ended call's phones are unreachable at once, but their memory is freed a batch at a time, which
  takes seconds for a million. The tower's next `REACH` waits until its own are gone.
- The quotas are 200,000 links and towers, 32 of them on one route, 50,000 reachable phones at one
  tower, a capacity of 1,000,000,000, and 4,096 bytes in a line.

### Time
- A delivery's time to be answered begins once it's written to its agent, and begins again after a
  restart. A stall of the server or its disk counts as half a second at most, and setting the date has
  no effect. If a write to an agent is held up for longer than `--timeout`, its deliveries time out
  regardless, even those that it was never sent.
- A tower's timeouts, and the ends of their retry delays, wait for about half a second after 16 KB of
  its agent's lines were waiting. An agent whose lines are waiting delays no other tower's.
- Retry delays, quiet times and alerts go by the machine's date, so they run while the server is down.
  Setting the date forward ends them early, and setting it back to before one began restarts it.

### Memory
- The shares of the memory in README.md need a limit of 64 MB or more.
- Up to 10% that texts' deliveries take doesn't count toward the notices' 60%. Their phones' turns do.
- A new link or tower is refused for memory as a new reachable phone is, and the room that's left for
  texts in line includes those behind a link that's down. No reachable phone is dropped to make room
  for another.
- Once 45% of the memory is in use, the turns of phones with nothing held are forgotten early, longest
  quiet first. That leaves their room to messages and phones, but live chat can then delay a
  backlog. The turns of a phone that has a message held are never forgotten, so if those fill the
  memory, `REACH` is refused until the limit is raised.
- A command that makes no copy of an alert is never refused for lack of room for copies.

### Alerts
- A copy is a message held, so it ends its phone's quiet time, even if it's later dropped.
- An alert's counts are kept for ever. `TOTALS` doesn't count dropped copies.
- An `ALERT` whose node isn't `-` or a well-formed name gets `ERR bad`, as does a `CANCEL` or a
  `STATUS` whose id isn't a number.
- A large alert's copies are made a tower at a time, and those that are made can go before its reply.
- While a large alert's copies are being dropped, messages that are behind them in line wait, even
  outside its area. That's a few seconds for 200,000, and doesn't happen if the area's link is down.
- An `ALERT`, a move or a `CANCEL` that's cut off before its reply may still have been saved. Its copies
  are then made or dropped all the same.
