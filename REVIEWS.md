# Reviews
Bugs 1 to 4 have since been fixed, and a dead connection no longer costs all five tries.

## 2027-01-08, of f896c5a
Two bugs, both seen in the built server on a machine with 4 cores.

### Bug 1: a text that its agent acknowledges at once is sent again, and then abandoned
**Input.** Use the ticket's `--timeout 300ms --retry-delay 400ms`, and no `STET_MEMORY`.
1. Add 40 towers, from `TOWER t0 - 1` to `TOWER t39 - 1`. Each has 50,000 phones of its own.
2. Send one `TEXT` to each tower's first phone.
3. All 40 agents call in together. Each writes all its `REACH` lines, of 280 phones each, without
   waiting for replies, as README.md advises ("Send many commands at once for speed").
4. Each agent keeps reading, and writes `ACK` as soon as it reads a `DELIVER`. That took under 1 ms.

**Right answer.** Each text is sent once, each `ACK` gets `OK`, and `TOTALS` gives
`OK held=0 delivered=40 abandoned=0`. No agent was silent or late. `--timeout` is "how long a tower
has to answer", the ticket takes any answer within the retry delay, and NOTES.md doesn't count the
server's stalls against a tower. It's also what happens if each agent waits for each `REACH`'s reply.

**What it did.** `OK held=0 delivered=0 abandoned=40`, in three runs of three. Every `ACK` got
`ERR stale`. Of one run's 200 deliveries, the agents were only sent 126, so phones got duplicates, and
the other 74 used a retry without ever reaching their tower.

| Towers × phones | `--timeout`, `--retry-delay` | What happened to the one text for each tower |
|-|-|-|
| 20 × 50,000 | 300ms, 400ms | 18 of 20 were abandoned |
| 100 × 10,000 | 300ms, 400ms | 90 of 100 were abandoned |
| 200 × 50,000 | 3s, 2s | 197 of 200 were abandoned |
| 300 × 50,000 | the defaults | All were delivered once |
| 600 × 50,000 | the defaults | 491 prompt `ACK`s got `ERR stale`, and those texts were tried again. None was abandoned |

Alerts bring it on sooner. At the default times, with two live alerts for `-` and 200 towers of 20,000
phones, 200 prompt `ACK`s of copies got `ERR stale`.

### Bug 2: a wave of `FAIL`s shuts out emergency notices, and cuts off the agents
**Input.** Use `STET_MEMORY=128M` and the default times, which README.md gives for a million `hi`s.
1. Add a chain of three links of capacity 1,000, with 20 towers of capacity 50 under the last.
2. Send one `hi` to each of a million consecutive phones. All are accepted.
3. Each agent reports its 50,000 phones, 280 to a line, and waits for each reply. After `ERR full` or
   a lost connection, it tries again in 5 s.
4. It answers `FAIL` to each message's first delivery, and `ACK` to any later one.
5. Every 2 s, the operator sends a `NOTICE` to some other phone.

**Right answer.** The notices are accepted, since emergency notices go first and only 14 were held.
The agents' answers are taken. NOTES.md keeps room for notices and for draining, which texts can't
take, and README.md's only warning is that `REACH` may get `ERR full`.

**What it did.** From about 30 s to 165 s, all 65 notices got `BYE full`. From 109 s, agents were cut
off 70 times: 52 with `BYE unsaved`, and 18 with no goodbye. The log had 50 of `task stopped: Memory`.
The drain then went on, and nothing was abandoned. With half of the first deliveries failing, none of
this happened.

It's quicker to see in 64M, with 400,000 texts, the top link at capacity 0 until the agents have
reported what fits, and nine deliveries in ten failing. Within 20 s, a notice got `BYE full` and all 20
agents were cut off, most with no goodbye. That happened in two runs of two.

### For the owner to decide
README.md or NOTES.md allows each of these, but each could hurt a user. All were tried. Where the
times matter, they were the ticket's.
- **Any tower can take anyone's texts.** tb reported ta's phone, read its text and acknowledged it.
- **Any sender can sign as anyone.** A role 1 client's text went out as from `NDRRMC`.
- **One sender can shut out the rest.** In 64M, after 16,703 long texts to one unreachable phone,
  everyone's texts got `BYE full`, and those never expire. A notice was still accepted.
- **A connection that dies without a word can cost all five tries,** though SPEC.md says that an
  unreachable phone never uses them up. An agent that stopped answering lost its text within 5 s.
- **Phones that drop out during every delivery still hold a tower for ever,** which is NOTES.md's open
  question. Five such notices went out 76 times in 30 s, and their neighbor's text never did.
- **A delivery that timed out no longer counts against its link.** A link of capacity 1 was given four
  unanswered deliveries in 1.5 s. If they were only slow, the link is overloaded.
- **Texts can pass a large alert's copies before those are made.** In the 0.6 s before the reply to an
  `ALERT` for 50,010 phones, 50 texts from outside its area took a link that its copies could have had.
- **A data file that's cut short after a crash loads without its end.** 25 of 50 confirmed texts were
  gone, with one line in the log about a torn write. After a clean stop, the same cut is refused.

### Tried, with nothing found
- Malformed, cut-off and longest lines, CRLF, odd bodies, the edges of numbers, and times of centuries.
- A random storm of three senders, three agents, moves, 66 alerts and 25 kills or stops. All 4,162
  confirmed texts arrived unchanged and in order, and no id was used twice.
- A second server on the same data, also through a link, and a flipped bit or a missing data file.
- That 5,000 abandoned messages are each logged, and that timeouts stay on time under heavy retries.

Setting the date wasn't tried.

## 2027-01-08, of 242ce55
Two more bugs, numbered on from those above, and seen in the built server on a machine with 4 cores.
Here, every agent waits for the reply to each `REACH` of 280 phones, and none answers `FAIL`.

### Bug 3: when many towers hang up at once, the server stops, and a healthy tower's notice is lost
**Input.** Use the ticket's `--timeout 300ms --retry-delay 400ms`, and no `STET_MEMORY`.
1. Add `LINK cable - 1000`, with 40 towers of capacity 50 under it. Each reports 50,000 phones.
2. Add `TOWER t40 - 50`, which shares no link with them. It reports one phone.
3. Send that phone a `NOTICE`. Nothing else is held.
4. As t40 reads its `DELIVER`, close the other 40 agents' connections, as if their site had gone down.
5. t40 sends `ACK 1` 100 ms after the `DELIVER`.

**Right answer.** `OK`, and then `OK held=0 delivered=1 abandoned=0` from `TOTALS`, as when nobody hangs
up. t40 answered in time, and NOTES.md doesn't count the server's stalls against a tower. Other clients
go on being served, since losing a part of the network is what this server is for.

**What it did.** `ERR stale`, and `OK held=0 delivered=0 abandoned=1`, in three runs of three. The log
said that message 1 was out of retries, though t40 was only ever sent delivery 1. A new client's `PING`
waited 7 s. With 20 towers, t40 got `ERR stale` and then a duplicate, as delivery 5.

A backlog makes the stop longer. In these runs, each phone had been sent one text, the drain was 5 s
old, and another `NOTICE` for t40 was sent 1 s after the hang-ups:

| Towers × phones | Times | That `NOTICE` waited | The notice that t40 had in flight |
|-|-|-|-|
| 40 × 50,000 | the ticket's | 18 or 19 s | Abandoned, in two runs of two |
| 400 × 5,000 | the ticket's | 17 s | Abandoned |
| 200 × 50,000 | the defaults | **117 s** | Its `ACK`, sent after 1 s, got `ERR stale`, and it was sent again |

In the last, no notice was accepted or sent to t40 for those two minutes.

### Bug 4: a drain in which everything succeeds can fill the memory, and shut out notices
**Input.** Use `STET_MEMORY=128M` and the default times, which README.md gives for a million `hi`s.
1. Add a chain of three links of capacity 400,000, with 200 towers of capacity 2,000 under the last.
2. Send one `hi` to each of a million consecutive phones. All are accepted.
3. Each agent reports its 5,000 phones. It tries again 2 s after `ERR full`, and calls again 5 s after
   a lost connection.
4. It answers every delivery with `ACK`, 2.5 to 7.5 s later.
5. The operator keeps sending a `NOTICE` to some other phone, with pauses of 5 s or more.

**Right answer.** The notices are accepted, no agent is cut off, and each text is sent once. Emergency
notices go first, only ten or so were held, and NOTES.md keeps room for them and for draining. The
capacities are far inside the quota, and README.md gives no memory for a delivery in flight.

**What it did.** After about 100 s, with some 200,000 deliveries in flight, notices got `BYE full`, in
three runs of three. One run refused three in a row, over 26 s. In another, tasks were stopped for
memory, six agents were cut off with no goodbye, and 8,453 texts were sent a second time. Nothing was
abandoned, and the drain finished. With capacities of 500 and answers in 1 to 3 s, none of this happened.

### For the owner to decide
README.md or NOTES.md allows each of these, but each could hurt a user. All were tried.
- **A date that's wrong for a moment ends live alerts for good.** It was set back a day, and put right
  2 s later. An alert for an hour was then `expired`, and its unsent copy was dropped. A machine that
  starts with the wrong date after a power cut could do the same. This one was in the simulator.
- **A backlog of texts can shut out an alert.** In 128M, with a million `hi`s held and 729,400 of their
  phones reachable, an `ALERT` for `-` got `ERR full`. One for a single tower was accepted.
- **Turns stop being fair when the backlog is nearly full.** In 64M, with 150,000 texts held, a phone
  got only four of its five texts in 20 s, while three that were chatting got 188 between them.
- **A tower that comes back from capacity 0 isn't eased in,** if its agent stayed connected. It was
  sent 500 deliveries at once.

### Tried, with nothing found
- Setting the date back by 30 s, 10 minutes or a day during a retry delay, and forward a day during a
  delivery, in the simulator. The step of 30 s only made the retry late, by 30 s at most.
- Up to 500 senders filling the memory at once. Notices and draining kept their room.
- A kill with 206,679 deliveries in flight and the memory full. It restarted in 2 s, and all arrived.
- A shutdown with two million phones reachable, and opening a full backlog that eb87c69 had saved.
- 300,000 texts for one phone, 200,000 nodes moved under an alert, and routes of 32 nodes.
- A sender that closes its side after 20,000 texts and part of another. Just the 20,000 were held.
- Large alerts during a busy drain elsewhere. They finished, but one for 600,000 phones took 41 s.
