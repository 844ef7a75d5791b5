# Reviews

## 2027-01-08, of f896c5a
Two bugs, both seen in the built server on a machine with 4 cores.

### Bug 1: a text that its agent acknowledges at once is sent again, and then abandoned
**Input.** Use the ticket's `--timeout 300ms --retry-delay 400ms`, and no `STET_MEMORY`.
1. Add 40 towers, from `TOWER t0 - 1` to `TOWER t39 - 1`. Each has 50,000 phones of its own.
2. Send one `TEXT` to each tower's first phone.
3. All 40 agents call in together. Each writes all its `REACH` lines, of 280 phones each, without
   waiting for replies, as README.md advises ("Send many commands at once for speed").
4. Each agent keeps reading, and writes `ACK` as soon as it reads a `DELIVER`. That took under 1 ms.

**Right answer.** Each text is sent once, each `ACK` gets `OK`, and `TOTALS` gives
`OK held=0 delivered=40 abandoned=0`. No agent was silent or late. `--timeout` is "how long a tower
has to answer", the ticket takes any answer within the retry delay, and NOTES.md doesn't count the
server's stalls against a tower. It's also what happens if each agent waits for each `REACH`'s reply.

**What it did.** `OK held=0 delivered=0 abandoned=40`, in three runs of three. Every `ACK` got
`ERR stale`. Of one run's 200 deliveries, the agents were only sent 126, so phones got duplicates, and
the other 74 used a retry without ever reaching their tower.

| Towers × phones | `--timeout`, `--retry-delay` | What happened to the one text for each tower |
|-|-|-|
| 20 × 50,000 | 300ms, 400ms | 18 of 20 were abandoned |
| 100 × 10,000 | 300ms, 400ms | 90 of 100 were abandoned |
| 200 × 50,000 | 3s, 2s | 197 of 200 were abandoned |
| 300 × 50,000 | the defaults | All were delivered once |
| 600 × 50,000 | the defaults | 491 prompt `ACK`s got `ERR stale`, and those texts were tried again. None was abandoned |

Alerts bring it on sooner. At the default times, with two live alerts for `-` and 200 towers of 20,000
phones, 200 prompt `ACK`s of copies got `ERR stale`.

### Bug 2: a wave of `FAIL`s shuts out emergency notices, and cuts off the agents
**Input.** Use `STET_MEMORY=128M` and the default times, which README.md gives for a million `hi`s.
1. Add a chain of three links of capacity 1,000, with 20 towers of capacity 50 under the last.
2. Send one `hi` to each of a million consecutive phones. All are accepted.
3. Each agent reports its 50,000 phones, 280 to a line, and waits for each reply. After `ERR full` or
   a lost connection, it tries again in 5 s.
4. It answers `FAIL` to each message's first delivery, and `ACK` to any later one.
5. Every 2 s, the operator sends a `NOTICE` to some other phone.

**Right answer.** The notices are accepted, since emergency notices go first and only 14 were held.
The agents' answers are taken. NOTES.md keeps room for notices and for draining, which texts can't
take, and README.md's only warning is that `REACH` may get `ERR full`.

**What it did.** From about 30 s to 165 s, all 65 notices got `BYE full`. From 109 s, agents were cut
off 70 times: 52 with `BYE unsaved`, and 18 with no goodbye. The log had 50 of `task stopped: Memory`.
The drain then went on, and nothing was abandoned. With half of the first deliveries failing, none of
this happened.

It's quicker to see in 64M, with 400,000 texts, the top link at capacity 0 until the agents have
reported what fits, and nine deliveries in ten failing. Within 20 s, a notice got `BYE full` and all 20
agents were cut off, most with no goodbye. That happened in two runs of two.

### For the owner to decide
README.md or NOTES.md allows each of these, but each could hurt a user. All were tried. Where the
times matter, they were the ticket's.
- **Any tower can take anyone's texts.** tb reported ta's phone, read its text and acknowledged it.
- **Any sender can sign as anyone.** A role 1 client's text went out as from `NDRRMC`.
- **One sender can shut out the rest.** In 64M, after 16,703 long texts to one unreachable phone,
  everyone's texts got `BYE full`, and those never expire. A notice was still accepted.
- **A connection that dies without a word can cost all five tries,** though SPEC.md says that an
  unreachable phone never uses them up. An agent that stopped answering lost its text within 5 s.
- **Phones that drop out during every delivery still hold a tower for ever,** which is NOTES.md's open
  question. Five such notices went out 76 times in 30 s, and their neighbor's text never did.
- **A delivery that timed out no longer counts against its link.** A link of capacity 1 was given four
  unanswered deliveries in 1.5 s. If they were only slow, the link is overloaded.
- **Texts can pass a large alert's copies before those are made.** In the 0.6 s before the reply to an
  `ALERT` for 50,010 phones, 50 texts from outside its area took a link that its copies could have had.
- **A data file that's cut short after a crash loads without its end.** 25 of 50 confirmed texts were
  gone, with one line in the log about a torn write. After a clean stop, the same cut is refused.

### Tried, with nothing found
- Malformed, cut-off and longest lines, CRLF, odd bodies, the edges of numbers, and times of centuries.
- A random storm of three senders, three agents, moves, 66 alerts and 25 kills or stops. All 4,162
  confirmed texts arrived unchanged and in order, and no id was used twice.
- A second server on the same data, also through a link, and a flipped bit or a missing data file.
- That 5,000 abandoned messages are each logged, and that timeouts stay on time under heavy retries.

Setting the date wasn't tried.
