# Notes

## Open questions
- **What does a capacity measure?** The spec gives no unit. Here it's the number of deliveries in
  flight at once, and not a rate. One that times out is taken to have left the network.
- **Does a timeout use up a retry?** Here it doesn't, since silence may mean that the phone is
  unreachable. Only a failure at a reachable phone does. So a message that's never answered is
  retried for ever.
- **How long is a message held?** The spec gives no expiry, so there is none.

## Rules that must always hold
1. A new delivery never pushes a shared link, or a tower, beyond its stated capacity.
2. Emergency notices go first. No ordinary text is sent while a notice could be sent in its place.
3. My texts reach me in the order that the center accepted them.
4. While my phone is unreachable, my messages lose none of their retries.
5. An accepted message is kept, even through a crash, until it's delivered or out of retries.
6. Nobody gets another turn while someone who has had fewer could be sent the same kind of message.
7. A tower's allowance grows with success and shrinks with timeouts. A new delivery never exceeds
   it, and it never falls to nothing.
