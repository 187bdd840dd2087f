# Reviews

## 2027-01-07, of bd46831
One bug was found. Everything below was seen from a program that imports the package, in an optimized build.

### Bug: if headers end in their own CRC, a stale one passes the check every time
The link is `Link([64, 16], window: 4)`, with the default check and interval. Each header is an address and then its HDLC checksum (CRC-16/X-25), low byte first, as HDLC sends it:

- A is "beacon-7" and `e2 d8`.
- B is "harbor-2" and `55 a3`.

Send A 20 times, and deliver them all. Replace the sender with a new one, as after a restart, and send B 300 times. Lose the first 5 of those, which is one more than the window allows, and deliver the rest.

**The right answer:** the deltas are refused until the next refresh. README.md says that a header that's wrong through a long outage passes the check about once in 2^16 tries, and NOTES.md that such a delta is refused as surely as the check allows.

**What it did:** `decompress` succeeded with A in place of B for 112 packets in a row, so B's payloads were delivered under A's address, with no warning. A's own checksum is right, so the caller can't tell either. It happened for 1,000 of 1,000 pairs of addresses, and for 1 of them when the last field was 0.

A stronger check doesn't help if it's the header's too. It was also 1,000 of 1,000 with `:crc32` and headers that end in their CRC-32C, as iSCSI's do, and with `:crc8` and ROHC's CRC-8.

The same headers are delivered wrongly in three more ways, for every pair that was tried and each check:

- **With losses inside the window.** At window 62, deliver A 3 times, and make an acknowledgment. Restart the sender, send B 3 times and lose those, and then give it the acknowledgment. That's about another header, so rule 12 says to refuse it. It was accepted, and the next 127 packets were delivered as A.
- **With no loss or restart.** At window 62, deliver A and then B, and acknowledge each at once. Deliver A's packet again, and go on sending B. The next 127 were delivered as A.
- **After a fresh start.** At window 4, deliver A 20 times, call `start_afresh`, and send B. Lose 65,536 of those. The next 4 were delivered as A.

### For the owner to decide
README.md or NOTES.md names each of these gaps, so they aren't counted as bugs. They use the ticket's beacon, at window 62 and the default interval unless they say otherwise.

1. **Is `:crc16` enough for a wide window, and should `:crc8` be offered with one?** The check is as good as README.md says for each try, but each delta between an outage and the next refresh can be a try. Of 100,000 outages longer than the window, 93 delivered a wrong header with `:crc16`, 19,311 with `:crc8` and none with `:crc32`. At window 4, it was 1,429 with `:crc8` and none with the others.
2. **Should an old refresh be delivered?** One that was repeated 70 packets late was delivered again, and the next 119 packets were refused. With `refresh_every: none` and no request, all of the next 10,000 were. At window 4, an old call's refresh that came after `start_afresh` and the new call's run was delivered too, and cost the new call 127 packets.
3. **Should an acknowledgment end a run after the receiver has restarted?** It acknowledges packet 0 and restarts. If that reply is lost, no packet is refused. If it arrives, 127 are, or all of the next 10,000 with `refresh_every: none` and no request.
4. **Should an acknowledgment from before the sender restarted be accepted?** The receiver acknowledges packet 0, and restores up to 199. The sender restarts with the same headers, and its packet 0 is lost. If the old reply then arrives, that one loss costs 127 more packets. Without the reply it costs none.

### What else was tried, and held
- 10.7 million packets in 6,000 calls, each on a flow that was started afresh beside one that was unused. The links had windows of up to 1,000, up to 257 flows, fields of 1 to 140 bits, each check, and intervals from 1 to the largest or none. There were bursts of exactly `window` losses, requests, and late, repeated and earlier calls' acknowledgments. Every header and payload came back, kinds and sizes matched, and no packet was over `max_compressed_size()`. Flipped and cut packets caused no panic.
- Twelve habits of a field, each after each of the others with no fresh start, at windows 4 and 62, with replies and without. All settled within about a byte of an unused flow, except a jittery stride of half the field's range, which can stay at 7 bytes against 4.
- Window 65,534 with random 40-byte headers takes 0.4 ms a packet with no replies, and a fresh start with its first packet takes 0.1 ms.
- Flow numbers and widths at the ends of Int's range fail cleanly.
- README.md's two examples, its benchmark's sizes and its three largest packets are as it says.

### What README.md called proved
These were corrected there:

- It gave what goes into the check's seed as proved. That's only tested: with a constant for the seed, every claim is still proved.
- It said that making an end can't panic, and that only a header's size is checked at run time. A `refresh_every` of 0 that's read at run time panics at the call.
- "Replies never cost a header" said more than its claims. See gap 3.
- It said that a wrong header can match the check "by chance". See the bug.
