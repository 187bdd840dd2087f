# Reviews
The bug and question 5 below have since been fixed. The other questions were settled as limits, which README.md gives.

## 2027-01-07, of bd46831
One bug was found. Everything below was seen from a program that imports the package, in an optimized build.

### Bug: if headers end in their own CRC, a stale one passes the check every time
The link is `Link([64, 16], window: 4)`, with the default check and interval. Each header is an address and then its HDLC checksum (CRC-16/X-25), low byte first, as HDLC sends it:

- A is "beacon-7" and `e2 d8`.
- B is "harbor-2" and `55 a3`.

Send A 20 times, and deliver them all. Replace the sender with a new one, as after a restart, and send B 300 times. Lose the first 5 of those, which is one more than the window allows, and deliver the rest.

**The right answer:** the deltas are refused until the next refresh. README.md says that a header that's wrong through a long outage passes the check about once in 2^16 tries, and NOTES.md that such a delta is refused as surely as the check allows.

**What it did:** `decompress` succeeded with A in place of B for 112 packets in a row, so B's payloads were delivered under A's address, with no warning. A's own checksum is right, so the caller can't tell either. It happened for 1,000 of 1,000 pairs of addresses, and for 1 of them when the last field was 0.

A stronger check doesn't help if it's the header's too. It was also 1,000 of 1,000 with `:crc32` and headers that end in their CRC-32C, as iSCSI's do, and with `:crc8` and ROHC's CRC-8.

The same headers are delivered wrongly in three more ways, for every pair that was tried and each check:

- **With losses inside the window.** At window 62, deliver A 3 times, and make an acknowledgment. Restart the sender, send B 3 times and lose those, and then give it the acknowledgment. That's about another header, so rule 12 says to refuse it. It was accepted, and the next 127 packets were delivered as A.
- **With no loss or restart.** At window 62, deliver A and then B, and acknowledge each at once. Deliver A's packet again, and go on sending B. The next 127 were delivered as A.
- **After a fresh start.** At window 4, deliver A 20 times, call `start_afresh`, and send B. Lose 65,536 of those. The next 4 were delivered as A.

### For the owner to decide
README.md or NOTES.md names each of these gaps, so they aren't counted as bugs. They use the ticket's beacon, at window 62 and the default interval unless they say otherwise.

1. **Is `:crc16` enough for a wide window, and should `:crc8` be offered with one?** The check is as good as README.md says for each try, but each delta between an outage and the next refresh can be a try. Of 100,000 outages longer than the window, 93 delivered a wrong header with `:crc16`, 19,311 with `:crc8` and none with `:crc32`. At window 4, it was 1,429 with `:crc8` and none with the others.
2. **Should an old refresh be delivered?** One that was repeated 70 packets late was delivered again, and the next 119 packets were refused. With `refresh_every: none` and no request, all of the next 10,000 were. At window 4, an old call's refresh that came after `start_afresh` and the new call's run was delivered too, and cost the new call 127 packets.
3. **Should an acknowledgment end a run after the receiver has restarted?** It acknowledges packet 0 and restarts. If that reply is lost, no packet is refused. If it arrives, 127 are, or all of the next 10,000 with `refresh_every: none` and no request.
4. **Should an acknowledgment from before the sender restarted be accepted?** The receiver acknowledges packet 0, and restores up to 199. The sender restarts with the same headers, and its packet 0 is lost. If the old reply then arrives, that one loss costs 127 more packets. Without the reply it costs none.

### What else was tried, and held
- 10.7 million packets in 6,000 calls, each on a flow that was started afresh beside one that was unused. The links had windows of up to 1,000, up to 257 flows, fields of 1 to 140 bits, each check, and intervals from 1 to the largest or none. There were bursts of exactly `window` losses, requests, and late, repeated and earlier calls' acknowledgments. Every header and payload came back, kinds and sizes matched, and no packet was over `max_compressed_size()`. Flipped and cut packets caused no panic.
- Twelve habits of a field, each after each of the others with no fresh start, at windows 4 and 62, with replies and without. All settled within about a byte of an unused flow, except a jittery stride of half the field's range, which can stay at 7 bytes against 4.
- Window 65,534 with random 40-byte headers takes 0.4 ms a packet with no replies, and a fresh start with its first packet takes 0.1 ms.
- Flow numbers and widths at the ends of Int's range fail cleanly.
- README.md's two examples, its benchmark's sizes and its three largest packets are as it says.

### What README.md called proved
These were corrected there:

- It gave what goes into the check's seed as proved. That's only tested: with a constant for the seed, every claim is still proved.
- It said that making an end can't panic, and that only a header's size is checked at run time. A `refresh_every` of 0 that's read at run time panics at the call.
- "Replies never cost a header" said more than its claims. See gap 3.
- It said that a wrong header can match the check "by chance". See the bug.

## 2027-01-07, of e3d0ef4
No new bug was found. The code is as it was for the review above, so its bug and its four questions still stand. This one looked where that one didn't, from a program that imports the package.

### For the owner to decide
README.md or NOTES.md names each of these gaps, so they aren't counted as bugs. They're worst first, and use the ticket's beacon, at window 62 with the default check and interval, unless they say otherwise.

5. **Should one damaged refresh be able to give a flow the wrong address for good?** Packet 0 is `8000b132b0b1b7b7169b8000000000b8eb`, and arrives as `8000b1337d28b7b7169b8000000000b8eb`. That passes the check, as do 255 of the 2^24 ways to damage those three bytes, which is the rate that README.md gives. Then 10,000 more packets arrive intact, and the receiver acknowledges each one that it delivers, and would request a refresh for any that it refused.
   - With no replies, the next refresh of the run repairs the flow, and no more headers are wrong.
   - With replies, the sender accepts the acknowledgment of the wrong header and ends the run. The next 127 packets are delivered under the wrong address.
   - With replies and `refresh_every: none`, **all 10,000 are.** None is refused, so the receiver never asks for a refresh.

   That was so for all 255, and for 255 with `:crc8`, where one way in 256 passes. README.md says that later headers can be wrong until the next refresh, but not that replies put that refresh off, or that with `none` it may never come.
6. **Should a cut or damaged payload be delivered?** A packet that lost its last 3 bytes came back with "payl" for "payload", and no refusal. So the link needs a check of its own. One that covered the whole packet would also guard against 5.
7. **Should the widest windows deliver a delta twice?** At window 65,534, a delta that was repeated just one packet late was delivered again, and at 65,000 so was one that was 535 late. That's for a header that's constant or has a 16-bit counter, since the beacon's 32-bit clock fails the check. At window 62 it has to be 65,473 late, and the next 63 packets were then refused.
8. **Should a repeated request count each time?** One request, repeated every 63 packets, made every packet a refresh. That's 20 bytes each against 3.3, for a header of 12.
9. **Is 65,536 packets a long enough limit for a late acknowledgment?** With a header that's constant or has a 16-bit counter, one that late was accepted. Six losses across a change of address then cost 117 more packets, and none without it. With the beacon's clock, it was refused.

### What else was tried, and held
- **Damage:** 33 million packets with one bit or two neighboring bits flipped, at every place in a voice call's compressed headers, with 1, 4 and 300 flows. The payloads were zeros, random bytes and copies of the packet itself. `:crc16` and `:crc32` gave no wrong header, flow or payload. `:crc8` gave at most 1 in 3,000, and no place stood out.
- **Ends that differ:** 156,420 pairs of links for each check, which differed in widths, order of fields, window or flows. No pair got along. Of 15.6 million packets, 2,133 were delivered with `:crc8`, 3 with `:crc16` and none with `:crc32`.
- **Learning:** 19 habits of a 32-bit field, such as bursts, sawtooths, video clocks, a little-endian counter and jitter with resets. They ran at windows from 0 to 1,000 without replies, and up to 65,534 with them, for up to 2.4 million packets. Every header came back, in a mean of 3 to 10 bytes, and a steady stride always took the least.
- **Other builds:** 300 random links, with losses, replies and fresh starts, gave the same bytes as JavaScript, as Wasm, with `--min` and without AVX-512. A caller's `stet release` and `stet prove deps` both pass.
- **Size:** headers of up to 2^28 bits and up to 4 million flows work, in time that grows in step with them. The limits of 2^32 weren't tried, for the memory that they'd take. 100,000 voice flows took 3.0 KB each, as README.md says.
