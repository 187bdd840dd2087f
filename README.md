# tersehead
Shrinks the repetitive headers of packets to a few bytes, on a slow link that loses some of them. You give the widths of your header's fields. For each flow, it learns which fields are constant, which advance by a stride and which wander, and sends just enough low bits of each for any header that the receiver might have last seen. It needs no reply from the receiver, but [replies](#replies) make a wide window cheap.

Add it to your program with `stet add DIR net/tersehead`, where DIR is this folder.

```stet
import net/tersehead { Compressor, Decompressor, Link }

fn main() {
  // The header is a 64-bit address and a 32-bit clock. Up to 2 packets may be lost in a row.
  link = Link([64, 32], window: 2)
  var sender = Compressor(link), receiver = Decompressor(link)
  var header = [u8(0); 12]

  for i in 0..12 {
    original = concat(["beacon-7", u32(160 * i).be_bytes()])
    packet = concat([sender.compress(0, original), "payload"])
    if i % 3 != 2 { continue }  // Two of every three are lost.

    restored = receiver.decompress(packet, edit header) catch refusal {
      Log.line("dropped a packet: {refusal}")
      continue
    }

    size = packet.size - restored.payload.size
    Console.print("clock {header.load_be32(8)} came in {size} bytes")
  }
}
```

It prints sizes of 17, 7, 3 and 3 bytes. `stet run demo/main.stet` draws two voice calls crossing a bad link.

| Call | What it does |
|-|-|
| `Link(widths, window, flows = 1, check = :crc16)` | Describes the link, and has to be the same at both ends. Widths are in bits, and fields are big-endian. `window` is how many packets of one flow may be lost in a row. |
| `link.max_compressed_size()` | Returns the most bytes that `compress` can return on that link, with the check and without the payload. Some traffic reaches it. |
| `link.max_reply_size()` | Returns the most bytes that a reply takes, which is 5 with up to 128 flows and the default check. |
| `Compressor(link, refresh_every = 128)` | Makes the sender. At least one in every `refresh_every` packets of a flow is a refresh, and now and then `window + 1` in a row are. `none` turns both off. |
| `compress(flow, header)` | Returns the bytes to send in the header's place, borrowed until the next call. Put the payload straight after them. |
| `refresh(flow)` | Makes the flow's next `window + 1` packets refreshes, or fewer if one of them is acknowledged. Use it if you know that the receiver is refusing them. |
| `start_afresh(flow)` | Makes the flow forget what it has learned, for when [its number goes to a new call](#reusing-a-flows-number). It fails with a `BadInput` if there's no such flow, and changes nothing. |
| `accept_reply(bytes)` | Gives the sender a reply, and returns its flow. Otherwise it fails with a `BadReply`, and changes nothing. |
| `Decompressor(link)` | Makes the receiver. |
| `decompress(packet, edit header)` | Fills in `header`, which has to be of `link.header_size` bytes, and returns the flow and the payload. Otherwise it fails with a `Refused`. |
| `acknowledge(flow)` | Returns a reply that names the last packet that the flow restored, borrowed until the next call. It fails with a `CannotReply` if there's no such packet or flow. |
| `request_refresh(flow)` | Returns a reply that does what `refresh(flow)` does, borrowed in the same way. It needs no context, and only fails if there's no such flow. |

A packet is a *refresh*, which has the whole header, or a *delta*, which has low bits. wire.stet describes both. After more losses than the window allows, a flow's packets are refused until a refresh arrives.

A single refresh follows `refresh_every - 1` deltas in a row. Losses can keep time with those, so at each multiple of `(window + 1) × refresh_every`, counting a flow's packets from 0 at its start or its last `start_afresh`, that packet and the flow's next `window` are refreshes too, until one of them is acknowledged. Once its losses are back within the window, **the longest wait for a repair is `(window + 1) × refresh_every + window` of the flow's packets,** which is 644 at a window of 4 and the default interval. After `refresh(flow)`, it's `window + 1`.

**Size your frames by `link.max_compressed_size()`,** plus the payload. A packet can be longer than its header, since it may carry a pattern for each field. With one flow and the default check, forty bytes can take 106 as 32-bit fields, 160 as 8-bit fields and 565 as single bits.

The check covers the header, and doesn't cover the payload or stop a forger. A header that's wrong, through damage or a long outage, passes it about once in 2^8, 2^16 or 2^32 tries, for `:crc8`, `:crc16` or `:crc32`, whatever your headers hold. If one does, each later packet is as likely to be refused as ever, until a refresh repairs the flow. Only the same mistake at the same 16-bit sequence gets the same answer. A refresh that has one flipped bit in its header is always refused, but two or more can pass by chance. Despite the names, a header's check isn't a CRC, but parities of bits that are picked anew for each packet. parity.stet describes it, and [Limits](#limits) says which check to choose.

## Replies
If the link has a way back, the receiver can settle the sender's doubts. There's nothing to set. You decide when to reply, carry the bytes back whole, and keep them apart from packets. reply_format.stet describes them.

```stet
import net/tersehead { Compressor, Decompressor, Link, Refused }

fn main() {
  link = Link([64, 32], window: 62)
  var sender = Compressor(link), receiver = Decompressor(link)
  var header = [u8(0); 12]

  for i in 0..104 {
    packet = sender.compress(0, concat(["beacon-7", u32(160 * i).be_bytes()]))
    if 5 <= i < 100 { continue }  // An outage that's longer than the window.

    reply = {
      restored = receiver.decompress(packet, edit header)
      Console.print("clock {header.load_be32(8)} came in {packet.size} bytes")
      copy receiver.acknowledge(restored.flow)
    } catch Refused(_) {
      copy receiver.request_refresh(0)
    }

    // Here the reply would cross the way back.
    _ = sender.accept_reply(reply) catch refusal { Log.line("dropped a reply: {refusal}") }
  }
}
```

It prints sizes of 17, 6, 6, 7 and 3 bytes, and after the outage 20, 3 and 3.

- **Acknowledge every few packets that a flow restores,** and soon after it starts or recovers. The sender then stops allowing for older packets, and ends any run of refreshes that the named packet is part of. A run that began later goes on. An acknowledgment is refused unless it names one of the flow's last `window + 1` packets, so the window has to be longer than the round trip.
- **Request when a flow's packets are being refused,** or when the receiver restarts. Each request begins a new run, so wait a round trip before you ask again.

Replies may be lost, repeated, reordered or delayed, within the [limits](#limits) below. Above all, **an acknowledgment from before either end restarted, or from 65,536 or more packets ago, can cost headers.** Any other wrong reply passes its check about as often as a wrong header does. If a wrong acknowledgment is accepted, losses within the window can stall its flow until the next refresh.

## Reusing a flow's number
You can give a flow's number to other traffic at any time, but the new traffic then pays for the habits of the old. After `sender.start_afresh(flow)`, the flow's packets have the kinds and sizes that an unused flow's would, given the same headers, and replies at the same points. So it begins with a run of refreshes. You can call it at any time, even during a run or an outage, and the receiver needn't be told. A late acknowledgment of the old traffic changes nothing.

**It pays when the new traffic is unlike the old.** It doesn't when they're alike, since the patterns then still fit. These are the bytes sent for each of a voice call's first 500 packets, at window 62 with every fourth acknowledged, from the benchmark below.

| The flow had carried | Without `start_afresh` | With it |
|-|-:|-:|
| Random bytes | 21.6 | 6.3 |
| Another voice call | 4.7 | 6.3 |

## Limits
**Each delta after a long outage is another try at the check,** until a refresh arrives. So an outage is much likelier to deliver a wrong header than one try is, and more so at a wide window, where fewer deltas can be refused by their sequence. Of 100,000 outages that were longer than the window, this many delivered one or more, with the first example's header and the default interval. To repeat them, run `stet build bench/outages.stet -o tmp/outages && tmp/outages`.

| Window | Replies | `:crc8` | `:crc16` | `:crc32` |
|-:|-|-:|-:|-:|
| 4 | None | 1,881 | 3 | 0 |
| 62 | None | 20,644 | 91 | 0 |
| 62 | A request at the first refusal, which arrives four packets later | 1,462 | 6 | 0 |

**Choose `:crc32` for a wide window, or if a payload at the wrong address would do real harm.** `:crc16` suits a narrow window, or a receiver that requests refreshes, if you can bear a wrong header after a few outages in 100,000. Only choose `:crc8` if something else would catch a wrong header. A shorter `refresh_every` also leaves fewer tries. With `none` and no requests, they never stop.

**A late or repeated refresh is delivered,** since it could be from a sender that restarted. Its flow's packets can then be refused until the next refresh. At the widest windows a repeated delta can be delivered too, since one that's at least `65,535 - window` packets late can pass for a new one. If your link can repeat or reorder packets, number its frames, and drop the old ones before you call `decompress`. Otherwise request a refresh when packets are refused, and keep the window below 65,535 less the most that a packet can be late.

**An acknowledgment from before either end restarted, or from 65,536 or more packets ago, can cost headers.** The sender takes it for a new one if its sequence, header and patterns are those of a recent packet. It then counts on a context that the receiver may not have, and the flow's packets can be refused until the next refresh. So when either end restarts, drop the replies that are still on their way, and drop any that's that old. Have the receiver request a refresh when it restarts, and again whenever packets are being refused.

**The payload isn't checked.** One that's damaged or cut short is delivered as it came. Put a checksum of your own over each whole packet, and drop those that fail it, which also keeps most damage away from the header's check.

**Each repeat of a request begins a new run** of `window + 1` refreshes, so one that keeps being repeated can make every packet a refresh. Wait a round trip before you ask again, drop repeats on the way back, and acknowledge the first refresh that arrives, which ends its run.

## Size and speed
These are for the demo's 40-byte header, over a million packets on one core. They include refreshes and the two-byte check, but not the replies, whose row isn't timed. Each time is the best of 40 runs on a processor that has AVX-512, and without that each end takes about 35 ns more. A larger check takes longer. To repeat them, run `stet build bench/main.stet -o tmp/bench && tmp/bench`.

| Traffic | Window | Bytes sent | To compress | To restore |
|-|-:|-:|-:|-:|
| A voice call | 4 | 4.9 | 210 ns | 130 ns |
| A voice call | 62 | 7.2 | 350 ns | 140 ns |
| A voice call, with every fourth packet acknowledged four packets later | 62 | 4.6 | | |
| Random bytes | 4 | 43.4 | 1,100 ns | 210 ns |

With that header and a window of 4, a flow's contexts take about 3 KB for both ends together. The sender keeps `window + 2` headers and `window + 1` checks. While a field is off its stride, it's compared with each header back to the newest one acknowledged, so a wider window costs the sender memory and time.

## What's proved
These hold for every link, and for all headers, payloads and losses. Both ends have to have the same `Link`.

- **Every header comes back.** A packet that arrives intact and in order is restored bit for bit, with its flow and payload, if no more of its flow's packets were lost in a row than the window allows. That includes a flow's first packets, and those after the sender restarts or starts the flow afresh. It holds whatever other flows send or lose. A refused packet does no more harm than a lost one.
- **A refresh repairs its flow,** however long the outage was. After `refresh(flow)` or `start_afresh(flow)`, one gets through any run of losses that the window allows. Unless `refresh_every` is `none`, at least one in every `refresh_every` packets of a flow is a refresh. So is each packet of the periodic runs described above, until one in its run is acknowledged.
- **Every outage ends,** unless `refresh_every` is `none`. Whatever state the two ends are in, once a flow's packets arrive intact and in order, with no more lost in a row than the window allows, one of the next `(window + 1) × refresh_every + window` sent is restored, and so is each that arrives after it.
- **Those three hold with replies too,** however the receiver's replies are lost, repeated, reordered or delayed, and whatever replies are refused. That leaves out an acknowledgment that's wrong or from before a restart, as below.

Three things can put a flow out of step. Its headers are then only promised from the next refresh that arrives, and the wait for that starts again.

- The receiver restarts. An acknowledgment that it made earlier can still end the run that would have repaired it, so have it request a refresh.
- A damaged, repeated or late packet is *delivered* as that flow's. A repeated or late refresh always is.
- The sender *accepts* a wrong acknowledgment. That's one that's damaged or forged, that names a wrongly restored header, or whose packet is from before the sender restarted or from 65,536 or more packets ago.

These are proved too:

- **Each packet is the shortest that's safe,** for the patterns that the flow has learned, unless a refresh is due. Safe means that it can be restored from each of the flow's last `window + 1` packets, leaving out those older than the newest one acknowledged. That the patterns are good ones is only tested.
- **`compress` never returns more than `link.max_compressed_size()` bytes,** and no reply is longer than `link.max_reply_size()`.
- **A header is only delivered if it matches the check in its packet,** which is the parities that parity.stet defines. That the check also covers the link's settings, the flow, the sequence and the patterns is only tested. A match doesn't make the header right, since a wrong one can match by chance. How seldom it does is only tested.
- **One flipped bit in a header always changes its check,** if the rest of the packet is the same. That the receiver then refuses the refresh is only tested.
- **A reply is accepted if it has the right form and check, and not otherwise.** An acknowledgment needs the sequence and check of one of its flow's last `window + 1` packets. So the receiver's acknowledgments of those packets are all accepted, and so are its requests.
- **A reply touches only its own flow.** A request has the same effect as `refresh(flow)`. An acknowledgment only stops the sender allowing for older packets, and ends the runs that its packet is in. It changes nothing if it's no newer than one already accepted, or is from before the flow was started afresh. A refused reply changes nothing, and making a reply changes no context.
- **`start_afresh` makes a flow forget** its patterns, what it was learning and what was acknowledged, and its refreshes are counted as an unused flow's are. That its packets then have an unused flow's kinds and sizes is only tested. It changes no other flow, and nothing at all if the flow is unused or was just started afresh. It only fails if the link has no such flow, and then changes nothing.
- `Link` puts the fields where the caller's widths say. One of over 64 bits is cut every 64, from its low end.
- A refused packet changes no context, and leaves the caller's `header` as it was.
- Compressing or restoring a header changes no other flow's context.
- No call of `compress`, `refresh`, `start_afresh`, `decompress`, `acknowledge`, `request_refresh` or `accept_reply` panics or allocates memory, and those that make or take bytes can't loop forever. So the sender's buffer is large enough for every packet. Making a link or either end can't panic, though it can run out of memory.

The exceptions are two arguments that are checked at run time. Calling `decompress` panics if `header` isn't of the link's size, and calling `Compressor` panics if `refresh_every` is below 1.

The first four rules are claims in proved.stet, on functions that make a caller's calls for any list of events. Those about `compress` are there too, on `compressed_size`, as are a reply's round trips. The one about a flipped bit is `shows_one_flip`, in proofs/parity.stet. The rest are at the top of `Decompressor.decompress` and the other calls. format.stet defines a packet's bits and what makes one safe, and the lemmas are in proofs/. The proofs rely on the claims of Stet's own bit reader and CRC.

## What's only tested
- That format.stet, the check's seed and the bits that it picks are as wire.stet and parity.stet describe in words, and that the sequence, the flow's number and a field's index take no more bits than they need. Packets are compared, byte for byte, with those of a plain encoder that shares no code with the package, at windows of up to 20 and with up to 300 flows.
- That replies are as reply_format.stet describes in words. They're compared with a plain version's, byte for byte, as are the packets that follow them, at windows of up to 8.
- That the check catches a reply that's damaged, from a different link, or about another header or other patterns.
- That a flow that's started afresh sends the kinds and sizes that an unused one would. The two are compared on generated traffic and replies, at windows of up to 31, and on examples at 62.
- That some traffic reaches `link.max_compressed_size()`, so that no smaller frame would do.
- That a wrong header, or an acknowledgment of one, passes only by chance. The pairs that are tried include headers that end in their own CRC or sum, and ones that have passed once already.
- That the three CRCs, which check requests and go into the seed, give their published check values.
- That the seed is well mixed, so that a wrong sequence, flow or pattern passes the check no more often than by chance, whatever the header's layout.
- Which packets are refused: damaged ones, just as by a plain decoder, repeats, those that follow too many losses, and those from an end whose link differs.
- Each of the [limits](#limits), on an example, and that a request repairs a flow that one has stalled. The rates for outages are measured.
- That the learning finds good patterns, and finds a stride that a field seldom leaves, whatever its flow carried before.

test/largest.stet runs the widest window, 70,000 flows and a header of 70,000 fields, with replies and without, and starts their flows afresh. test/damaged_refresh.stet tries every way of damaging three bytes of an address, and follows each that passes.
