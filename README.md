# tersehead
On a slow link, a packet's header can be longer than the message that it carries. This package shrinks repetitive headers to a few bytes, and restores them exactly at the other end, even if the link loses some packets.

You give it the widths of your header's fields. It learns each field's *pattern*, which says whether the field stays the same, advances by a fixed stride or wanders a little. It learns these separately for each *flow*, which is a stream of related packets, such as one voice call. You number the flows from 0.

A header is sent in one of two forms. A *refresh* has the whole header and its patterns. A *delta* has just enough low bits for the receiver to work the header out from an earlier one. Both end in a *check*, which lets the receiver refuse a header that has come out wrong.

You also choose a *window*, which is how many packets of a flow may be lost in a row. More losses than that are an *outage*, and the flow's packets are then refused until a refresh arrives. The sender sends refreshes now and then, so it doesn't need to hear from the receiver.

## Compressing and restoring
Add the package to your program with `stet add DIR net/tersehead`, where DIR is this folder.

```stet
import net/tersehead { Compressor, Decompressor, Link }

fn main() {
  // The header is a 64-bit address and a 32-bit clock. Up to 2 packets may be lost in a row.
  link = Link([64, 32], window: 2)
  var sender = Compressor(link), receiver = Decompressor(link)
  var header = [u8(0); 12]

  for i in 0..12 {
    original = concat(["beacon-7", u32(160 * i).be_bytes()])
    packet = concat([sender.compress(0, original), "payload"])
    if i % 3 != 2 { continue }  // Two of every three are lost.

    restored = receiver.decompress(packet, edit header) catch refusal {
      Log.line("dropped a packet: {refusal}")
      continue
    }

    size = packet.size - restored.payload.size
    Console.print("clock {header.load_be32(8)} came in {size} bytes")
  }
}
```

It prints sizes of 17, 7, 3 and 3 bytes. To watch two voice calls cross a bad link, run `stet run demo/main.stet`.

- `Link(widths, window, flows = 1, check = :crc16)` describes the link, and has to be the same at both ends. The widths are in bits and add up to whole bytes, and the fields are big-endian.
- `Compressor(link, refresh_every = 128)` makes the sender. At least one in every `refresh_every` packets of a flow is a refresh. A flow also begins with a *run* of `window + 1` refreshes, and repeats that now and then. Passing `none` turns off the single refreshes and the repeated runs.
- `sender.compress(flow, header)` returns the bytes to send in the header's place. They're borrowed until the next call, and the payload goes straight after them. It fails with a `BadInput` if the link has no such flow, or the header has the wrong size.
- `receiver.decompress(packet, edit header)` fills in `header`, and returns the flow and the payload. If it refuses the packet, it fails with a `Refused`.
- `sender.refresh(flow)` begins a run of refreshes. Call it if you know that the flow's packets are being refused.

**Size your frames by `link.max_compressed_size()`,** plus the payload. A packet can be longer than its header, since it may carry a pattern for each field. With one flow and the default check, a 40-byte header can take 106 bytes as 32-bit fields, 160 as 8-bit fields and 565 as single bits.

## Replies
If the link has a way back, the receiver can send *replies*. An *acknowledgment* tells the sender which packet was last restored, so that deltas can be shorter and a run of refreshes can end early. A *request* does what `refresh(flow)` does. You decide when to reply, carry the bytes back whole, and keep them apart from packets. `sender.accept_reply(bytes)` returns the reply's flow, or fails with a `BadReply`. Like a packet, a reply is borrowed until the next call. It takes at most `link.max_reply_size()` bytes, which is 5 with up to 128 flows and the default check.

```stet
import net/tersehead { Compressor, Decompressor, Link, Refused }

fn main() {
  link = Link([64, 32], window: 62)
  var sender = Compressor(link), receiver = Decompressor(link)
  var header = [u8(0); 12]

  for i in 0..104 {
    packet = sender.compress(0, concat(["beacon-7", u32(160 * i).be_bytes()]))
    if 5 <= i < 100 { continue }  // An outage that's longer than the window.

    reply = {
      restored = receiver.decompress(packet, edit header)
      Console.print("clock {header.load_be32(8)} came in {packet.size} bytes")
      copy receiver.acknowledge(restored.flow)
    } catch Refused(_) {
      copy receiver.request_refresh(0)
    }

    // Here the reply would cross the way back.
    _ = sender.accept_reply(reply) catch refusal { Log.line("dropped a reply: {refusal}") }
  }
}
```

It prints sizes of 17, 6, 6, 7 and 3 bytes, and after the outage 20, 3 and 3.

- **Acknowledge every few packets that a flow restores,** and soon after it starts or recovers. An acknowledgment is refused unless it names one of the flow's last `window + 1` packets, so the window has to be longer than the round trip.
- **Request a refresh when a flow's packets are being refused,** or when the receiver restarts. Each request begins a new run, so wait a round trip before you ask again.

## Reusing a flow's number
You can give a flow's number to other traffic at any time, and its patterns are then learned again. `sender.start_afresh(flow)` makes the flow forget the old ones at once, and begin like an unused flow, with a run of refreshes. The receiver needn't be told.

A fresh start usually saves bytes when the new traffic is unlike the old, and usually costs some when they're alike. With replies, the benchmark's voice call takes 6.3 bytes a packet after a fresh start. Without one, it takes 21.6 after random bytes and 4.7 after another call. But one variable-rate voice call, after video, took 11.9 with a fresh start and 10.0 without, so measure your own traffic.

## Choosing a check
The checks `:crc8`, `:crc16` and `:crc32` have 8, 16 and 32 bits, though for a header they aren't really CRCs. A wrong header passes a check of n bits about once in 2^n tries, whatever your headers hold. The check doesn't stop a forger.

Each delta after an outage is another try, until a refresh arrives, and a wide window allows more tries. This table shows how many of 100,000 outages delivered a wrong header, with the first example's header and the default `refresh_every`. bench/outages.stet measures it.

| Window | Replies | `:crc8` | `:crc16` | `:crc32` |
|-:|-|-:|-:|-:|
| 4 | None | 1,881 | 3 | 0 |
| 62 | None | 20,644 | 91 | 0 |
| 62 | A request at the first refusal, which arrives four packets later | 1,462 | 6 | 0 |

**Choose `:crc32` for a wide window, or if a payload at the wrong address would do real harm.** `:crc16` suits a narrow window, or a receiver that requests refreshes, if you can bear a wrong header after a few outages in 100,000. Only choose `:crc8` if something else would catch a wrong header. A shorter `refresh_every` also leaves fewer tries. With `none` and no requests, they never stop.

## Limits
**The payload isn't checked.** One that's damaged or cut short is delivered as it came. Put a checksum of your own over each whole packet, and drop those that fail it. That also keeps most damage away from the header's check.

**A late or repeated refresh is delivered,** since it could be from a sender that restarted. Its flow's packets can then be refused until the next refresh. A delta that's at least `65,535 - window` packets late can be delivered too. If your link can repeat or reorder packets, number its frames, and drop the old ones before you call `decompress`. Otherwise request a refresh when packets are refused, and keep the window below 65,535 less the most that a packet can be late.

**An acknowledgment from before either end restarted, or from 65,536 or more packets ago, can cost headers.** The sender may take it for a new one, and the flow's packets can then be refused until the next refresh. A damaged one that passes its check by chance can do the same. So when either end restarts, drop the replies that are still on their way, and drop any that's that old.

**Each repeat of a request begins a new run,** so one that keeps being repeated can make every packet a refresh. Drop repeats on the way back, and acknowledge the first refresh that arrives, which ends its run.

## Size and speed
These figures are for the demo's 40-byte header, and include refreshes and the default check. Each time is the best of 40 runs on one core that has AVX-512. To repeat them, run `stet build bench/main.stet -o tmp/bench && tmp/bench`.

| Traffic | Window | Bytes sent | To compress | To restore |
|-|-:|-:|-:|-:|
| A voice call | 4 | 4.9 | 210 ns | 130 ns |
| A voice call | 62 | 7.2 | 350 ns | 140 ns |
| A voice call, with every fourth packet acknowledged | 62 | 4.6 | | |
| Random bytes | 4 | 43.4 | 1,100 ns | 210 ns |

At a window of 4, a flow takes about 3 KB for both ends together. A wider window costs the sender more memory and time.

## What's proved
These hold for every link, header and payload, if both ends have the same `Link`.

- **Every header comes back.** A packet that arrives intact and in order is restored bit for bit, with its flow and payload, if no more of its flow's packets were lost in a row than the window allows. That's so from a flow's first packet, and after the sender restarts or starts it afresh.
- **Every outage ends.** The first refresh that arrives repairs its flow. Unless `refresh_every` is `none`, at least one in every `refresh_every` packets is a refresh, and the repair takes at most `(window + 1) × refresh_every + window` of the flow's packets, once its losses are back within the window. After `refresh(flow)`, it takes at most `window + 1`.
- **Both of those hold however replies are lost, repeated, reordered or delayed.** But a flow has to wait for a refresh again if the receiver restarts, if a damaged, late or repeated packet is delivered as that flow's, or if the sender accepts a wrong acknowledgment. That's one that's damaged or forged, names a wrong header, or is too old, as [Limits](#limits) describes.
- **Each packet is the shortest that's safe** for the patterns that its flow has learned, unless a refresh is due. Safe means that it can be restored from any of the flow's last `window + 1` packets that's no older than the newest one acknowledged.
- **No packet or reply is longer than the link says.**
- **A header is only delivered if it matches the check in its packet,** and one flipped bit in a header always changes its check.
- **A reply is accepted if it has the right form and check, and not otherwise.** An acknowledgment needs the sequence number and check of one of its flow's last `window + 1` packets.
- **A call changes no flow but its own.** A refused packet or reply changes no flow, and a refused packet leaves your `header` as it was.
- **`start_afresh` makes a flow forget** its patterns and what was acknowledged. A late acknowledgment of the old traffic then changes nothing, unless it's too old.
- **Nothing panics,** unless you pass `decompress` a `header` that isn't of `link.header_size` bytes, or give a `refresh_every` below 1. Making the two ends can run out of memory, but their calls then allocate none, and no bytes can make them loop forever.

The promises that take both ends are claims in proved.stet. Most of the others are at the top of each call, and the lemmas are in proofs/. The proofs rely on the claims of Stet's own bit reader and CRC.

## What's only tested
- The bytes are as wire.stet, reply_format.stet and checks.stet describe in words. The tests compare them with those of a plain version that shares no code with the package.
- The check covers the link's settings, the flow, the sequence number and the patterns, as well as the header. A wrong header or reply passes it only by chance, and a refresh that has one flipped bit in its header is refused.
- A delta that repeats the last packet is refused. As surely as the check allows, so is one that follows too many losses, and so is anything from an end whose link differs.
- The patterns that a flow learns are good ones.
- After a fresh start, a flow's packets have the kinds and sizes that an unused flow's would.
- Some traffic reaches `link.max_compressed_size()`, so no smaller frame would do.
- Each of the limits happens as described, and a request repairs a flow that one has stalled.

The tests of a module are beside it. Those in tests/ use the package as a caller would, with a file for each subject, and share the helpers in tests/helpers/. The scripts in test/ run the largest links and the longest searches. NOTES.md has the rules that a change has to keep.
