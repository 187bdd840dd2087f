# tersehead
Shrinks the repetitive headers of packets to a few bytes, on a slow link that loses some of them. You give the widths of your header's fields. For each flow, it learns which fields are constant, which advance by a stride and which wander, and sends just enough low bits of each for any header that the receiver might have last seen. It needs no reply from the receiver.

Add it to your program with `stet add DIR net/tersehead`, where DIR is this folder.

```stet
import net/tersehead { Compressor, Decompressor, Link }

fn main() {
  // The header is a 64-bit address and a 32-bit clock. Up to 2 packets may be lost in a row.
  link = Link([64, 32], window: 2)
  var sender = Compressor(link), receiver = Decompressor(link)
  var header = [u8(0); 12]

  for i in 0..12 {
    original = concat(["beacon-7", u32(160 * i).be_bytes()])
    packet = concat([sender.compress(0, original), "payload"])
    if i % 3 != 2 { continue }  // Two of every three are lost.

    restored = receiver.decompress(packet, edit header) catch refusal {
      Log.line("dropped a packet: {refusal}")
      continue
    }

    size = packet.size - restored.payload.size
    Console.print("clock {header.load_be32(8)} came in {size} bytes")
  }
}
```

It prints sizes of 17, 7, 3 and 3 bytes. `stet run demo/main.stet` draws two voice calls crossing a bad link.

| Call | What it does |
|-|-|
| `Link(widths, window, flows = 1, check = :crc16)` | Describes the link, and has to be the same at both ends. Widths are in bits, and fields are big-endian. `window` is how many packets of one flow may be lost in a row. |
| `Compressor(link, refresh_every = 128)` | Makes the sender. At least one in every `refresh_every` packets of a flow is a refresh. `none` turns that off. |
| `compress(flow, header)` | Returns the bytes to send in the header's place, borrowed until the next call. Put the payload straight after them. |
| `refresh(flow)` | Makes the flow's next `window + 1` packets refreshes. Use it if the receiver can tell you that it's refusing them. |
| `Decompressor(link)` | Makes the receiver. |
| `decompress(packet, edit header)` | Fills in `header`, which has to be of `link.header_size` bytes, and returns the flow and the payload. Otherwise it fails with a `Refused`. |

A packet is a *refresh*, which has the whole header, or a *delta*, which has low bits. wire.stet describes both. After more losses than the window allows, a flow's packets are refused until a refresh arrives.

The check is a CRC of the header, and doesn't cover the payload or stop a forger. A header that's wrong, through damage or a long outage, passes it about once in 2^8, 2^16 or 2^32 tries, for `:crc8`, `:crc16` or `:crc32`. If one does, later ones can be wrong too, until the next refresh.

## Size and speed
These are for the demo's 40-byte header, over a million packets on one core. They include refreshes and the two-byte check. To repeat them, run `stet build bench/main.stet -o tmp/bench && tmp/bench`.

| Traffic | Window | Bytes sent | To compress | To restore |
|-|-:|-:|-:|-:|
| A voice call | 4 | 4.6 | 130 ns | 75 ns |
| A voice call | 62 | 6.9 | 260 ns | 85 ns |
| Random bytes | 4 | 43.2 | 800 ns | 150 ns |

With that header and a window of 4, a flow's contexts take under 3 KB for both ends together. The sender keeps `window + 2` headers, and compares a field with all of them while it's off its stride, so a wider window costs it memory and time.

## What's proved
- For any width, value and guess, the number of low bits that's worked out restores the value. So does any larger number, and no smaller one does.
- The sender's search of its stored headers returns the fewest bits that are enough for all of them. That it stores the right headers, and when it may skip the search, are only tested.
- A header is only delivered if the check that's computed from it equals the one in its packet. That this is the right CRC is only tested.
- A refused packet changes no context, and leaves the caller's `header` as it was.
- Compressing or restoring a header changes no other flow's context.
- No packet can make `decompress` panic or loop forever, if `header` is of the right size.
- Neither compressing nor restoring allocates memory.

## What's only tested
- That the whole round trip restores every header while losses stay within the window. On generated links and traffic, each packet is given to every receiver that the window allows.
- That each packet is the shortest that's safe for the patterns that were learned. Packets are compared, byte for byte, with those of a plain encoder that tries every size.
- That good packets are accepted and damaged ones refused, just as by a plain decoder.
- That a refresh repairs a flow, and that the learning finds good patterns.
