// Sends two voice calls over a link that loses packets, damages some, and once goes down
// altogether. It draws the first call's packets as they go.

import random
import tersehead { Compressor, Decompressor, Link }
import ./voice { Call }

const window = 4
const rounds = 640
const outage_start = 300
const outage_end = 330

fn main() {
  link = Link(voice.widths, window, flows: 2)
  var sender = Compressor(link), receiver = Decompressor(link)
  var header = List.filled(link.header_size, u8(0))

  var calls = [Call(1), Call(2)], rng = random.new(7)
  var picture = "", sent_bytes = 0, restored_count = 0, wrong_count = 0
  for round in 0..rounds {
    for flow in 0..2 {
      original = calls[flow].next_header()
      var packet = copy sender.compress(flow, original)
      size = packet.size
      sent_bytes += size
      packet.extend("twenty bytes of talk")

      is_lost = outage_start <= round < outage_end or rng.chance(0.08)
      if rng.chance(0.02) { packet[rng.below(size)] ^= u8(1) << rng.below(8) }
      mark = if is_lost {
        "."
      } else {
        {
          _ = receiver.decompress(packet, edit header)
          if header == original { restored_count += 1 } else { wrong_count += 1 }
          if size > 9 { "#" } else { "{size}" }
        } catch _ {
          "x"
        }
      }

      if flow == 0 { picture.add(mark) }
    }

    if round % 80 == 79 { Console.print(replace(edit picture, "")) }
  }

  Console.print(
    "\nA digit is a header's size in bytes, # is 10 or more, . is lost and x is refused."
  )
  average = F64(sent_bytes) / F64(2 * rounds)
  Console.print("{2 * rounds} headers of {link.header_size} bytes took {average.to_fixed(1)} each.")
  Console.print("{restored_count} were restored exactly, and {wrong_count} wrongly.")
}
