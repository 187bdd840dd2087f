// Counts the outages after which a wrong header is delivered, for each check.

import random
import tersehead { Check, Compressor, Decompressor, Link, Refused }
import ../demo/beacon { beacon, beacon_widths }

const outages = 100_000

fn main() {
  for (window, requests) in [(4, false), (62, false), (62, true)] {
    for check in Check.all {
      count = fooled_outages(Link(beacon_widths, window, check: check), requests)
      how = if requests { "with requests" } else { "no replies" }
      Console.print(
        "window {window}, {how}, {check}: {count.with_commas()} of {outages.with_commas()}"
      )
    }
  }
}

// Each outage loses 1 to 256 packets more than the window allows, and lasts until a header is
// restored. A request is made at its first refusal, and arrives four packets later.
fn fooled_outages(link: Link, requests: Bool) -> Int {
  var sender = Compressor(link), receiver = Decompressor(link), rng = random.new(1)
  var header = [u8(0); 12], sent = 0, fooled = 0
  for _ in 0..outages {
    for _ in 0..link.window + rng.between(1, 256) {
      _ = sender.compress(0, beacon(sent))
      sent += 1
    }

    var is_fooled = false, first_refused: Int? = none
    loop {
      if requests and first_refused == sent - 4 {
        _ = sender.accept_reply(receiver.request_refresh(0))
      }

      original = beacon(sent)
      packet = sender.compress(0, original)
      sent += 1
      _ = receiver.decompress(packet, edit header) catch Refused(_) {
        if first_refused is none { first_refused = sent - 1 }
        continue
      }

      if header == original { break }
      is_fooled = true
    }

    if is_fooled { fooled += 1 }

    // The next outage can start anywhere between two refreshes.
    for _ in 0..rng.below(128) {
      _ = receiver.decompress(sender.compress(0, beacon(sent)), edit header)
      sent += 1
    }
  }

  fooled
}
