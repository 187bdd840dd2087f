// The receiver is left with an old address, and each header ends in its address's CRC.

import random
import tersehead { Check, Link }
import ./helpers/checksums { with_crc }
import ./helpers/ends { Ends }

fn old_header() -> List<u8> { with_crc("beacon-7", :crc16) }

fn new_header() -> List<u8> { with_crc("harbor-2", :crc16) }

// The sender restarts with a new header, and loses one more packet than a window of 4 allows.
fn after_restart(link: Link, before: [u8], after: [u8]) -> Text {
  var ends = Ends.on(link, refresh_every: 128)
  expect ends.marks(before, 20) == ".".repeat(20)
  ends.restart_sender()
  ends.lose(after, 5)
  ends.marks(after, 295)
}

test "a new address whose first run is lost is refused until its next refresh" {
  expect after_restart(Link([64, 16], window: 4), old_header(), new_header())
    == "x".repeat(127) + ".".repeat(168)
}

test "an acknowledgment of the old address doesn't end the new one's run" {
  var ends = Ends.on(Link([64, 16], window: 62), refresh_every: 128)
  expect ends.marks(old_header(), 3) == "..."
  stale = ends.acknowledgment()
  ends.restart_sender()
  ends.lose(new_header(), 3)
  expect ends.sender.accept_reply(stale) fails :failed_check(0)
  expect ends.marks(new_header(), 297) == ".".repeat(297)
}

test "after a repeat of the old address's refresh, the new one is refused until its next" {
  var ends = Ends.on(Link([64, 16], window: 62), refresh_every: 128), header = [u8(0); 10]
  first = copy ends.sender.compress(0, old_header())
  _ = ends.receiver.decompress(first, edit header)
  ends.accept(ends.acknowledgment())
  expect ends.marks(new_header(), 1) == "."
  ends.accept(ends.acknowledgment())

  _ = ends.receiver.decompress(first, edit header)
  expect ends.marks(new_header(), 300) == "x".repeat(127) + ".".repeat(173)
}

test "after a fresh start and a whole lap of losses, the new address waits for a refresh" {
  var ends = Ends.on(Link([64, 16], window: 4), refresh_every: 128)
  expect ends.marks(old_header(), 20) == ".".repeat(20)
  ends.sender.start_afresh(0)
  ends.lose(new_header(), 65_536)
  expect ends.marks(new_header(), 300) == "x".repeat(4) + ".".repeat(296)
}

// Each outage gives the check about 10 tries, so chance fools the weakest in about 40 of them.
test "of 1,000 pairs of addresses, few are mistaken for each other" {
  (check, limit) = each((Check.crc8, 80), (Check.crc16, 5), (Check.crc32, 0))
  tail = each("", "tail")
  link =
    Link([64, 8 * check.size, 8 * tail.size].filter(width => width > 0), window: 4, check: check)
  var rng = random.new(1), fooled = 0
  for _ in 0..1000 {
    before = concat([with_crc(rng.bytes(8), check), tail])
    after = concat([with_crc(rng.bytes(8), check), tail])
    if after_restart(link, before, after).has('!') { fooled += 1 }
  }

  expect fooled <= limit
}

test "an acknowledgment that's 65,536 packets old is accepted, and costs headers" {
  var ends = Ends.on(Link([64], window: 62), refresh_every: 128)
  expect ends.marks("beacon-7", 201) == ".".repeat(201)
  held_back = ends.acknowledgment()
  expect ends.marks("beacon-7", 65_528) == ".".repeat(65_528)
  expect ends.marks("harbor-2", 2) == ".."
  ends.lose("beacon-7", 6)

  var spared = copy ends
  ends.accept(held_back)
  expect ends.marks("beacon-7", 300) == "x".repeat(117) + ".".repeat(183)
  expect spared.marks("beacon-7", 300) == ".".repeat(300)
}
