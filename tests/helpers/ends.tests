// Both ends of a link, for tests that say which of flow 0's packets are lost and which are
// answered.

import tersehead { Compressor, Decompressor, Link, RefreshInterval }
import /demo/beacon { beacon, beacon_widths }
import ./packets { Outcome, is_refresh, receive }

pub data Ends {
  sender: Compressor,
  receiver: Decompressor,
  refresh_every: RefreshInterval?,
  packets: List<List<u8>> = [],  // Those that were sent since the last restart or call.
  skipped: Int = 0,              // Packet n has the beacon's header n + skipped.
}

// Makes the ends of a link for the beacon.
pub fn Ends.new(window: Int = 62, refresh_every: RefreshInterval? = none, flows: Int = 1) -> Ends {
  Ends.on(Link(beacon_widths, window, flows), refresh_every)
}

pub fn Ends.on(link: Link, refresh_every: RefreshInterval?) -> Ends {
  Ends { sender: Compressor(link, refresh_every), receiver: Decompressor(link), refresh_every }
}

pub fn Ends.restart_sender(edit self) {
  @sender = Compressor(@receiver.link, @refresh_every)
  @packets.clear()
}

pub fn Ends.restart_receiver(edit self) { @receiver = Decompressor(@sender.link) }

// Starts the flow afresh, for a call that begins with that header of the beacon.
pub fn Ends.start_call(edit self, first_header: Int) {
  @sender.start_afresh(0)
  @packets.clear()
  @skipped = first_header
}

pub fn Ends.lose(edit self, header: [u8], count: Int = 1) {
  for _ in 0..count { @packets.push(@sender.compress(0, header)) }
}

pub fn Ends.deliver(edit self, header: [u8]) -> Outcome {
  @packets.push(@sender.compress(0, header))
  receive(edit @receiver, @packets[@packets.size - 1], header)
}

// Delivers a header many times. Returns a mark for each: . if it's restored, x if it's refused and
// ! if it's wrong.
pub fn Ends.marks(edit self, header: [u8], count: Int) -> Text {
  var marks = ""
  for _ in 0..count {
    marks.add(match @deliver(header) {
      :restored => "."
      :refused => "x"
      :wrong => "!"
    })
  }

  marks
}

// Sends the beacon until there have been `end` packets.
pub fn Ends.lose_until(edit self, end: Int) {
  for n in @packets.size..end { @lose(beacon(n + @skipped)) }
}

// The same, but each of them has to be restored.
pub fn Ends.deliver_until(edit self, end: Int) {
  for n in @packets.size..end { expect @deliver(beacon(n + @skipped)) == :restored }
}

// The same, but each of them has to be refused.
pub fn Ends.refuse_until(edit self, end: Int) {
  for n in @packets.size..end { expect @deliver(beacon(n + @skipped)) == :refused }
}

pub fn Ends.acknowledgment(edit self) -> List<u8> { @receiver.acknowledge(0) }

// Delivers the packets up to and including that one.
pub fn Ends.acknowledgment_of(edit self, n: Int) -> List<u8> {
  @deliver_until(n + 1)
  @acknowledgment()
}

pub fn Ends.request(edit self) -> List<u8> { @receiver.request_refresh(0) }

pub fn Ends.accept(edit self, reply: [u8]) { expect @sender.accept_reply(reply) == 0 }

pub fn Ends.refreshes(self) -> List<Int> {
  numbers(0, @packets.size).filter(n => is_refresh(@packets[n]))
}

pub fn Ends.sizes(self) -> List<Size> { @packets.map(packet => packet.size) }

pub fn numbers(start: Int, end: Int) -> List<Int> { List.filled_by(end - start, i => start + i) }
