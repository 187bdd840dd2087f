// Sends the beacon across a link, for tests that say which packets are lost and which are answered.

import tersehead { Compressor, Decompressor, Link, RefreshInterval }
import /demo/beacon { beacon, beacon_widths }
import ./packets { is_refresh }

// Both ends, and every packet that flow 0 has sent.
pub data Ends {
  sender: Compressor,
  receiver: Decompressor,
  packets: List<List<u8>> = [],
  skipped: Int = 0,  // Packet n has the beacon's header n + skipped.
}

pub fn Ends.new(window: Int = 62, refresh_every: RefreshInterval? = none, flows: Int = 1) -> Ends {
  link = Link(beacon_widths, window, flows)
  Ends { sender: Compressor(link, refresh_every), receiver: Decompressor(link) }
}

pub fn Ends.lose_until(edit self, end: Int) {
  for n in @packets.size..end { @packets.push(@sender.compress(0, beacon(n + @skipped))) }
}

// Fails if a packet is refused.
pub fn Ends.deliver_until(edit self, end: Int) {
  var header = [u8(0); 12]
  for n in @packets.size..end {
    @lose_until(n + 1)
    _ = @receiver.decompress(@packets[n], edit header)
    expect header == beacon(n + @skipped)
  }
}

// Delivers the packets up to and including that one.
pub fn Ends.acknowledgment_of(edit self, n: Int) -> List<u8> {
  @deliver_until(n + 1)
  @receiver.acknowledge(0)
}

pub fn Ends.request(edit self) -> List<u8> { @receiver.request_refresh(0) }

pub fn Ends.accept(edit self, reply: [u8]) { expect @sender.accept_reply(reply) == 0 }

pub fn Ends.refreshes(self) -> List<Int> {
  numbers(0, @packets.size).filter(n => is_refresh(@packets[n]))
}

pub fn Ends.sizes(self) -> List<Size> { @packets.map(packet => packet.size) }

pub fn numbers(start: Int, end: Int) -> List<Int> { List.filled_by(end - start, i => start + i) }
