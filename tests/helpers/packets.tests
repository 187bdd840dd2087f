// What tests ask about one packet or reply.

import tersehead { Decompressor }

// The first bit gives the kind of a packet, and of a reply.
pub fn is_refresh(packet: [u8]) -> Bool { packet[0] >= 0x80 }

pub fn is_acknowledgment(reply: [u8]) -> Bool { reply[0] >= 0x80 }

// A packet is `wrong` if it's delivered with another header than the one that was sent.
pub type Outcome = restored | refused | wrong

pub fn receive(edit receiver: Decompressor, packet: [u8], sent: [u8]) -> Outcome {
  var header = List.filled(sent.size, u8(0))
  _ = receiver.decompress(packet, edit header) catch _ { return :refused }
  if header == sent { :restored } else { :wrong }
}
