// What proved.stet knows of the replies for one flow. Nothing here is for callers.

import ./compressor { Compressor }
import ./decompressor { Decompressor }
import ./link { Link }
import ./reply_format { Reply, reply_in }

// `made` has every acknowledgment that the receiver could have sent. Each may arrive at any time,
// and any number of times.
pub data WayBack { flow: Int, sent: Int = 0, made: List<Acknowledgment> = [] }

// `sent` is how many packets there had been, up to and including the one that it names.
pub data Acknowledgment { bytes: List<u8>, sent: Int }

// Has the receiver acknowledge, and returns the age of the packet that it names.
pub fn WayBack.acknowledge(edit self, edit receiver: Decompressor) -> Int? {
  bytes = copy (receiver.acknowledge(@flow) catch _ { return none })
  age = try age_named(receiver.link, bytes, @sent)
  @made.push(Acknowledgment { bytes, sent: @sent - age })
  age
}

// Whether the receiver made that acknowledgment, for one of the last 65,536 packets.
pub fn WayBack.has(self, bytes: [u8]) -> Bool {
  @made.any(one => one.bytes == bytes and @sent - one.sent < 65_536)
}

// Whether it goes with that sender, and names none of the flow's last `lost` packets.
pub spec fn WayBack.suits(self, sender: Compressor, lost: Int) -> Bool {
  0 <= @flow < sender.link.flows
    and (sender.packets_sent(@flow) - @sent) % 65_536 == 0
    and every one in @made {
      one.sent <= @sent - lost
        and reply_in(sender.link, one.bytes) is some(reply)
        and reply.sequence == u16.wrap(one.sent)
    }
}

// Returns how many packets have followed the one that a reply names, or none if it names none.
pub fn age_named(link: Link, bytes: [u8], sent: Int) -> Int? {
  reply = try Reply.read(link, bytes)
  Int(u16.wrap(sent) -% (try reply.sequence))
}
