// What the sender remembers of a flow's last packets, so that it can heed acknowledgments.

import ./link { Link }

// The sender doesn't keep old patterns, so it's by its sequence and check that it recognizes a
// packet in an acknowledgment. The checks are in a ring, in which each slot is followed by an older
// one.
pub type RecentPackets {
  pub readonly sequence: u16 = 0,  // The last packet's.
  checks: List<u32>,
  newest: Size = 0,
  count: Size = 0,
}
  claim @newest < @checks.size and @count <= @checks.size

pub spec fn RecentPackets.capacity(self) -> Int { @checks.size }

pub fn RecentPackets.new(link: Link) -> RecentPackets {
  RecentPackets { checks: List.filled(link.max_references(), u32(0)) }
}

// Returns how many packets have followed the last one that had that sequence.
pub fn RecentPackets.age_of(self, sequence: u16) -> Size { Int(@sequence -% sequence) }

// Returns the check of the packet that `age` others have followed, if there's one and it's kept.
pub fn RecentPackets.check(self, age: Size) -> u32? {
  claim never panics

  if age >= @count { return none }
  slot = @newest + age
  @checks[if slot < @checks.size { slot } else { slot - @checks.size }]
}

pub fn RecentPackets.next_sequence(self) -> u16 { @sequence +% 1 }

// Adds the next packet, and forgets the oldest if there's no room.
pub fn RecentPackets.push(edit self, check: u32) {
  claim never panics
  claim @sequence == old @sequence +% 1
  claim @capacity() == (old self).capacity() and @check(0) == check
  claim every age in 1..@capacity() { @check(age) == (old self).check(age - 1) }

  @sequence = @next_sequence()
  @newest = (if @newest == 0 { @checks.size } else { @newest }) - 1
  @checks[@newest] = check
  @count = min(@count + 1, @checks.size)
}

// The packets that the flow's next one has to be safe for.
pub data References {
  // The receiver might hold any of this many of the last packets, but none older.
  count: Size,
  // How many packets have been sent since the flow was made or last started afresh, up to the most
  // that can be references.
  fresh: Size = 0,
}

pub fn References.new(link: Link) -> References { References { count: link.max_references() } }

pub fn References.is_started(self) -> Bool { @fresh > 0 }

pub fn References.note_sent(edit self, link: Link) {
  @count = min(@count + 1, link.max_references())
  @fresh = min(@fresh + 1, link.max_references())
}

// The receiver has restored the packet that `age` others have followed.
pub fn References.note_acknowledged(edit self, age: Size) {
  // One from before a fresh start would narrow the references, and so change what's learned.
  if age < @fresh { @count = min(@count, age + 1) }
}

// `owed` packets are left of a run of refreshes, or of a new pattern's. None are needed once every
// reference is a packet of that run.
pub fn References.still_owed(self, link: Link, owed: Int) -> Size {
  require @count <= link.max_references()

  if owed > link.run_length() - @count { owed } else { 0 }
}
