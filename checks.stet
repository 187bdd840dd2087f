// The checks of a flow's last packets. The sender doesn't keep old patterns, so it's by these that
// it recognizes a packet in an acknowledgment.

// A ring, in which each slot is followed by an older one.
pub type Checks { slots: List<u32>, newest: Size = 0, count: Size = 0 }
  claim @newest < @slots.size and @count <= @slots.size

pub spec fn Checks.capacity(self) -> Int { @slots.size }

pub fn Checks.new(capacity: Size) -> Checks {
  require capacity >= 1

  Checks { slots: List.filled(capacity, u32(0)) }
}

// Returns the check of the packet that `age` others have followed, if there's one and it's kept.
pub fn Checks.get(self, age: Size) -> u32? {
  claim never panics

  if age >= @count { return none }
  slot = @newest + age
  @slots[if slot < @slots.size { slot } else { slot - @slots.size }]
}

// Adds a check, and forgets the oldest if there's no room.
pub fn Checks.push(edit self, check: u32) {
  claim never panics
  claim @capacity() == (old self).capacity() and @get(0) == check
  claim every age in 1..@capacity() { @get(age) == (old self).get(age - 1) }

  @newest = (if @newest == 0 { @slots.size } else { @newest }) - 1
  @slots[@newest] = check
  @count = min(@count + 1, @slots.size)
}
