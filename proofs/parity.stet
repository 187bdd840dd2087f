part of parity

// The bits that were left out can be added to the lowest sum at any time.
proof fn regroups(sum: u64, left_out: u64, word: u64, mask: u64, union: u64) {
  claim (sum ^ (word & mask)) ^ (left_out ^ (word & ~union))
    == (sum ^ left_out) ^ (word & (mask ^ ~union)) by bits
}
