// Follows the fields of a flow's headers, and works out what each needs in the next delta.

part proofs/tracking

import ./bitstring
import ./history { History }
import ./learner { Learner }
import ./link { Field, Link, bits_before }
import ./lsb { BitCount }
import ./packing
import ./patterns { Pattern, Patterns }
import ./sent { References }
import ./wire

pub type Tracking {
  pub readonly history: History,
  pub readonly patterns: Patterns,
  pub readonly trackers: List<Tracker>,
  // A mask over the header. It leaves out the settled constants, which are most fields, so that
  // they cost nothing until they change.
  watched: List<u64>,
  patched_fields: List<Size>,
  patch_count: Size = 0,
  // How many references there were for the newest header.
  pub readonly served: ProofOnly<Size>,
  // The patterns that each reference has, newest first.
  pub readonly earlier_patterns: ProofOnly<List<List<Pattern>>>,
}

pub data Tracker {
  learner: Learner = Learner(),
  // While this is above 0, some reference has another pattern, so the packet has to carry this one.
  announcements_owed: Size = 0,
  // The fewest low bits that are safe for the newest header, and whether they go in a patch.
  needed: BitCount = 0,
  is_patched: Bool = false,
  // Every reference gives the field's exact value, and will for as long as it keeps to its stride.
  is_settled: Bool = true,
}

pub fn Tracking.new(link: Link, flow: Int) -> Tracking {
  proved require 0 <= flow < link.flows

  claim result.is_blank(link, flow)

  patterns = Patterns(link, flow)
  Tracking {
    history: History(link),
    served: proof_only(link.max_references()),
    earlier_patterns: proof_only(for_each_reference(link, patterns.of_field)),
    patterns,
    trackers: List.filled(link.fields.size, Tracker {}),
    watched: List.filled(packing.word_count(link.header_size), u64(0)),
    patched_fields: List.filled(link.fields.size, 0),
  }
}

// Forgets all that was learned, in the same memory. The history is left for the next header to
// fill.
pub fn Tracking.clear(edit self, link: Link, flow: Int) {
  proved require 0 <= flow < link.flows, @suits(link)

  claim never panics
  claim @is_blank(link, flow)

  @patterns.clear(link, flow)
  @trackers.fill(Tracker {})
  @watched.fill(0)
  @patch_count = 0
}

// Returns the indexes of the fields that a delta of the newest header patches, in order.
pub fn Tracking.patched(self) -> [Size] { @patched_fields[..@patch_count] }

// Takes in the next header, and works out what each field needs.
pub fn Tracking.advance(edit self, link: Link, flow: Int, references: References, header: [u8]) {
  proved require 0 <= flow < link.flows, header.size == link.header_size
  proved require @is_sound(link, flow, references)

  claim never panics
  claim terminates
  claim @is_current(link, flow) and @served == references.count and @history.headers[0] == header
  claim if references.is_started() {
    @history.headers[1..] == (old @history.headers)[..link.max_references()]
  }

  claim @earlier_patterns == (old self).next_earlier_patterns(link, references)

  if references.is_started() { @history.push(header) } else { @history.fill(header) }
  @earlier_patterns = proof_only(@next_earlier_patterns(link, references))
  @served = proof_only(references.count)
  @patch_count = 0
  proof falls_due(old self, self, link, flow, references)
  if @track_fields(link, references) { @patterns.summarize(link, flow) }
}

// Tracks each field that's watched or has changed. Returns whether any has a new pattern.
fn Tracking.track_fields(edit self, link: Link, references: References) -> Bool {
  proved require @is_tracked(link, 0), @served == references.count

  claim never panics
  claim @is_tracked(link, link.fields.size)
  claim result or @patterns.of_field == old @patterns.of_field

  var has_new_pattern = false, next_bit = 0
  spec var done = 0
  for word in 0..@watched.size - 1 {
    invariant @is_tracked(link, done) and next_bit == bits_before(link.fields, done)
    invariant every bit in next_bit..64 * word { not @is_pending(bit) }

    pending = @watched[word] | @history.changes(word)
    proof pending_word(self, link, word)
    while next_bit < 64 * (word + 1) {
      decreases max(64 * (word + 1) - next_bit, 0)
      invariant @is_tracked(link, done) and next_bit == bits_before(link.fields, done)
      invariant every bit in next_bit..64 * (word + 1) {
        @is_pending(bit) == has_bit(pending, 64 * word + 63 - bit)
      }

      // The fields that are done include one that began in the word before.
      left = pending & (u64.max_value() >> max(next_bit - 64 * word, 0))
      proof first_pending(pending, word, next_bit)
      if left == 0 { break }
      proof skips_to(self, link, done, 64 * word + left.leading_zeros())
      index = link.field_of_bit[64 * word + left.leading_zeros()]
      field = link.fields[index]
      next_bit = field.at + field.width
      spec done = index + 1
      step = @history.step(field)
      if @trackers[index].is_settled and step == @patterns.of_field[index].stride {
        proof skips_quiet(self, link, index, index + 1)
        continue
      }

      if @track(link, references, index, step) { has_new_pattern = true }
    }
  }

  proof skips_the_rest(self, link, done)
  has_new_pattern
}

// Works out what one field needs. Returns whether it has a new pattern.
fn Tracking.track(edit self, link: Link, references: References, index: Size, step: u64) -> Bool {
  proved require index < link.fields.size, @is_tracked(link, index), @served == references.count
  proved require step == history.step_of(@history.headers, link.fields[index])

  claim never panics
  claim @is_tracked(link, index + 1) by { tracks_one(old self, self, link, index) }

  claim result or @patterns.of_field == old @patterns.of_field
  claim every bit in link.fields[index].end()..64 * @watched.size {
    packing.word_bit(@watched, bit) == packing.word_bit(old @watched, bit)
  }

  proof unfold @view(link, index).is_due(link)
  field = link.fields[index]
  present = @patterns.of_field[index]
  edit tracker = @trackers[index]
  tracker.announcements_owed = references.still_owed(link, tracker.announcements_owed - 1)

  // If every reference led to the last value, one more stride leads from them all to this one.
  if tracker.needed > 0 or step != present.stride {
    tracker.needed = @history.bits_needed(field, present, references.count)
  }

  pattern = tracker.learner.observe(link, field, present, step, tracker.needed)
  if pattern != present {
    @patterns.of_field[index] = pattern
    tracker.announcements_owed = link.run_length()
    tracker.needed = @history.bits_needed(field, pattern, references.count)
  }

  tracker.is_patched = tracker.announcements_owed > 0
    or wire.takes_patch(link, field, pattern.usual_bits, tracker.needed)
  spec listed = @patched()
  if tracker.is_patched {
    @patched_fields[@patch_count] = index
    @patch_count += 1
    prove @patched() == listed + [index]
  }

  tracker.is_settled = not tracker.is_patched and tracker.learner.is_settled(pattern)
  is_watched = not (tracker.is_settled and pattern.is_constant())
  packing.set(edit @watched, field.at, field.width, if is_watched { u64.max_value() } else { 0 })
  pattern != present
}
