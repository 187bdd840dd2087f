// Watches one field, and proposes its pattern. A poor proposal costs bytes but never a header,
// since the compressor works out what's safe for whichever pattern it's given.
//
// A stride is taken up as soon as it repeats. A field that strays from its pattern is also reviewed
// for a while, to see whether another would have been cheaper.

import ./link { Field, Link }
import ./lsb { BitCount }
import ./patterns { Pattern }
import ./wire

// Two equal steps aren't enough, since a flag that's set for one packet makes those.
const steps_for_a_stride = 3

pub type Learner {
  step: u64 = 0,  // How far the field last moved.
  // How many steps in a row were that one, up to `steps_for_a_stride`.
  run: Size = steps_for_a_stride,
  review: Review = Review {},
}

// Every field of every flow has one of these, so its counts are kept in 32 bits.
type Review {
  packets: u32 = 0,  // This is 0 between reviews.
  lowest_step: Int = Int.max_value(),
  highest_step: Int = Int.min_value(),
  // A majority vote among the steps. This one was taken at least `lead` times.
  leading_step: Int = 0,
  lead: u32 = 0,
  most_needed: BitCount = 0,
  // The bits that the field took, and that it would have taken if it had only been sent in patches.
  cost: u32 = 0,
  cost_of_patches: u32 = 0,
}

pub spec fn Learner.suits(self, link: Link, field: Field) -> Bool {
  @review.packets < review_length(link)
    and @review.lead <= @review.packets
    and @review.most_needed <= field.width
    // No field takes 256 bits.
    and @review.cost <= 256 * @review.packets
    and @review.cost_of_patches <= 256 * @review.packets
}

pub fn Learner.new() -> Learner { Learner {} }

// Takes the field's next step, and the low bits that it needs under its present pattern. Returns
// the pattern to use from now on.
pub fn Learner.observe(
  edit self,
  link: Link,
  field: Field,
  pattern: Pattern,
  step: u64,
  needed: BitCount,
) -> Pattern {
  proved require @suits(link, field), pattern.fits(field)
  proved require step <= lsb.mask(field.width), needed <= field.width

  claim never panics
  claim @suits(link, field) and result.fits(field)

  @run = if step == @step { min(@run + 1, steps_for_a_stride) } else { 1 }
  @step = step

  if @review.packets > 0 or needed > 0 or pattern.usual_bits > 0 {
    @review.add(link, field, pattern, lsb.signed(step, field.width), needed)
    if @review.packets == review_length(link) {
      return replace(edit @review, Review {}).verdict(link, field, pattern)
    }
  }

  // An irregular field repeats a step now and then by chance, so it waits for its review.
  if @run == steps_for_a_stride and pattern.usual_bits == 0 {
    Pattern { stride: step }
  } else {
    pattern
  }
}

// Whether a step of the pattern's stride, which needs no bits, would change nothing here.
pub fn Learner.is_settled(self, pattern: Pattern) -> Bool {
  @review.packets == 0
    and @run == steps_for_a_stride
    and @step == pattern.stride
    and pattern.usual_bits == 0
}

// One jump is patched until it leaves the window, so a review has to be several times as long to
// tell it from a habit.
fn review_length(link: Link) -> Size { max(32, 8 * link.max_references()) }

fn Review.add(edit self, link: Link, field: Field, pattern: Pattern, step: Int, needed: BitCount) {
  @packets += 1
  @lowest_step = min(@lowest_step, step)
  @highest_step = max(@highest_step, step)
  if @lead == 0 { @leading_step = step }
  if step == @leading_step { @lead += 1 } else { @lead -= 1 }
  @most_needed = max(@most_needed, needed)
  @cost += u32(wire.field_size(link, field, pattern.usual_bits, needed))
  @cost_of_patches += u32(wire.field_size(link, field, 0, needed))
}

fn Review.verdict(self, link: Link, field: Field, pattern: Pattern) -> Pattern {
  stride = @best_stride(field, pattern.stride)
  if @lowest_step == @highest_step { return Pattern { stride } }

  // An irregular field that now mostly takes one new step starts afresh, as a regular one would.
  leading = u64.wrap(@leading_step) & lsb.mask(field.width)
  if pattern.usual_bits > 0 and 2 * @lead > @packets and leading != pattern.stride {
    return Pattern { stride: leading }
  }

  // A change has to earn back, within one review, roughly what it costs to announce.
  cost_of_change = link.run_length() * 2 * wire.patch_size(link, field, 0)
  cost_of_most = @packets * @most_needed
  if min(cost_of_most, @cost_of_patches) + cost_of_change >= @cost {
    return Pattern { ..pattern, stride }
  }

  Pattern { stride, usual_bits: if cost_of_most < @cost_of_patches { @most_needed } else { 0 } }
}

// Moves the stride to the middle of the steps, if they were closer to each other than to it.
fn Review.best_stride(self, field: Field, stride: u64) -> u64 {
  present = i128(lsb.signed(stride, field.width))
  (lowest, highest) = (i128(@lowest_step), i128(@highest_step))
  if highest - lowest >= max(lowest - present, present - highest) { return stride }
  u64.wrap((lowest + highest) / 2) & lsb.mask(field.width)
}
