// Watches one field, and proposes its pattern. A poor proposal costs bytes but never a header,
// since the compressor works out what's safe for whichever pattern it's given.

import ./patterns { Pattern }

// Two equal steps aren't enough, since a flag that's set for one packet makes those.
const steps_for_a_stride = 3

pub type Learner {
  step: u64 = 0,  // How far the field last moved.
  run: Size = 0,  // How many steps in a row were that one, up to `steps_for_a_stride`.
}

pub fn Learner.new() -> Learner { Learner {} }

// Takes the field's next step, and returns the pattern to use from now on.
pub fn Learner.observe(edit self, pattern: Pattern, step: u64) -> Pattern {
  @run = if step == @step { min(@run + 1, steps_for_a_stride) } else { 1 }
  @step = step
  if @run == steps_for_a_stride { Pattern { stride: step } } else { pattern }
}
