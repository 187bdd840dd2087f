// Says when a flow's packet has to be a refresh.

import ./link { Link }
import ./sent { References }

pub type RefreshInterval = Int where it >= 1

pub data Schedule {
  // What's left of the flow's first run, or of one that was asked for. While this is above 0, the
  // receiver may have no context.
  refreshes_owed: Size,
  // This is only compared with the interval, so it can stop at the largest one.
  deltas_in_a_row: Int where it >= 0 = 0,
  // The next packet's number, modulo `cycle_length`, which can be too long for an Int.
  phase: i128 = 0,
}

pub fn Schedule.new(link: Link) -> Schedule { Schedule { refreshes_owed: link.run_length() } }

pub fn Schedule.begin_run(edit self, link: Link) { @refreshes_owed = link.run_length() }

pub fn Schedule.is_refresh_due(
  self,
  refresh_every: RefreshInterval?,
  references: References,
) -> Bool {
  if @refreshes_owed > 0 { return true }
  interval = refresh_every else return false

  // A periodic run lasts for as long as the receiver might hold a packet from before it.
  @deltas_in_a_row >= interval - 1 or @phase < references.count
}

pub fn Schedule.note_sent(
  edit self,
  link: Link,
  refresh_every: RefreshInterval?,
  is_refresh: Bool,
) {
  if @refreshes_owed > 0 { @refreshes_owed -= 1 }
  @deltas_in_a_row = if is_refresh { 0 } else { @deltas_in_a_row.saturating_add(1) }
  if refresh_every is some(interval) {
    @phase = if @phase < cycle_length(link, interval) - 1 { @phase + 1 } else { 0 }
  }
}

// Ends the run that's owed, if an acknowledgment has left no reference from before it.
pub fn Schedule.note_acknowledged(edit self, link: Link, references: References) {
  @refreshes_owed = references.still_owed(link, @refreshes_owed)
}

// Returns how many packets there are from the start of one run of refreshes to the next.
fn cycle_length(link: Link, interval: RefreshInterval) -> i128 {
  i128(link.run_length()) * interval
}
