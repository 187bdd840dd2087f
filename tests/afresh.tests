// A flow is started afresh, as its number goes to a new call.

import random
import tersehead { Compressor, Link }
import ./ends { Ends, numbers }
import ./traffic { beacon, beacon_widths }

// The new call begins with that header of the beacon, and its packets are numbered from 0.
fn start_call(edit ends: Ends, first_header: Int) {
  ends.sender.start_afresh(0)
  ends.packets.clear()
  ends.skipped = first_header
}

test "a flow that carried noise learns the beacon at once" {
  var ends = Ends(), rng = random.new(1), header = [u8(0); 12]
  for _ in 0..1000 {
    noise = rng.bytes(12)
    _ = ends.receiver.decompress(ends.sender.compress(0, noise), edit header)
    expect header == noise
    expect ends.sender.accept_reply(ends.receiver.acknowledge(0)) == 0
  }

  start_call(edit ends, 0)
  for n in 0..300 { ends.accept(ends.acknowledgment_of(n)) }
  expect ends.refreshes() == [0] and ends.sizes() == [17, 6, 6, 7] + List.filled(296, 3)
}

test "a flow begins with a whole run, whatever came before and however often it's started afresh" {
  var ends = Ends()
  ends.deliver_until(each(200, 10, 0))
  for _ in 0..each(1, 2) { start_call(edit ends, 1000) }
  ends.lose_until(each(0, 62))
  ends.deliver_until(300)
  expect ends.refreshes() == numbers(0, 63)
  expect ends.sizes() == [17, 17, 17] + List.filled(60, 20) + [7, 7, 7] + List.filled(234, 3)
}

test "starting an unused flow afresh changes no byte, and nor does a second call in a row" {
  var ends = Ends()
  if each(false, true) {
    ends.deliver_until(200)
    start_call(edit ends, 1000)
  }

  var twin = copy ends
  ends.sender.start_afresh(0)
  ends.deliver_until(300)
  twin.deliver_until(300)
  expect ends.packets == twin.packets
}

test "periodic runs are counted from the fresh start" {
  var ends = Ends(window: 2, refresh_every: 10)
  ends.deliver_until(17)
  start_call(edit ends, 1000)
  ends.deliver_until(70)
  expect ends.refreshes() == [0, 1, 2, 12, 22, 30, 31, 32, 42, 52, 60, 61, 62]
}

test "starting afresh ends an outage" {
  var ends = Ends()
  ends.deliver_until(100)
  ends.lose_until(200)
  expect ends.deliver_until(201) fails _
  start_call(edit ends, 1000)
  ends.deliver_until(300)
}

test "starting a flow afresh changes no other, and a call that fails changes none" {
  var sender = Compressor(Link(beacon_widths, window: 62, flows: 2), refresh_every: none)
  var afresh = copy sender, failed = copy sender
  unknown = each(2, -1)
  for i in 0..300 {
    for flow in 0..2 {
      packet = copy sender.compress(flow, beacon(i))
      expect failed.compress(flow, beacon(i)) == packet
      expect afresh.compress(flow, beacon(i)) == packet or (flow == 0 and i > 99)
      if flow == 0 and i == 99 {
        afresh.start_afresh(0)
        expect failed.start_afresh(unknown) fails :unknown_flow(unknown)
      }
    }
  }
}
