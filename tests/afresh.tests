// A flow is started afresh, as its number goes to a new call.

import random
import tersehead { Compressor, Link, RefreshInterval }
import /demo/beacon { beacon, beacon_widths }
import ./helpers/ends { Ends, numbers }
import ./helpers/packets { is_acknowledgment }
import ./helpers/traffic { Settings, Source }

test "a flow that carried noise learns the beacon at once" {
  var ends = Ends(), rng = random.new(1)
  for _ in 0..1000 {
    expect ends.deliver(rng.bytes(12)) == :restored
    ends.accept(ends.acknowledgment())
  }

  ends.start_call(0)
  for n in 0..300 { ends.accept(ends.acknowledgment_of(n)) }
  expect ends.refreshes() == [0] and ends.sizes() == [17, 6, 6, 7] + List.filled(296, 3)
}

test "a flow begins with a whole run, whatever came before and however often it's started afresh" {
  var ends = Ends()
  ends.deliver_until(each(200, 10, 0))
  for _ in 0..each(1, 2) { ends.start_call(1000) }
  ends.lose_until(each(0, 62))
  ends.deliver_until(300)
  expect ends.refreshes() == numbers(0, 63)
  expect ends.sizes() == [17, 17, 17] + List.filled(60, 20) + [7, 7, 7] + List.filled(234, 3)
}

test "starting an unused flow afresh changes no byte, and nor does a second call in a row" {
  var ends = Ends()
  if each(false, true) {
    ends.deliver_until(200)
    ends.start_call(1000)
  }

  var twin = copy ends
  ends.sender.start_afresh(0)
  ends.deliver_until(300)
  twin.deliver_until(300)
  expect ends.packets == twin.packets
}

test "periodic runs are counted from the fresh start" {
  var ends = Ends(window: 2, refresh_every: 10)
  ends.deliver_until(17)
  ends.start_call(1000)
  ends.deliver_until(70)
  expect ends.refreshes() == [0, 1, 2, 12, 22, 30, 31, 32, 42, 52, 60, 61, 62]
}

test "starting afresh ends an outage" {
  var ends = Ends()
  ends.deliver_until(100)
  ends.lose_until(200)
  ends.refuse_until(201)
  ends.start_call(1000)
  ends.deliver_until(300)
}

test "starting a flow afresh changes no other, and a call that fails changes none" {
  var sender = Compressor(Link(beacon_widths, window: 62, flows: 2), refresh_every: none)
  var afresh = copy sender, failed = copy sender
  unknown = each(2, -1)
  for i in 0..300 {
    for flow in 0..2 {
      packet = copy sender.compress(flow, beacon(i))
      expect failed.compress(flow, beacon(i)) == packet
      expect afresh.compress(flow, beacon(i)) == packet or (flow == 0 and i > 99)
      if flow == 0 and i == 99 {
        afresh.start_afresh(0)
        expect failed.start_afresh(unknown) fails :unknown_flow(unknown)
      }
    }
  }
}

test "a late acknowledgment doesn't end the new run, even if the new headers are the old ones" {
  var ends = Ends()
  late = ends.acknowledgment_of(2)
  ends.start_call(0)
  ends.lose_until(each(0, 1, 3, 62))
  ends.accept(late)
  ends.lose_until(62)
  ends.deliver_until(63)
  expect ends.sender.accept_reply(late) fails :out_of_window(0)
  ends.deliver_until(100)
  expect ends.refreshes() == numbers(0, 63)
}

test "a flow can be started afresh as its sequence wraps" {
  var ends = Ends()
  late = ends.acknowledgment_of(65_533)
  ends.start_call(0)
  for n in 0..10 {
    ends.accept(late)
    ends.accept(ends.acknowledgment_of(n))
  }

  expect ends.sizes() == [17, 6, 6, 7, 3, 3, 3, 3, 3, 3]
}

// With fewer references, the clock would need fewer bits at first, and get fewer usual bits.
test "a late acknowledgment has no say in what the flow learns" {
  var reused = Ends(), unused = Ends(), rng = random.new(1)
  late = reused.acknowledgment_of(9)
  reused.start_call(0)
  arrival = each(0, 1, 3)
  for i in 0..1000 {
    if i == arrival { reused.accept(late) }
    jitter = if i < 10 { 0 } else { rng.below(8) }
    header = concat(["beacon-7", u32(20 * i + jitter).be_bytes()])
    expect reused.deliver(header) == :restored and unused.deliver(header) == :restored
  }

  expect reused.sizes() == unused.sizes()
}

test "each call is sent as on an unused flow, though the last is still acknowledged" (seed: u32) {
  var rng = random.new(seed)
  settings = Settings { ..Settings.random(edit rng), window: rng.below(1 << rng.below(6)) }
  interval: RefreshInterval? = if rng.chance(0.3) { none } else { rng.between(1, 30) }
  blank = Ends.on(settings.link(), interval)
  var reused = copy blank, late = List<List<u8>>()
  for _ in 0..5 {
    var unused = copy blank, source = Source(settings.widths, edit rng)
    var replies = List<(List<u8>, List<u8>)>()
    for _ in 0..rng.below([4, 30, 400][rng.below(3)]) {
      if rng.chance(0.3) and late.pop() is some(reply) {
        _ = reused.sender.accept_reply(reply) catch :out_of_window(_) { 0 }
      }

      header = source.next(edit rng)
      expect reused.deliver(header) == :restored and unused.deliver(header) == :restored
      replies.push((reused.acknowledgment(), unused.acknowledgment()))
      if rng.chance(0.01) { replies.push((reused.request(), unused.request())) }
      if rng.chance(0.1) {
        recent = replies.last_items(settings.window + 1)
        (for_reused, for_unused) = recent[rng.below(recent.size)]
        reused.accept(for_reused)
        unused.accept(for_unused)
      }
    }

    expect reused.refreshes() == unused.refreshes() and reused.sizes() == unused.sizes()
    late += replies.map(pair => pair.0).filter(reply => is_acknowledgment(reply))
    reused.start_call(0)
  }
}
