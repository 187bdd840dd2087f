// The receiver asks for refreshes.

import random
import tersehead { Compressor, Decompressor, Link }
import /demo/beacon { beacon_widths }
import ./helpers/traffic { Settings, Source }

test "a request needs no context, and does just what `refresh` does" (seed: u32) {
  var rng = random.new(seed)
  settings = Settings.random(edit rng)
  var sender = Compressor(settings.link(), refresh_every: rng.between(1, 30)), twin = copy sender
  var receiver = Decompressor(settings.link())
  var sources = List.filled_by(settings.flows, _ => Source(settings.widths, edit rng))
  for _ in 0..200 {
    flow = rng.below(settings.flows)
    if rng.chance(0.1) {
      expect sender.accept_reply(receiver.request_refresh(flow)) == flow
      twin.refresh(flow)
    } else {
      header = sources[flow].next(edit rng)
      expect sender.compress(flow, header) == twin.compress(flow, header)
    }
  }
}

test "there's no request for a flow that the link doesn't have" {
  var receiver = Decompressor(Link(beacon_widths, window: 2, flows: 3))
  expect receiver.request_refresh(3) fails :unknown_flow(3)
  expect receiver.request_refresh(-1) fails :unknown_flow(-1)
}

test "a request's check covers all of its flow's number" {
  link = Link(beacon_widths, window: 62, flows: 300)
  var sender = Compressor(link), receiver = Decompressor(link)
  intact = copy receiver.request_refresh(0)
  expect intact == [0x00, 0x00, 0x6d, 0x47]
  for flow in 1..300 {
    var request = copy intact
    request.store_be16(0, u16(flow))
    expect sender.accept_reply(request) fails :failed_check(flow)
  }

  expect sender.accept_reply(intact) == 0
}
