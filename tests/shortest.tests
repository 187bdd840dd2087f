import random
import tersehead { Compressor }
import ./helpers/plain { Context }
import ./helpers/traffic { Settings, Source }
import ./helpers/packets { is_refresh }

test "each packet is the shortest that's safe, byte for byte" (seed: u32) {
  set_time_limit(120s)
  var rng = random.new(seed)
  settings = Settings.random(edit rng)
  var sender = Compressor(settings.link(), refresh_every: none)
  var sources = List.filled_by(settings.flows, _ => Source(settings.widths, edit rng))
  var past = List.filled(settings.flows, List<Context>())
  for _ in 0..200 {
    flow = rng.below(settings.flows)
    header = sources[flow].next(edit rng)
    packet = copy sender.compress(flow, header)
    (next, _) = plain.decode(settings, past.map(each => each.last()), packet)
      else panic("the plain decoder refused a packet")
    expect next.flow == flow and plain.header_of(settings, next) == header

    expect packet == plain.shortest(settings, past[flow], next)
    past[flow].push(next)
  }
}

test "a packet is a refresh when one is due, and otherwise the shortest" (seed: u32) {
  set_time_limit(120s)
  var rng = random.new(seed)
  settings = Settings { ..Settings.random(edit rng), flows: 1 }
  interval = rng.between(1, 12)
  var sender = Compressor(settings.link(), interval), source = Source(settings.widths, edit rng)
  var past = List<Context>(), forms = List<Bool>(), requests = List<Int>()
  for number in 0..130 {
    if rng.chance(0.03) {
      sender.refresh(0)
      requests.push(number)
    }

    packet = copy sender.compress(0, source.next(edit rng))
    (next, _) =
      plain.decode(settings, [past.last()], packet) else panic("the plain decoder refused a packet")
    if plain.is_refresh_due(settings.window, interval, forms, requests) {
      expect packet == plain.refresh(settings, next)
    } else {
      expect packet == plain.shortest(settings, past, next)
    }

    past.push(next)
    forms.push(is_refresh(packet))
  }
}
