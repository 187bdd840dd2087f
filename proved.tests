// The proofs cover every input. These runs check that the functions they're about do what they say.

fn send(value: u8, is_lost: Bool) -> Event {
  :send(Send { flow: 1, header: [7, 7, 7, 7, 7, 7, 7, value], payload: [1, 2], is_lost })
}

test "the promises are kept through losses, an outage, strays and restarts" {
  var events = List<Event>()
  for i in 0..200 {
    events.push(send(u8(i), is_lost: i % 3 != 0 or 50 <= i < 70))
    if i % 7 == 0 { events.push(:stray([u8(i), 1, 2, 3])) }
    if i == 80 or i == 160 { events.push(:ask_for_refresh(1)) }
    if i == 31 or i == 100 { events.push(:start_afresh(1)) }
    if i == 120 { events.push(:restart_sender) }
    if i == 150 { events.push(:restart_receiver) }
  }

  link = Link([32, 32], window: 2, flows: 2)
  expect restores_every_header(link, 40, 1, events)
  expect refreshes_in_time(link, 40, 1, events)
}

test "a receiver that has missed a flow's start catches up, though two in three are lost" {
  link = Link([32, 32], window: 2, flows: 2)
  var sender = Compressor(link, 6), receiver = Decompressor(link)
  var back = WayBack { flow: 1, sent: each(0..20) }
  for _ in 0..back.sent { _ = sender.compress(1, "all lost") }
  events = List.filled_by(60, i => send(u8(i), is_lost: i % 3 != 2))
  expect ends_every_outage(edit sender, edit receiver, edit back, 6, 1, events)
}

test "the promises are kept through replies that are late, repeated or damaged" {
  link = Link([32, 32], window: 2, flows: 2)
  var sender = Compressor(link, 6), receiver = Decompressor(link), header = [u8(0); 8]
  var events = List<Event>(), made: List<List<u8>> = [receiver.request_refresh(1), [1, 2, 3]]
  for i in 0..100 {
    is_lost = i % 5 < 2
    events.push(send(u8(i), is_lost))
    packet = sender.compress(1, [7, 7, 7, 7, 7, 7, 7, u8(i)])
    if not is_lost {
      _ = receiver.decompress(packet, edit header)
      made.push(receiver.acknowledge(1))
    }

    for reply in if i % 30 == 29 { made[..] } else { made.last_items(i % 3) } {
      events.push(:reply(reply))
      _ = sender.accept_reply(reply) catch _ { continue }
    }
  }

  expect restores_every_header(link, 6, 1, events) and refreshes_in_time(link, 6, 1, events)
  var restarted = Compressor(link, 6), back = WayBack { flow: 1 }
  expect ends_every_outage(edit restarted, edit receiver, edit back, 6, 1, events)
  expect back.sent == 100 and back.made.size == 60
}
