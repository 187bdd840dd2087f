// The proofs cover every input. These runs check that the functions they're about do what they say.

fn send(value: u8, is_lost: Bool) -> Event {
  :send(Send { flow: 1, header: [7, 7, 7, 7, 7, 7, 7, value], payload: [1, 2], is_lost })
}

test "the promises are kept through losses, an outage, strays and restarts" {
  var events = List<Event>()
  for i in 0..200 {
    events.push(send(u8(i), is_lost: i % 3 != 0 or 50 <= i < 70))
    if i % 7 == 0 { events.push(:stray([u8(i), 1, 2, 3])) }
    if i == 80 or i == 160 { events.push(:ask_for_refresh(1)) }
    if i == 120 { events.push(:restart_sender) }
    if i == 150 { events.push(:restart_receiver) }
  }

  link = Link([32, 32], window: 2, flows: 2)
  expect restores_every_header(link, 40, 1, events)
  expect refreshes_in_time(link, 40, 1, events)
}

test "a receiver that has missed a flow's start catches up, though two in three are lost" {
  link = Link([32, 32], window: 2, flows: 2)
  var sender = Compressor(link, 6), receiver = Decompressor(link)
  for _ in 0..each(0..20) { _ = sender.compress(1, "all lost") }
  events = List.filled_by(60, i => send(u8(i), is_lost: i % 3 != 2))
  expect ends_every_outage(edit sender, edit receiver, 6, 1, events)
}
