// Which of a flow's packets are refreshes.

import tersehead { Compressor, Decompressor, Link, RefreshInterval }
import /demo/beacon { beacon, beacon_widths }
import ./helpers/packets { Outcome, is_refresh, receive }
import ./helpers/traffic { wide_windows }

// Sends the beacon's headers from `start` up to `end` as flow 0, and returns which were refreshes.
fn refreshes_among(edit sender: Compressor, start: Int, end: Int) -> List<Int> {
  var refreshes = List<Int>()
  for i in start..end {
    if is_refresh(sender.compress(0, beacon(i))) { refreshes.push(i) }
  }

  refreshes
}

test "by default, a run of refreshes comes after every five intervals at a window of 4" {
  var sender = Compressor(Link(beacon_widths, window: 4))
  expect refreshes_among(edit sender, 0, 801)
    == [0, 1, 2, 3, 4, 132, 260, 388, 516, 640, 641, 642, 643, 644, 772]
}

test "runs of refreshes keep time, and go on past the last sequence number" {
  var sender = Compressor(Link(beacon_widths, window: 2), refresh_every: 10)
  expect refreshes_among(edit sender, 0, 70) == [0, 1, 2, 12, 22, 30, 31, 32, 42, 52, 60, 61, 62]
  _ = refreshes_among(edit sender, 70, 65_520)
  expect refreshes_among(edit sender, 65_520, 65_561)
    == [65_520, 65_521, 65_522, 65_532, 65_542, 65_550, 65_551, 65_552]
}

test "neither another flow nor a call that fails moves a refresh" {
  var alone = Compressor(Link(beacon_widths, window: 2), refresh_every: 10)
  var sender = Compressor(Link(beacon_widths, window: 2, flows: 2), refresh_every: 10)
  var refreshes = List<Int>()
  for i in 0..65_561 {
    for _ in 0..i % 3 { _ = sender.compress(1, beacon(i * i % 1000)) }
    if i % 7 == 0 { sender.refresh(1) }
    expect sender.compress(0, "short") fails :wrong_size(5)
    refreshes += refreshes_among(edit sender, i, i + 1)
  }

  expect refreshes == refreshes_among(edit alone, 0, 65_561)
}

fn refreshes_with_request(asked_at: Int) -> List<Int> {
  var sender = Compressor(Link(beacon_widths, window: 2), refresh_every: 10)
  before = refreshes_among(edit sender, 0, asked_at)
  sender.refresh(0)
  before + refreshes_among(edit sender, asked_at, 70)
}

test "a request doesn't move a run, and a packet counts toward both where they overlap" {
  expect refreshes_with_request(15) == [0, 1, 2, 12, 15, 16, 17, 27, 30, 31, 32, 42, 52, 60, 61, 62]
  expect refreshes_with_request(31) == [0, 1, 2, 12, 22, 30, 31, 32, 33, 43, 53, 60, 61, 62]
}

test "with no interval, or a vast one, only the first packets are refreshes" {
  // Five times the last of these is 2^64 + 9.
  intervals: List<RefreshInterval?> = [none, Int.max_value(), 3_689_348_814_741_910_325]
  var sender = Compressor(Link(beacon_widths, window: 4), each(intervals))
  expect refreshes_among(edit sender, 0, 2000) == [0, 1, 2, 3, 4]
}

test "a request for a refresh gets one more than the window, and any of them repairs the flow" {
  window = each(wide_windows)
  link = Link([32, 32], window)
  var sender = Compressor(link, refresh_every: none)
  for _ in 0..3 * window + 3 { _ = sender.compress(0, "constant") }
  sender.refresh(0)
  for i in 0..window + 4 {
    var receiver = Decompressor(link)
    expected: Outcome = if i <= window { :restored } else { :refused }
    expect receive(edit receiver, sender.compress(0, "constant"), "constant") == expected
  }
}

test "at least one packet in every interval is a refresh, and no more are needed" {
  interval = each(1, 2, 128, 257, 1000)
  var sender = Compressor(Link([32, 32], window: 0), refresh_every: interval)
  for i in 0..=2 * interval {
    expect is_refresh(sender.compress(0, "constant")) == (i % interval == 0)
  }
}
