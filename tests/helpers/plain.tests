// A slow and obvious version of the format that wire.stet describes. It goes a bit at a time, finds
// safe forms by trying them, and calls none of the package's code. It doesn't learn: its encoder is
// told the patterns. Its fields are at most 64 bits wide.

import splitmix
import ./packets { is_refresh }
import ./traffic { Settings }

pub data Field { value: i128, stride: i128 = 0, usual_bits: Int = 0 }
pub data Context { flow: Int, sequence: Int, fields: List<Field> }

type Bits = List<Bool>

fn power(n: Int) -> i128 { i128(1) << n }

fn modulo(number: i128, bits: Int) -> i128 { (number % power(bits) + power(bits)) % power(bits) }

fn bits_of(number: i128, count: Int) -> Bits {
  List.filled_by(count, i => (modulo(number, count) >> (count - 1 - i)) & 1 == 1)
}

fn number_of(bits: [Bool]) -> i128 {
  var number = i128(0)
  for bit in bits { number = 2 * number + Int(bit) }
  number
}

fn bytes_of(bits: [Bool]) -> List<u8> {
  List.filled_by(bits.size / 8, i => u8(number_of(bits[8 * i..8 * i + 8])))
}

// How many binary digits a number has.
fn digits(number: Int) -> Int {
  if number == 0 { 0 } else { 1 + digits(number / 2) }
}

// The one number in the range around the guess that ends in the low bits.
fn nearest(guess: i128, low_bits: i128, count: Int, width: Int) -> i128 {
  lowest = guess - power(count) / 2
  modulo(lowest + modulo(low_bits - lowest, count), width)
}

pub fn header_of(settings: Settings, context: Context) -> List<u8> {
  var bits = Bits()
  for i, field in context.fields { bits += bits_of(field.value, settings.widths[i]) }
  bytes_of(bits)
}

fn Field.is_constant(self) -> Bool { @stride == 0 and @usual_bits == 0 }

// The padding and the check, for a packet that has `size` bits so far.
fn ending(settings: Settings, context: Context, size: Int) -> Bits {
  bits_of(context.sequence >> digits(settings.window + 1), 7 - (size + 7) % 8)
    + check_of(settings, context)
}

fn check_of(settings: Settings, context: Context) -> Bits {
  (check_bits, _) = crc_kind(settings)
  var state = splitmix.mix(u64(65_536 * digest_of(settings, context) + context.sequence))
  var check = u64(modulo(state, check_bits)), masks = List<u64>()
  for at, is_set in header_of(settings, context).flat_map(byte => bits_of(byte, 8)) {
    if at % 64 == 0 {
      masks = List.filled_by(check_bits, _ => splitmix.next(edit state))
    }

    if not is_set { continue }

    // The bits of the check that this bit of the header flips.
    var flips = u64(0)
    for bit, mask in masks { flips |= ((mask >> (63 - at % 64)) & 1) << bit }
    check ^= if flips == 0 { 1 } else { flips }
  }

  bits_of(check, check_bits)
}

fn digest_of(settings: Settings, context: Context) -> Int {
  var covered = bytes_of(bits_of(context.flow, 32))
  for i, field in context.fields {
    if field.is_constant() { continue }
    covered += bytes_of(bits_of(i, 56) + bits_of(field.usual_bits, 8) + bits_of(field.stride, 64))
  }

  crc_of(fingerprint_of(settings), 0x82f6_3b78, covered)
}

fn fingerprint_of(settings: Settings) -> Int {
  var covered = settings.widths.map(width => u8(width))
  covered += bytes_of(bits_of(settings.window, 16) + bits_of(settings.flows - 1, 32))
  covered.push(u8(crc_kind(settings).0 / 8))
  crc_of(0xffff_ffff, 0x82f6_3b78, covered)
}

// The check's size in bits, and its polynomial.
fn crc_kind(settings: Settings) -> (Int, Int) {
  match settings.check {
    :crc8 => (8, 0xe0)
    :crc16 => (16, 0x8408)
    :crc32 => (32, 0x82f6_3b78)
  }
}

fn crc_of(start: Int, polynomial: Int, bytes: [u8]) -> Int {
  var crc = start
  for byte in bytes {
    crc ^= Int(byte)
    for _ in 0..8 {
      crc = if crc % 2 == 1 { (crc / 2) ^ polynomial } else { crc / 2 }
    }
  }

  crc
}

fn pattern_bits(field: Field, width: Int) -> Bits {
  var count = 0
  while nearest(0, field.stride, count, width) != field.stride { count += 1 }
  bits_of(count, digits(width))
    + bits_of(field.stride, count)
    + bits_of(field.usual_bits, digits(width))
}

fn item(settings: Settings, index: Int) -> Bits {
  bits_of(1, 1) + bits_of(index, digits(settings.widths.size - 1))
}

fn refresh(settings: Settings, next: Context) -> List<u8> {
  var bits = bits_of(1, 1) + bits_of(next.flow, digits(settings.flows - 1))
  bits += bits_of(next.sequence, 16)
  for i, field in next.fields { bits += bits_of(field.value, settings.widths[i]) }
  for i, field in next.fields {
    if not field.is_constant() {
      bits += item(settings, i) + pattern_bits(field, settings.widths[i])
    }
  }

  bits.push(false)
  bytes_of(bits + ending(settings, next, bits.size))
}

// The shortest delta that takes each of the references to the next context.
fn shortest_delta(settings: Settings, references: [Context], next: Context) -> List<u8> {
  var bits = bits_of(0, 1) + bits_of(next.flow, digits(settings.flows - 1)), usual = Bits()
  bits += bits_of(next.sequence, digits(settings.window + 1))
  for i, field in next.fields {
    width = settings.widths[i]
    is_known = references.all(held => Field { ..held.fields[i], value: field.value } == field)
    var count = 0
    while not is_enough(references, next, i, count, width) { count += 1 }
    var patch = item(settings, i) + bits_of(Int(not is_known), 1)
    if not is_known { patch += pattern_bits(field, width) }
    patch += bits_of(count, digits(width)) + bits_of(field.value, count)

    is_usual_safe = is_known and is_enough(references, next, i, field.usual_bits, width)
    if is_usual_safe and field.usual_bits <= patch.size {
      usual += bits_of(field.value, field.usual_bits)
    } else {
      bits += patch
    }
  }

  bits += bits_of(0, 1) + usual
  bytes_of(bits + ending(settings, next, bits.size))
}

fn is_enough(references: [Context], next: Context, index: Int, count: Int, width: Int) -> Bool {
  field = next.fields[index]
  references.all(held => {
    guess = held.fields[index].value + field.stride * modulo(next.sequence - held.sequence, 16)
    nearest(guess, modulo(field.value, count), count, width) == field.value
  })
}

pub fn acknowledgment(settings: Settings, named: Context) -> List<u8> {
  opening = reply_opening(settings, 1, named.flow)
  bytes_of(opening + bits_of(named.sequence, 16) + check_of(settings, named))
}

pub fn request(settings: Settings, flow: Int) -> List<u8> {
  (check_bits, polynomial) = crc_kind(settings)
  start = Int(modulo(fingerprint_of(settings), check_bits))
  check = crc_of(start, polynomial, bytes_of(bits_of(flow, 32)))
  bytes_of(reply_opening(settings, 0, flow) + bits_of(check, check_bits))
}

fn reply_opening(settings: Settings, kind: Int, flow: Int) -> Bits {
  var count = digits(settings.flows - 1)
  while (1 + count) % 8 != 0 { count += 1 }
  bits_of(kind, 1) + bits_of(flow, count)
}

// The plain sender, for one flow. It keeps all that the flow has sent and been told. Packets are
// numbered from 0.
pub data Flow {
  past: List<Context> = [],
  forms: List<Bool> = [],        // Whether each of those was sent in a refresh.
  requests: List<Int> = [],      // The packet that followed each request.
  acknowledged: List<Int> = [],  // The packet that each acknowledgment named.
  start: Int = 0,                // The first packet since the flow was last started afresh.
}

pub fn Flow.ask_for_refresh(edit self) { @requests.push(@past.size) }

pub fn Flow.start_afresh(edit self) { @start = @past.size }

// Returns the packet that has to leave the next context, and counts it as sent.
pub fn Flow.send(edit self, settings: Settings, interval: Int?, next: Context) -> List<u8> {
  packet = @packet(settings, interval, next)
  @past.push(next)
  @forms.push(is_refresh(packet))
  packet
}

// A refresh if one is due, and otherwise the shortest packet that's safe.
fn Flow.packet(self, settings: Settings, interval: Int?, next: Context) -> List<u8> {
  whole = refresh(settings, next)
  if @is_in_run(settings.window, interval) { return whole }
  if interval is some(most) and not @forms.last_items(most - 1).has(true) { return whole }
  references = @past[(@acknowledged.max() else 0)..].last_items(settings.window + 1)
  delta = shortest_delta(settings, references, next)
  if delta.size < whole.size { delta } else { whole }
}

fn Flow.is_in_run(self, window: Int, interval: Int?) -> Bool {
  for first in max(@past.size - window, @start)..=@past.size {
    begins_run = first == @start
      or @requests.has(first)
      or (interval is some(most) and (first - @start) % ((window + 1) * most) == 0)
    if begins_run and not @acknowledged.any(named => first <= named <= first + window) {
      return true
    }
  }

  false
}

// Compares the bytes with every reply that has to be accepted, and returns the flow if they're one.
pub fn accept_reply(edit flows: [Flow], settings: Settings, bytes: [u8]) -> Int? {
  for index, edit flow in flows {
    if bytes == request(settings, index) {
      flow.ask_for_refresh()
      return index
    }

    for number in max(flow.past.size - settings.window - 1, 0)..flow.past.size {
      if bytes == acknowledgment(settings, flow.past[number]) {
        flow.acknowledged.push(number)
        return index
      }
    }
  }

  none
}

type Reader { bits: Bits, at: Int = 0 }

fn Reader.number(edit self, count: Int) -> i128? {
  if @at + count > @bits.size { return none }
  @at += count
  number_of(@bits[@at - count..@at])
}

fn Reader.up_to(edit self, most: Int) -> Int? {
  number = Int(try @number(digits(most)))
  if number <= most { number } else { none }
}

fn Reader.pattern(edit self, value: i128, width: Int) -> Field? {
  count = try @up_to(width)
  stride = nearest(0, try @number(count), count, width)
  Field { value, stride, usual_bits: try @up_to(width) }
}

// Returns the context that a packet leaves, and its payload, or none if it has to be refused.
pub fn decode(settings: Settings, held: [Context?], packet: [u8]) -> (Context, List<u8>)? {
  var reader = Reader { bits: packet.flat_map(byte => bits_of(byte, 8)) }
  is_whole = (try reader.number(1)) == 1
  flow = try reader.up_to(settings.flows - 1)
  next = if is_whole {
    try reader.refresh(settings, flow)
  } else {
    try reader.delta(settings, try held[flow])
  }

  expected = ending(settings, next, reader.at)
  if (try reader.number(expected.size)) != number_of(expected) { return none }
  (next, packet[reader.at / 8..])
}

fn Reader.refresh(edit self, settings: Settings, flow: Int) -> Context? {
  var next = Context { flow, sequence: Int(try @number(16)), fields: [] }, previous = -1
  for width in settings.widths { next.fields.push(Field { value: try @number(width) }) }
  while (try @number(1)) == 1 {
    i = try @up_to(settings.widths.size - 1)
    if i <= replace(edit previous, i) { return none }
    next.fields[i] = try @pattern(next.fields[i].value, settings.widths[i])
  }

  next
}

fn Reader.delta(edit self, settings: Settings, reference: Context) -> Context? {
  sequence_bits = digits(settings.window + 1)
  distance = Int(modulo((try @number(sequence_bits)) - reference.sequence, sequence_bits))
  if distance < 1 or distance > settings.window + 1 { return none }

  var fields = copy reference.fields, sent = Map<Int, (Int, i128)>(), previous = -1
  while (try @number(1)) == 1 {
    i = try @up_to(settings.widths.size - 1)
    if i <= replace(edit previous, i) { return none }
    if (try @number(1)) == 1 {
      fields[i] = try @pattern(fields[i].value, settings.widths[i])
    }

    count = try @up_to(settings.widths[i])
    sent[i] = (count, try @number(count))
  }

  for i, width in settings.widths {
    edit field = fields[i]
    if not sent.has(i) { sent[i] = (field.usual_bits, try @number(field.usual_bits)) }
    (count, low_bits) = try sent.get(i)
    field.value = nearest(field.value + field.stride * distance, low_bits, count, width)
  }

  Context { flow: reference.flow, sequence: (reference.sequence + distance) % 65_536, fields }
}
