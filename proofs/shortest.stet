// Why no safe packet is shorter than the one that's sent.

part of compressor

// A refresh wins a tie.
spec fn Flow.is_shortest(self, link: Link, message: Message) -> Bool {
  require @suits(link), message.suits(link)

  every other: Message {
    if other.suits(link) and other.next == message.next and @is_safe(link, other) {
      (size, other_size) = (message.bits(link).size, other.bits(link).size)
      if other.is_refresh and not message.is_refresh {
        size < other_size
      } else {
        size <= other_size
      }
    } else {
      true
    }
  }
}

proof fn shorter_form_is_shortest(flow: Flow, link: Link, is_refresh: Bool) {
  spec refresh = flow.message(true)
  spec delta = flow.message(false)

  require flow.is_current(link), refresh.suits(link), delta.suits(link)
  require is_refresh == (refresh.bits(link).size <= delta.bits(link).size)

  claim flow.is_shortest(link, flow.message(is_refresh))

  prove every other: Message {
    if other.suits(link) and other.next == delta.next and flow.is_safe(link, other) {
      if other.is_refresh {
        refresh.bits(link).size == other.bits(link).size
      } else {
        delta.bits(link).size <= other.bits(link).size
      }
    }
  } by {
    if other.is_refresh {
      refreshes_are_alike(link, refresh, other, link.fields.size)
    } else {
      delta_is_shortest(flow, link, other, link.fields.size)
    }
  }
}

proof fn refreshes_are_alike(link: Link, one: Message, other: Message, count: Int) {
  require one.suits(link), other.suits(link), one.next == other.next, 0 <= count <= link.fields.size
  decreases count

  claim one.parts(link, :values, count) == other.parts(link, :values, count)
  claim one.parts(link, :patterns, count) == other.parts(link, :patterns, count)

  if count > 0 { refreshes_are_alike(link, one, other, count - 1) }
}

// Returns how many bits the first `count` fields take in a delta.
spec fn delta_size(link: Link, message: Message, count: Int) -> Int {
  require message.suits(link), 0 <= count <= link.fields.size

  message.parts(link, :patches, count).size + message.parts(link, :usual_bits, count).size
}

spec fn field_size(link: Link, message: Message, index: Int) -> Int {
  require message.suits(link), 0 <= index < link.fields.size

  message.part(link, :patches, index).size + message.part(link, :usual_bits, index).size
}

spec fn Flow.is_rival_delta(self, link: Link, other: Message) -> Bool {
  @is_current(link)
    and @message(false).suits(link)
    and other.suits(link)
    and not other.is_refresh
    and other.next == @snapshot(0)
    and @is_safe(link, other)
}

proof fn delta_is_shortest(flow: Flow, link: Link, other: Message, count: Int) {
  require flow.is_rival_delta(link, other), 0 <= count <= link.fields.size
  decreases count

  spec delta = flow.message(false)
  claim delta_size(link, delta, count) <= delta_size(link, other, count)

  if count > 0 {
    delta_is_shortest(flow, link, other, count - 1)
    field_is_shortest(flow, link, other, count - 1)
  }
}

// Some reference needs all the bits that are sent, and if the pattern is sent, one lacks that.
proof fn field_is_shortest(flow: Flow, link: Link, other: Message, index: Int) {
  require flow.is_rival_delta(link, other), 0 <= index < link.fields.size

  spec delta = flow.message(false)
  claim field_size(link, delta, index) <= field_size(link, other, index)

  view = flow.fields.view(link, index)
  unfold view.is_current(link)
  prove every age in 1..view.headers.size {
    history.needed_from(view.headers, age, view.field, view.pattern) <= other.count(index)
  } by {
    serves_reference(flow, link, other, index, age)
  }

  owed = view.tracker.announcements_owed
  if owed > 0 {
    serves_reference(flow, link, other, index, link.run_length() - owed + 1)
  }
}

proof fn serves_reference(flow: Flow, link: Link, other: Message, index: Int, age: Int) {
  require flow.is_rival_delta(link, other),
    0 <= index < link.fields.size,
    1 <= age <= flow.fields.served

  spec view = flow.fields.view(link, index)
  claim history.needed_from(view.headers, age, view.field, view.pattern) <= other.count(index)
  claim flow.fields.earlier_patterns[age - 1][index] == view.pattern
    or (other.patches[index] is some(patch) and patch.has_pattern)

  reference = flow.snapshot(age)
  prove other.is_safe_for(link, reference) and other.next.sequence -% reference.sequence == age
  unfold other.is_safe_from(link, reference.sequence, reference.values(link), reference.patterns)
}
