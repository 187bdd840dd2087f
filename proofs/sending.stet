// What the sender's packets say.

part of compressor

// Returns what the packet for the newest header says, in either form.
spec fn Flow.message(self, is_refresh: Bool) -> Message {
  Message {
    next: Snapshot {
      flow: @number,
      sequence: @sequence,
      header: @history.headers[0],
      patterns: @patterns.of_field,
    },
    is_refresh,
    patches: @trackers.map(tracker => tracker.patch()),
  }
}

spec fn Tracker.patch(self) -> Patch? {
  if @is_patched {
    Patch { has_pattern: @announcements_owed > 0, count: @needed }
  } else {
    none
  }
}

// The flow's lists of fields leave out no part of its packet.
proof fn lists_its_parts(flow: Flow, link: Link, is_refresh: Bool) {
  require flow.is_sound(link), flow.is_started

  spec message = flow.message(is_refresh)
  spec moving = flow.patterns.moving()
  spec patched = flow.patched[..flow.patch_count]
  claim message.suits(link)
  claim every section: format.Section { message.parts(link, section, 0).is_empty() } by {
    unfold message.parts(link, section, 0)
  }

  claim message.is_listed(link, :patterns, moving) and message.is_listed(link, :usual_bits, moving)
  claim message.is_listed(link, :patches, patched)
  claim every index in patched { index < link.fields.size and flow.trackers[index].is_patched }

  prove every index, field in link.fields {
    message.next.patterns[index].fits(field) and message.count(index) <= field.width
  } by {
    unfold flow.view(link, index).is_current(link)
  }

  unfold lists_patched(patched, flow.trackers, link.fields.size)
  prove every index in 0..link.fields.size {
    (moving.has(index) or message.part(link, :patterns, index).is_empty())
      and (moving.has(index) or message.part(link, :usual_bits, index).is_empty())
      and (patched.has(index) or message.part(link, :patches, index).is_empty())
  } by {
    unfold message.part(link, :patterns, index)
    unfold message.part(link, :usual_bits, index)
    unfold message.part(link, :patches, index)
  }

  unfold message.is_listed(link, :patterns, moving)
  unfold message.is_listed(link, :usual_bits, moving)
  unfold message.is_listed(link, :patches, patched)
}
