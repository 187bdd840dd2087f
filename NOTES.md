# Notes

## Open questions
None.

## Rules that must always hold
1. On a link that keeps order, every header that arrives is restored bit for bit, as long as no more packets of its flow were lost in a row than the window allows. That includes the flow's first packets.
2. No packet is longer than another form that leaves the same patterns and would be safe for every reference that the receiver might hold, unless a refresh is due.
3. A header that fails its check is never delivered.
4. A packet that's refused does no more harm than a lost one. It changes no context, and no bytes crash the receiver.
5. However long an outage was, the first refresh that arrives repairs its flow.
6. One flow's traffic and losses never disturb another flow.
7. Contexts never grow. All memory is set aside when the two ends are made.
8. Unless `refresh_every` is `none`, every outage ends. Whatever happened before, once a flow's packets arrive intact and in order, with no more lost in a row than the window allows, one of the next `(window + 1) × refresh_every + window` sent is restored, and so is each that arrives after it.
9. `compress` never returns more than `link.max_compressed_size()` bytes.

## Other rules
- The caller numbers the flows.
- The check is 8, 16 or 32 bits, and 16 by default.
- "Shortest" is among forms that leave the same patterns, so a packet may be longer than its header.
- A flow's first `window + 1` packets are refreshes, so a sender can restart at any time.
- For its runs of refreshes, a flow's packets are numbered from 0, from when the sender was made, and on past 65,535. A call that fails isn't a packet.
- Nothing moves those runs: not `refresh(flow)`, not a refresh that was sent for being shortest, and not another flow. Where a run overlaps one that was asked for, a packet counts toward both.
- Any refresh, whatever it was sent for, restarts the count toward the next single one.
- When a refresh is no longer than the delta, the refresh is sent.
- A delta that repeats the last packet is refused. So is one that comes after a later packet, as surely as the check allows. But sequences have 16 bits, so one that's at least `65,535 - window` packets late can pass for a new one.
- A refresh is accepted whatever its age, since it may be from a sender that restarted. So a repeated one is delivered again, and a late one can stall its flow until the next.
- A delta that follows more losses than the window allows is refused, as surely as the check allows, even if it might have been restored.
- A refused packet counts as a loss.
- Which `Refused` a packet gets is only a hint. Damage or a stale context can cause any of them.
- Ends whose links differ refuse each other's packets, as surely as the check allows.
- A flow's number can be given to other traffic at any time. Its patterns are then learned again.
- A field of over 64 bits is treated as several.
- The fields have to add up to whole bytes. The format allows a window of up to 65,534, up to 2^32 flows, and up to 2^32 bits in a header.
