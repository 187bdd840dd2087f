# Notes

## Open questions
- **Who decides which flow a header belongs to?** SPEC.md doesn't say. The caller does, and passes the flow's number.
- **How strong is the check?** SPEC.md doesn't say. A check of n bits lets about one wrong header in 2^n pass, so the caller chooses 8, 16 or 32 bits, and gets 16 by default.
- **May the link reorder packets?** SPEC.md only speaks of losses, so the promise to restore every header is for a link that keeps their order. Refusing a late refresh would take a way to tell it from a restart.
- **Should a periodic refresh outlast a window of losses?** It's sent once, so losses that keep time with it can stop a flow from ever recovering from an outage, as when every other packet is lost. Sending `window + 1` would cure that, but take the voice call from 4.6 bytes to 6.1 at a window of 4, and from 6.9 to 29 at 62. A caller can have that by calling `refresh`.
- **Does "the shortest of its forms" count forms with other patterns?** It's taken not to, since announcing a stride is what makes later packets short. So a packet can be far longer than its header. Dropping the patterns whenever they don't fit would cap it at a few bytes more, but a flow would have to learn them again.

## Rules that must always hold
1. Every header that arrives is restored bit for bit, as long as no more packets of its flow were lost in a row than the window allows. That includes the flow's first packets.
2. No packet is longer than another form that leaves the same patterns and would be safe for every reference that the receiver might hold, unless a refresh is due.
3. A header that fails its check is never delivered.
4. A packet that's refused does no more harm than a lost one. It changes no context, and no bytes crash the receiver.
5. However long an outage was, the first refresh that arrives repairs its flow.
6. One flow's traffic and losses never disturb another flow.
7. Contexts never grow. All memory is set aside when the two ends are made.

## Other rules
- A flow's first `window + 1` packets are refreshes, so a sender can restart at any time.
- A periodic refresh is sent once. If it's lost, a flow that needed it waits for the next.
- When a refresh is no longer than the delta, the refresh is sent.
- A delta that repeats the last packet is refused. So is one that comes after a later packet, as surely as the check allows. But sequences have 16 bits, so one that's at least `65,535 - window` packets late can pass for a new one.
- A refresh is accepted whatever its age, since it may be from a sender that restarted. So a repeated one is delivered again, and a late one can stall its flow until the next.
- A delta that follows more losses than the window allows is refused, as surely as the check allows, even if it might have been restored.
- A refused packet counts as a loss.
- Which `Refused` a packet gets is only a hint. Damage or a stale context can cause any of them.
- Ends whose links differ refuse each other's packets, as surely as the check allows.
- A flow's number can be given to other traffic at any time. Its patterns are then learned again.
- A field of over 64 bits is treated as several.
- The fields have to add up to whole bytes. The format allows a window of up to 65,534, up to 2^32 flows, and up to 2^32 bits in a header.
