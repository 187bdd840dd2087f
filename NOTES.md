# Notes

## Open questions
None.

## Rules that must always hold
1. On a link that keeps order, every header that arrives is restored bit for bit, as long as no more packets of its flow were lost in a row than the window allows. That includes the flow's first packets.
2. No packet is longer than another form that leaves the same patterns and would be safe for every reference that the receiver might hold, unless a refresh is due. The references are those of the flow's last `window + 1` packets that are no older than the newest one acknowledged, for patterns as well as values.
3. A header that fails its check is never delivered.
4. A packet that's refused does no more harm than a lost one. It changes no context, and no bytes crash the receiver.
5. However long an outage was, the first refresh that arrives repairs its flow.
6. One flow's traffic and losses never disturb another flow.
7. Contexts never grow. All memory is set aside when the two ends are made, and none to make or take a reply, or to start a flow afresh.
8. Unless `refresh_every` is `none`, every outage ends. Whatever happened before, once a flow's packets arrive intact and in order, with no more lost in a row than the window allows, one of the next `(window + 1) × refresh_every + window` sent is restored, and so is each that arrives after it.
9. `compress` never returns more than `link.max_compressed_size()` bytes.
10. An intact reply never costs a header, unless it acknowledges a header that was wrong, a packet from before either end restarted, or one from 65,536 or more packets ago. Rules 1, 5 and 8 hold however the others are lost, repeated, reordered or delayed. Rules 5 and 8 also hold with an acknowledgment from before the receiver restarted.
11. A reply touches only its own flow, and a refused one touches none. Making one changes no context, and no bytes crash the sender.
12. As surely as the check allows, a reply is refused if it's damaged, too short, too long or from a different link. So is an acknowledgment, unless it names one of the flow's last `window + 1` packets, with the header and patterns that this sender gave it.
13. No reply is longer than `link.max_reply_size()`, which is 5 bytes with up to 128 flows and the default check.
14. A flow that's started afresh compresses as well as an unused one, whatever it carried before. Its packets have the same kinds and sizes, given the same headers, and replies at the same points.
15. Starting one flow afresh changes no other, and a call that fails changes none.
16. A wrong header passes a check of n bits only by chance, about once in 2^n tries, whatever the headers hold. So does an acknowledgment of another header.
17. A wrong header that has passed once is no likelier to pass in a later packet, even if it was acknowledged.
18. A refresh that has one flipped bit in its header is always refused.

## Other rules
- The caller numbers the flows.
- The check is 8, 16 or 32 bits, and 16 by default.
- A check depends only on the link, the flow, the 16-bit sequence, the patterns and the header. So the same mistake at the same sequence isn't a new try (rule 17), and gets the same answer.
- "Shortest" is among forms that leave the same patterns, so a packet may be longer than its header.
- A flow's first `window + 1` packets are a run of refreshes, and so are those after `start_afresh(flow)`. So a sender can restart, or start a flow afresh, at any time.
- A flow's sequence carries on when it's started afresh, so that a late acknowledgment of the old traffic can't pass for one of the new (rule 10). So its bytes may differ from an unused flow's.
- For its runs of refreshes, a flow's packets are numbered from 0, from when the sender was made or the flow was last started afresh, and on past 65,535. A call that fails isn't a packet.
- Nothing else moves the start of those runs: not `refresh(flow)`, not a reply, not a refresh that was sent for being shortest, and not another flow. Where a run overlaps one that was asked for, a packet counts toward both.
- A request does just what `refresh(flow)` does, whatever its age. Each begins a new run, even a repeated one.
- An acknowledgment ends each run that it names a packet of, and leaves one that began after that packet going. It ends the run even if the receiver has restarted since it was made.
- An acknowledgment that's in the window, but no newer than one already accepted, is accepted and changes nothing. The same goes for one whose packet is in the window, but from before the flow was started afresh.
- Any refresh, whatever it was sent for, restarts the count toward the next single one.
- When a refresh is no longer than the delta, the refresh is sent.
- A delta that repeats the last packet is refused. So is one that comes after a later packet, as surely as the check allows. But sequences have 16 bits, so one that's at least `65,535 - window` packets late can pass for a new one.
- A refresh is accepted whatever its age, since it may be from a sender that restarted. So a repeated one is delivered again, and a late one can stall its flow until the next.
- A delta that follows more losses than the window allows is refused, as surely as the check allows, even if it might have been restored.
- A refused packet counts as a loss.
- Which `Refused` a packet gets, or which `BadReply` a reply gets, is only a hint. Damage or a stale context can cause any of them.
- Ends whose links differ refuse each other's packets, as surely as the check allows.
- A flow's number can be given to other traffic at any time, even without `start_afresh`. Its patterns are then learned again.
- A field of over 64 bits is treated as several.
- The fields have to add up to whole bytes. The format allows a window of up to 65,534, up to 2^32 flows, and up to 2^32 bits in a header.
