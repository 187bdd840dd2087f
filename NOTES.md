# Notes

## Open questions
None.

## Rules that must always hold
1. On a link that keeps order, every header that arrives is restored bit for bit, as long as no more packets of its flow were lost in a row than the window allows. That includes the flow's first packets.
2. No packet is longer than another form that leaves the same patterns and would be safe for every reference that the receiver might hold, unless a refresh is due. The references are those of the flow's last `window + 1` packets that are no older than the newest one acknowledged, for patterns as well as values.
3. However long an outage was, the first refresh that arrives repairs its flow. Unless `refresh_every` is `none`, one does arrive: once a flow's packets come intact and in order, with no more lost in a row than the window allows, one of the next `(window + 1) × refresh_every + window` sent is restored, and so is each that arrives after it.
4. An intact reply never costs a header, however replies are lost, repeated, reordered or delayed. The exception is one that acknowledges a header that was wrong, a packet from before either end restarted, or one from 65,536 or more packets ago. Rule 3 holds even with an acknowledgment from before the receiver restarted.
5. A header that fails its check is never delivered, and a refresh that has one flipped bit in its header always fails it.
6. A wrong header, or an acknowledgment of one, passes a check of n bits only by chance, about once in 2^n tries. That's so whatever the headers hold, and even if it passed in an earlier packet and was acknowledged.
7. As surely as the check allows, a reply is refused if it's damaged, too short, too long or from a different link. So is an acknowledgment, unless it names one of the flow's last `window + 1` packets, with the header and patterns that this sender gave it.
8. A call that fails changes no context, so a refused packet or reply counts as a lost one, and does no more harm. Making a reply changes none either. No bytes crash either end.
9. One flow's traffic, losses, replies and fresh starts never disturb another flow.
10. A flow that's started afresh compresses as well as an unused one, whatever it carried before. Its packets have the same kinds and sizes, given the same headers, and replies at the same points.
11. Contexts never grow. All memory is set aside when the two ends are made.
12. `compress` never returns more than `link.max_compressed_size()` bytes. No reply is longer than `link.max_reply_size()`, which is 5 bytes with up to 128 flows and the default check.

## Other rules
- The format allows a window of up to 65,534, up to 2^32 flows, and up to 2^32 bits in a header. A field of over 64 bits is treated as several, cut from its low end.
- A check depends only on the link, the flow, the 16-bit sequence, the patterns and the header. So the same mistake at the same sequence isn't a new try, and gets the same answer.
- A single refresh follows `refresh_every - 1` deltas in a row. Any refresh, whatever it was sent for, restarts that count.
- A periodic run of refreshes begins at each multiple of `(window + 1) × refresh_every`. A flow's packets are counted from 0 at its start or its last fresh start, and on past 65,535, and nothing else moves those runs. Where one overlaps a run that was asked for, a packet counts toward both.
- When a refresh is no longer than the delta, the refresh is sent.
- A delta that comes after a later packet is refused, as surely as the check allows. So is one that follows more losses than the window allows, even if it might have been restored.
- An acknowledgment ends each run that it names a packet of, even if the receiver has restarted since it was made. It leaves a run that began after that packet going.
- An acknowledgment that's in the window is accepted and changes nothing if it's no newer than one already accepted, or is from before a fresh start.
- A request is heeded whatever its age, and can be made for a flow that has restored no packet. An acknowledgment can't, and the call fails with a `CannotReply`.
- A flow's sequence carries on when it's started afresh, so that a late acknowledgment of the old traffic can't pass for one of the new. So its bytes may differ from an unused flow's. Starting afresh changes nothing if the flow has sent no packet since it was made or last started afresh.
- Which `Refused` a packet gets, or which `BadReply` a reply gets, is only a hint. Damage or a stale context can cause any of them.
