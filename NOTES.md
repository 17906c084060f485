# Notes

## Open questions
- **Is "the most important" the same as "essential"?** Taken as no, since duplicating all the essential video would nearly double the data bill. There are three levels: critical, essential and optional. Critical packets are essential too, and only they are duplicated.
- **Is a deadline for sending or for arriving?** Taken as arriving, on the sender's clock, which is the stricter of the two.
- **When is a plan "nearly used up"?** The caller says, by giving each plan a reserve.

## Rules that must always hold
1. No link is given more bytes than its plan has left, counting tests, duplicates, resends and headers.
2. A packet past its deadline is never sent.
3. An optional packet never takes room that a waiting essential packet could use.
4. Only critical packets are duplicated, and never on the link that has the first copy.
5. The reserve of a plan is never spent on optional packets or duplicates.
6. A stalled link gets nothing but tests until it answers one, and what it was carrying moves to the others.
7. Every packet is handed back exactly once, and is never asked for after that, so its buffer can be freed.

## Other rules
- A link carries no packets until it has answered a first probe.
- A packet that no link is predicted to deliver in time isn't sent. It waits until its deadline in case a link improves, and doesn't hold up the packets behind it.
- Packets are served in this order: critical, essential, duplicates, optional. Within each, the earliest deadline goes first.
- A link is only given about 50 ms of backlog, or half its round trip if that's more. A packet that has been sent isn't recalled for an essential one that comes later.
- A critical packet goes without its duplicate if no second link has room and data to spare before it's acknowledged.
- An essential packet uses a reserve only if no other plan can deliver it in time, or if it has waited a third of its time and they still have no room. The packet that takes a plan down to its reserve may dip into it, and probes may use it too.
- A packet is taken as lost once its acknowledgment is at least 100 ms later than predicted. It's then sent again, whatever its importance, if there's still time. If nothing sent after it on that link has been acknowledged, the link is stalled.
- A late acknowledgment counts for ten seconds after the packet was sent.
- A probe is 16 bytes, plus overhead. A quiet link gets one each second, or every five if its plan is nearly used up. For the first five seconds of a stall it gets four a second.
- The encoder's rate is reviewed twice a second. It's told to go down to 85% of what the links can carry, if it was above that and a packet was dropped, waited a third of its time or used a reserve. Plans that are nearly used up, and links too slow for the deadlines, only count if there's nothing better.
- After two seconds with none of those signs, the encoder is told that it may go up by 10% to 50%. So it's never told to go up while the stream is living on reserves.
- Loss by itself only lowers a link's estimated speed once it's above 15%, since radio links lose packets at random. So a link that drops its excess, and doesn't queue it, spends more data on resends.
- If the caller's clock goes back, the latest time that it gave is used.
