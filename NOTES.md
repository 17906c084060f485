# Notes

## Open questions
- **Is "the most important" the same as "essential"?** Taken as no, since duplicating all the essential video would nearly double the data bill. There are three levels: critical, essential and optional. Critical packets are essential too, and only they are duplicated.
- **Is a deadline for sending or for arriving?** Taken as arriving, on the sender's clock, which is the stricter of the two.
- **When is a plan "nearly used up"?** The caller says, by giving each plan a reserve.
- **May a stream with time to spare be slowed to spare a plan?** Taken as yes. If its packets only arrive in time by using a reserve, it's still told to go down to what the other plans can carry.
- **How much is "time to spare"?** The tests take it as a fifth of the deadline.
- **Is a link with jitter "steady", for rules 8 and 9?** Taken as yes. But about one drawn stream in 75 then goes on losing over a tenth of its key frames, as the advice tries higher rates or the misses come too far apart to count. Is that worth a lower rate for every stream?

## Rules that must always hold
1. No link is given more bytes than its plan has left, counting tests, duplicates, resends and headers.
2. A packet past its deadline is never sent.
3. An optional packet never takes room that a waiting essential packet could use.
4. Only critical packets are duplicated, and never on the link that has the first copy.
5. The reserve of a plan is never spent on optional packets or duplicates.
6. A stalled link gets nothing but tests until it answers one, and what it was carrying moves to the others.
7. Every packet is handed back exactly once, and is never asked for after that, so its buffer can be freed.
8. An encoder that follows the advice on steady links ends up at a rate at which its essential packets arrive in time, if it has such a rate.
9. A steady stream whose packets all arrive with time to spare isn't slowed down.

## Other rules
- A link carries no packets until it has answered a first probe.
- A packet that no link is predicted to deliver in time isn't sent. It waits until its deadline in case a link improves, and doesn't hold up the packets behind it.
- Packets are served in this order: critical, essential, duplicates, optional. Within each, the earliest deadline goes first.
- A link is only given about 50 ms of backlog, or half its round trip if that's more. A packet that has been sent isn't recalled for an essential one that comes later.
- A critical packet goes without its duplicate if no second link has room and data to spare before it's acknowledged.
- An essential packet uses a reserve only if no other plan can deliver it in time, or if it has waited a third of its time and they still have no room. The packet that takes a plan down to its reserve may dip into it, and probes may use it too.
- A packet is taken as lost once its acknowledgment is at least 100 ms later than predicted. It's then sent again, whatever its importance, if there's still time. If nothing sent after it on that link has been acknowledged, the link is stalled.
- A late acknowledgment counts for ten seconds after the packet was sent.
- The answer to a probe that was sent before a stall ends it too, unless something later has been acknowledged.
- A probe is 16 bytes, plus overhead. A quiet link gets one each second, or every five if its plan is nearly used up. For the first five seconds of a stall it gets four a second.
- The encoder's rate is reviewed twice a second. It's told to go down to 85% of what the links can carry, if it was above that and a packet was dropped or used a reserve, or if it was above all that they can carry and a packet waited a third of its time. Plans that are nearly used up, and links too slow for the deadlines, only count if there's nothing better.
- It's also told to go down when essential packets miss their deadlines twice in 13 seconds, or four times if links went silent under them. The new rate makes key frames 15% to 32% smaller, or more if the links' estimates call for that.
- A miss doesn't count if a lower rate wouldn't have helped: if no link was working and near enough, if a late packet had hardly anything ahead of it, or if a lost one had less than half of what the links can deliver within its deadline ahead of it.
- After two seconds with no packet dropped and no reserve used, the encoder is told that it may go up by 10% to 50%. A packet that only dips into a reserve counts as using it, and some working link has to have data beyond its reserve. So it's never told to go up while the stream is living on reserves. It gets less, or nothing, if its key frames wouldn't fit, or if packets have waited a third of their time in the last four seconds and it would pass 85% of what the links can carry.
- Key frames that missed go on limiting the rate until the links can deliver a fifth more than they could then. Otherwise the limit is only eased once key frames have arrived with time to spare for eight seconds. A single miss in the next 13 seconds brings the rate down again. Each time that an eased limit comes down, the next try waits four times as long, up to four minutes.
- Loss by itself only lowers a link's estimated speed once it's above 15%, since radio links lose packets at random. So a link that drops its excess, and doesn't queue it, spends more data on resends.
- A link that has slowed down is brought back toward its `usual_speed` while it's quiet, or while its packets keep arriving sooner than predicted. It's only taken to be faster than that once it has delivered more.
- If the caller's clock goes back, the latest time that it gave is used.
