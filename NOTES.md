# Notes

## Open questions
- **Should a report add to an allowance that was set after the send?** Today it doesn't. `set_allowance` says what the plan has left, and the carrier never billed that datagram, so adding its cost would break rule 1. A caller that works out a top-up from `link_status` should report first, or it loses those bytes.
- **Should the advice wait out a brief stall of every link?** Today it doesn't. A report stalls a link for at least 250 ms and a round trip, and the encoder can be told to go down to 0 while no link works. So if the only link refuses something every few seconds, a caller that reports may get a far lower rate than one that doesn't.

## Rules that must always hold
1. No link is given more bytes than its plan has left, counting tests, duplicates, resends and headers.
2. A packet past its deadline is never sent.
3. An optional packet never takes room that a waiting essential packet could use.
4. Only critical packets are duplicated, and never on the link that has the first copy.
5. The reserve of a plan is never spent on optional packets or duplicates.
6. A stalled link gets nothing but tests until it answers one, and what it was carrying moves to the others.
7. Every packet is handed back exactly once, and is never asked for after that, so its buffer can be freed.
8. An encoder that follows the advice on steady links ends up at a rate at which its essential packets arrive in time, if it has such a rate and its key frames are at most ten seconds apart.
9. A steady stream whose packets all arrive with time to spare isn't slowed down, except as far as its data requires to last until the end.
10. A steady link that's slower than its usual speed doesn't go on spoiling a stream that the other links could carry without it.
11. A link that has recovered is used again.
12. An encoder that follows the advice on weak links with jitter ends up at a rate at which its essential packets arrive in time, if it has such a rate. Jitter may still cost key frames: nine streams in ten keep 90% of them whole, or three in four if the jitter has a long tail.
13. No deadline that is submitted ends the program.
14. An encoder that was told to stop is told to start again once a working link can pay for its packets.
15. A link that drops a tenth or more of what it's given doesn't go on spoiling a stream that the other links could carry without it, and is used again once it recovers.
16. Optional packets and duplicates never spend data that's held back for later.
17. An essential packet that has waited a third of its time is never kept back to save data for later.
18. If the encoder follows the advice, and steady links can carry and pay for its lowest rate until the end, the stream is still on the air at the end. That rate is taken to be at least 8,000.
19. A packet that's reported as unsent is sent again before the library is idle, if it can go.
20. A report changes no other link's health or allowance.

## Other rules
- A deadline is for arriving, on the sender's clock.
- A stream with time to spare is still slowed to what the other plans can carry, if its packets only arrive in time by using a reserve. Time to spare is a fifth of the deadline.
- A link with jitter counts as steady for rules 8 and 9. But the rate of every stream isn't lowered for the few that jitter costs key frames.
- When a link is far slower than its usual speed, the stream settles within a minute, and does about as well as it would without that link. That means 70% of the rate, with 90% of key frames whole. The link still carries what it can deliver in time, and is in full use within 30 seconds of getting its speed back.
- The same goes for a link that keeps dropping a tenth or more, except that it's in full use within 60 seconds of recovering. Trying it again may cost a key frame now and then.
- A link is rested once it has kept dropping over 7% of its bytes for five seconds. One outage isn't enough. The rest ends 40 seconds after it was last caught, and the advice counts on it again five seconds later. For two minutes from being caught, a few drops close together are enough to catch it again. `link_status` calls it working throughout.
- A lossy link rests even beside a far weaker one. A link with only its reserve isn't a better link, but one with only held-back data is.
- A resting link still takes a packet if there's time for three tries, if no sound link could deliver it in time without using a reserve, or if more essential packets are waiting than the others can deliver. A sound link is one that has lately dropped under 3%. While there is one and an essential packet is waiting, a resting link takes no optional packet.
- While a sound link is near enough for the deadlines, the advice only counts on a resting one for a quarter more than it has been delivering, and only if there's time for three tries. A packet that's first sent on it with less time counts as dropped, for the advice.
- When a link begins to rest, one miss from before that is enough to bring the rate down, and the limit on key frames goes back to what it was without that link.
- A nearly used up plan that has recovered is back in use within 30 seconds of the stream needing it, which may cost the first few key frames that do.
- A link carries no packets until it has answered a first probe.
- A packet that no link is predicted to deliver in time isn't sent. It waits until its deadline in case a link improves, and doesn't hold up the packets behind it.
- Packets are served in this order: critical, essential, duplicates, optional. Within each, the earliest deadline goes first.
- A link is only given about 50 ms of backlog, or half its round trip if that's more. A packet that has been sent isn't recalled for an essential one that comes later.
- A critical packet goes without its duplicate if no second link has room and data to spare before it's acknowledged.
- An essential packet uses a reserve only if no other plan can deliver it in time, or if it has waited a third of its time and they still have no room. The packet that takes a plan down to its reserve may dip into it, and small probes may use it too.
- A packet is taken as lost once its acknowledgment is at least 100 ms later than predicted. It's then sent again, whatever its importance, if there's still time. If nothing sent after it on that link has been acknowledged, the link is stalled.
- A late acknowledgment counts for ten seconds after the packet was sent, and so does a report that a datagram never left. The first report or acknowledgment of a datagram stands. A later one only moves the clock, as does one with an unknown link or sequence.
- A report gives the plan back what the datagram cost, with its overhead, unless the allowance has been set since the send. What the plan holds back doesn't change.
- A report stalls its link at once, unless something sent on it later has been acknowledged. Either way the link no longer carries that copy, so the packet or its duplicate goes again without waiting to be overdue. Probes are timed and limited as though the datagram had left.
- A reported packet doesn't add to its link's `loss`, but does count toward resting the link, as a drop does. A packet that reaches its deadline with every copy reported is released as `dropped`.
- The answer to a probe that was sent before a stall ends it too, unless something later has been acknowledged.
- A small probe is 16 bytes, plus overhead. A quiet link gets one each second, or every five if its plan is nearly used up. For the first five seconds of a stall it gets four a second.
- A large probe is 1,200 bytes. A working link gets one about every five seconds while it's below 60,000 bytes a second, even if that's its usual speed, unless its packets are being timed anyway. It's every second while the last timing doesn't fit the link's speed, if the limit on probes allows.
- The encoder's rate is reviewed twice a second. It's told to go down to 85% of what the links can carry, if it was above that and a packet was dropped or used a reserve, or if it was above all that they can carry and a packet waited a third of its time. Plans that are nearly used up, and links too slow for the deadlines, only count if there's nothing better.
- The times of 4, 8 and 13 seconds below are for key frames up to four seconds apart. With a longer gap, up to ten seconds, they're one gap, two gaps, and three gaps and a second. The gap is the longest between two key frames in the last 21 seconds, and the advice settles within two minutes.
- It's also told to go down when essential packets miss their deadlines twice in 13 seconds, or four times if links went silent under them. The new rate makes key frames 15% to 32% smaller, or more if the links' estimates call for that.
- A miss doesn't count if a lower rate wouldn't have helped: if no link was working and near enough, if a late packet had hardly anything ahead of it, or if a lost one had less than half of what the links can deliver within its deadline ahead of it.
- After two seconds with no packet dropped and no reserve used, the encoder is told that it may go up by 10% to 50%. A packet that only dips into a reserve counts as using it, and some working link has to have data beyond its reserve. So an encoder that's running is never told to go up while the stream is living on reserves. It gets less, or nothing, if its key frames wouldn't fit, if its data wouldn't last, or if packets have waited a third of their time in the last four seconds and it would pass 85% of what the links can carry.
- An encoder that has submitted nothing for two seconds, after it was told to go down, is told every two seconds that it may start again at 8,000 bytes a second. That needs a working link that has data beyond its reserve, or can pay for a packet of 1,200 bytes. One that stopped by itself gets no advice, and that's assumed if it went on for two calm seconds, or any five, after it was last told to go down.
- Key frames that missed go on limiting the rate until the links can deliver a fifth more than they could then. Otherwise the limit is only eased once key frames have arrived with time to spare for eight seconds. A single miss in the next 13 seconds brings the rate down again. Each time that an eased limit comes down, the next try waits four times as long, up to four minutes.
- A queue only lowers a link's speed if the link had half a round trip of bytes to carry. Until it has delivered more than its speed, that's judged at no more than 125,000 bytes a second.
- Loss by itself only lowers a link's estimated speed once it's above 15%, since radio links lose packets at random. So a link that drops its excess, and doesn't queue it, spends more data on resends.
- A link's speed is corrected at once when three to eight packets or large probes in a row take 60 ms more or less than predicted, between them. That never raises it above the highest of its usual speed, the one that it had before it slowed down and 120,000 bytes a second.
- What a link's jitter accounts for isn't taken for a change of speed, so a link with jitter needs a larger error to be corrected, and is corrected by less. Its jitter is judged by how much its last 33 timings disagree, leaving out what one stall and one change of speed would cause.
- A link is also brought up toward its `usual_speed`, or 120,000 if that's more, while its packets keep arriving sooner than predicted. There's no such limit if it's the only working link, and essential packets have less than two round trips to arrive in.
- A plan that can't pay for a large probe without its reserve is brought up toward that same speed while it's idle and essential packets are being dropped. Its speed doubles at most once a second.
- A link that has no other working beside it isn't slowed by timings, and is brought back toward its `usual_speed` while it's quiet.
- If the caller's clock goes back, the latest time that it gave is used.
- Pacing is on from when an end is set until the clock reaches it. The same end again only moves the clock, and one that isn't after the clock turns pacing off.
- A plan's spare data is its allowance less its reserve, or zero. At a new end, or when its link is added, it holds back all but 1,000,000 bytes of that, and lets it go evenly until the end, rounding down. Spending doesn't change what's held back, so that can be more than the spare data.
- While pacing is on, setting an allowance changes what's held back by as much as it changes the spare data, to between zero and the spare data. That's let go evenly from then on.
- An optional packet or a duplicate also doesn't go if the working plans would then have less spare data, in total, than they hold back in total.
- An essential packet uses held-back data once it has waited a third of its time, or if no plan with unheld spare data can deliver it in time, leaving out a resting link that would pass it up. It may dip in, and it takes held-back data before a reserve. Probes may use it too.
- Within five seconds, the encoder is brought down to what the spare data can pay for until the end, counting overhead, duplicates and resends. It isn't led above that, and pacing never advises less than 8,000.
- Data counts for the advice only as far as its link can carry it, and not while that rests or stays stalled. But a resting link's data counts if every link with spare data is resting. The rate climbs again within a minute of a top-up, an earlier end or a link's recovery.
- The encoder is only brought down for its data once it costs more than that can pay for. It then goes to 96% of what the data pays for over the time left and three seconds, with no link counted for more than 85% of its speed. It's led up to the same, or to 95% of the speeds if packets aren't waiting, and only if that's 4% higher.
- If all the plans together could pay, but some are on links that are stalled, resting or too slow, the encoder is brought down after three seconds, or once waiting has cost 2% of the data. A link's speed is as estimated then, so a large plan on a link that's faster than its guess may slow the stream for a while.
- A link that's on trial after a rest doesn't count for pacing yet. One that's too slow for the deadlines only counts if there's nothing better. With only reserves left, pacing advises 8,000.
- Pacing takes up to 32,000 bytes a second of critical packets to be sound on top of the encoder's rate, until the encoder's output has shown how much is, eight seconds or more after its last advice.
