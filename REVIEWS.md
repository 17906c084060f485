# Reviews

## 2027-01-09, of 4152b53

### What was tried
- 30,000 random sequences of calls from C, with extreme plans, sizes, deadlines and clocks, checked against separate books. Nothing aborted. Every allowance and outcome was right, through 1.4 million reports, including late, repeated and exactly ten-second-old ones.
- Over 5,000 streams on a separately written network, with a search for a fixed rate that works wherever the advice did badly. They varied the packet size, frame rate, sound, delay, outages and plans, and had late, lost and reordered acknowledgments. Ninety-minute streams lasted until their end, even if the allowance or the end was set again every second.
- README.md's example, and the gaps that are listed at the end.

### Bugs, worst first
The money adds up and the ticket's rules hold. All of these lose the picture. Bugs 1, 2, 3 and 5 were seen on both networks, and the figures are from hosts/c/stream.c, from 120 s to 600 s. Bugs 4 and 6 need packets that it can't make, so their figures are from the other network, from 60 s to 180 s.

Unless a case says otherwise, the links are `stream_open`'s with no loss or jitter, the plans are ample and are guessed at 125,000, and acknowledgments are read every 5 ms. Delays are each way, and a single link means that the other two have a speed of 0. The encoder follows the advice between 25,000 and 300,000, has no sound or optional frames, and every 2 s makes a key frame 8 times the size of the others.

**1. A single steady link that was guessed low is taken for far faster than it is, and the losses never end.**
- Input: one link of 1,000,000 bytes a second with a delay of 100 ms, a deadline of 800 ms, and an encoder that goes up to 750,000.
- Right: the stream settles where its packets arrive (rule 8). README.md says to guess low if in doubt. Guessed at 1,000,000, the same stream keeps 240 of 240 key frames, and so does a fixed 400,000 with the low guess.
- Seen: 90 of 240 key frames, and 86% of essential packets. `link_status` gives a speed of 10,468,182, and the link is marked as stalled 630 times. The encoder isn't told to go down, and keeps being told that it may go up.
- At 1,500,000, with key frames 20 times the size, 0 of 240 arrive. It happens on a modest link too. At 250,000, with a delay of 140 ms, a deadline of 500 ms and those key frames, the link stalls every 2 s and 9% of essential packets are lost, with no advice after the first second. A fixed 90,000 loses none.

**2. With sound on top of the encoder's rate, the advice can stay too high, and every key frame is lost.**
- Input: one link of 100,000 with a delay of 45 ms, and a deadline of 400 ms. Key frames are 20 times the size, every 4 s, and odd frames are optional. There are 160 bytes of critical sound every 20 ms (`extra_sound`), and no end is set.
- Right: the encoder is brought down until its key frames arrive (rule 8). README.md allows for sound on top of the rate, and only warns that it may cost optional packets. A fixed 38,000 keeps 120 of 120, and so does the same stream without sound.
- Seen: 0 of 120. The encoder stays at 41,635, and is told 120 times to go "down" to 42,177 or more.
- The same on three links of 100,000, 60,000 and 60,000, with a deadline of 250 ms and 320 bytes of sound: 0 of 120, where a fixed 40,000 keeps all.

**3. Reporting a link that keeps cutting out costs half of the key frames, where not reporting costs none.**
- Input: the three links, and a deadline of 250 ms. The first refuses everything for the last 300 ms of each second, and each refusal is reported at once.
- Right: a link that drops a tenth or more doesn't go on spoiling a stream that the others could carry (rule 15), so 90% of key frames are whole. With that link out for good, 240 of 240 arrive, at 145,385. With no reports, 240 arrive too.
- Seen: 120 of 240, at 94,299. README.md names this gap, but gives 38% as its worst, and rule 15 makes no exception for it.

**4. One packet that's too large for the socket takes every link down until its deadline.**
- Input: the three links, a deadline of 1 s, and optional odd frames. The sockets refuse any packet over 1,472 bytes, as with EMSGSIZE, and the caller reports every failed `send`, as README.md shows. At 60 s it submits one critical packet of 1,500 bytes, such as a stream header, with README.md's deadline for a packet that shouldn't expire, 2^59.
- Right: that packet is lost, and the sound links go on carrying the rest (rule 11). With no reports, all the rest arrive.
- Seen: nothing arrives again. All three links are stalled, and the encoder is told to go down to 0 twice a second. With a deadline of 10 s on that packet, 4% of essential packets arrive in those ten seconds. If it's only essential, the encoder stays near its lowest rate, and no optional packet arrives.
- Each stall and resend is as the ticket asks, so the owner may need to say what should give. Nothing warns a caller of this.

**5. After the only link's delay grows, its speed is underestimated for good.**
- Input: one link of 40,000, and a deadline of 500 ms. Its delay goes from 30 ms to 100 ms at 30 s, and stays there.
- Right: the stream settles again (rule 8). A fixed 25,000 or 30,000 keeps 240 of 240 key frames through the same change, and with 100 ms from the start the advice keeps 238.
- Seen: 0 of 240, with the encoder at its lowest rate, that same 25,000. The link's speed is still given as 26,653 at 600 s. With a deadline of 1 s, 148 of 240 arrive. An encoder that can go down to 12,000 keeps its key frames.

**6. A low guess is never corrected if the packets are large and the encoder can't make them smaller.**
- Input: three links of 2,500,000 with a delay of 20 ms, and a deadline of 150 ms. The encoder is fixed at 500,000, and each frame is one essential packet of 20,000 bytes.
- Right: README.md says that a guess that's too low for any packet is corrected by probes in a few seconds. With the true speed as the guess, every packet arrives.
- Seen: none arrives in three minutes. An encoder that can go down does recover.

### Known gaps, for the owner to decide
README.md or NOTES.md names each of these. Each was tried on the other network, and could hurt a user.
- **The only link refuses 1% of datagrams.** With reports, an encoder that can go up to 150,000 averages 62,000. Without them it stays at 150,000, and every packet arrives in its 1 s. This is the second open question in NOTES.md.
- **Optional packets cost essential ones.** With a deadline of 200 ms, and an encoder fixed at 600,000 with key frames twice the size, 0 of 60 key frames arrive. All do if no optional packet is sent. SPEC.md says that essential packets go first.
- **3% loss on the best link** costs 13 of 60 key frames at a deadline of 400 ms, and the encoder stays at its full rate.
- **Key frames 12 s apart,** 30 times the size, with a deadline of 400 ms: 0 of 45 arrive.
- **Sound with a deadline of 100 ms, beside a picture with 2 s,** drives the encoder to 25,000 on a link of 100,000, and 5% of the sound is still lost.
- **An encoder that puts out 60% of its setting** isn't led up, since steps go by its output. It stayed near 25,000 on links that carry 500,000.
- **An event that runs over** has next to no data left. On three plans of 20 MB with no reserves, 3 of 30 key frames arrive in the minute after a ten-minute end.

Two other gaps seem harmless. A report after `set_allowance` forfeits only that datagram's cost. Sending 50,000 packets at once on one link takes 11 s, but that's 60 MB in flight.

## 2027-01-09, of e478300

A second review of the same code, which looked where the one above didn't. Its bugs aren't repeated.

### What was tried
- Over 40,000 streams on a newly written network, most in pairs that differ in one thing. The changes were stream headers, critical key frames, a different deadline for each kind of packet, and an extra link that's empty, on its reserve, too far, added late or unable to pass large packets. Others were an encoder that pauses, overshoots, varies its frames or only obeys at a key frame, and a caller that asks late or is held up. Many were combined with a throttle, an outage, a top-up or an end. Only the cases below did badly enough to report.
- Single streams with twelve links, deadlines of up to 30 s, and a clock that starts near 2^59 or -2^59. All were fine.
- Eight bonders at once, each moved between threads, gave the same answers, and valgrind found no leak or bad access. A 24-hour stream with losses and reports stayed at 3 MB. Nothing aborted.

### Bugs, worst first
The defaults are those of the review above, and the deadline is 400 ms unless one is given. Plans have no reserve unless one is given. Bugs 7 to 10 were seen on both networks, and their figures are from hosts/c/stream.c. Cases marked "other network" were only seen on the new one, which isn't committed.

**7. With an end set, the advice spends a small plan that the key frames need, and the picture dies early.**
- Input: the first link with 20,000,000 bytes, and the second at 60,000 bytes a second with ample data. There's no third. Key frames are 30 times the size. At time 0 the end is set to 3,600 s, and the whole hour is judged.
- Right: the stream is on the air at the end, since the links can carry and pay for its lowest rate (rule 18). A fixed 25,000 keeps 1,800 of 1,800 key frames.
- Seen: the first plan is empty at 1,146 s, and no key frame is whole after that. 572 of 1,800 arrive.
- With the second link at 40,000, key frames 20 times the size and 2,000,000 of the first plan as a reserve, the last whole one is at 2,630 s. A fixed 25,000 keeps them all, and all but 16 bytes of the reserve. On the other network, 113 of 1,920 ten-minute streams with a small fast plan and a large weak one ended early, though their lowest rate lasted on a fifth less data. README.md says that none of its 1,000 draws did.

**8. On reserves, a stopped picture is never started again if the sound goes on.**
- Input: the three links, each with an allowance and a reserve of 20,000,000, and a deadline of 1 s. The encoder follows the advice between 0 and 40,000, and makes no picture at 0. There are 80 bytes of critical sound every 20 ms on top of that, which don't stop (`extra_sound`, with `slideshow_rate` at -1). Every link loses all that it's given from 20 s to 23 s.
- Right: the encoder is told to start again at 8,000 (rule 14). Without the sound it is, and 280 of 280 key frames arrive from 40 s to 600 s. They also all arrive with the sound, on ample plans.
- Seen: it's told to go down to 0, and is still there at 600 s, with three working links and 54 MB left.
- NOTES.md and a proved rule only allow a restart after two seconds with nothing submitted. But rule 14 has no such exception, and README.md allows sound on top of the rate without saying that it has to stop too. So that claim may have to change.

**9. Following the advice uses up a reserve, on steady links that don't need it.**
- Input: the three links, and a deadline of 2 s. The first has an allowance and a reserve of 5,000,000.
- Right: the stream settles at what the other two can carry, and the reserve is kept. SPEC.md says that such plans are spared, and NOTES.md that a stream is slowed if it only arrives in time by using a reserve. A fixed 200,000 keeps every key frame for an hour, and takes just 79,360 bytes from that plan, for probes.
- Seen: the encoder keeps being led past what the two can carry, for an average of 229,469, and the plan is empty at 872 s. When the other two then cut out at 1,000 s, nothing is left to carry the stream. An end makes no difference.
- With a deadline of 1 s it's empty at 2,544 s. With 500 ms it's empty at 3,462 s, and the encoder stays at 220,328. With a deadline of 2 s and optional odd frames, the reserve is kept.

**10. A link that was throttled for ten seconds may never be used again.**
- Input: the first link, and the second at 40,000 with a delay of 30 ms. There's no third. The deadline is 250 ms. The first carries 4,000 from 20 s to 30 s, and 250,000 again after that.
- Right: it's in full use within 30 seconds (rule 11). With no throttle, the encoder runs at 170,716.
- Seen: an hour later its speed is still given as 4,097, it's given 96 bytes a second, and the encoder is at 25,727.
- It's rare, and depends on the packets' sizes. This stream's key frames end in a packet of 16 bytes, and it recovers if they're 7 or 9 times the size, or if frames vary by 10%. It showed in 3 of 1,152 throttled streams on hosts/c/stream.c.
- Other network, where what's queued during a throttle still goes at that speed: on the three links, with a critical header of 40 bytes before each key frame and the first link at 1,000 from 20 s to 50 s, its speed is 2,797 at 600 s. The rate is 205,672, and 300,000 with no header.
- Other network: the whole stream can be lost if the only other plan is empty. Take the first two links, with 100,000 bytes on the second plan, a deadline of 500 ms, and key frames 12 times the size every 4 s. After the first carries 2,000 from 20 s to 50 s, 0 of 120 key frames and 1% of essential packets arrive. With the second link left out, all do.

**11. If the way out takes longer than the way back, every key frame can be late, with no advice to go down.** Other network.
- Input: the three links with their usual round trips, but split as 45 and 15 ms, 65 and 25 ms, and 100 and 40 ms. The deadline is 250 ms.
- Right: the stream settles where its packets arrive (rule 8). A fixed 180,000 keeps 240 of 240 key frames, and so does the advice if each way back is as long as the way out.
- Seen: 0 of 240, at 203,994. It's also 0 of 240 with a deadline of 400 ms and key frames 20 times the size.
- It's the same with equal delays and modems that doze, so that each takes 150 ms to wake after 200 ms with nothing to send. With a deadline of 400 ms, 0 of 240 arrive at 300,000, and all do at a fixed 150,000.
- A sender can't see the split from acknowledgments alone. But neither README.md nor NOTES.md says that the two ways are taken to be equal, or to leave a margin in the deadline.

**12. Links that share a bottleneck keep losing key frames.** Other network.
- Input: the three links, which then pass through one steady queue of 100,000 bytes a second, as with one cell or the receiver's own line. The deadline is 1 s.
- Right: the stream settles where its packets arrive (rule 8), or README.md says that links have to be independent. A fixed 70,000 keeps 240 of 240 key frames.
- Seen: 189 of 240, and 95% of essential packets. The encoder is told to go down 86 times in eight minutes. At 200,000 it's 201 of 240, and at 60,000 it's 179.

### Known gaps, for the owner to decide
- **A clock that steps back** stops the stream for about as long as the step, since the latest time is used, and new packets' deadlines are already past. NOTES.md gives the rule, and README.md asks for a monotonic clock. But bonder.h describes `bonder_Moment` as "Microseconds since 1970, in UTC", which invites the wall clock.
