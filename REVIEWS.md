# Reviews

## 2027-01-09, of 4152b53

### What was tried
- 30,000 random sequences of calls from C, with extreme plans, sizes, deadlines and clocks, checked against separate books. Nothing aborted. Every allowance and outcome was right, through 1.4 million reports, including late, repeated and exactly ten-second-old ones.
- Over 5,000 streams on a separately written network, with a search for a fixed rate that works wherever the advice did badly. They varied the packet size, frame rate, sound, delay, outages and plans, and had late, lost and reordered acknowledgments. Ninety-minute streams lasted until their end, even if the allowance or the end was set again every second.
- README.md's example, and the gaps that are listed at the end.

### Bugs, worst first
The money adds up and the ticket's rules hold. All of these lose the picture. Bugs 1, 2, 3 and 5 were seen on both networks, and the figures are from hosts/c/stream.c, from 120 s to 600 s. Bugs 4 and 6 need packets that it can't make, so their figures are from the other network, from 60 s to 180 s.

Unless a case says otherwise, the links are `stream_open`'s with no loss or jitter, the plans are ample and are guessed at 125,000, and acknowledgments are read every 5 ms. Delays are each way, and a single link means that the other two have a speed of 0. The encoder follows the advice between 25,000 and 300,000, has no sound or optional frames, and every 2 s makes a key frame 8 times the size of the others.

**1. A single steady link that was guessed low is taken for far faster than it is, and the losses never end.**
- Input: one link of 1,000,000 bytes a second with a delay of 100 ms, a deadline of 800 ms, and an encoder that goes up to 750,000.
- Right: the stream settles where its packets arrive (rule 8). README.md says to guess low if in doubt. Guessed at 1,000,000, the same stream keeps 240 of 240 key frames, and so does a fixed 400,000 with the low guess.
- Seen: 90 of 240 key frames, and 86% of essential packets. `link_status` gives a speed of 10,468,182, and the link is marked as stalled 630 times. The encoder isn't told to go down, and keeps being told that it may go up.
- At 1,500,000, with key frames 20 times the size, 0 of 240 arrive. It happens on a modest link too. At 250,000, with a delay of 140 ms, a deadline of 500 ms and those key frames, the link stalls every 2 s and 9% of essential packets are lost, with no advice after the first second. A fixed 90,000 loses none.

**2. With sound on top of the encoder's rate, the advice can stay too high, and every key frame is lost.**
- Input: one link of 100,000 with a delay of 45 ms, and a deadline of 400 ms. Key frames are 20 times the size, every 4 s, and odd frames are optional. There are 160 bytes of critical sound every 20 ms (`extra_sound`), and no end is set.
- Right: the encoder is brought down until its key frames arrive (rule 8). README.md allows for sound on top of the rate, and only warns that it may cost optional packets. A fixed 38,000 keeps 120 of 120, and so does the same stream without sound.
- Seen: 0 of 120. The encoder stays at 41,635, and is told 120 times to go "down" to 42,177 or more.
- The same on three links of 100,000, 60,000 and 60,000, with a deadline of 250 ms and 320 bytes of sound: 0 of 120, where a fixed 40,000 keeps all.

**3. Reporting a link that keeps cutting out costs half of the key frames, where not reporting costs none.**
- Input: the three links, and a deadline of 250 ms. The first refuses everything for the last 300 ms of each second, and each refusal is reported at once.
- Right: a link that drops a tenth or more doesn't go on spoiling a stream that the others could carry (rule 15), so 90% of key frames are whole. With that link out for good, 240 of 240 arrive, at 145,385. With no reports, 240 arrive too.
- Seen: 120 of 240, at 94,299. README.md names this gap, but gives 38% as its worst, and rule 15 makes no exception for it.

**4. One packet that's too large for the socket takes every link down until its deadline.**
- Input: the three links, a deadline of 1 s, and optional odd frames. The sockets refuse any packet over 1,472 bytes, as with EMSGSIZE, and the caller reports every failed `send`, as README.md shows. At 60 s it submits one critical packet of 1,500 bytes, such as a stream header, with README.md's deadline for a packet that shouldn't expire, 2^59.
- Right: that packet is lost, and the sound links go on carrying the rest (rule 11). With no reports, all the rest arrive.
- Seen: nothing arrives again. All three links are stalled, and the encoder is told to go down to 0 twice a second. With a deadline of 10 s on that packet, 4% of essential packets arrive in those ten seconds. If it's only essential, the encoder stays near its lowest rate, and no optional packet arrives.
- Each stall and resend is as the ticket asks, so the owner may need to say what should give. Nothing warns a caller of this.

**5. After the only link's delay grows, its speed is underestimated for good.**
- Input: one link of 40,000, and a deadline of 500 ms. Its delay goes from 30 ms to 100 ms at 30 s, and stays there.
- Right: the stream settles again (rule 8). A fixed 25,000 or 30,000 keeps 240 of 240 key frames through the same change, and with 100 ms from the start the advice keeps 238.
- Seen: 0 of 240, with the encoder at its lowest rate, that same 25,000. The link's speed is still given as 26,653 at 600 s. With a deadline of 1 s, 148 of 240 arrive. An encoder that can go down to 12,000 keeps its key frames.

**6. A low guess is never corrected if the packets are large and the encoder can't make them smaller.**
- Input: three links of 2,500,000 with a delay of 20 ms, and a deadline of 150 ms. The encoder is fixed at 500,000, and each frame is one essential packet of 20,000 bytes.
- Right: README.md says that a guess that's too low for any packet is corrected by probes in a few seconds. With the true speed as the guess, every packet arrives.
- Seen: none arrives in three minutes. An encoder that can go down does recover.

### Known gaps, for the owner to decide
README.md or NOTES.md names each of these. Each was tried on the other network, and could hurt a user.
- **The only link refuses 1% of datagrams.** With reports, an encoder that can go up to 150,000 averages 62,000. Without them it stays at 150,000, and every packet arrives in its 1 s. This is the second open question in NOTES.md.
- **Optional packets cost essential ones.** With a deadline of 200 ms, and an encoder fixed at 600,000 with key frames twice the size, 0 of 60 key frames arrive. All do if no optional packet is sent. SPEC.md says that essential packets go first.
- **3% loss on the best link** costs 13 of 60 key frames at a deadline of 400 ms, and the encoder stays at its full rate.
- **Key frames 12 s apart,** 30 times the size, with a deadline of 400 ms: 0 of 45 arrive.
- **Sound with a deadline of 100 ms, beside a picture with 2 s,** drives the encoder to 25,000 on a link of 100,000, and 5% of the sound is still lost.
- **An encoder that puts out 60% of its setting** isn't led up, since steps go by its output. It stayed near 25,000 on links that carry 500,000.
- **An event that runs over** has next to no data left. On three plans of 20 MB with no reserves, 3 of 30 key frames arrive in the minute after a ten-minute end.

Two other gaps seem harmless. A report after `set_allowance` forfeits only that datagram's cost. Sending 50,000 packets at once on one link takes 11 s, but that's 60 MB in flight.
