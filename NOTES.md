# Notes

## Open questions
- **Is "the most important" the same as "essential"?** Taken as no, since duplicating all the essential video would nearly double the data bill. There are three levels: critical, essential and optional. Critical packets are essential too, and only they are duplicated.
- **Is a deadline for sending or for arriving?** Taken as arriving, on the sender's clock, which is the stricter of the two.
- **When is a plan "nearly used up"?** The caller says, by giving each plan a reserve.

## Rules that must always hold
1. No link is given more bytes than its plan has left, counting tests, duplicates, resends and headers.
2. A packet past its deadline is never sent.
3. An optional packet never takes room that a waiting essential packet could use.
4. Only critical packets are duplicated, and never on the link that has the first copy.
5. The reserve of a plan is never spent on optional packets or duplicates.
6. A stalled link gets nothing but tests until it answers one, and what it was carrying moves to the others.
7. Every packet is handed back exactly once, and is never asked for after that, so its buffer can be freed.
