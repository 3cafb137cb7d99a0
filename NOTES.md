# Notes

## Open questions about the spec
1. **May an examiner reject a dealing that was fixed in time?** The spec says that such a dealing registers ahead of later ones, but the desk can't tell a real fix from a conveyancer's word for one. So a fix keeps the dealing's place, and an examiner may still requisition or reject it. Otherwise empty fixes could hold up a parcel for ever.
2. **When does a caveat lapse?** The spec doesn't say. Here it lapses a fixed term after it's lodged, which the registry sets. Nobody but its lodger can end it sooner.
3. **Can a dealing be withdrawn?** Here only a caveat can, since the spec lets the order of registration skip only rejected dealings.
4. **Should a deadline be extended if the desk was down?** Here it isn't. Deadlines and caveats' terms run by the clock.

## Rules that must always hold
1. Lodgement numbers go up by one with no gaps, in the order that the lodgements arrive.
2. Nobody jumps the queue: on each parcel, dealings register in lodgement order, skipping only those that were rejected.
3. While my caveat stands, nothing lodged after it on that parcel registers. It stands until I withdraw it or its term ends.
4. If I fix a defect before the deadline, my dealing keeps its place. If I don't, it's rejected and later dealings move up.
5. Whatever the desk has confirmed survives a crash, and sending a lodgement again never lodges it twice.
6. A registration, rejection, withdrawal or lapse is final.
7. Only examiners decide on dealings, and only its own lodger fixes a dealing or withdraws a caveat.
