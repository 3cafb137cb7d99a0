# Notes

## Open questions about the spec
1. **May an examiner reject a dealing that was fixed in time?** The spec says that such a dealing registers ahead of later ones, but the desk can't tell a real fix from a conveyancer's word for one. So a fix keeps the dealing's place, and an examiner may still requisition or reject it. Otherwise empty fixes could hold up a parcel for ever.
2. **When does a caveat lapse?** The spec doesn't say. Here it lapses a fixed term after it's lodged, which the registry sets. Nobody but its lodger can end it sooner.
3. **Can a dealing be withdrawn?** Here only a caveat can, since the spec lets the order of registration skip only rejected dealings.
4. **Should a deadline be extended if the desk was down?** Here it isn't. Deadlines and caveats' terms run by the clock. So a dealing is rejected even if its fix came in time but got `ERR try_later` from a full disk. The alternative is to add the outage to each deadline.
5. **May a conveyancer who becomes an examiner decide on their own earlier dealings?** Here they may, if the users file gives the same name the other role at a later start. The alternative is to refuse those decisions. Nobody can then fix their dealings or withdraw their caveats, and the same goes for a user who is removed.
6. **Should the desk trust its clock?** Here it does. If the clock is set a year ahead by mistake, the next query lapses every caveat and rejects every requisitioned dealing for good, and the dealings behind them can register. The alternative is to stop after a large jump, until an operator confirms the time.
7. **Should a conveyancer have a quota?** Here none does. One can take every connection, or fill the register so that nobody can lodge even a caveat. Nor is a history's length limited, and SHOW sends it whole.
8. **Has a request arrived before the desk reads it?** Here it hasn't. So a lodgement that's sent behind 100 unanswered requests can be overtaken by a later one on another connection, and a fix there can be late. The alternative is to read on, and refuse what's over the limit.

## Rules that must always hold
1. Lodgement numbers go up by one with no gaps, in the order that the lodgements arrive.
2. Nobody jumps the queue: on each parcel, dealings register in lodgement order, skipping only those that were rejected.
3. While my caveat stands, nothing lodged after it on that parcel registers. It stands until I withdraw it or its term ends.
4. If I fix a defect before the deadline, my dealing keeps its place. If I don't, it's rejected and later dealings move up.
5. Whatever the desk has confirmed survives a crash, and sending a lodgement again never lodges it twice.
6. A registration, rejection, withdrawal or lapse is final.
7. Only examiners decide on dealings, and only its own lodger fixes a dealing or withdraws a caveat.
8. Only its lodger and the examiners see a lodgement's reference, details and history. Anyone who has signed in may see the summary of an open one.

## Other rules
- A request arrives when the desk reads the end of its line. It reads no further on a connection while 100 requests there are unanswered, or while the client isn't taking its replies.
- A client that hangs up still counts towards the number of connections until its requests have been carried out.
- A query gets `ERR try_later` if 1.5 MB of replies are already waiting for its connection, or 256 KB while memory is short. No other request is refused for that.
- A caveat takes a number from the same series as dealings. Examiners can't register, requisition or reject one.
- The desk won't start with a caveat term of under a second or over 36,500 days.
- Dealings can still be lodged behind a caveat, and any pending dealing can be requisitioned or rejected before its turn.
- While a dealing is under requisition, no examiner can register it, reject it or change its deadline. Once it's fixed, it can be requisitioned again.
- A deadline has to be in the future and within 366 days, so that a mistyped year can't hold up a parcel for good.
- A fix that arrives exactly at the deadline is late, and gets `ERR closed`. A caveat has lapsed at exactly the end of its term.
- A fix is added to the history, and doesn't replace the details that were lodged.
- An expiry is recorded by the first query or act that follows it, in the history of its lodgement as `- expired`. Putting the clock back doesn't undo one that's recorded. While the disk is full, a query may still show an overdue lodgement as open.
- The desk has no list of parcels or owners, and takes any well-formed parcel name. Judging a dealing is the examiner's job.
- A reference belongs to one lodger for good. Using it for a different lodgement gets `ERR reference_used`.
- Nobody has both roles. The users file is read at each start.
- A connection is closed after a failed sign-in, a line of over 2,048 bytes, 30 seconds of silence before HELLO, or 30 minutes after it. A line that has been started has to be finished within 30 seconds.
