# Notes

## Rules that must always hold
1. Lodgement numbers go up by one with no gaps, in the order that the lodgements arrive.
2. Nobody jumps the queue. On each parcel, dealings register in lodgement order, skipping only those that were rejected, and a settlement keeps to that on all of its parcels. Once my dealing or caveat is in a queue, nothing from outside its settlement gets in front of it.
3. While my caveat stands, nothing lodged after it on that parcel registers. It stands until I withdraw it or its term ends.
4. If I fix a defect before the deadline, my dealing keeps its place, and no flood of corrections stops the desk from taking that fix. If I don't, it's rejected and later dealings move up.
5. Whatever the desk has confirmed survives a crash. A lodgement or a settlement is lodged whole or not at all, with nothing numbered between its dealings, and sending it again never lodges it twice.
6. My settlement's dealings always have the same status, even after a crash.
7. A registration, rejection, withdrawal or lapse is final.
8. A correction changes only my dealing's parcel, and its history shows every parcel that it has been on. It then registers only on the parcel that its examiner named.
9. Only examiners decide on dealings, and never on one that they lodged. Only its own lodger fixes or corrects a dealing or withdraws a caveat.
10. A token signs in only with the role on its own line.
11. Only its lodger and the examiners see a lodgement's reference, details and history. Anyone who has signed in may see the summary of an open one.
12. No user ever has more signed-in connections than the limit. Nobody else's count against mine, and one of mine that has ended never counts for good.

## Other rules
SPEC.md and README.md give the rest.

### Users and connections
- The users file is read at each start. If a lodger is removed or changes role, nobody acts for them, and their caveats and requisitions run their time.
- The limit on a user's connections goes by name, whichever token or address is used, and is the same for both roles. The desk won't start with a limit under 1.
- Nothing that's sent after a HELLO over that limit is carried out, and it doesn't count as a wrong token.
- A connection that hangs up counts towards the desk's total, as well as its user's limit, until its requests have been carried out.
- A silent connection that hasn't signed in gives way to a new client, but one that was refused and keeps sending takes up room for as long as 8 seconds.
- A connection is closed after a failed sign-in, a line of over 2,048 bytes, 30 seconds of silence before HELLO, or 30 minutes after it, which is also how a vanished client's ends. A line that has been started has to be finished within 30 seconds.
- A request arrives when the desk reads the end of its line. It reads no further on a connection while 100 requests there are unanswered, or while the client isn't taking its replies.
- A query gets `ERR try_later` if 1.5 MB of replies are already waiting for its connection, or 256 KB while memory is short. No other request is refused for that.

### Lodgements and settlements
- The desk has no list of parcels or owners, and takes any well-formed parcel name. Judging a dealing is the examiner's job.
- A reference belongs to one lodger for good, and its case counts. Using it for anything else gets `ERR reference_used`, even for a LODGE of one of that settlement's dealings.
- A settlement that's sent again is the same one if it has the same dealings in the same order. A parcel's case and the spaces around a `|` don't count.
- A held-up settlement's REGISTER gets `ERR caveated` or `ERR out_of_turn` by what's at the front of the queue of its lowest-numbered dealing that's held up, whichever number was sent.
- AHEAD doesn't list what the lodgements that it lists are waiting for in turn.

### Caveats, decisions and deadlines
- Examiners can't register, requisition or reject a caveat, and a dealing can't be withdrawn.
- The desk won't start with a caveat term of under a second or over 36,500 days.
- Any pending dealing can be requisitioned or rejected before its turn, even one that has just been fixed.
- A requisition's deadline can't be changed. It has to be in the future and within 366 days, so that a mistyped year can't hold up a parcel for good.
- A fix or a correction that arrives exactly at the deadline is late, and gets `ERR closed`. A caveat has lapsed at exactly the end of its term.
- Neither downtime nor a full disk extends a deadline or a caveat's term.
- A fix is added to the history, and doesn't replace the details that were lodged.
- An expiry is recorded by the first query or act that follows it, in the history of its lodgement as `- expired`. While the disk is full, a query may still show an overdue lodgement as open.
- `ERR own_lodgement` comes before any reason that depends on the lodgement's place or the new deadline, such as `bad_deadline`.

### Corrections
- The corrections that an earlier build accepted count towards a dealing's five, and a requisition or a fix gives none back.
- When memory is short, a well-formed CORRECT gets `ERR try_later` before any refusal that depends on the dealing.
- `ERR overtaken` comes after the refusals that go by a dealing's lodger, kind or status, and applies to a parcel that the dealing was on before too. It doesn't say which lodgement is in the way. If that one registers, the only way onto that parcel is to lodge again.
- A dealing that's corrected back to its first parcel has still been corrected, so its REGISTER has to name that. One whose only CORRECT named the parcel that it already had hasn't been.
- A correction of a caveat gets `ERR not_a_dealing` while it stands and `ERR closed` afterwards, even if it names the caveat's own parcel.
