# Notes

## Open questions about the spec
1. What should be done about a very long history that's in the register from before the limit on corrections? It's kept as it is and SHOW sends it whole, so its lodger can still hold up the desk by asking for it many times, and its snapshots still need a lot of memory. Paging SHOW would stop the first, but would change the protocol.
2. Does anyone give `--users` a pipe? The desk now refuses one at the start. To check every line's role it has to read the file twice, since the library that reads tokens doesn't list their roles.

## Rules that must always hold
1. Lodgement numbers go up by one with no gaps, in the order that the lodgements arrive.
2. Nobody jumps the queue: on each parcel, dealings register in lodgement order, skipping only those that were rejected.
3. While my caveat stands, nothing lodged after it on that parcel registers. It stands until I withdraw it or its term ends.
4. If I fix a defect before the deadline, my dealing keeps its place. If I don't, it's rejected and later dealings move up.
5. Whatever the desk has confirmed survives a crash, and sending a lodgement again never lodges it twice.
6. A registration, rejection, withdrawal or lapse is final.
7. Only examiners decide on dealings, and only its own lodger fixes or corrects a dealing or withdraws a caveat.
8. Only its lodger and the examiners see a lodgement's reference, details and history. Anyone who has signed in may see the summary of an open one.
9. Nobody registers, requisitions or rejects a dealing that they lodged.
10. No user ever has more signed-in connections than the limit, and nobody else's count against mine.
11. A connection that has ended never uses up my allowance for good.
12. My settlement's dealings always have the same status. Nobody ever sees some of them registered or rejected and others not, even after a crash.
13. A settlement is lodged whole or not at all, never twice, and with nothing numbered between its dealings.
14. A settlement never overtakes an earlier open dealing or caveat on any of its parcels, and no later dealing there overtakes it.
15. A correction changes only my dealing's parcel, and never its number, reference, kind, details, status or deadline.
16. My dealing's history shows every parcel that it has been on.
17. Once my dealing or caveat is in a parcel's queue, nothing from outside its settlement gets in front of it.
18. A corrected dealing registers only on the parcel that its examiner named.
19. Whatever corrections a conveyancer sends, the desk stays up and takes my timely fix.
20. A token signs in only with the role on its own line.

## Other rules
- A request arrives when the desk reads the end of its line. It reads no further on a connection while 100 requests there are unanswered, or while the client isn't taking its replies.
- The limit on a user's connections goes by name, whichever token or address is used, and is the same for both roles. The desk won't start with a limit under 1.
- Connections that haven't signed in have no limit. A silent one gives way to a new client, but one that was refused and keeps sending takes up room for as long as 8 seconds, so a flood of them can keep users out.
- Nothing that's sent after a HELLO over that limit is carried out, and it doesn't count as a wrong token.
- However a connection ends, it counts towards its user's limit until its requests have been carried out. One that hangs up also counts towards the desk's total until then. If a client vanishes without a word, its connection ends after the 30 minutes of silence.
- A query gets `ERR try_later` if 1.5 MB of replies are already waiting for its connection, or 256 KB while memory is short. No other request is refused for that.
- A caveat takes a number from the same series as dealings. Examiners can't register, requisition or reject one.
- A caveat lapses at the end of the registry's term. Only a caveat can be withdrawn, and never a dealing.
- The desk won't start with a caveat term of under a second or over 36,500 days.
- Dealings can still be lodged behind a caveat, and any pending dealing can be requisitioned or rejected before its turn.
- While a dealing is under requisition, no examiner can register it, reject it or change its deadline. Once it's fixed, even in time, it can be requisitioned again or rejected.
- A deadline has to be in the future and within 366 days, so that a mistyped year can't hold up a parcel for good.
- A fix or a correction that arrives exactly at the deadline is late, and gets `ERR closed`. A caveat has lapsed at exactly the end of its term.
- Neither downtime nor a full disk extends a deadline or a caveat's term. So a dealing is rejected even if a timely fix got `ERR try_later`.
- The desk trusts its clock. One that's set ahead lapses caveats and rejects requisitioned dealings for good.
- A fix is added to the history, and doesn't replace the details that were lodged.
- Lodgement order goes by number, even for a dealing that came to its parcel by a correction.
- Each of a settlement's dealings has its own five corrections. Those that an earlier build accepted count, and a requisition or a fix gives none back.
- When memory is short, a well-formed CORRECT gets `ERR try_later` before any refusal that depends on the dealing, and even if it names the parcel that the dealing already has.
- `ERR overtaken` comes after the refusals that go by a dealing's lodger, kind or status, and applies to a parcel that the dealing was on before too. It doesn't say which lodgement is in the way. If that one registers, the only way onto that parcel is to lodge again.
- A correction that an earlier build accepted stays, even in front of a caveat, and that dealing can register once its examiner names the parcel.
- A dealing that's corrected back to its first parcel has still been corrected, so its REGISTER has to name that. One whose only CORRECT named the parcel that it already had hasn't been.
- A correction of a caveat gets `ERR not_a_dealing` while it stands and `ERR closed` afterwards, even if it names the caveat's own parcel.
- An expiry is recorded by the first query or act that follows it, in the history of its lodgement as `- expired`. Putting the clock back doesn't undo one that's recorded. While the disk is full, a query may still show an overdue lodgement as open.
- The desk has no list of parcels or owners, and takes any well-formed parcel name. Judging a dealing is the examiner's job.
- A reference belongs to one lodger for good, and names one lodgement or one whole settlement. Using it for anything else gets `ERR reference_used`, even for a LODGE of one of that settlement's dealings.
- A settlement that's sent again is the same one if it has the same dealings in the same order, as they were before any correction. A parcel's case and the spaces around a `|` don't count.
- A settlement that's held up on one parcel keeps its place on all of them. So a caveat on one can delay later dealings on the others.
- A held-up settlement's REGISTER gets `ERR caveated` or `ERR out_of_turn` by what's at the front of the queue of its lowest-numbered dealing that's held up, whichever number was sent. Its own dealings never hold each other up.
- AHEAD lists only what's on the parcels of that dealing or settlement, and not what those lodgements are waiting for in turn. A dealing under requisition is listed what's ahead of it too.
- There's no quota on lodgements, or on the requisitions and fixes in a history. One conveyancer can fill the register, and SHOW sends a history whole.
- Nobody has both roles. The users file is read at each start.
- A REGISTER, REQUISITION or REJECT from an examiner with the lodger's name gets `ERR own_lodgement`, before any reason that depends on the lodgement's kind, status or place, and before `bad_deadline`. The dealing keeps its place for any other examiner, and its lodger still sees it as an examiner does.
- Such a decision that an earlier build accepted stays final, and a register that has one still opens.
- If a lodger is removed or changes role, nobody acts for them. Their caveats and requisitions run their time.
- A connection is closed after a failed sign-in, a line of over 2,048 bytes, 30 seconds of silence before HELLO, or 30 minutes after it. A line that has been started has to be finished within 30 seconds.
