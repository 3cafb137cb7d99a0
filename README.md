# Land title lodgement desk
A TCP server that registers dealings on parcels of land in strict lodgement order. Conveyancers lodge dealings and caveats, and examiners register, requisition or reject the dealings. A request is confirmed only once it's on disk.

## Running it
Each line of the users file has a name, a role (1 for a conveyancer, 2 for an examiner) and a token. A user may have several lines with the same role, and nobody has both. The desk won't start if any line has another number, so to revoke a token, remove its line. The users file has to be an ordinary file, and not a pipe.

    stet build
    printf 'ann 1 %s\neve 2 %s\n' $(openssl rand -hex 16) $(openssl rand -hex 16) > users
    tmp/main --listen 127.0.0.1:7000 --data data --users users

`--caveat-term 30d` sets how long new caveats stand, which is otherwise 90 days. There's no TLS, so put a tunnel in front of it on a network that you don't trust. Before you change to another build, stop the old one with SIGTERM, since a build won't replay another's log. Don't get round that with `DATA_NEW_RULES=1`, because the new rules could refuse a correction or a registration that was confirmed. A register from before settlements or corrections still opens, but a build from before them can't open it again afterwards, even if it has none. After the first start, set `DATA_THERE=1`, or a mistyped `--data` starts an empty register that numbers from 1 again.

A user may have 8 connections signed in at once, and `--connections-per-user N` sets another limit. In all, the desk has room for one connection for each 4 MB of the limit in `STET_MEMORY`, or of the machine's memory: 25 with `100M`, 256 with `1G` and 1,024 with `4G`. They also have to fit in three quarters of the process's file descriptors. When it's full, a new client gets `ERR try_later`. So keep N times the number of users below that room, with some to spare for connections that are signing in or closing.

**Open the port only to firms that you know.** Connections that haven't signed in have no limit, so a flood of them can keep users out, and it needs no token.

**Keep the machine's clock right, because the desk trusts it.** If it's set ahead, the next query or act lapses every caveat and rejects every requisitioned dealing that then looks overdue, and the dealings behind them can register. That's for good: putting the clock back undoes none of it.

## The protocol
A request is one line of UTF-8. A reply is `OK`, `OK value` or `ERR reason`, and a listing is `OK n` followed by n lines. You can send requests without waiting, and the replies come in order. If you leave many long replies unread, a QUEUE, OPEN, SHOW or AHEAD may get `ERR try_later`.

| Request | From | What it does |
|-|-|-|
| `HELLO token` | anyone, first | Signs in. If the user is at their limit, it gets `ERR too_many_connections` and the connection is closed. |
| `LODGE reference parcel kind details` | conveyancer | Replies with the lodgement number. The kind is `transfer`, `mortgage`, `discharge`, `lease`, `other` or `caveat`. |
| `SETTLE reference dealing \| dealing ...` | conveyancer | Lodges 2 to 10 dealings as one, and replies `OK first last`. Each is `parcel kind details`, and none may be a caveat. |
| `FIX number remedy` | its lodger | Answers a requisition before its deadline. The dealing is pending again, in its old place. |
| `CORRECT number parcel` | its lodger | Moves a pending or requisitioned dealing to another parcel. It keeps its number, status and deadline. |
| `WITHDRAW number` | its lodger | Withdraws a caveat. |
| `REGISTER number [parcel ...]` | examiner | Registers the pending dealing at the front of its queue, if it's on the parcel that was examined. |
| `REQUISITION number deadline defect` | examiner | Holds a pending dealing until it's fixed, or rejects it at the deadline, which is an RFC 3339 time. |
| `REJECT number reason` | examiner | Rejects a pending dealing. |
| `QUEUE parcel [after]` | either | Lists the parcel's open dealings and caveats, in order. |
| `OPEN [after]` | either | Lists your open lodgements, or for an examiner everyone's. |
| `SHOW number` | its lodger, examiner | Lists a lodgement's summary, and then its history as `time user event`. |
| `AHEAD number [after]` | its lodger, examiner | Lists the earlier open lodgements on a dealing's parcel, or on any of its settlement's parcels. A caveat or a closed dealing has none. |

An examiner who lodged something while they were a conveyancer can't decide on it. That gets `ERR own_lodgement`, and the dealing waits in its place for another examiner.

A summary is `number parcel kind lodger status`. A dealing is `pending`, `requisitioned DEADLINE`, `registered` or `rejected`, and a caveat is `standing UNTIL`, `withdrawn` or `lapsed`. QUEUE, OPEN and AHEAD give 100 summaries at a time, so pass the last number as `after` for more.

References and parcels are up to 64 letters, digits and `-/._`, and a parcel's case is ignored. Free text is up to 1,000 bytes, with no control characters.

    ann> LODGE job-17 LOT1/DP42 transfer to Cy Lee      OK 1
    ann> LODGE job-18 LOT1/DP42 caveat as purchaser     OK 2
    ann> LODGE job-19 LOT1/DP42 mortgage to the bank    OK 3
    eve> REGISTER 1                                     OK
    eve> REGISTER 3                                     ERR caveated
    ann> WITHDRAW 2                                     OK
    ann> QUEUE LOT1/DP42                                OK 1
                                                        3 LOT1/DP42 mortgage ann pending
    eve> REGISTER 3                                     OK

A settlement's dealings get consecutive numbers, and stand or fall together. A REGISTER, REQUISITION, REJECT or FIX of any of its numbers acts on them all, as a missed deadline does. It can register once no earlier lodgement outside it is open on any of its parcels, and until then it keeps its place on each. Every `|` in a SETTLE separates two dealings, so their details can't have one. Each dealing has its own summary and history, where `settlement first last` follows `lodged`.

    bob> LODGE b7 LOT2 caveat as creditor                             OK 4
    ann> SETTLE job-20 LOT1 transfer to Cy | LOT2 mortgage by Cy      OK 5 6
    eve> REGISTER 5                                                   ERR caveated
    ann> AHEAD 5                                                      OK 1
                                                                      4 LOT2 caveat bob standing 2027-04-07T09:00:00.000Z
    bob> WITHDRAW 4                                                   OK
    eve> REGISTER 5                                                   OK

A corrected dealing keeps its number, and its history gains `corrected OLD NEW`. It never gets in front of anything but its own settlement's dealings. So the CORRECT gets `ERR overtaken` if any other lodgement with a later number is open on the new parcel, even the lodger's own, or has registered there. A correction changes only the dealing that it names, even in a settlement, and a requisition still needs its FIX. Each dealing may be corrected five times, and a sixth gets `ERR too_many_corrections`, after all of CORRECT's other refusals. Naming the parcel that an open dealing already has doesn't count, and gets neither refusal.

    ann> LODGE job-21 LOT7/DP24 mortgage by Cy      OK 7
    ann> CORRECT 7 LOT7/DP42                        OK
    ann> QUEUE LOT7/DP42                            OK 1
                                                    7 LOT7/DP42 mortgage ann pending
    eve> REGISTER 7                                 ERR wrong_parcel
    eve> REGISTER 7 LOT7/DP42                       OK

A REGISTER may name the parcel that was examined, or for a settlement one for each dealing, in number order. It has to if that dealing, or any in its settlement, has ever been corrected. If they're needed and missing, or aren't exactly the present parcels, it gets `ERR wrong_parcel`, after all of its other refusals.

After `ERR uncertain`, or no reply, a request may or may not have taken effect. Send a LODGE or SETTLE again as it was first written, even if it has been corrected since, and you get its first reply without lodging it twice. While the disk or memory is full, that gets `ERR try_later` even if the first one was lodged, so keep the reference and try again. A CORRECT is safe to send again too, since naming the parcel that an open dealing already has changes nothing, and it can get `ERR try_later` in the same way. For any other request, check with SHOW first. Every other `ERR` means that the request did nothing, and src/refusal.stet lists the reasons.

## What's proved
These hold for the desk in memory, for any request that reaches it. One that gets `ERR try_later`, as a timely FIX does while the disk is full, counts as never sent. An *act* is a REGISTER, REQUISITION, REJECT, FIX, CORRECT or WITHDRAW. The claims are on `Desk`, `Desk.execute` and `Desk.look_up`, which the server runs, and src/rules.stet has most of their terms.

**Order and deadlines go by when the desk reads a request, and nothing proves that it reads promptly.** No conveyancer can make a very long history alone, but a register from before the limit on corrections may have one. Its lodger can hold the desk up for seconds by asking for it many times. A FIX that was sent in time can then be late, and a dealing can be numbered ahead of a caveat that was sent first.
- **Numbers.** A lodgement with a new reference is accepted, gets the next number and is kept as it was sent.
- **Never twice.** Sent again as it was first written, it gets its first number and changes nothing, even once it's corrected or closed. A different lodgement with that lodger's reference is refused.
- **Settlements.** One with a new reference is accepted whole, and its dealings get the next numbers in the order written, with nothing between them. Sent again, it gets its first numbers and changes nothing. Any other SETTLE or LODGE with that lodger's reference is refused, as is a SETTLE with a LODGE's. Its dealings always have the same status, and an expiry or an accepted act other than a correction goes into each one's history.
- **Priority.** No dealing is registered while an earlier dealing on its parcel is pending or can still be fixed, or an earlier caveat stands, unless that dealing is in its own settlement and registers with it. A pending dealing or settlement with none of those ahead of it on any of its parcels can always be registered, by any examiner but its lodger, if she names its parcels rightly. "Earlier" means a lower number. Once a dealing or caveat is in a parcel's queue, no command puts anything from outside its settlement in front of it. A dealing that an earlier build let in front stays there, and can register.
- **Own lodgements.** A REGISTER, REQUISITION or REJECT in the lodger's name is refused as `own_lodgement`, whatever the lodgement's kind or status. No command adds such a decision to a history.
- **Caveats.** A new one stands for the term that it was given, unless its lodger withdraws it, which they can until then.
- **Requisitions.** A fix is accepted exactly when it's from the lodger and before the deadline, and the dealing is then pending in its old place. Nothing else changes its status before the deadline.
- **Corrections.** One is accepted exactly when it's from the lodger, the dealing is pending or can still be fixed, and either it's on that parcel already or all of these hold: no later dealing has registered there, no later lodgement from outside its settlement is open there, and it has had fewer than five corrections. A refused one gets the first reason that applies. It changes only that dealing's parcel and history, or nothing if the dealing is on that parcel already. Nothing else moves a lodgement, and every parcel that it has been on stays on record. No dealing is ever left waiting on a parcel where a later one has registered.
- **Examined parcels.** A dealing that has ever been corrected registers only on the parcel that its REGISTER named for it. A REGISTER is refused as `wrong_parcel` exactly when nothing else stops it, and its parcels are needed and missing, or aren't exactly the present ones.
- **Growth.** Apart from examiners' decisions, a history gains at most five corrections, and one entry to end each requisition or caveat. A FIX, a WITHDRAW, a decision and an expiry are never among the commands that the desk marks to be refused when memory is short, and any other command that changes a lodgement or adds one is. That they're then refused, and that this leaves room for a fix, is only tested.
- **Deadlines.** An expiry rejects every dealing that wasn't fixed in time, and lapses every caveat whose term has ended. Neither happens early. Every act begins with an expiry. That every query does is only tested.
- **Finality.** A lodgement is never removed, renumbered, reworded apart from a correction, or moved into or out of a settlement, and never changes once it's registered, rejected, withdrawn or lapsed. An accepted act is added to its history, unless it's a correction that changes nothing.
- **Listings.** Each page of QUEUE, OPEN and AHEAD has the right lodgements, in order, with none skipped.
- **Privacy.** SHOW and AHEAD answer a lodgement's lodger and the examiners, and refuse anyone else. No answer or refusal that a conveyancer gets depends on the reference, details, history or settlement of someone else's, beyond what its summary says (src/desk/privacy.stet). The proof doesn't hide a closed lodgement's summary, so `ERR overtaken` can tell a lodger that something has registered on a parcel. It says nothing of how long a reply takes.
- **Snapshots.** When the whole register is saved, what's handed over for saving is the register as it was when that began, whatever is done meanwhile.
- **No panics while memory lasts.** No command or query makes the desk panic, and no command loops for ever. But memory can still run out (see below). The proof doesn't cover the code that serves connections, reads requests and writes replies.

These hold from a connection's sign-in until its request is left in the tray, where requests wait for the desk.
- **Who may do what.** Only an examiner's REGISTER, REQUISITION or REJECT gets there, and only a conveyancer's LODGE, SETTLE, FIX, CORRECT or WITHDRAW. Nothing does before a sign-in, or in another user's name.
- **Connections.** Each connection is counted against its user before it's welcomed. No user's count goes over the limit, and a connection is refused for that only when their own count has reached it. A connection is counted until the tray is told that it has ended, and after that only while the tray still lists one of its requests as waiting.
- **Times.** A command carries a time from the server's clock, and the caveat term that the server gave the connection.

## What's checked as it runs
A start stops if its snapshot has a dealing that was registered out of turn, a reference that was lodged twice, or a settlement whose dealings are apart or differ in status. So for what's loaded from a snapshot, those three rules are checked and not proved.

## What's only tested
- That a token signs in the right user with its own line's role, that a line with neither role stops the start, that a valid request is accepted and read as it was sent, and the wording of replies, including a history's `corrected OLD NEW` and which reason most refusals give, such as a held-up settlement's.
- That requests go from the tray to the desk in their order of arrival, each query with its expiry, and that each reply goes back to the client that asked. Simulations try several clients at once, a slow disk and clients that hang up.
- That a request's time is when the desk read it, and that `--caveat-term` sets the term.
- That what was confirmed survives kills, power cuts and disk faults, and that none of them leaves part of a settlement lodged or decided. The proofs stop at the commands and rows that are handed to the library that saves them.
- The limits on a connection: its timeouts, the size of a line, the number of unanswered requests and the size of its unsent replies. Also that hanging up doesn't get round them, and that bursts of queries fit in memory.
- That the tray is told of every way that a connection ends and counts its waiting requests rightly, so that an ended connection does stop counting. Also that `--connections-per-user` sets the limit, and that one user's leak leaves room for others.
- That the desk stays up and takes a timely fix after a flood of corrections, to one dealing or to 50,000. slow/corrections.stet keeps the second up for 150 seconds.
- That a register still opens if it's from before corrections, or if an earlier build accepted a correction that would now be refused, or let someone decide on their own dealing.
- That other accounts on the machine can't read the data files, and that details stay out of the server's log.

A plain model of the spec is also compared with the desk, from the request's line to the reply's.

There's no quota on lodgements, or on the requisitions and fixes in a history, and SHOW sends a history whole. The register is kept in memory, where a million lodgements with 200 bytes of details take under 1 GB. At 70% of the limit in `STET_MEMORY`, or the machine's, LODGE, SETTLE and CORRECT get `ERR try_later` and the other requests go on. Raise the limit then, because decisions, fixes and withdrawals still add to the histories, once for each dealing of a settlement, and at about 85% the desk starts to drop connections.
