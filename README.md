# Land title lodgement desk
This is a TCP server for a land registry. Conveyancers lodge *dealings* on parcels of land, such as transfers, mortgages and leases, and examiners register or reject them. The order of lodgement decides whose interest wins, so the desk numbers each lodgement, and the dealings on a parcel register only in that order.

A conveyancer can also lodge a *caveat*, which stops later dealings on its parcel from registering until it's withdrawn or lapses. An examiner who finds a defect can *requisition* a dealing, which keeps its place if it's fixed by a deadline. The desk confirms a request only once it's on disk.

## A first registration
Build the desk, write a users file and start it. Ann and Bob are conveyancers, which is role 1, and Eve is an examiner, which is role 2. Each gets a random token to sign in with.

    stet build
    for user in 'ann 1' 'bob 1' 'eve 2'; do echo "$user $(openssl rand -hex 16)"; done > users
    tmp/main --listen 127.0.0.1:7000 --data data --users users

Any program that can send lines over TCP can be a client. Open bash in a second terminal, in the same folder, and define this one. It connects, signs in with `HELLO` and the user's token, sends one request and prints the replies.

    ask() {
      exec 3<>/dev/tcp/127.0.0.1/7000
      echo "HELLO $(grep "^$1 " users | cut -d ' ' -f 3)" >&3
      echo "$2" >&3
      while read -r -t 1 line <&3; do echo "$line"; done
      exec 3>&-
    }

Now Ann lodges a transfer under her own reference, job-17. Eve looks at the parcel's queue, and registers it.

    ask ann 'LODGE job-17 LOT1/DP42 transfer to Cy Lee'
    ask eve 'QUEUE LOT1/DP42'
    ask eve 'REGISTER 1'

Each prints the desk's welcome and then its reply. Ann's `OK 1` is her lodgement's number, and Eve's is the length of the queue.

    OK ann conveyancer
    OK 1
    OK eve examiner
    OK 1
    1 LOT1/DP42 transfer ann pending
    OK eve examiner
    OK

The transfer is now registered, and `ask ann 'SHOW 1'` prints its history. Before you run the desk for real, read [Warnings for the operator](#warnings-for-the-operator).

## The protocol
A request is one line of UTF-8. A reply is `OK`, `OK value` or `ERR reason`, and a listing is `OK n` followed by n lines. You can send requests without waiting, and the replies come in order. If you leave many long replies unread, a QUEUE, OPEN, SHOW or AHEAD may get `ERR try_later`.

| Request | From | What it does |
|-|-|-|
| `HELLO token` | anyone, first | Signs in. If the user is at their limit, it gets `ERR too_many_connections` and the connection is closed. |
| `LODGE reference parcel kind details` | conveyancer | Replies with the lodgement number. The kind is `transfer`, `mortgage`, `discharge`, `lease`, `other` or `caveat`. |
| `SETTLE reference dealing \| dealing ...` | conveyancer | Lodges 2 to 10 dealings as one, and replies `OK first last`. Each is `parcel kind details`, and none may be a caveat. |
| `FIX number remedy` | its lodger | Answers a requisition before its deadline. The dealing is pending again, in its old place. |
| `CORRECT number parcel` | its lodger | Moves a pending or requisitioned dealing to another parcel. It keeps its number, status and deadline. |
| `WITHDRAW number` | its lodger | Withdraws a caveat. |
| `REGISTER number [parcel ...]` | examiner | Registers the pending dealing at the front of its queue, if it's on the parcel that was examined. |
| `REQUISITION number deadline defect` | examiner | Holds a pending dealing until it's fixed, or rejects it at the deadline, which is an RFC 3339 time. |
| `REJECT number reason` | examiner | Rejects a pending dealing. |
| `QUEUE parcel [after]` | either | Lists the parcel's open dealings and caveats, in order. |
| `OPEN [after]` | either | Lists your open lodgements, or for an examiner everyone's. |
| `SHOW number` | its lodger, examiner | Lists a lodgement's summary, and then its history as `time user event`. |
| `AHEAD number [after]` | its lodger, examiner | Lists the earlier open lodgements on a dealing's parcel, or on any of its settlement's parcels. A caveat or a closed dealing has none. |

References and parcels are up to 64 letters, digits and `-/._`, and a parcel's case is ignored. Free text is up to 1,000 bytes, with no control characters.

A summary is `number parcel kind lodger status`. A dealing is `pending`, `requisitioned DEADLINE`, `registered` or `rejected`, and a caveat is `standing UNTIL`, `withdrawn` or `lapsed`. QUEUE, OPEN and AHEAD give 100 summaries at a time, so pass the last number as `after` for more.

An examiner who lodged something while they were a conveyancer can't decide on it. That gets `ERR own_lodgement`, and the dealing waits in its place for another examiner.

The examples below carry on from the first one. Each line has a user, their request and its reply.

### Caveats
A caveat takes a number and a place in the queue, as a dealing does. Dealings can still be lodged behind it, but they can't register while it stands.

    ann> LODGE job-18 LOT1/DP42 caveat as purchaser     OK 2
    ann> LODGE job-19 LOT1/DP42 mortgage to the bank    OK 3
    eve> REGISTER 3                                     ERR caveated
    ann> WITHDRAW 2                                     OK
    eve> REGISTER 3                                     OK

### Settlements
A settlement's dealings get consecutive numbers, and stand or fall together. A REGISTER, REQUISITION, REJECT or FIX of any of its numbers acts on them all, as a missed deadline does. Each dealing has its own summary and history, where `settlement first last` follows `lodged`. Every `|` in a SETTLE separates two dealings, so their details can't have one.

A settlement can register once no earlier lodgement outside it is open on any of its parcels. Until then it keeps its place on each, so a caveat on one parcel can delay later dealings on the others.

    bob> LODGE b7 LOT2 caveat as creditor                           OK 4
    ann> SETTLE job-20 LOT1 transfer to Cy | LOT2 mortgage by Cy    OK 5 6
    eve> REGISTER 5                                                 ERR caveated
    ann> AHEAD 5                                                    OK 1
                                                                    4 LOT2 caveat bob standing 2027-04-07T09:00:00.000Z
    bob> WITHDRAW 4                                                 OK
    eve> REGISTER 5                                                 OK

### Corrections
A correction moves a dealing that was lodged on the wrong parcel, and its history gains `corrected OLD NEW`. It changes only the dealing that it names, even in a settlement, and a requisition still needs its FIX.

    ann> LODGE job-21 LOT7/DP24 mortgage by Cy    OK 7
    ann> CORRECT 7 LOT7/DP42                      OK
    ann> QUEUE LOT7/DP42                          OK 1
                                                  7 LOT7/DP42 mortgage ann pending
    eve> REGISTER 7                               ERR wrong_parcel
    eve> REGISTER 7 LOT7/DP42                     OK

A corrected dealing never gets in front of anything but its own settlement's dealings. So the CORRECT gets `ERR overtaken` if any other lodgement with a later number is open on the new parcel, even the lodger's own, or has registered there.

Each dealing may be corrected five times, and a sixth gets `ERR too_many_corrections`, after all of CORRECT's other refusals. Naming the parcel that an open dealing already has doesn't count, and gets neither refusal.

A REGISTER may name the parcel that was examined, or for a settlement one for each dealing, in number order. It has to if that dealing, or any in its settlement, has ever been corrected. If they're needed and missing, or aren't exactly the present parcels, it gets `ERR wrong_parcel`, after all of its other refusals.

### Sending a request again
After `ERR uncertain`, or no reply, a request may or may not have taken effect. Every other `ERR` means that the request did nothing, and src/refusal.stet lists the reasons.
- Send a LODGE or SETTLE again as it was first written, even if it has been corrected since, and you get its first reply without lodging it twice. While the disk or memory is full, that gets `ERR try_later` even if the first one was lodged, so keep the reference and try again.
- A CORRECT is safe to send again too, since naming the parcel that an open dealing already has changes nothing. It can get `ERR try_later` in the same way.
- For any other request, check with SHOW first.

## Running it
### Users
Each line of the users file has a name, a role and a token. A user may have several lines with the same role, and nobody has both roles. The desk won't start if any line's role isn't 1 or 2, so to revoke a token, remove its line and restart. The users file has to be an ordinary file, and not a pipe, since the desk reads it twice.

### The term of a caveat
A new caveat stands for 90 days, unless you set another term, as with `--caveat-term 30d`.

### Connections
A user may have 8 connections signed in at once, and `--connections-per-user N` sets another limit.

In all, the desk has room for one connection for each 4 MB of the limit in `STET_MEMORY`, or of the machine's memory. That's 25 with `100M`, 256 with `1G` and 1,024 with `4G`. They also have to fit in three quarters of the process's file descriptors. When the desk is full, a new client gets `ERR try_later`. So keep N times the number of users below that room, with some to spare for connections that are signing in or closing.

## Warnings for the operator
**Open the port only to firms that you know.** Connections that haven't signed in have no limit, so a flood of them can keep users out, and it needs no token. There's no TLS either, so put a tunnel in front of the desk on a network that you don't trust.

**Keep the machine's clock right, because the desk trusts it.** If it's set ahead, the next query or act lapses every caveat and rejects every requisitioned dealing that then looks overdue, and the dealings behind them can register. Putting the clock back undoes none of that. A clock that's behind shortens caveats too. One that's lodged then has its term counted from the wrong time, so it lapses early once the clock is put right.

**`--caveat-term 3m` means three minutes,** and not three months. Give a long term in days, as in `90d`.

**After the first start, set `DATA_THERE=1`.** Otherwise a mistyped `--data` starts an empty register that numbers from 1 again.

**Stop the desk with SIGTERM before you change to another build,** since a build won't replay another's log. Don't get round that with `DATA_NEW_RULES=1`, because the new rules could refuse a correction or a registration that was confirmed. A register from before settlements or corrections still opens, but a build from before them can't open it again afterwards, even if it has none.

**Watch the memory, because the register is kept there.** A million lodgements with 200 bytes of details take under 1 GB. There's no quota on lodgements, so one conveyancer can fill the register, and none on the requisitions and fixes in a history.

At 70% of the limit in `STET_MEMORY`, or the machine's, LODGE, SETTLE and CORRECT get `ERR try_later` and the other requests go on. Raise the limit then, because decisions, fixes and withdrawals still add to the histories, once for each dealing of a settlement. At about 85% the desk starts to drop connections.

**An old register may have a history that's long enough to stall the desk.** No conveyancer can make a very long one alone, but they could before the limit on corrections. SHOW sends a history whole, so its lodger can hold the desk up for seconds by asking for it many times. A FIX that was sent in time can then be late, and a dealing can be numbered ahead of a caveat that was sent first. Saving such a register also takes a lot of memory.

## What's proved
`stet prove` checks these rules for every possible input. An *act* is a REGISTER, REQUISITION, REJECT, FIX, CORRECT or WITHDRAW. An *expiry* is the desk's own step of closing whatever is overdue.

The proofs have these limits:
- They're about the desk in memory, and the requests that reach it. One that gets `ERR try_later`, as a timely FIX does while the disk is full, counts as never sent.
- **Order and deadlines go by when the desk reads a request, and nothing proves that it reads promptly.** The last warning above is a case where it doesn't.

The claims are on `Desk`, `Desk.execute` and `Desk.look_up`, which the server runs. They're spelled out in src/desk/command_promises.stet and src/desk/query_promises.stet, in terms from src/rules.stet.

### Lodging
- **Numbers.** A lodgement with a new reference is accepted, gets the next number and is kept as it was sent.
- **Never twice.** Sent again as it was first written, it gets its first number and changes nothing, even once it's corrected or closed. A different lodgement with that lodger's reference is refused.
- **Settlements.** One with a new reference is accepted whole, and its dealings get the next numbers in the order written, with nothing between them. Sent again, it gets its first numbers and changes nothing. Any other SETTLE or LODGE with that lodger's reference is refused, as is a SETTLE with a LODGE's.
- **Together.** A settlement's dealings always have the same status. An expiry, or an accepted act other than a correction, goes into each one's history.

### Order and deadlines
"Earlier" means a lower number, even for a dealing that came to its parcel by a correction.
- **Priority.** No dealing is registered while an earlier dealing on its parcel is pending or can still be fixed, or an earlier caveat stands, unless that dealing is in its own settlement and registers with it.
- **Its turn.** A pending dealing or settlement with none of those ahead of it on any of its parcels can always be registered, by any examiner but its lodger, if she names its parcels rightly.
- **Nothing in front.** Once a dealing or caveat is in a parcel's queue, no command puts anything from outside its settlement in front of it. A dealing that an earlier build let in front stays there, and can register.
- **Caveats.** A new one stands for the term that it was given, unless its lodger withdraws it, which they can until then.
- **Requisitions.** A fix is accepted exactly when it's from the lodger and before the deadline, and the dealing is then pending in its old place. Nothing else changes its status before the deadline.
- **Deadlines.** An expiry rejects every dealing that wasn't fixed in time, and lapses every caveat whose term has ended. Neither happens early. Every act begins with an expiry. That every query does is only tested.

### Decisions and corrections
- **Own lodgements.** A REGISTER, REQUISITION or REJECT in the lodger's name is refused as `own_lodgement`, whatever the lodgement's kind or status. No command adds such a decision to a history.
- **Corrections.** One is accepted exactly when it's from the lodger, the dealing is pending or can still be fixed, and the dealing is either on that parcel already or may move there. It may move if no later dealing has registered there, no later lodgement from outside its settlement is open there, and it has had fewer than five corrections. A refused one gets the first reason that applies.
- **What a correction changes.** It changes only that dealing's parcel and history, or nothing if the dealing is on that parcel already. Nothing else moves a lodgement, and every parcel that it has been on stays on record. No dealing is ever left waiting on a parcel where a later one has registered.
- **Examined parcels.** A dealing that has ever been corrected registers only on the parcel that its REGISTER named for it. A REGISTER is refused as `wrong_parcel` exactly when nothing else stops it, and its parcels are needed and missing, or aren't exactly the present ones.
- **Finality.** A lodgement is never removed, renumbered, reworded apart from a correction, or moved into or out of a settlement. It never changes once it's registered, rejected, withdrawn or lapsed. An accepted act is added to its history, unless it's a correction that changes nothing.

### Queries
- **Listings.** Each page of QUEUE, OPEN and AHEAD has the right lodgements, in order, with none skipped.
- **Privacy.** SHOW and AHEAD answer a lodgement's lodger and the examiners, and refuse anyone else. No answer or refusal that a conveyancer gets depends on the reference, details, history or settlement of someone else's, beyond what its summary says (src/desk/privacy.stet).
- **What privacy leaves out.** The proof doesn't hide a closed lodgement's summary, so `ERR overtaken` can tell a lodger that something has registered on a parcel. It says nothing of how long a reply takes.

### Staying up
- **Growth.** Apart from examiners' decisions, a history gains at most five corrections, and one entry to end each requisition or caveat.
- **When memory is short.** The desk marks the commands that are to be refused then. A FIX, a WITHDRAW, a decision and an expiry are never marked, and any other command that changes a lodgement or adds one is. That they're then refused, and that this leaves room for a fix, is only tested.
- **Snapshots.** When the whole register is saved, what's handed over for saving is the register as it was when that began, whatever is done meanwhile.
- **No panics while memory lasts.** No command or query makes the desk panic, and no command loops for ever. But memory can still run out, as the warnings say. The proof doesn't cover the code that serves connections, reads requests and writes replies.

### On the way to the desk
These hold from a connection's sign-in until its request is left in the *tray*, where requests wait for the desk.
- **Who may do what.** Only an examiner's REGISTER, REQUISITION or REJECT gets there, and only a conveyancer's LODGE, SETTLE, FIX, CORRECT or WITHDRAW. Nothing does before a sign-in, or in another user's name.
- **Connections.** Each connection is counted against its user before it's welcomed. No user's count goes over the limit, and a connection is refused for that only when their own count has reached it. A connection is counted until the tray is told that it has ended, and after that only while the tray still lists one of its requests as waiting.
- **Times.** A command carries a time from the server's clock, and the caveat term that the server gave the connection.

## What's checked as it runs
A start stops if its snapshot has a dealing that was registered out of turn, a reference that was lodged twice, or a settlement whose dealings are apart or differ in status. So for what's loaded from a snapshot, those three rules are checked and not proved.

## What's only tested
`stet test --scripts` runs the tests. One kind compares the desk with a plain model of the spec, from the request's line to the reply's. No proof covers the following.
- **Signing in.** A token signs in the right user with its own line's role, and a line with neither role stops the start.
- **Requests and replies.** A valid request is accepted and read as it was sent. Replies are worded rightly, including a history's `corrected OLD NEW` and which reason most refusals give, such as a held-up settlement's.
- **Order of arrival.** Requests go from the tray to the desk in the order that they arrived, each query with its expiry, and each reply goes back to the client that asked. Simulations try several clients at once, a slow disk and clients that hang up.
- **Times.** A request's time is when the desk read it, and `--caveat-term` sets the term.
- **Crashes.** What was confirmed survives kills, power cuts and disk faults, and none of them leaves part of a settlement lodged or decided. The proofs stop at the commands and rows that are handed to the library that saves them.
- **The limits on a connection.** These are its timeouts, the size of a line, the number of unanswered requests and the size of its unsent replies. Hanging up doesn't get round them, and bursts of queries fit in memory.
- **Counting connections.** The tray is told of every way that a connection ends, and counts its waiting requests rightly, so an ended connection does stop counting. `--connections-per-user` sets the limit, one user's leak leaves room for others, and a full desk turns a new client away.
- **Floods.** The desk stays up and takes a timely fix after a flood of corrections, to one dealing or to 50,000. slow/corrections.stet keeps the second up for 150 seconds.
- **Old registers.** A register still opens if it's from before corrections, or if an earlier build accepted a correction that would now be refused, or let someone decide on their own dealing.
- **Refusing to start.** The desk exits and says why if its users file is a pipe, its port is in use, or `DATA_THERE=1` is set and the data folder is missing.
- **The data files and the log.** Other accounts on the machine can't read the data files, and details stay out of the server's log.
