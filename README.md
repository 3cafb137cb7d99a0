# Land title lodgement desk
A TCP server that registers dealings on parcels of land in strict lodgement order. Conveyancers lodge dealings and caveats, and examiners register, requisition or reject the dealings. A request is confirmed only once it's on disk.

## Running it
Each line of the users file has a name, a role (1 for a conveyancer, 2 for an examiner) and a token.

    stet build
    printf 'ann 1 %s\neve 2 %s\n' $(openssl rand -hex 16) $(openssl rand -hex 16) > users
    tmp/main --listen 127.0.0.1:7000 --data data --users users

`--caveat-term 30d` sets how long new caveats stand, which is otherwise 90 days. There's no TLS, so put a tunnel in front of it on a network that you don't trust. Before you change to another build, stop the old one with SIGTERM, since a build won't replay another's log.

## The protocol
A request is one line of UTF-8. A reply is `OK`, `OK value` or `ERR reason`, and a listing is `OK n` followed by n lines. You can send requests without waiting, and the replies come in order.

| Request | From | What it does |
|-|-|-|
| `HELLO token` | anyone, first | Signs in. |
| `LODGE reference parcel kind details` | conveyancer | Replies with the lodgement number. The kind is `transfer`, `mortgage`, `discharge`, `lease`, `other` or `caveat`. |
| `FIX number correction` | its lodger | Answers a requisition before its deadline. The dealing is pending again, in its old place. |
| `WITHDRAW number` | its lodger | Withdraws a caveat. |
| `REGISTER number` | examiner | Registers the pending dealing at the front of its queue. |
| `REQUISITION number deadline defect` | examiner | Holds a pending dealing until it's fixed, or rejects it at the deadline, which is an RFC 3339 time. |
| `REJECT number reason` | examiner | Rejects a pending dealing. |
| `QUEUE parcel [after]` | either | Lists the parcel's open dealings and caveats, in order. |
| `OPEN [after]` | either | Lists your open lodgements, or for an examiner everyone's. |
| `SHOW number` | its lodger, examiner | Lists a lodgement's summary, and then its history as `time user event`. |

A summary is `number parcel kind lodger status`. A dealing is `pending`, `requisitioned DEADLINE`, `registered` or `rejected`, and a caveat is `standing UNTIL`, `withdrawn` or `lapsed`. QUEUE and OPEN give 100 summaries at a time, so pass the last number as `after` for more.

References and parcels are up to 64 letters, digits and `-/._`, and a parcel's case is ignored. Free text is up to 1,000 bytes, with no control characters.

    ann> LODGE job-17 LOT1/DP42 transfer to Cy Lee      OK 1
    ann> LODGE job-18 LOT1/DP42 caveat as purchaser     OK 2
    ann> LODGE job-19 LOT1/DP42 mortgage to the bank    OK 3
    eve> REGISTER 1                                     OK
    eve> REGISTER 3                                     ERR caveated
    ann> WITHDRAW 2                                     OK
    ann> QUEUE LOT1/DP42                                OK 1
                                                        3 LOT1/DP42 mortgage ann pending
    eve> REGISTER 3                                     OK

After `ERR uncertain`, or no reply, a request may or may not have taken effect. Send a LODGE again with the same reference, and you get its number without lodging it twice. For any other request, check with SHOW first. Every other `ERR` means that the request did nothing, and src/refusal.stet lists the reasons.

## What's proved
These hold for the register in memory, whatever it's asked to do.
- Each new lodgement gets the next number, with no gaps.
- No dealing is registered while an earlier dealing on its parcel is pending or requisitioned, or an earlier caveat stands. A pending dealing with none of those ahead of it can always be registered.
- A caveat stands until its lodger withdraws it, which they always can, or until the end of its term.
- A requisitioned dealing accepts a fix exactly when it's from its lodger and before the deadline, and is then pending in its old place. Otherwise it can only be rejected, and not before the deadline.
- A lodgement is never removed, renumbered or reworded, and never changes once it's registered, rejected, withdrawn or lapsed.

## What's only tested
- That requests reach the register in their order of arrival, with the right user, time and caveat term. Simulations try several clients at once, and a slow disk.
- That what was confirmed survives kills, power cuts and disk faults, and that a repeated LODGE keeps its number. Each start also checks that the snapshot has no dealing registered out of turn.
- That every overdue requisition and caveat is found and closed, and that listings are right. These are compared with a plain model.
- Signing in, who may do what, and the parsing and wording of lines.

The register is kept in memory, where a million lodgements with 200 bytes of details take under 1 GB. As it nears the limit in `STET_MEMORY`, or the machine's, LODGE gets `ERR try_later` and the other requests go on.
