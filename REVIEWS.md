# Reviews

## 2027-01-07, at 4e74c2f
Two bugs. Both start from a long history, which one conveyancer can make alone with CORRECT. In each, ann has lodged dealing 1, and a *flood of n* is n requests `CORRECT 1 parcel`, sent without waiting, that alternate between 64 Ps and 64 Qs.

### 1. One conveyancer can make another's timely FIX late, and get a later dealing past a caveat
Start with `STET_MEMORY=4G`. ann sends a flood of 300,000, which takes about 5 seconds. When it's done, she sends 99 `SHOW 1` on each of her 8 connections, and doesn't read the replies. Then, on connections that were signed in and idle:
- **A fix.** bob's dealing is under requisition. A second after the SHOWs, and a second before its deadline, he sends its FIX. It should get `OK` (SPEC.md, and rule 4 of NOTES.md). It got `ERR closed`, 3 to 25 seconds later, in 4 runs of 4, and a missed deadline rejects the dealing for good. With `16G` and a flood of a million, a FIX that was 5 seconds early got `ERR closed` in 1 run of 2.
- **A caveat.** 0.7 seconds after the SHOWs, a third conveyancer sends the first 10 bytes of `LODGE t LOT9 transfer to Di`. 0.1 seconds later bob sends all of `LODGE cav LOT9 caveat as purchaser`, and a second after that the transfer's line is finished. The caveat should get the lower number, and the transfer's REGISTER `ERR caveated` (SPEC.md, and rules 1 and 3). In 1 run of 2, the transfer got 3, the caveat got 4, and `REGISTER 3` got `OK`.
- **Other people's connections.** With `1G` and a flood of 700,000, bob's connection was reset with no reply to his FIX, in 2 runs of 3.

NOTES.md says that a request arrives when the desk reads it. But here a rival chooses when that is, with queries that are within every limit, and nothing in the history shows it. README.md didn't warn of it. A flood of 100,000, or SHOWs on one connection, didn't make a fix late.

### 2. One conveyancer can stop the desk with corrections
The desk should keep serving everyone else. With `STET_MEMORY=100M`, it exited with 101 after about 133,000 of a flood, in 2 to 4 seconds. With `1G` it did so after 2.4 million, in 30 seconds. Each time, the next start also exited with 101 within seconds, with nothing sent to it. The two starts after that were still up 3 seconds later. The register opened with `4G`. README.md warns of this and NOTES.md asks about it (question 3), but it's a crash that any conveyancer can cause.

### For the owner to decide
Each of these was seen, and is as README.md or NOTES.md describes it.
1. **A correction gets past a caveat, and the examiner can't reliably stop it.** ann lodges on LOT1 as 1, and bob lodges a caveat on LOT2 as 2, which is then alone in its queue. eve's `SHOW 1` says LOT1, ann sends `CORRECT 1 LOT2`, and eve's `REGISTER 1` gets `OK`. The dealing is registered for good on land that eve never examined, while bob's caveat stands. Question 2 of NOTES.md relies on the examiner reading the history, but a correction can come after she has.
2. A mistyped parcel can't be corrected once a later dealing has registered on the right one (`ERR overtaken`), so its whole settlement has to be rejected (question 1).
3. One conveyancer can fill the register, in under 2 seconds with `100M`. Everyone's new caveats then get `ERR try_later`, while dealings still register.
4. While the disk is full, a timely FIX gets `ERR try_later`, and the dealing is rejected at its deadline.
5. Strangers with no token can keep users out. With `100M`, 200 clients that kept sending after a bad HELLO got 17 of 20 sign-ins refused.
6. A caveat on one of a settlement's parcels holds up other people's dealings on the rest.
7. Without `DATA_THERE=1`, a mistyped `--data` starts numbering from 1 again, with only a warning in the log.

### Tried, and nothing found
- 45,000 random requests over TCP against a model written for this review, with kills and SIGTERMs among them.
- Odd text, numbers and deadlines, lines that are too long, cut short or split, and requests streamed for over a minute.
- Eight clients lodging settlements through a kill or a SIGTERM, a full disk, and restarts with memory full.
- A second desk on the same folder, directly and through a link, the folder replaced while in use, and registers from the last two builds.
- Each data file removed, cut short or altered. The desk kept everything or refused to start, except that cutting the last 2,000 bytes or fewer off a killed desk's log lost those lodgements, with a warning, as a torn write would.

A clock that's set ahead wasn't tried, since the desk's clock couldn't be moved here. README.md's warning about it stands.

## 2027-01-07, a second review, at 0f2e302
Two more bugs. The code hasn't changed since the review above, so its findings stand.

### 1. With short histories alone, one conveyancer can shut everyone out, and a rival loses their dealing
Start with `STET_MEMORY=1G`. bob lodges dealing 1, and eve requisitions it with a deadline 225 seconds off. ann lodges 500,000 leases on one parcel. She goes round them with CORRECT, 100 requests at a time, to 64 Ps on one round and 64 Qs on the next. When her connection is reset, she signs in again and carries on with the next 100. She hangs up 200 seconds after the requisition, having corrected no dealing more than 8 times. From 5 seconds later, bob signs in and sends `FIX 1 x`, once a second until the deadline.

His first FIX should get `OK` (SPEC.md, and rule 4 of NOTES.md). The desk stayed up and welcomed him each time, and then reset the connection with no reply. In one run of two that happened to all 19 tries, and to eve's QUEUE, and **his dealing was rejected for good**. In the other, the 11th try got through. With `100M`, 50,000 leases and 150 seconds of corrections, all of 20 tries were reset in 2 runs of 3, and the FIX got `OK` after a restart with the same memory. After only 20 or 60 seconds, his first or second try got through.

README.md says that connections are dropped at about 85% of memory, but not that a conveyancer can bring that about, or that it goes on after they've left. This is akin to bug 2 above, but a limit on each dealing's corrections, which question 3 of NOTES.md asks about, wouldn't stop it.

### 2. A token whose line has neither role signs in as an examiner
Start with this users file, as an operator might leave it after giving eve a new token and taking the role from her old one:

    ann 1 token-for-review-ann
    eve 2 new-token-for-eve-123
    eve 0 old-token-for-eve-123

The desk should refuse to start, as it does if `eve 0` is her only line, or else refuse that token. README.md gives each line a role, and only 2 is an examiner's. It started with no warning, and `HELLO old-token-for-eve-123` got `OK eve examiner`. That connection read the details of ann's lease with `SHOW 1`, and its `REGISTER 1` got `OK`. Role 3 does the same, and so does a conveyancer's second line.

### For the owner to decide
Each of these was seen. The first two were on a simulated clock, in tests that aren't committed.
1. **A clock that's behind ends caveats too, and README.md warns only of one that's ahead.** With the clock a year behind, bob lodges a caveat and ann a transfer after it. As soon as the clock is put right, the caveat has lapsed and the transfer registers.
2. With the clock a year ahead, anyone's QUEUE of any parcel lapses a new caveat for good, as README.md warns. And a FIX is accepted after its deadline if the clock is put back before any query or act has recorded the expiry.
3. **A dealing under requisition can be moved to block any parcel, and no examiner can remove it.** ann's 1 is requisitioned for 300 days, and bob's 2 is alone on LOT2. After her `CORRECT 1 LOT2`, `REGISTER 2` gets `ERR out_of_turn`, and `REJECT 1` or a shorter REQUISITION gets `ERR requisitioned`. Question 2 of NOTES.md relies on the examiner to stop such a move.
4. Ordinary decisions can use up the memory too. With `100M`, a full register and about 40,000 requisitions with 200-byte defects, a timely FIX was reset with no reply. It got `OK` after a restart.
5. A full disk goes on refusing fixes after it has room again, while deadlines run: for 2 seconds with 150,000 lodgements, and 16 with 900,000.
6. A `|` in ordinary details can lodge a dealing that nobody meant, as README.md allows. `SETTLE g L transfer to Smith | Jones mortgage fund | L mortgage x` lodges three, with a mortgage on the parcel JONES.
7. `--caveat-term 3m` is taken as three minutes, though a registry could well mean months.

The reset connections of bug 1 in the review above need less than it says: a flood of 200,000 with `1G`, or 20,000 with `100M`.

### Tried, and nothing found
- 888,000 requests from four clients, while the disk filled and cleared at random, through 14 kills and SIGTERMs. Every `OK` was kept, no `ERR` took effect, and no SHOW gave a history that was later undone.
- 5,400 caveats, each sent 5 ms before a transfer, while six connections flooded the desk with settlements, queries or bad lines, up to 3 million lodgements. All kept their order, and none was stamped more than 54 ms late.
- A full register whose caveats all lapse at once or whose dealings all register, with restarts afterwards, and a full disk on top of full memory.
- Restarts with a history of up to 4.7 million corrections with `8G`, and README.md's figure for a million lodgements.
- Registers from the first finished build and the last before settlements, stopped or killed, and going back to those builds, which refuse to start and harm nothing.
- Users files with repeated or hashed tokens, a byte order mark, CRLF and odd names, requests that look like HTTP, the largest numbers, and other signals.
