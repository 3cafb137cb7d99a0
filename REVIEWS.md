# Reviews

## 2027-01-07, at 4e74c2f
Two bugs. Both start from a long history, which one conveyancer can make alone with CORRECT. In each, ann has lodged dealing 1, and a *flood of n* is n requests `CORRECT 1 parcel`, sent without waiting, that alternate between 64 Ps and 64 Qs.

### 1. One conveyancer can make another's timely FIX late, and get a later dealing past a caveat
Start with `STET_MEMORY=4G`. ann sends a flood of 300,000, which takes about 5 seconds. When it's done, she sends 99 `SHOW 1` on each of her 8 connections, and doesn't read the replies. Then, on connections that were signed in and idle:
- **A fix.** bob's dealing is under requisition. A second after the SHOWs, and a second before its deadline, he sends its FIX. It should get `OK` (SPEC.md, and rule 4 of NOTES.md). It got `ERR closed`, 3 to 25 seconds later, in 4 runs of 4, and a missed deadline rejects the dealing for good. With `16G` and a flood of a million, a FIX that was 5 seconds early got `ERR closed` in 1 run of 2.
- **A caveat.** 0.7 seconds after the SHOWs, a third conveyancer sends the first 10 bytes of `LODGE t LOT9 transfer to Di`. 0.1 seconds later bob sends all of `LODGE cav LOT9 caveat as purchaser`, and a second after that the transfer's line is finished. The caveat should get the lower number, and the transfer's REGISTER `ERR caveated` (SPEC.md, and rules 1 and 3). In 1 run of 2, the transfer got 3, the caveat got 4, and `REGISTER 3` got `OK`.
- **Other people's connections.** With `1G` and a flood of 700,000, bob's connection was reset with no reply to his FIX, in 2 runs of 3.

NOTES.md says that a request arrives when the desk reads it. But here a rival chooses when that is, with queries that are within every limit, and nothing in the history shows it. README.md didn't warn of it. A flood of 100,000, or SHOWs on one connection, didn't make a fix late.

### 2. One conveyancer can stop the desk with corrections
The desk should keep serving everyone else. With `STET_MEMORY=100M`, it exited with 101 after about 133,000 of a flood, in 2 to 4 seconds. With `1G` it did so after 2.4 million, in 30 seconds. Each time, the next start also exited with 101 within seconds, with nothing sent to it. The two starts after that were still up 3 seconds later. The register opened with `4G`. README.md warns of this and NOTES.md asks about it (question 3), but it's a crash that any conveyancer can cause.

### For the owner to decide
Each of these was seen, and is as README.md or NOTES.md describes it.
1. **A correction gets past a caveat, and the examiner can't reliably stop it.** ann lodges on LOT1 as 1, and bob lodges a caveat on LOT2 as 2, which is then alone in its queue. eve's `SHOW 1` says LOT1, ann sends `CORRECT 1 LOT2`, and eve's `REGISTER 1` gets `OK`. The dealing is registered for good on land that eve never examined, while bob's caveat stands. Question 2 of NOTES.md relies on the examiner reading the history, but a correction can come after she has.
2. A mistyped parcel can't be corrected once a later dealing has registered on the right one (`ERR overtaken`), so its whole settlement has to be rejected (question 1).
3. One conveyancer can fill the register, in under 2 seconds with `100M`. Everyone's new caveats then get `ERR try_later`, while dealings still register.
4. While the disk is full, a timely FIX gets `ERR try_later`, and the dealing is rejected at its deadline.
5. Strangers with no token can keep users out. With `100M`, 200 clients that kept sending after a bad HELLO got 17 of 20 sign-ins refused.
6. A caveat on one of a settlement's parcels holds up other people's dealings on the rest.
7. Without `DATA_THERE=1`, a mistyped `--data` starts numbering from 1 again, with only a warning in the log.

### Tried, and nothing found
- 45,000 random requests over TCP against a model written for this review, with kills and SIGTERMs among them.
- Odd text, numbers and deadlines, lines that are too long, cut short or split, and requests streamed for over a minute.
- Eight clients lodging settlements through a kill or a SIGTERM, a full disk, and restarts with memory full.
- A second desk on the same folder, directly and through a link, the folder replaced while in use, and registers from the last two builds.
- Each data file removed, cut short or altered. The desk kept everything or refused to start, except that cutting the last 2,000 bytes or fewer off a killed desk's log lost those lodgements, with a warning, as a torn write would.

A clock that's set ahead wasn't tried, since the desk's clock couldn't be moved here. README.md's warning about it stands.
