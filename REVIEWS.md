# Reviews

## 2027-01-06, of 7cb99a7
One bug. I found no wrong sum, no panic, and no way to see or change another's roof.

### Bug: a wrong date can't be put right once a claim is decided, though the ticket allows it
With Ann certified:

    ann   POST /roofs                      {"serial":"A","owner":"bob","price":3500,"installed":"2012-05-10"}
    bob   POST /roofs/A/claims             {"date":"2026-05-09","cost":10001}
    desk  POST /roofs/A/claims/1/decision  {"approve":true}
    desk  PUT  /roofs/A/installed          {"installed":"2021-05-10"}

**Right answer:** 200, with the new date, `paid` still 3500 and claim 1 as it was decided. The ticket
(TICKET.md, added in b0bdbe1) says "A void or exhausted roof can be corrected, and stays void or
exhausted", and every exhausted roof has a decided claim. These are its own dates. It rates only
pending claims afresh, and the only claim that blocks a correction there is one dated before it.

**The program:** 409 `decided`, and the roof keeps 2012 for good.

A denial does the same, though nothing was paid. With a price of 900000 and `{"approve":false}`, the
correction is refused too. Bob's next claim, of 600000 on 2026-05-09, is then covered for 210000 where
it should be 480000, and one dated 2033-01-01 is `expired` where it should get 45%.

The refusal is deliberate, and R10's last sentence describes it. I count it because that sentence came
with the change (6c0cb9f), not from the owner, and goes against the ticket. NOTES.md's open question
gives the reason for it: the ticket conflicts with rule 2 there.

### For the owner to decide
Each of these follows the spec or NOTES.md, and I saw each on the built server.
1. **A claim can be approved for nothing, with no way back.** The desk mistypes a correction as 2001
   for 2021, so a pending claim dated 2026 falls to 0%. Approving it pays 0. Its appeal is then
   `in_full`, putting the date back is `decided`, and filing again is `expired`. Even with the bug
   mended, a claim that was allowed in full at too low a rate couldn't be appealed. Should its
   claimant get the difference?
2. **One misdated claim blocks a correction for good, even if it's denied.** On the 2012 roof, Bob
   types 2016 for 2026, and the desk denies the claim. Correcting to 2021 is `malformed`, as the ticket
   asks, and nothing can withdraw or redate a claim. Should a denied claim count?
3. **A seller and a buyer can both be paid for one invoice.** Bob files INV-7 and sells to Cat, who
   files the same reference, date and cost. Approving both pays 800 twice. Only the desk can catch it.
4. **A name that's used again inherits everything.** After `ann` and `bob` left TOKENS and the names
   came back with new tokens, the new Ann could register a roof, and the new Bob could claim on the
   old Bob's.

### What I tried
- 100,000 drawn calls to all 12 routes, with 48 kills, against a model that I wrote from SPEC.md, R10
  included. Every reply matched, including both lists when they were full.
- 150 rounds of races: resent claims, corrections against decisions, appeals against transfers, and
  decisions on appeals for the last of the price. Each counted once, and the money added up.
- 12 kills and stops under load, which lost no acknowledged registration or correction.
- Odd dates, numbers, texts, paths, methods, headers, names and TOKENS, JSON nested 8,000 deep, bodies
  at and past the limit, and guessing at short tokens. TOKENS may also be the library's JSON form,
  such as `{"TOKEN":"desk"}` or `{}`, though SPEC.md says that it starts only with pairs.
- slow/fill_to_the_caps.py with 100,000 roofs, 200 of them full, which passed. I didn't try 20 million
  claims, or a full disk or memory.
- DATA through a link works. A second server on it, a damaged journal, and one cut short after a clean
  stop each refuse to start. Two kinds of tampering lose changes, which I put down to the store:
  - A journal cut in half after a kill started with 9 of its 50 roofs, and only a line in the log.
  - When DATA was swapped for a copy under a running server, a registration sent at once got 201, and
    was gone after a restart. From half a second on, writes got 503 and the log said why.

## 2027-01-06, a second review, of 42f967b
No new bug. The code hasn't changed, so the bug and the four questions above are still open. I looked
where that review didn't: upgrades, a failing disk, memory, and how requests arrive.

### For the owner to decide
Each of these follows the spec or README.md, and I saw each on the built server.

5. **A misspelled `allowed` pays the whole bill, for good.** On a claim of 600000 at 70%, the desk sends
   `{"approve":true,"alowed":350000,"reason":"Gutters are not covered"}`. Unknown fields are ignored,
   so it pays 420000 where 245000 was meant, and sending it again, spelled right, is `decided`. Should
   a decision refuse unknown fields?
6. **A wrong price or owner can't be put right.** Ann types the price in dollars, 9000 for 900000.
   Bob's claim, covered for 420000, pays 9000. Its appeal is `in_full`, his next claim `exhausted`, and
   registering again `duplicate`. If she names the wrong owner, passing the roof to Bob uses up its one
   transfer, so his buyer's claim is `void`. Should the desk correct these, as it does a date?
7. **An installer can still fill someone's 10,000.** Dan registers 10,000 roofs to one person, each
   dated 1900 and so long expired. Registering or transferring a real roof to that person is then
   `limit`, even after Dan is decertified. Giving one away frees a place, but that takes its serial,
   and no route lists a person's roofs, even for the desk. Should one?
8. **One owner can hide everyone else's claims from GET /pending.** Bob files 100 claims of a cent on
   one roof, and Cat's later claim isn't listed. The list has no second page, so the desk can't set his
   aside and find hers. Should it have one?
9. **A claim that got 503 can appear later.** With the disk failing both to sync and to truncate, a
   claim got 503, and GET /roofs/A then showed no claims. After a restart, the claim was there.
   README.md warns that a 5xx may have filed it, and resending its reference was rightly `duplicate`.
   But SPEC.md says that errors change nothing, and looking at the roof doesn't tell a caller that it's
   safe to resend without a reference. Should SPEC.md make an exception for a 5xx?

### What I tried
- **Upgrades.** I built the program as it was after three earlier tickets (6a321b7, 3212084, cc27a0f).
  Data from the first, which had no references, kept its claims and pending list, whether it was opened
  directly, through each build, or back and forth, and after 40 kills during startup. Its 10,000 void
  roofs stopped counting for their owner, a buyer got claim 101, and its denials could be appealed. An
  older build refuses data that it would lose.
- **A full, failing or slow disk,** by a limit on file size and by errors put into the server's system
  calls, with eight callers at once. No acknowledged change was lost, no 507 was saved, no unsaved claim
  was listed, and writes worked again without a restart.
- **25 kills,** 19 of them while the journal was being rewritten. All 11,892 acknowledged decisions on
  appeals were kept, and the money added up.
- **README.md's advice on memory,** scaled down, with the claims spread across the roofs as they came.
  It held, through restarts too, for 2 million claims in 1 GB, 400,000 with reasons in 450 MB, and
  200,000 with decided appeals in 532 MB. I didn't try all 20 million either.
- **Full memory,** at 128 MB. Claims and registrations got 507, GET /pending got 503, and a decision, a
  correction and a restart still worked.
- **How requests arrive:** chunked, cut short, pipelined, compressed, hidden in another's body, with a
  token in a trailer, and with proxies' and browsers' headers. None filed a claim that it shouldn't
  have, and no token reached the log.
- **Crowds.** 900 stalled connections held nobody up. The fullest lists took under a second for 64
  callers at once. With 300, up to a tenth got 503, which I put down to the library.
- **Each file in DATA removed or emptied,** after a kill and after a clean stop. The server either
  refused to start, or still had its latest roof. Once it logged that it was "starting with no data"
  though it had its roofs, after a kill and the removal of state.0.
