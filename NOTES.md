# Notes

## What must always hold
1. A roof never pays out more than its installed price, and `paid` is the sum of its claims' and
   appeals' payouts. A claim and its appeal together pay exactly the claim's rate on the amount last
   allowed, as far as the price goes, and never more than `covered`.
2. Every claim, decided or not, is covered at exactly the rate for the roof's age on the claim's date,
   and never for more than the repair cost. That holds after a correction of the date too.
3. A claim is decided once, by the desk, and the decision never changes, even on appeal.
4. Only a certified installer registers a roof, and only its owner transfers it or claims on it. A
   roof starts with no claims or transfers.
5. A warranty survives one transfer. After the second, it takes no new claim and no transfer.
6. Only the desk, the installer and the current owner can see a roof. Someone who has sold it sees
   their own claims on it. Beyond that, others can only learn that it exists, and how many claims it
   has.
7. What the server has acknowledged is never lost, and a refused call changes nothing.
8. No cap is ever passed, even when callers race for the last place.
9. However often a claimant sends a claim with one reference, even at the same moment or across a
   restart, the roof gets it at most once.
10. Void roofs never count toward the 10,000 that someone may own, and a seller's claims never count
    toward the buyer's 100.
11. A claim is appealed at most once, by its claimant, and its appeal is decided at most once, by the
    desk, even in a race. No appeal takes money back.
12. Only the desk corrects a roof's date. A correction moves no money, changes no decision, leaves the
    roof's price, `paid`, installer, owner and transfers as they were, and touches no other roof.
13. No claim is newly approved, and no appeal newly granted, at 0%. Any that older data has stay as
    they are.
14. Paging on from each page's last claim reaches every claim or appeal that's still waiting, once
    each and in order, even while others are filed and decided.

## Other rules that a user would notice
- If a body repeats a field, the last value counts. A body that begins with a byte-order mark, or
  isn't UTF-8, is `malformed`. It's read as JSON whatever its content type.
- HEAD is an unknown method. A path is `not_found` if it has a final slash, can't be decoded, has a
  control character, or writes a claim's number in another way, such as `01`. A name's `;` may be
  `not_found` too, unless it's sent as `%3B`. A query is ignored.
- An `idempotency-key` header is ignored. Only its `reference` marks a claim as a repeat.
- Certifying someone who is certified already succeeds, even at the cap of 1,000.
- A claim whose covered amount rounds down to 0 is still filed.
- A decision that has `allowed` and no `reason` is `missing`, even if it's a denial or `allowed` is
  null. An `allowed` that's out of range is `malformed`, even if the claim or appeal couldn't be
  decided.
- `in_full` goes by the claim's own `allowed`. So appealing again is `duplicate`, even after an appeal
  that allowed the whole cost. A claim that was allowed in full is `in_full`, even if the price cut
  its payout.
- A `reason` or `grounds` is measured after its JSON escapes are read, and is kept as it was sent, even
  if it's all spaces. Half of a surrogate pair is `malformed`.
- The server reads TOKENS when it starts. Whoever is next given a name gets its roofs and claims, and
  its certification unless the desk has removed that.
- A failure that the spec doesn't list keeps its HTTP status, and its word is `full` (507),
  `unavailable` (503), `internal` (another 5xx) or `refused` (a 4xx, as for headers over 32 KB).
- PORT is 8080 and DATA is `data` if they aren't set. The server library prints `ready` and the port
  on standard output, and reads its own optional settings, such as STET_MEMORY and BACKUP_SENT.
