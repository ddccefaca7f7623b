# Notes

## What must always hold
1. A roof never pays out more than its installed price, and `paid` is the sum of its claims' and
   appeals' payouts. A claim and its appeal together pay exactly the claim's rate on the amount last
   allowed, as far as the price goes, and never more than `covered`. No appeal takes money back.
2. Every claim, decided or not, is covered at exactly the rate for the roof's age on the claim's date,
   and never for more than the repair cost, even after a correction of the date. Nobody can approve a
   claim, or grant its appeal, while that rate is 0%.
3. A claim is appealed at most once, by its claimant. A claim and its appeal are each decided at most
   once, by the desk, even in a race. No decision ever changes, not even a claim's on appeal.
4. Only a certified installer registers a roof, which starts with no claims or transfers. Only its
   owner transfers it or claims on it. Its warranty survives one transfer, and after the second it
   takes no new claim and no transfer.
5. Only the desk corrects a roof's date. A correction moves no money, changes no decision, leaves the
   roof's price, `paid`, installer, owner and transfers as they were, and touches no other roof.
6. Only the desk, the installer and the current owner can see a roof. Someone who has sold it sees
   their own claims on it. Beyond that, others can only learn that it exists, and how many claims it
   has.
7. What the server has acknowledged is never lost, and a refused call changes nothing.
8. No cap is ever passed, even when callers race for the last place. Void roofs never count toward the
   10,000 that someone may own, and a seller's claims never count toward the buyer's 100.
9. However often a claimant sends a claim with one reference, even at the same moment or across a
   restart, the roof gets it at most once.
10. Paging on from each page's last claim reaches every claim or appeal that's still waiting, once
    each and in order, even while others are filed and decided.

## Other rules that a user would notice
- If a body repeats a field, the last value counts. A body that begins with a byte-order mark, or
  isn't UTF-8, is `malformed`. It's read as JSON whatever its content type.
- HEAD is an unknown method. A path is `not_found` if it has a final slash, can't be decoded, has a
  control character, or writes a claim's number in another way, such as `01`. A name's `;` may be
  `not_found` too, unless it's sent as `%3B`. A query is ignored.
- An `idempotency-key` header is ignored. Only its `reference` marks a claim as a repeat.
- Certifying someone who is certified already succeeds, even at the cap of 1,000.
- An `allowed` that's null counts as sent, so a decision that has it and no `reason` is `missing`.
- `in_full` goes by the claim's own `allowed`. So appealing again is `duplicate`, even after an appeal
  that allowed the whole cost.
- A `reason` or `grounds` is measured after its JSON escapes are read, and is kept as it was sent, even
  if it's all spaces. Half of a surrogate pair is `malformed`.
- The server only reads TOKENS when it starts.
- A failure that the spec doesn't list keeps its HTTP status, and its word is `full` (507),
  `unavailable` (503), `internal` (another 5xx) or `refused` (a 4xx, as for headers over 32 KB).
- PORT is 8080 and DATA is `data` if they aren't set. The server library prints `ready` and the port
  on standard output, and reads its own optional settings, such as STET_MEMORY and BACKUP_SENT.
