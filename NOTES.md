# Notes

## Open questions about the spec
- **Should a POST that looks forged be refused, even with a good token?** The spec has no such
  failure, but one is `unauthorized` if it has a cookie, comes from another site's page and isn't
  labelled `application/json`. That's the server library's check. Nobody signs in by cookie, so it
  could safely be off, but `Config.cross_site_writes` needs server/origins, which isn't in this kit.
- **Should guessing at tokens be limited?** It is here, though the spec has only 401. After 30 wrong
  tokens under 16 bytes from one public address in `x-forwarded-for`, that address gets 429 for any
  token so short, even a right one. Longer tokens are never limited.
- **May the desk decide its own claim?** Nothing bars the desk from being certified or from owning a
  roof, so it may.
- **May an outsider count a roof's claims?** The spec puts `not_found` ahead of `forbidden`, for a
  claim as for a roof. So anyone with a token can learn that a serial is used, and can count its
  claims by trying to decide each number. The server follows the spec.
- **Is the year 0000 real?** RFC 3339 allows it, so it's accepted, as a leap year.

## What must always hold
1. A roof never pays out more than its installed price, and `paid` is the sum of its payouts. An
   approval pays all that's covered, as far as the price goes.
2. A claim is covered at exactly the rate for the roof's age on the claim's date, and never for more
   than the repair cost.
3. A claim is decided once, by the desk, and the decision never changes.
4. Only a certified installer registers a roof, and only its owner transfers it or claims on it. A
   roof starts with no claims or transfers.
5. A warranty survives one transfer. After the second, it takes no new claim and no transfer.
6. Only the desk, the installer and the current owner can see a roof. Others can only learn that it
   exists, and how many claims it has.
7. What the server has acknowledged is never lost, and a refused call changes nothing.
8. No cap is ever passed, even when callers race for the last place.
9. However often a claimant sends a claim with one reference, even at the same moment or across a
   restart, the roof gets it at most once.
10. Void roofs never count toward the 10,000 that someone may own, and a seller's claims never count
    toward the buyer's 100.

## Other rules that a user would notice
- If a body repeats a field, the last value counts. A body that begins with a byte-order mark, or
  isn't UTF-8, is `malformed`. It's read as JSON whatever its content type.
- HEAD is an unknown method. A path is `not_found` if it has a final slash, can't be decoded, has a
  control character, or writes a claim's number in another way, such as `01`. A name's `;` may be
  `not_found` too, unless it's sent as `%3B`. A query is ignored.
- An `idempotency-key` header is ignored. Only its `reference` marks a claim as a repeat.
- Certifying someone who is certified already succeeds, even at the cap of 1,000.
- A claim whose covered amount rounds down to 0 is still filed.
- The server reads TOKENS when it starts. Whoever is next given a name gets its roofs and claims, and
  its certification unless the desk has removed that.
- A failure that the spec doesn't list keeps its HTTP status, and its word is `full` (507),
  `unavailable` (503), `internal` (another 5xx) or `refused` (a 4xx, as for headers over 32 KB).
- PORT is 8080 and DATA is `data` if they aren't set. The server library prints `ready` and the port
  on standard output, and reads its own optional settings, such as STET_MEMORY and BACKUP_SENT.
