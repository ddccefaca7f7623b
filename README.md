# Roof Warranty Claim Desk

An HTTP service where certified installers register roofs, owners claim repairs, and a warranty desk
decides the claims and hears appeals. SPEC.md has its routes and rules.

## Running it
`stet build` writes the program to tmp/main. It listens on 127.0.0.1, and keeps its data in DATA.
Real tokens should be random, and at least 16 bytes long.

    PORT=8080 DATA=data TOKENS=desk:d-token,ann:a-token,bob:b-token tmp/main

In another shell, certify Ann, register Bob's roof, claim a repair and approve it, which pays 800:

    call() { curl -X "$2" "127.0.0.1:8080$3" -H "authorization: Bearer $1" --json "$4"; echo; }
    call d-token PUT /installers/ann '{"certified":true}'
    call a-token POST /roofs '{"serial":"R-1","owner":"bob","price":1000000,"installed":"2020-02-29"}'
    call b-token POST /roofs/R-1/claims '{"date":"2025-02-28","cost":1001}'
    call d-token POST /roofs/R-1/claims/1/decision '{"approve":true}'

From a browser, send `content-type: application/json`. Without it, a POST that has a cookie and comes
from another site's page is `unauthorized`, even with a good token.

### Names
A name in a `name:token` pair is 1 to 255 bytes of UTF-8, with no space at either end, and no comma,
colon, double quote, brace or ASCII control character. TOKENS may also be a JSON object that maps each
token to a name, as in `{"d-token":"desk"}`. A name there may have that punctuation, with `}` written
as `\u007d`. If TOKENS can't be read in either form, the server won't start, and quotes none of it,
since any part might be a token.

A name that has a `/` also can't have `.` or `..` as one of its pieces, when it's split at each `/`,
`\` and `;`. No path could certify it. So `a/b`, `a/b.c` and `..` are allowed, but `a/../b`, `./a` and
`a/b;.` aren't. Given one of those, the server exits with 2 and gives the name on standard error, where
a backslash is written `\x5c`.

### Resending a claim
After a lost reply or a 5xx, a claim may or may not have been filed. So give each repair a `reference`
of its own from the first try, such as its invoice's number, and resend with the same one:

    call b-token POST /roofs/R-1/claims '{"date":"2025-06-15","cost":5000,"reference":"INV-7"}'

201 means that it's filed now, and 409 `duplicate` that you had already filed one with that reference,
which `GET /roofs/R-1` shows. A reference is 1 to 40 ASCII letters, digits or hyphens, and is
case-sensitive. It stays used even if its claim is denied. Without one, each repeat is a separate
claim, and could be paid again.

### An appeal
Bob claims a $6,000 bill at 70% cover. Say that it gets number 3, as it does after the calls above.
The desk leaves out $2,500 of gutters, and so pays $2,450:

    call b-token POST /roofs/R-1/claims '{"date":"2026-03-01","cost":600000}'
    call d-token POST /roofs/R-1/claims/3/decision '{"approve":true,"allowed":350000,"reason":"Gutters are not covered"}'

A claim's decision with any other field, such as a misspelled `alowed`, is `malformed` and pays nothing.

Bob reads the reason and appeals. He could do both even if he had sold the roof:

    call b-token GET /roofs/R-1/claims/3
    call b-token POST /roofs/R-1/claims/3/appeal '{"grounds":"$1,000 of that line is flashing"}'

The desk finds the appeal on its list, and gives the new total that it allows, which pays $700 more:

    call d-token GET /appeals
    call d-token POST /roofs/R-1/claims/3/appeal/decision '{"allowed":450000,"reason":"Flashing is covered"}'

The claim keeps its first decision, so add the two payouts to get all that it paid. It now ends:

    "status":"approved","allowed":350000,"reason":"Gutters are not covered","payout":245000,
    "appeal":{"grounds":"$1,000 of that line is flashing","status":"granted","allowed":450000,
              "reason":"Flashing is covered","payout":70000}}

Allowing 350000 again would have dismissed the appeal. Either way, there's no second one.

### Correcting a date
Ann types 2012 for 2021, so Bob's repair is covered at 35%:

    call a-token POST /roofs '{"serial":"R-3","owner":"bob","price":900000,"installed":"2012-05-10"}'
    call b-token POST /roofs/R-3/claims '{"date":"2026-05-09","cost":10001}'

The desk puts the date right, which is safe to resend. The reply is the roof, whose pending claim now
has `"percent":80,"covered":8000`:

    call d-token PUT /roofs/R-3/installed '{"installed":"2021-05-10"}'

A denied claim gets the new rate too, unless its appeal was granted, and a later grant pays at that
rate. A claim that falls to 0% can't be approved or have its appeal granted, which is 409 `expired`.
So a mistyped correction that takes it there can still be put right.

**Correct the date before approving a claim or granting its appeal.** Either fixes the claim's rate, so
a date that would give it another is refused as 409 `decided`. A date that's after one of the roof's
claims is `malformed`.

### Paging through the lists
`GET /pending` and `GET /appeals` each give the earliest 100 at most. For the next page, name the last
claim of the one before, and go on until a page is empty:

    call d-token GET /pending/after/R-1/2
    call d-token GET /appeals/after/R-1/3

That works even if the claim or its appeal has been decided since, so the desk can decide as it goes.

### Limits to know about
- Any claim that's dated before a corrected date blocks the correction, even a denied one.
- A reference only marks one claimant's repeats, so only the desk can catch a buyer who claims the
  seller's invoice.
- A price or an owner can't be corrected. Passing a roof to the right owner counts as a transfer.
- Expired roofs count toward an owner's 10,000.
- A name that's used again in TOKENS inherits its roofs and claims, and its certification unless the
  desk has removed that.

### Upgrading
Data from any earlier build opens as it is, and any approvals or grants at 0% stay as they are. In data
from before appeals, approvals allowed their whole cost, and denials can be appealed. Take a backup
first, since a build from before appeals refuses data that has a reason or an appeal.

### Memory
The data is held in memory too, and should fit in half of what the server has. The caps allow 100,000
roofs and 20 million claims. With that many, references of 40 bytes, names of 6 and no reasons or
appeals, the server took 4.7 GB and restarted in under 25 seconds. The list of pending claims adds
0.35 GB if it has them all. Give such a desk 10 GB. Each claim holds its claimant's name, so allow
40 MB more for each further byte in a typical name.

Reasons and grounds add about their own length, and an appeal about 100 bytes besides. The first two
columns were measured on a million claims, with texts of the full 300 bytes, and the last is scaled
up from that.

| Each claim has | A million claims add | And restart later by | At the caps, give the server |
|---|---|---|---|
| a reason | 0.3 GB | 2.5 s | 22 GB |
| a reason, and a decided appeal | 1.05 GB | 6 s | 52 GB |

## What's proved
**The arithmetic** (src/coverage.stet, src/roof.stet)
- **P1.** For any nonnegative age and cost, the covered amount is exactly R4's, and never above the
  cost. A roof's age is R3's count of anniversaries.
- **P2.** The approval function allows exactly a claim that's pending. It pays what's due, as far as
  the price goes, and gives a new `paid` that's the old one plus the payout, and never above the price.
  The refusal at 0% is a rule of its own, below.
- A roof's `paid` is always the sum of its claims' and appeals' payouts, and at most its price. Only
  an approved claim has a payout of its own.
- A claim and its appeal together pay the claim's rate on the amount last allowed. They pay less only
  if nothing is left of the price, and never more than `covered` or the cost.
- No appeal takes money back. One that's open or dismissed pays nothing.

**What's saved, whichever route saves it** (src/state_rules.stet). These are checked at every change
as well, and no change may skip their proofs.
- Only the desk changes who is certified, and only a certified installer registers a roof.
- A new roof has no claims or transfers, and has paid nothing. No roof or claim is removed, and a
  roof's installer and price never change.
- Only the desk changes a roof's date. That leaves its `paid`, owner, transfers and claims as they
  were, except for the percent and covered amount of claims that are neither approved nor granted on
  appeal. Afterward no claim is dated before the installation, and each, decided or not, has R4's
  percent and covered amount by the new date.
- Only its owner transfers a roof or claims on it, and neither after the second transfer. A transfer
  is to someone else, and always counts.
- A new claim is pending, has no appeal, is dated no earlier than the installation, has R4's percent
  and covered amount for its date, and is queued behind all earlier claims. An expired or exhausted
  roof gets none.
- A new claim never has the reference of another by the same claimant on the same roof.
- Apart from its appeal or a correction, a claim only changes when the desk decides it, once. An
  approval pays exactly R6's payout, and has a reason if it allows just part of the cost.
- Only its claimant appeals a claim, once, and only after a decision that didn't allow it all. The
  appeal starts open, and is queued behind all earlier ones.
- An appeal only changes when the desk decides it, once. That allows from the claim's `allowed` to its
  cost, and pays exactly R9's payout.
- No claim is newly approved, and no appeal newly granted, at 0%.
- No change goes past any of the five caps.

**What's accepted** (src/state.stet, src/roof.stet). These hold once a route has accepted the caller
and read the body.
- Certifying, registering, correcting, transferring, filing, deciding, appealing and deciding an appeal
  are refused only when R2, R5 to R10 or a cap says so. R10 does refuse a correction that would change
  the rate of a claim that's approved or granted, and a denial alone never makes one `decided`.
- Each stores the values that it was given, and changes no other installer or roof. A decision or an
  appeal changes no other claim.
- Correcting a roof to the date that it has leaves it as it was.
- Void roofs never count toward an owner's 10,000, nor a seller's claims toward the buyer's 100.

**What's shown** (src/routes.stet, src/replies.stet, src/state.stet)
- `GET /roofs/{serial}` succeeds for nobody but the desk, the installer and the owner, and
  `GET /pending`, `GET /appeals` and their later pages for nobody but the desk.
- The reply that's prepared for a roof has its exact fields and claims. Anyone who may not see the roof
  gets the same `forbidden`, whatever it holds.
- The reply that's prepared for one claim has its exact fields and appeal. It's only for its claimant
  and those who may see the roof, so a seller gets the same `forbidden` for any of the buyer's claims.
- A page of the pending list has at most 100 claims. Each is a stored claim that's pending and was
  filed after the page's starting point, and they're in the order of filing. An empty page would meet
  that too: that it has the earliest ones, once each, is only tested, and so is finding the starting
  point. The same goes for a page of open appeals, in the order of appealing.

**Where the proofs stop**
- What's accepted and what's shown are proved of the functions that the routes call, except for who
  may use the five GETs above. That a route passes on the right caller, roof and values, adds no
  wrong refusal and sends the answer unchanged is only tested.
- That a valid call never ends in an internal error (500) is only tested. A full disk or memory can
  also refuse a valid change.
- The proofs take the server library's word for who is calling and for what the store does, including
  its counts of each person's roofs.
- The rules on what's saved judge each change, and don't go back over what was saved before.

## What's only tested
- **P3** and **P4:** simultaneous callers, kills, power failures and a failing disk, in simulation
  (src/promises.tests), and a kill of the built program under load (test/kill_under_load.py). Drawn
  races have to give the replies of calls that are made one at a time (src/against_model.tests).
- That a claim which is resent at the same moment, or after a kill or a power failure, is filed
  exactly once (src/promises.tests).
- That exactly one counts of several appeals of a claim at the same moment, or of several decisions on
  an appeal, and that a retry after a failure pays once (src/promises.tests).
- That an acknowledged correction survives a kill or a power failure, and that one which races with a
  claim or a decision leaves every claim at the right rate (src/promises.tests).
- That paging reaches every claim or appeal that's still waiting, once each and in order, while others
  are filed and decided, and across a power failure (src/paging.tests).
- That each page comes within a second with 100,000 roofs waiting. slow/page_through_every_roof.py
  checks that, and has to be run by hand.
- That a claim's decision refuses unknown fields, and that every other body ignores them
  (src/against_model.tests).
- That data from before appeals opens, and can be appealed and corrected (test/open_data_before_appeals.py), and
  that older approvals and grants at 0% stay as they are (test/open_approvals_at_0.py).
- That exactly one caller wins a race for the last place under a cap, and the rest get `limit`.
  test/race_for_the_caps.py tries four caps on the built program. The cap of 100,000 roofs is raced
  in slow/fill_to_the_caps.py, which has to be run by hand.
- Reading a request, passing its values to the proved functions, and writing the reply as JSON. Which
  error word a refusal gets, their order, and that a refused call changes nothing. These have
  examples, and replies to drawn requests are compared with a plain model of the spec
  (src/model.tests), which leaves out the caps and the limit on a body.
- That no route tells an outsider a roof's owner, its claims' costs and decisions, or whether it's
  void or exhausted (src/privacy.tests). The spec does let them learn that a serial is used, and how
  many claims it has. How long a reply takes isn't tested.
- That no route tells a seller the buyer's costs, reasons or appeals, or whether the roof is void or
  exhausted (src/privacy.tests). The exception is a payout of their own that the price cuts short,
  which the spec lets them see.
- That a browser's cookies and origin don't let a stranger in, or keep out a call that's labelled as
  JSON (src/main.tests).
- That someone who has left TOKENS can be decertified, and that any other use of their name is
  `malformed` (src/routes.tests, src/against_model.tests).
- That the server starts with just the names that can be certified. src/main.tests tries short names
  made of dots, slashes and other pieces that have a meaning in a path.
- That each rule on saved data refuses a bad change (src/state_rules.tests, src/state.tests).
