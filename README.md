# Roof Warranty Claim Desk

This is an HTTP service that keeps track of roof warranties and works out what each repair is paid.
A certified installer registers a roof, its owner claims for repairs, and the warranty desk approves
or denies each claim. An owner who isn't allowed the whole bill may appeal once.

The warranty covers 100% of a repair in the roof's first year. That rate falls by 5 points on each
anniversary of the installation, so the warranty expires after 20 years. A roof never pays out more in
total than its installed price. Its warranty survives one transfer to a new owner, and a second makes
it void. **All money is in whole cents,** and payouts are rounded down.

SPEC.md has every route and rule, and NOTES.md lists what must always hold.

## Paying a claim
Build the server and start it. It listens on 127.0.0.1, and keeps its data in the folder DATA. TOKENS
gives each person a name and a token, and whoever is named `desk` is the warranty desk. Real tokens
should be random, and at least 16 bytes long.

    stet build
    PORT=8080 DATA=data TOKENS=desk:d-token,ann:a-token,bob:b-token tmp/main

In another shell, define `call`, which takes a token, a method, a path and a body. The examples on this
page run in order, starting from an empty DATA.

    call() { curl -s -X "$2" "127.0.0.1:8080$3" -H "authorization: Bearer $1" --json "$4"; echo; }

The desk certifies Ann as an installer, and she registers Bob's roof, which cost $10,000:

    call d-token PUT /installers/ann '{"certified":true}'
    call a-token POST /roofs '{"serial":"R-1","owner":"bob","price":1000000,"installed":"2020-02-29"}'

Bob claims for a repair that cost $10.01. The desk finds the claim on its list, and approves it:

    call b-token POST /roofs/R-1/claims '{"date":"2025-02-28","cost":1001}'
    call d-token GET /pending
    call d-token POST /roofs/R-1/claims/1/decision '{"approve":true}'

The roof was four years old on the claim's date, so the rate is 80%. That share of 1,001 cents rounds
down to a payout of 800 cents, or $8. The last reply is:

    {"serial":"R-1","number":1,"claimant":"bob","reference":null,"date":"2025-02-28","cost":1001,
     "percent":80,"covered":800,"status":"approved","allowed":1001,"reason":null,"payout":800,
     "appeal":null}

## Other jobs
### Allowing part of a bill, and hearing an appeal
A year later, Bob claims for a $6,000 bill, and the rate is 70%. The desk leaves out $2,500 of gutters,
and so pays 70% of $3,500, which is $2,450:

    call b-token POST /roofs/R-1/claims '{"date":"2026-03-01","cost":600000}'
    call d-token POST /roofs/R-1/claims/2/decision '{"approve":true,"allowed":350000,"reason":"Gutters are not covered"}'

A claim's decision with any other field, such as a misspelled `alowed`, is `malformed` and pays nothing.

Bob reads the reason and appeals. He could do both even if he had sold the roof:

    call b-token GET /roofs/R-1/claims/2
    call b-token POST /roofs/R-1/claims/2/appeal '{"grounds":"$1,000 of that line is flashing"}'

The desk finds the appeal on its list, and gives the new total that it allows, which pays $700 more:

    call d-token GET /appeals
    call d-token POST /roofs/R-1/claims/2/appeal/decision '{"allowed":450000,"reason":"Flashing is covered"}'

The claim keeps its first decision, so add the two payouts to get all that it paid. It now ends:

    "status":"approved","allowed":350000,"reason":"Gutters are not covered","payout":245000,
    "appeal":{"grounds":"$1,000 of that line is flashing","status":"granted","allowed":450000,
              "reason":"Flashing is covered","payout":70000}}

Allowing 350000 again would have dismissed the appeal. Either way, there's no second one.

### Resending a claim
After a lost reply or a 5xx, a claim may or may not have been filed. So give each repair a `reference`
of its own from the first try, such as its invoice's number, and resend with the same one:

    call b-token POST /roofs/R-1/claims '{"date":"2025-06-15","cost":5000,"reference":"INV-7"}'

201 means that it's filed now, and 409 `duplicate` that you had already filed one with that reference,
which `GET /roofs/R-1` shows. A reference is 1 to 40 ASCII letters, digits or hyphens, and is
case-sensitive. It stays used even if its claim is denied. Without one, each repeat is a separate
claim, and could be paid again.

### Correcting a date
Ann types 2012 for 2021, so Bob's repair is covered at 35%:

    call a-token POST /roofs '{"serial":"R-2","owner":"bob","price":900000,"installed":"2012-05-10"}'
    call b-token POST /roofs/R-2/claims '{"date":"2026-05-09","cost":10001}'

The desk puts the date right, which is safe to resend. The reply is the roof, whose pending claim now
has `"percent":80,"covered":8000`:

    call d-token PUT /roofs/R-2/installed '{"installed":"2021-05-10"}'

A denied claim gets the new rate too, unless its appeal was granted, and a later grant pays at that
rate. A claim that falls to 0% can't be approved or have its appeal granted, which is 409 `expired`.
So a mistyped correction that takes it there can still be put right.

**Correct the date before approving a claim or granting its appeal.** Either fixes the claim's rate, so
a date that would give it another is refused as 409 `decided`. A date that's after one of the roof's
claims is `malformed`.

### Paging through the lists
`GET /pending` and `GET /appeals` each give the earliest 100 at most. For the next page, name the last
claim of the one before, and go on until a page is empty:

    call d-token GET /pending/after/R-1/3
    call d-token GET /appeals/after/R-1/2

That works even if the claim or its appeal has been decided since, so the desk can decide as it goes.

## Limits to know about
- Any claim that's dated before a corrected date blocks the correction, even a denied one.
- A reference only marks one claimant's repeats, so only the desk can catch a buyer who claims the
  seller's invoice.
- A price or an owner can't be corrected. Passing a roof to the right owner counts as a transfer.
- Expired roofs count toward an owner's 10,000.
- A name that's used again in TOKENS inherits its roofs and claims, and its certification unless the
  desk has removed that.

## What's proved
The compiler proves the statements in this section for every input, and not just for examples.
`stet prove --thorough` checks them.

### The sums are right
- A roof's age is the number of its anniversaries that have come by the claim's date. The rate for an
  age is 100% less 5 points a year, and never below 0%. The covered amount is that share of the cost,
  rounded down, and is never more than the cost.
- Only a pending claim can be approved. An approval pays the claim's rate on the amount that the desk
  allows, or what's left of the roof's price if that's less.
- A claim and its appeal together pay the claim's rate on the amount last allowed. They pay less only
  if nothing is left of the price, and never more than the covered amount.
- A claim that isn't approved has no payout of its own, and an appeal that's open or dismissed pays
  nothing. No appeal takes money back.
- A roof's `paid` is always the sum of its claims' and appeals' payouts, and is never above its price.

These proofs are in src/coverage.stet and src/roof.stet, and include the spec's promises P1 and P2.

### No route can save a change that breaks a rule
- **Installers.** Only the desk changes who is certified, and only a certified installer registers a
  roof.
- **Roofs.** A new roof has no claims or transfers, and has paid nothing. No roof or claim is ever
  removed, and a roof's installer and price never change. Only its owner transfers a roof, to someone
  else. Each transfer counts, and there's no third.
- **Filing.** Only its owner claims on a roof, and not if the warranty is void, had expired by the
  claim's date or has paid out its whole price. A new claim is pending, has no appeal, and is queued
  behind all earlier claims. One claimant never uses a reference twice on a roof.
- **Rates.** A new claim is dated no earlier than the installation, and has the right rate and covered
  amount for its date. Those two only change when the installation date is corrected, and never once
  the claim is approved or its appeal granted. Nobody can approve a claim or grant its appeal at 0%.
- **Corrections.** Only the desk corrects a date, and that changes nothing else of the roof but its
  claims' rates and covered amounts. Afterward no claim is dated before the installation, and every
  claim has the right rate and covered amount by the new date.
- **Decisions.** Apart from its rate and its appeal, a claim only changes when the desk decides it,
  which happens once. An approval pays exactly what's described above, and has a reason if it allows
  just part of the cost.
- **Appeals.** Only its claimant appeals a claim, once, and only after a decision that didn't allow the
  whole cost. The appeal starts open, is queued behind all earlier appeals, and only changes when the
  desk decides it, once. The desk then allows no less than it did at first, and no more than the cost.
  The appeal pays the rate on that new total, less the claim's own payout, as far as the price goes.
- **Caps.** No change goes past any of the spec's five caps on installers, roofs and claims.

These rules are in src/state_rules.stet. The server also checks them at every change, and no change
may skip their proofs.

### A valid change is accepted, and stored as it was given
Once a route has accepted the caller and read the body, the following hold.
- Certifying, registering, correcting, transferring, filing, deciding, appealing and deciding an appeal
  each succeed unless the spec gives a reason to refuse them.
- Each stores the values that it was given, and changes no other installer or roof. A decision or an
  appeal changes no other claim.
- Correcting a roof to the date that it already has leaves it as it was. A denial alone never makes a
  correction fail as `decided`.
- Void roofs never count toward an owner's cap of 10,000, and a seller's claims never count toward the
  buyer's cap of 100.

These proofs are in src/state.stet and src/roof.stet.

### A reply is exact, and is only for those who may see it
- `GET /roofs/{serial}` succeeds for nobody but the desk, the roof's installer and its owner. The two
  lists and their later pages succeed for nobody but the desk.
- The reply that's prepared for a roof has its exact fields and claims. Anyone who may not see the roof
  gets the same `forbidden`, whatever it holds.
- The reply that's prepared for one claim has its exact fields and appeal. It's only for its claimant
  and those who may see the roof, so a seller gets the same `forbidden` for any of the buyer's claims.
- A page of either list has at most 100 claims. Each is a stored claim that's waiting on that list and
  comes after the page's starting point, and they're in order. An empty page would meet that too, so
  it's only tested that a page has the earliest ones, once each, and starts at the right point.

These proofs are in src/routes.stet, src/replies.stet and src/state_lists.stet.

### Where the proofs stop
- The last two groups are proved of the functions that the routes call, except for who may read a roof
  or a list. It's only tested that a route passes on the right caller, roof and values, adds no wrong
  refusal, and sends the answer unchanged.
- It's only tested that a valid call never ends in an internal error (500). A full disk or memory can
  also refuse a valid change.
- The proofs take the server library's word for who is calling and for what the store does, including
  its counts of each person's roofs.
- The rules on saved data judge each change, and don't go back over what was saved before.

## What's only tested
`stet test --thorough --scripts` runs these tests, except for the two scripts in slow/, which have to
be run by hand. The top of each script says how.

### Simultaneous callers and failures
These include the spec's promises P3 and P4. They're simulated in src/promises.tests, unless another
file is named.
- When callers race, a claim is decided once, is appealed once and has its appeal decided once, and the
  payouts add up to `paid`. Random races give the replies of calls that are made one at a time
  (src/against_model.tests).
- An acknowledged change survives a kill, a power failure or a failing disk, and a decision that's
  retried afterward pays once. test/kill_under_load.py also kills the built server under load.
- A claim that's resent with its reference is filed exactly once, whether it's resent at the same
  moment or after a kill or a power failure.
- A correction that races with a claim or a decision leaves every claim at the right rate.
- Exactly one caller wins a race for the last place under a cap, and the rest get `limit`.
  test/race_for_the_caps.py tries four caps on the built server, and slow/fill_to_the_caps.py tries
  the cap of 100,000 roofs.

### Requests and replies
- The server reads requests and writes JSON as the spec says, each refusal has the spec's word and
  order, and a refused call changes nothing. These have examples, including the owner's own
  (src/examples.tests). Replies to random requests are also compared with a plain model of the spec
  (src/model.tests), which leaves out the caps and the limit on a body.
- A claim's decision refuses unknown fields, and every other body ignores them
  (src/against_model.tests).
- Paging reaches every claim or appeal that's still waiting, once each and in order, while others are
  filed and decided, and across a power failure (src/paging.tests). Each page comes within a second
  with 100,000 roofs waiting (slow/page_through_every_roof.py).

### Privacy and access
- No route tells an outsider a roof's owner, its claims' costs and decisions, or whether it's void or
  has paid out its price (src/privacy.tests). The spec does let them learn that a serial is used, and
  how many claims it has. How long a reply takes isn't tested.
- No route tells a seller the buyer's costs, reasons or appeals, or whether the roof is void or has
  paid out its price (src/privacy.tests). The exception is a payout of their own that the price cuts
  short, which the spec lets them see.
- A browser's cookies and origin don't let a stranger in, or keep out a call that's labelled as JSON
  (src/main.tests).
- Someone who has left TOKENS can be decertified, and any other use of their name is `malformed`
  (src/routes.tests, src/against_model.tests).
- The server starts with just the names that can be certified. src/main.tests tries short names made
  of dots, slashes and other pieces that have a meaning in a path.

### Saved data
- Data from before appeals opens, and can be appealed and corrected
  (test/open_data_before_appeals.py). Older approvals and grants at 0% stay as they are
  (test/open_approvals_at_0.py).
- Each rule on saved data refuses a bad change (src/state_rules.tests, src/state.tests).

## Running a real desk
### Names in TOKENS
A name in a `name:token` pair is 1 to 255 bytes of UTF-8, with no space at either end, and no comma,
colon, double quote, brace or ASCII control character. TOKENS may also be a JSON object that maps each
token to a name, as in `{"d-token":"desk"}`. A name there may have that punctuation, with `}` written
as `\u007d`. If TOKENS can't be read in either form, the server won't start, and quotes none of it,
since any part might be a token.

A name that has a `/` also can't have `.` or `..` as one of its pieces, when it's split at each `/`,
`\` and `;`. No path could certify it. So `a/b`, `a/b.c` and `..` are allowed, but `a/../b`, `./a` and
`a/b;.` aren't. Given one of those, the server exits with 2 and gives the name on standard error, where
a backslash is written `\x5c`.

### Calls from a browser
From a browser, send `content-type: application/json`. Without it, a POST that has a cookie and comes
from another site's page is `unauthorized`, even with a good token.

### Upgrading
Data from any earlier build opens as it is, and any approvals or grants at 0% stay as they are. In data
from before appeals, approvals allowed their whole cost, and denials can be appealed. Take a backup
first, since a build from before appeals refuses data that has a reason or an appeal.

### Memory
The data is held in memory too, and should fit in half of what the server has. The caps allow 100,000
roofs and 20 million claims. With that many, references of 40 bytes, names of 6 and no reasons or
appeals, the server took 4.7 GB and restarted in under 25 seconds. The list of pending claims adds
0.35 GB if it has them all. Give such a desk 10 GB. Each claim holds its claimant's name, so allow
40 MB more for each further byte in a typical name.

Reasons and grounds add about their own length, and an appeal about 100 bytes besides. The first two
columns were measured on a million claims, with texts of the full 300 bytes, and the last is scaled
up from that.

| Each claim has | A million claims add | And restart later by | At the caps, give the server |
|---|---|---|---|
| a reason | 0.3 GB | 2.5 s | 22 GB |
| a reason, and a decided appeal | 1.05 GB | 6 s | 52 GB |
