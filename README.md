# Roof Warranty Claim Desk

An HTTP service where certified installers register roofs, owners claim repairs, and a warranty desk
decides the claims. SPEC.md has its routes and rules.

## Running it
`stet build` writes the program to tmp/main. It listens on 127.0.0.1, and keeps its data in DATA.
Real tokens should be random, and at least 16 bytes long.

    PORT=8080 DATA=data TOKENS=desk:d-token,ann:a-token,bob:b-token tmp/main

In another shell, certify Ann, register Bob's roof, claim a repair and approve it, which pays 800:

    call() { curl -X "$2" "127.0.0.1:8080$3" -H "authorization: Bearer $1" --json "$4"; echo; }
    call d-token PUT /installers/ann '{"certified":true}'
    call a-token POST /roofs '{"serial":"R-1","owner":"bob","price":1000000,"installed":"2020-02-29"}'
    call b-token POST /roofs/R-1/claims '{"date":"2025-02-28","cost":1001}'
    call d-token POST /roofs/R-1/claims/1/decision '{"approve":true}'

The data is held in memory too. With 100,000 roofs and 2 million claims, the server took 280 MB and
restarted in under a second. That suggests about 1.3 GB for the 10 million claims that the caps
allow, so give such a desk 3 GB.

## What's proved
- **P1.** For any nonnegative age and cost, the covered amount is exactly R4's, and never above the
  cost. A roof's age is R3's count of anniversaries. (src/coverage.stet)
- **P2.** Approval is allowed exactly when a claim is pending. It gives R6's payout, and a new `paid`
  that's the old one plus the payout, and never above the price. (src/coverage.stet)
- A roof's `paid` is always the sum of its payouts, and at most its price. Only an approved claim has
  a payout, and that's never more than its cost. (src/roof.stet)
- A roof accepts a transfer, a claim or a decision exactly when R5 to R7 and its cap of 100 claims
  allow, and works out the covered amount and the payout as P1 and P2 say. (src/roof.stet)
- Whichever route saves it: only the desk changes who is certified, only a certified installer
  registers a roof, and only its owner transfers it or claims on it, and neither after the second
  transfer. A claim starts as pending, and only changes when the desk decides it, once. No roof or
  claim is removed, and a roof's installer, price and date never change. (src/state_rules.stet)
- `GET /roofs/{serial}` succeeds for nobody but the desk, the installer and the owner, and
  `GET /pending` for nobody but the desk. (src/routes.stet)

The proofs take the server library's word for who is calling and for what the store does.

## What's only tested
- **P3** and **P4:** simultaneous callers, kills, power failures and a failing disk, in simulation
  (src/promises.tests), and a kill of the built program under load (test/kill_under_load.py).
- Reading a request, passing its values to the proved functions, and writing the reply.
- Which error word a refusal gets, their order, and that a refused call changes nothing.
- Which claims are in the pending list, and their order.
- The caps on installers and roofs. slow/fill_to_the_caps.py also reaches them on the built program.
