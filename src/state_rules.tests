// A rule that allows too much would be proved too, so these try changes that no route makes.
// They're by subject, as the rules are. state.tests has the `with_…` and `allows…` helpers, and the
// caps.
import ./roof { Ruling, Terms }

const a_year_earlier = Date { ..new_year, year: 2019 }

// This leaves `at_80_percent` at its rate, and `a_year_earlier` takes it to 75%.
const midsummer = Date { ..new_year, month: 6, day: 24 }

const on_flashing = Appeal { sequence: 0, grounds: "Flashing" }

fn approved(filed: Claim, payout: Int) -> Claim { Claim { ..filed, status: :approved, payout } }

fn appealed(filed: Claim, appeal: Appeal) -> Claim { Claim { ..filed, appeal: Frozen.of(appeal) } }

// Returns the claims on R-1, with this ruling on the first one's appeal.
fn ruled(state: State, allowed: Int, payout: Int) -> List<Claim> {
  var claims = copy state.roof("R-1").claims
  ruling = Ruling { allowed, reason: "Looked again", payout }
  claims[0] = appealed(claims[0], Appeal { ..on_flashing, ruling })
  claims
}

// Returns the claims on R-1, each rated as `at_80_percent` would be at 75%.
fn at_75_percent(state: State) -> List<Claim> {
  state.roof("R-1").claims.map(filed => Claim { ..filed, percent: 75, covered: 750 })
}

// ## Certification

test "only the desk changes who is certified" {
  var before = State {}
  before.certify("ann")
  caller = each("desk", "ann", "")
  expect allows(before, caller, state => state.certify("bob")) == (caller == "desk")
  expect allows(before, caller, state => state.decertify("ann")) == (caller == "desk")
}

// ## Registering and transferring a roof

test "only a certified installer registers a roof, and in their own name" {
  (caller, installer) = (each("ann", "bob", "desk"), each("ann", "bob", "desk"))
  expect allows(with_one_roof(), caller, state => state.register("R-2", roof_of(installer, "bob")))
    == (caller == "ann" and installer == "ann")
}

test "a new roof has no claims or transfers" {
  var claimed = roof_of("ann", "bob"), moved = roof_of("ann", "bob")
  _ = claimed.file(new_year, 1, reference: none, sequence: 0)
  moved.transfer("cat")
  expect not allows(with_one_roof(), "ann", state => state.register("R-2", each(claimed, moved)))
}

test "a roof is never removed, and keeps its installer and price" {
  (caller, installed) = (each("ann", "bob", "desk"), each(new_year, a_year_earlier))
  (installer, price) = each<(Text, Cents)>(("ann", 1_001), ("cat", 1_000))
  changed = Roof(Terms { installer, price, installed }, "bob")
  expect not allows(with_one_roof(), caller, state => state.roofs.put("R-1", changed))
  expect not allows(with_one_roof(), caller, state => state.roofs.remove("R-1"))
}

test "only its owner transfers a roof, and each transfer counts" {
  caller = each("ann", "bob", "cat", "desk")
  expect allows(with_one_roof(), caller, state => _ = state.transfer("R-1", "cat"))
    == (caller == "bob")
  expect not allows(with_one_roof(), caller, state => state.roofs.put("R-1", roof_of("ann", "cat")))
}

test "a transfer is to someone else" {
  var moved = roof_of("ann", "cat")
  moved.transfer("bob")
  expect not allows(with_one_roof(), "bob", state => state.roofs.put("R-1", moved))
}

// ## Filing a claim

test "only its owner claims on a roof, and no claim is removed" {
  caller = each("ann", "bob", "cat", "desk")
  var before = with_one_roof()
  _ = before.file("R-1", new_year, 1)
  expect allows(before, caller, state => _ = state.file("R-1", new_year, 1)) == (caller == "bob")
  expect not allows(before, caller, state => state.roofs.put("R-1", roof_of("ann", "bob")))
}

test "a void roof gets no new claim" {
  var void = with_one_roof(), claimed = with_one_roof()
  _ = claimed.file("R-1", new_year, 1)
  for owner in ["cat", "bob"] {
    _ = void.transfer("R-1", owner)
    _ = claimed.transfer("R-1", owner)
  }

  expect not allows_step(void, "bob", claimed)
}

test "an expired or exhausted roof gets no new claim" {
  expired = Claim { ..at_80_percent, date: Date { ..new_year, year: 2040 }, percent: 0, covered: 0 }
  expect not allows_claims(with_one_roof(), "bob", [expired])

  paid = each(999, 1_000)
  before = with_claim(paid, approve: true)
  claims = before.roof("R-1").claims + [Claim { ..at_80_percent, sequence: 1 }]
  expect allows_claims(before, "bob", claims) == (paid == 999)
}

test "a claimant uses a reference once on a roof" {
  var before = with_one_roof()
  _ = before.file("R-1", new_year, 5, "INV-7")
  _ = before.decide("R-1", 1, approve: each(true, false))
  claimant = each("bob", "cat")
  if claimant == "cat" { _ = before.transfer("R-1", "cat") }

  reference: Reference? = each(none, "INV-7", "inv-7")
  claims = before.roof("R-1").claims + [Claim { ..at_80_percent, sequence: 1, claimant, reference }]
  expect allows_claims(before, claimant, claims) == (claimant == "cat" or reference != "INV-7")
}

test "a new claim is pending" {
  expect allows_step(with_one_roof(), "bob", with_claim(5))
  expect not allows_step(with_one_roof(), "bob", with_claim(5, each(true, false)))
}

test "a new claim has no appeal" {
  expect not allows_claims(with_one_roof(), "bob", [appealed(at_80_percent, on_flashing)])
}

test "a new claim is queued behind all earlier ones" {
  before = with_claim(5)
  sequence = each(0, 1, 2)
  claims = before.roof("R-1").claims + [Claim { ..at_80_percent, sequence }]
  expect allows_claims(before, "bob", claims) == (sequence == 1)
  expect not allows(before, "bob", state => state.claims_filed = 0)
}

// ## A claim's rate, and correcting the date that it comes from

test "a new claim is covered at the rate for its date" {
  expect allows_claims(with_one_roof(), "bob", [at_80_percent])
  wrong = each(
    Claim { ..at_80_percent, covered: 799 },
    Claim { ..at_80_percent, covered: 801 },
    Claim { ..at_80_percent, percent: 85 },
    Claim { ..at_80_percent, percent: 75, covered: 750 },
    Claim { ..at_80_percent, date: Date { ..new_year, year: 2025 } },
    Claim { ..at_80_percent, date: Date { ..new_year, year: 2019 }, percent: 100, covered: 1_001 },
  )

  expect not allows_claims(with_one_roof(), "bob", [wrong])
}

test "a claim only gets a new rate by a correction, and not once it's approved or granted" {
  approve = each<Bool?>(none, true, false)
  var before = with_claim_at_80(approve)
  expect not allows_correction(before, new_year, at_75_percent(before))
  expect allows_correction(before, a_year_earlier, at_75_percent(before)) == (approve != true)
  if approve != false { return }

  _ = before.appeal("R-1", 1, "Flashing")
  expect allows_correction(before, a_year_earlier, at_75_percent(before))
  allowed = each(0, 1)
  _ = before.decide_appeal("R-1", 1, allowed, "Looked again")
  expect allows_correction(before, a_year_earlier, at_75_percent(before)) == (allowed == 0)
}

test "only the desk corrects a date" {
  (caller, before) = (each("ann", "bob", "desk", ""), each(with_one_roof(), with_claim_at_80()))
  expect allows(before, caller, state => _ = state.correct("R-1", a_year_earlier))
    == (caller == "desk")
}

test "a correction changes nothing else of a claim, and removes none" {
  claims: List<Claim> = each(
    [],
    [approved(at_80_percent, 800)],
    [Claim { ..at_80_percent, status: :denied }],
    [Claim { ..at_80_percent, sequence: 1 }],
    [Claim { ..at_80_percent, reference: "INV-7" }],
    [Claim { ..at_80_percent, cost: 1_000 }],
  )

  expect not allows_correction(with_claim_at_80(), midsummer, claims)
}

test "a correction doesn't transfer a roof or claim on it, even if it's the desk's own" {
  var before = with_one_roof()
  _ = before.transfer("R-1", "desk")
  is_transfer = each(true, false)
  expect not allows(before, "desk", state => {
    _ = state.correct("R-1", a_year_earlier)
    if is_transfer { _ = state.transfer("R-1", "cat") } else { _ = state.file("R-1", new_year, 1) }
  })
}

test "a correction leaves every claim at the rate for its date" {
  expect allows_correction(with_claim_at_80(), a_year_earlier, at_75_percent(with_claim_at_80()))
  before = with_claim_at_80(each(none, true, false))
  claims = before.roof("R-1").claims
  expect allows_correction(before, midsummer, claims)
  expect not allows_correction(before, a_year_earlier, claims)
  expect not allows_correction(before, Date { ..new_year, year: 2025 }, claims)
}

test "nothing more of a claim is allowed while it's at 0%" {
  (year, has_cover) = each((2005, true), (2004, false))  // at 5% and 0%
  var before = with_claim_at_80()
  pending = copy before.correct("R-1", Date { ..new_year, year }).claims[0]
  one_cent = Claim { ..approved(pending, 0), disallowed: 1_000, reason: "Gutters" }
  expect allows_claims(before, "desk", [one_cent]) == has_cover
  expect allows_claims(before, "desk", [approved(pending, pending.covered)]) == has_cover
  expect allows_claims(before, "desk", [Claim { ..pending, status: :denied }])

  _ = before.decide("R-1", 1, approve: false)
  _ = before.appeal("R-1", 1, "Flashing")
  expect allows_claims(before, "desk", ruled(before, 1, 0)) == has_cover
  expect allows_claims(before, "desk", ruled(before, 0, 0))
}

// ## Deciding a claim

test "a claim only changes when the desk decides it, once" {
  (caller, approve) = (each("ann", "bob", "desk"), each(true, false))
  expect allows_step(with_claim(5), caller, with_claim(5, approve)) == (caller == "desk")
  expect not allows_step(with_claim(5), caller, with_claim(6, approve))
  expect not allows_step(with_claim(5, approve), caller, with_claim(5, not approve))
  expect not allows_step(with_claim(5, approve), caller, with_claim(5))
}

test "a reason comes with the decision, and never changes" {
  before = with_claim(5, each(none, true, false))
  reworded = Claim { ..before.roof("R-1").claims[0], reason: "Second thoughts" }
  expect not allows_claims(before, "desk", [reworded])
}

test "an approval pays what's covered, as far as the price goes" {
  var before = with_claim(600)
  (_, second) = before.file("R-1", new_year, 600)
  first = copy before.roof("R-1").claims[0]
  payout = each(0, 399, 400)
  expect allows_claims(before, "desk", [approved(first, 600), second])
  expect not allows_claims(before, "desk", [approved(first, payout), second])

  _ = before.decide("R-1", 1, approve: true)  // This leaves 400 of the price.
  expect allows_claims(before, "desk", [approved(first, 600), approved(second, payout)])
    == (payout == 400)
}

test "an approval of part of the cost gives a reason, and pays the rate on that part" {
  before = with_claim_at_80()
  payout = each(399, 400, 401, 800)
  reason: Remark? = each(none, "Gutters")
  in_part = Claim { ..approved(at_80_percent, payout), disallowed: 500, reason }
  expect allows_claims(before, "desk", [in_part]) == (payout == 400 and reason is not none)
}

// ## Appeals

test "only its claimant appeals a claim, after a decision that didn't allow it all" {
  (caller, approve) = (each("ann", "bob", "cat", "desk"), each<Bool?>(none, true, false))
  var before = with_claim(5, approve)
  _ = before.transfer("R-1", "cat")
  expect allows_claims(before, caller, [appealed(before.roof("R-1").claims[0], on_flashing)])
    == (caller == "bob" and approve == false)
}

test "a new appeal is queued behind all earlier ones" {
  before = State { ..with_claim(5, approve: false), appeals_filed: 1 }
  sequence = each(0, 1, 2)
  claims = [appealed(before.roof("R-1").claims[0], Appeal { ..on_flashing, sequence })]
  expect allows_claims(before, "bob", claims) == (sequence == 1)
  expect not allows(before, "bob", state => state.appeals_filed = 0)
}

test "an appeal starts open, and only changes when the desk decides it, once" {
  caller = each("ann", "bob", "desk")
  denied = with_claim(5, approve: false)
  expect not allows_claims(denied, caller, ruled(denied, 5, 5))

  var before = with_appeal()
  expect allows_claims(before, caller, ruled(before, 600, 80)) == (caller == "desk")
  _ = before.decide_appeal("R-1", 1, 500, "Looked again")
  expect not allows_claims(before, caller, ruled(before, 600, 80))
  expect not allows_step(before, caller, with_appeal())
}

test "an appeal is never removed or replaced" {
  var before = with_claim(5, approve: false)
  denied = copy before.roof("R-1").claims[0]
  _ = before.appeal("R-1", 1, "Flashing")
  changed = each(
    denied,
    appealed(denied, Appeal { ..on_flashing, grounds: "Hail" }),
    appealed(denied, Appeal { ..on_flashing, sequence: 1 }),
  )

  expect not allows_claims(before, each("bob", "desk"), [changed])
}

test "deciding an appeal leaves the claim's own decision as it was" {
  var claims = ruled(with_appeal(), 600, 80)
  claims[0].reason = "Looked again"
  expect not allows_claims(with_appeal(), "desk", claims)
}

test "an appeal allows no less than its claim, and pays the rest of the rate, as far as the price goes" {
  var before = with_appeal()
  expect allows_claims(before, "desk", ruled(before, 1_001, 400))
  (allowed, payout) = each((499, 0), (500, 1), (600, 79), (600, 81), (600, 480), (1_002, 401))
  expect not allows_claims(before, "desk", ruled(before, allowed, payout))

  _ = before.file("R-1", new_year, 550)
  _ = before.decide("R-1", 2, approve: true)  // This leaves 50 of the price.
  expect allows_claims(before, "desk", ruled(before, 600, 50))
  expect not allows_claims(before, "desk", ruled(before, 600, 49))
}
