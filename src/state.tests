import ./roof { Ruling, Terms, forged, redated }

const new_year = Date { year: 2020, month: 1, day: 1 }
const a_year_earlier = Date { ..new_year, year: 2019 }

fn roof_of(installer: Str, owner: Str) -> Roof {
  Roof(Terms { installer, price: 1_000, installed: new_year }, owner)
}

// ## The caps
// Each is tested twice: a call past it is refused, and so is a change that skips that check.

// Says whether the rules would let this roof's installer add it, with no check of the caps.
fn allows_unchecked(state: State, roof: Roof) -> Bool {
  var before = copy state
  before.certify(roof.terms.installer)
  allows(before, roof.terms.installer, after => after.roofs.insert("unchecked", roof))
}

test "at most 1,000 installers are certified at once" {
  var state = State {}
  for i in 0..1_000 { state.certify("installer-{i}") }
  expect state.certify("late") fails :limit
  expect not allows(state, "desk", after => after.installers.put("late", Certificate {}))

  state.certify("installer-0")  // They already have their place.
  state.decertify("installer-1")
  state.certify("late")
  expect state.is_certified("late") and not state.is_certified("installer-1")
}

test "one caller registers at most 10,000 roofs" {
  var state = State {}
  for i in 0..10_000 { state.register("R-{i}", roof_of("ann", "owner-{i}")) }
  expect state.register("late", roof_of("ann", "bob")) fails :limit
  expect not allows_unchecked(state, roof_of("ann", "bob"))
  expect state.register("R-0", roof_of("ann", "bob")) fails :duplicate
  expect allows_unchecked(state, roof_of("cat", "ann"))
  state.register("late", roof_of("cat", "ann"))
}

test "one caller owns at most 10,000 roofs that aren't void" {
  var state = State {}
  for i in 0..10_000 { state.register("R-{i}", roof_of("installer-{i}", "bob")) }
  expect state.register("late", roof_of("ann", "bob")) fails :limit
  expect not allows_unchecked(state, roof_of("ann", "bob"))
  state.register("late", roof_of("bob", "cat"))
  expect state.transfer("late", "bob") fails :limit
  expect not allows(
    state,
    "cat",
    after => _ = after.roofs.update("late", roof => roof.transfer("bob")),
  )
  expect state.roof("late").owner == "cat"

  _ = state.transfer("R-0", "cat")  // This makes room for one.
  _ = state.transfer("late", "bob")
  expect state.register("later", roof_of("ann", "bob")) fails :limit

  // A second transfer needs none of the buyer's places, and frees one of the seller's.
  expect allows(state, "cat", after => _ = after.transfer("R-0", "bob"))
  _ = state.transfer("R-0", "bob")
  _ = state.transfer("late", "ann")
  state.register("later", roof_of("ann", "bob"))
  expect state.register("last", roof_of("ann", "bob")) fails :limit
  expect state.transfer("late", "bob") fails :void
}

test "others can't fill an owner's places with void roofs" {
  var state = State {}
  for i in 0..10_000 {
    state.register("R-{i}", roof_of("ann", "ann"))
    for buyer in ["bob", "cat"] { _ = state.transfer("R-{i}", buyer) }
  }

  state.register("real", roof_of("dan", "cat"))
  expect state.roof("real").owner == "cat"

  // They still count toward their installer's 10,000.
  expect state.register("late", roof_of("ann", "bob")) fails :limit
}

test "there are at most 100,000 roofs" {
  set_time_limit(120s)
  var state = State {}
  for i in 0..100_000 {
    state.register("R-{i}", roof_of("installer-{i % 20}", "owner-{i % 20}"))
  }

  for buyer in ["bob", "cat"] { _ = state.transfer("R-0", buyer) }  // A void roof still counts.
  expect state.register("late", roof_of("ann", "bob")) fails :limit
  expect not allows_unchecked(state, roof_of("ann", "bob"))
}

test "a claimant has at most 100 claims on a roof, however many its seller filed" {
  var state = with_one_roof()
  by_seller = each(0, 1, 99, 100)
  for _ in 0..by_seller { _ = state.file("R-1", new_year, 1_000) }
  if by_seller == 100 { expect_no_more_claims(edit state, "bob") }

  _ = state.transfer("R-1", "cat")
  for i in 1..=100 {
    expect state.file("R-1", new_year, 1_000, "INV-{i}").0 == by_seller + i
  }

  _ = state.decide("R-1", by_seller + 1, approve: false)  // A decided claim keeps its place.
  expect_no_more_claims(edit state, "cat")
  expect state.file("R-1", new_year, 1, "INV-1") fails :duplicate
  _ = state.appeal("R-1", by_seller + 1, "Flashing")  // An appeal needs no place.

  _ = state.decide("R-1", by_seller + 100, approve: true)
  expect state.file("R-1", new_year, 1) fails :exhausted
  expect state.file("R-1", Date { ..new_year, year: 2040 }, 1) fails :expired
}

fn expect_no_more_claims(edit state: State, claimant: Str) {
  one_more = Claim { ..at_80_percent, sequence: state.claims_filed, claimant }
  expect not allows_claims(state, claimant, state.roof("R-1").claims + [one_more])
  expect state.file("R-1", new_year, 1) fails :limit
}

// ## The rules
// A rule that allows too much would be proved too, so these try changes that no route makes.

fn allows(before: State, caller: Str, change: fn(edit State) fails Refusal) -> Bool {
  var after = copy before, tx = saved_state.fake_tx(caller, Moment.epoch())
  change(edit after)
  saved_state.run_rules(before, after, edit tx)
  tx.broken_rule is none
}

test "only the desk changes who is certified" {
  var before = State {}
  before.certify("ann")
  caller = each("desk", "ann", "")
  expect allows(before, caller, state => state.certify("bob")) == (caller == "desk")
  expect allows(before, caller, state => state.decertify("ann")) == (caller == "desk")
}

// Ann is certified, and has registered Bob's roof, R-1.
fn with_one_roof() -> State {
  var state = State {}
  state.certify("ann")
  state.register("R-1", roof_of("ann", "bob"))
  state
}

test "only a certified installer registers a roof, and in their own name" {
  (caller, installer) = (each("ann", "bob", "desk"), each("ann", "bob", "desk"))
  expect allows(with_one_roof(), caller, state => state.register("R-2", roof_of(installer, "bob")))
    == (caller == "ann" and installer == "ann")
}

test "a new roof has no claims or transfers" {
  var claimed = roof_of("ann", "bob"), moved = roof_of("ann", "bob")
  _ = claimed.file(new_year, 1, reference: none, sequence: 0)
  moved.transfer("cat")
  expect not allows(with_one_roof(), "ann", state => state.register("R-2", each(claimed, moved)))
}

test "a roof is never removed, and keeps its installer and price" {
  (caller, installed) = (each("ann", "bob", "desk"), each(new_year, a_year_earlier))
  (installer, price) = each<(Text, Cents)>(("ann", 1_001), ("cat", 1_000))
  changed = Roof(Terms { installer, price, installed }, "bob")
  expect not allows(with_one_roof(), caller, state => state.roofs.put("R-1", changed))
  expect not allows(with_one_roof(), caller, state => state.roofs.remove("R-1"))
}

test "only its owner transfers a roof, and each transfer counts" {
  caller = each("ann", "bob", "cat", "desk")
  expect allows(with_one_roof(), caller, state => _ = state.transfer("R-1", "cat"))
    == (caller == "bob")
  expect not allows(with_one_roof(), caller, state => state.roofs.put("R-1", roof_of("ann", "cat")))
}

test "a transfer is to someone else" {
  var moved = roof_of("ann", "cat")
  moved.transfer("bob")
  expect not allows(with_one_roof(), "bob", state => state.roofs.put("R-1", moved))
}

test "only its owner claims on a roof, and no claim is removed" {
  caller = each("ann", "bob", "cat", "desk")
  var before = with_one_roof()
  _ = before.file("R-1", new_year, 1)
  expect allows(before, caller, state => _ = state.file("R-1", new_year, 1)) == (caller == "bob")
  expect not allows(before, caller, state => state.roofs.put("R-1", roof_of("ann", "bob")))
}

test "a void roof gets no new claim" {
  var void = with_one_roof(), claimed = with_one_roof()
  _ = claimed.file("R-1", new_year, 1)
  for owner in ["cat", "bob"] {
    _ = void.transfer("R-1", owner)
    _ = claimed.transfer("R-1", owner)
  }

  expect not allows_step(void, "bob", claimed)
}

// Bob has claimed this cost on R-1, and the desk may have decided.
fn with_claim(cost: Cents, approve: Bool? = none) -> State {
  var state = with_one_roof()
  _ = state.file("R-1", new_year, cost)
  if approve is some(decision) { _ = state.decide("R-1", 1, decision) }
  state
}

fn allows_step(before: State, caller: Str, after: State) -> Bool {
  allows(before, caller, state => {
    state.roofs.put("R-1", after.roof("R-1"))
    state.claims_filed += 1
  })
}

test "a claim only changes when the desk decides it, once" {
  (caller, approve) = (each("ann", "bob", "desk"), each(true, false))
  expect allows_step(with_claim(5), caller, with_claim(5, approve)) == (caller == "desk")
  expect not allows_step(with_claim(5), caller, with_claim(6, approve))
  expect not allows_step(with_claim(5, approve), caller, with_claim(5, not approve))
  expect not allows_step(with_claim(5, approve), caller, with_claim(5))
}

test "a new claim is pending" {
  expect allows_step(with_one_roof(), "bob", with_claim(5))
  expect not allows_step(with_one_roof(), "bob", with_claim(5, each(true, false)))
}

// Says whether the caller may replace the claims on R-1 with these.
fn allows_claims(before: State, caller: Str, claims: List<Claim>) -> Bool {
  allows(before, caller, state => {
    state.roofs.put("R-1", forged(state.roof("R-1"), claims))
    state.claims_filed += 1
    state.appeals_filed += 1
  })
}

// Bob's claim for a repair of 1,001 cents, on the last day that R-1 is 4 years old.
const at_80_percent = Claim {
  sequence: 0,
  claimant: "bob",
  date: Date { year: 2024, month: 12, day: 31 },
  cost: 1_001,
  percent: 80,
  covered: 800,
}

test "a new claim is covered at the rate for its date" {
  expect allows_claims(with_one_roof(), "bob", [at_80_percent])
  wrong = each(
    Claim { ..at_80_percent, covered: 799 },
    Claim { ..at_80_percent, covered: 801 },
    Claim { ..at_80_percent, percent: 85 },
    Claim { ..at_80_percent, percent: 75, covered: 750 },
    Claim { ..at_80_percent, date: Date { ..new_year, year: 2025 } },
    Claim { ..at_80_percent, date: Date { ..new_year, year: 2019 }, percent: 100, covered: 1_001 },
  )

  expect not allows_claims(with_one_roof(), "bob", [wrong])
}

test "a reason comes with the decision, and never changes" {
  before = with_claim(5, each(none, true, false))
  reworded = Claim { ..before.roof("R-1").claims[0], reason: "Second thoughts" }
  expect not allows_claims(before, "desk", [reworded])
}

fn approved(filed: Claim, payout: Int) -> Claim { Claim { ..filed, status: :approved, payout } }

test "an approval pays what's covered, as far as the price goes" {
  var before = with_claim(600)
  (_, second) = before.file("R-1", new_year, 600)
  first = copy before.roof("R-1").claims[0]
  payout = each(0, 399, 400)
  expect allows_claims(before, "desk", [approved(first, 600), second])
  expect not allows_claims(before, "desk", [approved(first, payout), second])

  _ = before.decide("R-1", 1, approve: true)  // This leaves 400 of the price.
  expect allows_claims(before, "desk", [approved(first, 600), approved(second, payout)])
    == (payout == 400)
}

test "an approval of part of the cost gives a reason, and pays the rate on that part" {
  var before = with_one_roof()
  _ = before.file("R-1", at_80_percent.date, at_80_percent.cost)
  payout = each(399, 400, 401, 800)
  reason: Remark? = each(none, "Gutters")
  in_part = Claim { ..approved(at_80_percent, payout), disallowed: 500, reason }
  expect allows_claims(before, "desk", [in_part]) == (payout == 400 and reason is not none)
}

test "an expired or exhausted roof gets no new claim" {
  expired = Claim { ..at_80_percent, date: Date { ..new_year, year: 2040 }, percent: 0, covered: 0 }
  expect not allows_claims(with_one_roof(), "bob", [expired])

  paid = each(999, 1_000)
  before = with_claim(paid, approve: true)
  claims = before.roof("R-1").claims + [Claim { ..at_80_percent, sequence: 1 }]
  expect allows_claims(before, "bob", claims) == (paid == 999)
}

test "a new claim is queued behind all earlier ones" {
  before = with_claim(5)
  sequence = each(0, 1, 2)
  claims = before.roof("R-1").claims + [Claim { ..at_80_percent, sequence }]
  expect allows_claims(before, "bob", claims) == (sequence == 1)
  expect not allows(before, "bob", state => state.claims_filed = 0)
}

test "a claimant uses a reference once on a roof" {
  var before = with_one_roof()
  _ = before.file("R-1", new_year, 5, "INV-7")
  _ = before.decide("R-1", 1, approve: each(true, false))
  claimant = each("bob", "cat")
  if claimant == "cat" { _ = before.transfer("R-1", "cat") }

  reference: Reference? = each(none, "INV-7", "inv-7")
  claims = before.roof("R-1").claims + [Claim { ..at_80_percent, sequence: 1, claimant, reference }]
  expect allows_claims(before, claimant, claims) == (claimant == "cat" or reference != "INV-7")
}

fn appealed(filed: Claim, appeal: Appeal) -> Claim { Claim { ..filed, appeal: Frozen.of(appeal) } }

const on_flashing = Appeal { sequence: 0, grounds: "Flashing" }

test "only its claimant appeals a claim, after a decision that didn't allow it all" {
  (caller, approve) = (each("ann", "bob", "cat", "desk"), each<Bool?>(none, true, false))
  var before = with_claim(5, approve)
  _ = before.transfer("R-1", "cat")
  expect allows_claims(before, caller, [appealed(before.roof("R-1").claims[0], on_flashing)])
    == (caller == "bob" and approve == false)
}

test "a new claim has no appeal" {
  expect not allows_claims(with_one_roof(), "bob", [appealed(at_80_percent, on_flashing)])
}

test "an appeal is never removed or replaced" {
  var before = with_claim(5, approve: false)
  denied = copy before.roof("R-1").claims[0]
  _ = before.appeal("R-1", 1, "Flashing")
  changed = each(
    denied,
    appealed(denied, Appeal { ..on_flashing, grounds: "Hail" }),
    appealed(denied, Appeal { ..on_flashing, sequence: 1 }),
  )

  expect not allows_claims(before, each("bob", "desk"), [changed])
}

test "a new appeal is queued behind all earlier ones" {
  before = State { ..with_claim(5, approve: false), appeals_filed: 1 }
  sequence = each(0, 1, 2)
  claims = [appealed(before.roof("R-1").claims[0], Appeal { ..on_flashing, sequence })]
  expect allows_claims(before, "bob", claims) == (sequence == 1)
  expect not allows(before, "bob", state => state.appeals_filed = 0)
}

// Bob has claimed 1,001 at 80% and appealed, since the desk allowed just 500, which paid 400.
fn with_appeal() -> State {
  var state = with_one_roof()
  _ = state.file("R-1", at_80_percent.date, at_80_percent.cost)
  _ = state.decide("R-1", 1, approve: true, allowed: 500, reason: "Gutters")
  _ = state.appeal("R-1", 1, "Flashing")
  state
}

// Returns the claims on R-1, with this ruling on the first one's appeal.
fn ruled(state: State, allowed: Int, payout: Int) -> List<Claim> {
  var claims = copy state.roof("R-1").claims
  ruling = Ruling { allowed, reason: "Looked again", payout }
  claims[0] = appealed(claims[0], Appeal { ..on_flashing, ruling })
  claims
}

test "an appeal starts open, and only changes when the desk decides it, once" {
  caller = each("ann", "bob", "desk")
  denied = with_claim(5, approve: false)
  expect not allows_claims(denied, caller, ruled(denied, 5, 5))

  var before = with_appeal()
  expect allows_claims(before, caller, ruled(before, 600, 80)) == (caller == "desk")
  _ = before.decide_appeal("R-1", 1, 500, "Looked again")
  expect not allows_claims(before, caller, ruled(before, 600, 80))
  expect not allows_step(before, caller, with_appeal())
}

test "deciding an appeal leaves the claim's own decision as it was" {
  var claims = ruled(with_appeal(), 600, 80)
  claims[0].reason = "Looked again"
  expect not allows_claims(with_appeal(), "desk", claims)
}

test "an appeal allows no less than its claim, and pays the rest of the rate, as far as the price goes" {
  var before = with_appeal()
  expect allows_claims(before, "desk", ruled(before, 1_001, 400))
  (allowed, payout) = each((499, 0), (500, 1), (600, 79), (600, 81), (600, 480), (1_002, 401))
  expect not allows_claims(before, "desk", ruled(before, allowed, payout))

  _ = before.file("R-1", new_year, 550)
  _ = before.decide("R-1", 2, approve: true)  // This leaves 50 of the price.
  expect allows_claims(before, "desk", ruled(before, 600, 50))
  expect not allows_claims(before, "desk", ruled(before, 600, 49))
}

// ## The rules on corrections

// Bob's roof, R-1, has the claim `at_80_percent`, which the desk may have decided.
fn with_claim_at_80(approve: Bool? = none) -> State {
  var state = with_one_roof()
  _ = state.file("R-1", at_80_percent.date, at_80_percent.cost)
  if approve is some(decision) { _ = state.decide("R-1", 1, decision) }
  state
}

// Says whether the desk may give R-1 this date and these claims.
fn allows_correction(before: State, installed: Date, claims: List<Claim>) -> Bool {
  corrected = redated(forged(before.roof("R-1"), claims), installed)
  allows(before, "desk", state => state.roofs.put("R-1", corrected))
}

// This leaves `at_80_percent` at its rate, and `a_year_earlier` takes it to 75%.
const midsummer = Date { ..new_year, month: 6, day: 24 }

fn at_75_percent(filed: Claim) -> Claim { Claim { ..filed, percent: 75, covered: 750 } }

test "only the desk corrects a date" {
  (caller, before) = (each("ann", "bob", "desk", ""), each(with_one_roof(), with_claim_at_80()))
  expect allows(before, caller, state => _ = state.correct("R-1", a_year_earlier))
    == (caller == "desk")
}

test "a correction leaves every claim at the rate for its date" {
  expect allows_correction(with_claim_at_80(), a_year_earlier, [at_75_percent(at_80_percent)])
  before = with_claim_at_80(each(none, true, false))
  claims = before.roof("R-1").claims
  expect allows_correction(before, midsummer, claims)
  expect not allows_correction(before, a_year_earlier, claims)
  expect not allows_correction(before, Date { ..new_year, year: 2025 }, claims)
}

test "a claim only gets a new rate by a correction, and not once it's approved or granted" {
  approve = each<Bool?>(none, true, false)
  var before = with_claim_at_80(approve)
  expect not allows_75_percent(before, new_year)
  expect allows_75_percent(before, a_year_earlier) == (approve != true)
  if approve != false { return }

  _ = before.appeal("R-1", 1, "Flashing")
  expect allows_75_percent(before, a_year_earlier)
  allowed = each(0, 1)
  _ = before.decide_appeal("R-1", 1, allowed, "Looked again")
  expect allows_75_percent(before, a_year_earlier) == (allowed == 0)
}

fn allows_75_percent(before: State, installed: Date) -> Bool {
  allows_correction(before, installed, before.roof("R-1").claims.map(at_75_percent))
}

test "a correction changes nothing else of a claim, and removes none" {
  claims: List<Claim> = each(
    [],
    [approved(at_80_percent, 800)],
    [Claim { ..at_80_percent, status: :denied }],
    [Claim { ..at_80_percent, sequence: 1 }],
    [Claim { ..at_80_percent, reference: "INV-7" }],
    [Claim { ..at_80_percent, cost: 1_000 }],
  )

  expect not allows_correction(with_claim_at_80(), midsummer, claims)
}

test "a correction doesn't transfer a roof or claim on it, even if it's the desk's own" {
  var before = with_one_roof()
  _ = before.transfer("R-1", "desk")
  is_transfer = each(true, false)
  expect not allows(before, "desk", state => {
    _ = state.correct("R-1", a_year_earlier)
    if is_transfer { _ = state.transfer("R-1", "cat") } else { _ = state.file("R-1", new_year, 1) }
  })
}

test "nothing more of a claim is allowed while it's at 0%" {
  (year, has_cover) = each((2005, true), (2004, false))  // at 5% and 0%
  var before = with_claim_at_80()
  pending = copy before.correct("R-1", Date { ..new_year, year }).claims[0]
  one_cent = Claim { ..approved(pending, 0), disallowed: 1_000, reason: "Gutters" }
  expect allows_claims(before, "desk", [one_cent]) == has_cover
  expect allows_claims(before, "desk", [approved(pending, pending.covered)]) == has_cover
  expect allows_claims(before, "desk", [Claim { ..pending, status: :denied }])

  _ = before.decide("R-1", 1, approve: false)
  _ = before.appeal("R-1", 1, "Flashing")
  expect allows_claims(before, "desk", ruled(before, 1, 0)) == has_cover
  expect allows_claims(before, "desk", ruled(before, 0, 0))
}
