// The caps, after the helpers that state_lists.tests and state_rules.tests share.
import ./roof { Terms, forged, redated }

// ## States to start from

const new_year = Date { year: 2020, month: 1, day: 1 }

fn roof_of(installer: Str, owner: Str) -> Roof {
  Roof(Terms { installer, price: 1_000, installed: new_year }, owner)
}

// Bob's claim for a repair of 1,001 cents, on the last day that R-1 is 4 years old.
const at_80_percent = Claim {
  sequence: 0,
  claimant: "bob",
  date: Date { year: 2024, month: 12, day: 31 },
  cost: 1_001,
  percent: 80,
  covered: 800,
}

// Ann is certified, and has registered Bob's roof, R-1.
fn with_one_roof() -> State {
  var state = State {}
  state.certify("ann")
  state.register("R-1", roof_of("ann", "bob"))
  state
}

// Bob has claimed this cost on R-1, and the desk may have decided.
fn with_claim(cost: Cents, approve: Bool? = none, date: Date = new_year) -> State {
  var state = with_one_roof()
  _ = state.file("R-1", date, cost)
  if approve is some(decision) { _ = state.decide("R-1", 1, decision) }
  state
}

// Bob's roof, R-1, has the claim `at_80_percent`, which the desk may have decided.
fn with_claim_at_80(approve: Bool? = none) -> State {
  with_claim(at_80_percent.cost, approve, at_80_percent.date)
}

// Bob has claimed 1,001 at 80% and appealed, since the desk allowed just 500, which paid 400.
fn with_appeal() -> State {
  var state = with_claim_at_80()
  _ = state.decide("R-1", 1, approve: true, allowed: 500, reason: "Gutters")
  _ = state.appeal("R-1", 1, "Flashing")
  state
}

// ## Asking the rules on saved data

// Says whether the rules let the caller make this change.
fn allows(before: State, caller: Str, change: fn(edit State) fails Refusal) -> Bool {
  var after = copy before, tx = saved_state.fake_tx(caller, Moment.epoch())
  change(edit after)
  saved_state.run_rules(before, after, edit tx)
  tx.broken_rule is none
}

// Says whether the caller may make R-1 what it is in `after`.
fn allows_step(before: State, caller: Str, after: State) -> Bool {
  allows(before, caller, state => {
    state.roofs.put("R-1", after.roof("R-1"))
    state.claims_filed += 1
  })
}

// Says whether the caller may replace the claims on R-1 with these.
fn allows_claims(before: State, caller: Str, claims: List<Claim>) -> Bool {
  allows(before, caller, state => {
    state.roofs.put("R-1", forged(state.roof("R-1"), claims))
    state.claims_filed += 1
    state.appeals_filed += 1
  })
}

// Says whether the desk may give R-1 this date and these claims.
fn allows_correction(before: State, installed: Date, claims: List<Claim>) -> Bool {
  corrected = redated(forged(before.roof("R-1"), claims), installed)
  allows(before, "desk", state => state.roofs.put("R-1", corrected))
}

// Says whether the rules would let this roof's installer add it, with no check of the caps.
fn allows_unchecked(state: State, roof: Roof) -> Bool {
  var before = copy state
  before.certify(roof.terms.installer)
  allows(before, roof.terms.installer, after => after.roofs.insert("unchecked", roof))
}

// ## The caps
// Each is tested twice: a call past it is refused, and so is a change that skips that check.

test "at most 1,000 installers are certified at once" {
  var state = State {}
  for i in 0..1_000 { state.certify("installer-{i}") }
  expect state.certify("late") fails :limit
  expect not allows(state, "desk", after => after.installers.put("late", Certificate {}))

  state.certify("installer-0")  // They already have their place.
  state.decertify("installer-1")
  state.certify("late")
  expect state.is_certified("late") and not state.is_certified("installer-1")
}

test "one caller registers at most 10,000 roofs" {
  var state = State {}
  for i in 0..10_000 { state.register("R-{i}", roof_of("ann", "owner-{i}")) }
  expect state.register("late", roof_of("ann", "bob")) fails :limit
  expect not allows_unchecked(state, roof_of("ann", "bob"))
  expect state.register("R-0", roof_of("ann", "bob")) fails :duplicate
  expect allows_unchecked(state, roof_of("cat", "ann"))
  state.register("late", roof_of("cat", "ann"))
}

test "one caller owns at most 10,000 roofs that aren't void" {
  var state = State {}
  for i in 0..10_000 { state.register("R-{i}", roof_of("installer-{i}", "bob")) }
  expect state.register("late", roof_of("ann", "bob")) fails :limit
  expect not allows_unchecked(state, roof_of("ann", "bob"))
  state.register("late", roof_of("bob", "cat"))
  expect state.transfer("late", "bob") fails :limit
  expect not allows(
    state,
    "cat",
    after => _ = after.roofs.update("late", roof => roof.transfer("bob")),
  )
  expect state.roof("late").owner == "cat"

  _ = state.transfer("R-0", "cat")  // This makes room for one.
  _ = state.transfer("late", "bob")
  expect state.register("later", roof_of("ann", "bob")) fails :limit

  // A second transfer needs none of the buyer's places, and frees one of the seller's.
  expect allows(state, "cat", after => _ = after.transfer("R-0", "bob"))
  _ = state.transfer("R-0", "bob")
  _ = state.transfer("late", "ann")
  state.register("later", roof_of("ann", "bob"))
  expect state.register("last", roof_of("ann", "bob")) fails :limit
  expect state.transfer("late", "bob") fails :void
}

test "others can't fill an owner's places with void roofs" {
  var state = State {}
  for i in 0..10_000 {
    state.register("R-{i}", roof_of("ann", "ann"))
    for buyer in ["bob", "cat"] { _ = state.transfer("R-{i}", buyer) }
  }

  state.register("real", roof_of("dan", "cat"))
  expect state.roof("real").owner == "cat"

  // They still count toward their installer's 10,000.
  expect state.register("late", roof_of("ann", "bob")) fails :limit
}

test "there are at most 100,000 roofs" {
  set_time_limit(120s)
  var state = State {}
  for i in 0..100_000 {
    state.register("R-{i}", roof_of("installer-{i % 20}", "owner-{i % 20}"))
  }

  for buyer in ["bob", "cat"] { _ = state.transfer("R-0", buyer) }  // A void roof still counts.
  expect state.register("late", roof_of("ann", "bob")) fails :limit
  expect not allows_unchecked(state, roof_of("ann", "bob"))
}

fn expect_no_more_claims(edit state: State, claimant: Str) {
  one_more = Claim { ..at_80_percent, sequence: state.claims_filed, claimant }
  expect not allows_claims(state, claimant, state.roof("R-1").claims + [one_more])
  expect state.file("R-1", new_year, 1) fails :limit
}

test "a claimant has at most 100 claims on a roof, however many its seller filed" {
  var state = with_one_roof()
  by_seller = each(0, 1, 99, 100)
  for _ in 0..by_seller { _ = state.file("R-1", new_year, 1_000) }
  if by_seller == 100 { expect_no_more_claims(edit state, "bob") }

  _ = state.transfer("R-1", "cat")
  for i in 1..=100 {
    expect state.file("R-1", new_year, 1_000, "INV-{i}").0 == by_seller + i
  }

  _ = state.decide("R-1", by_seller + 1, approve: false)  // A decided claim keeps its place.
  expect_no_more_claims(edit state, "cat")
  expect state.file("R-1", new_year, 1, "INV-1") fails :duplicate
  _ = state.appeal("R-1", by_seller + 1, "Flashing")  // An appeal needs no place.

  _ = state.decide("R-1", by_seller + 100, approve: true)
  expect state.file("R-1", new_year, 1) fails :exhausted
  expect state.file("R-1", Date { ..new_year, year: 2040 }, 1) fails :expired
}
