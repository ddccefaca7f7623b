// One roof and its warranty. Only this module can change one.
import time { Date }
import server/store
import ./coverage { Natural, Percent, Status }
import ./refusal { Refusal }

const max_claims_by_one = 100

pub type Cents = Int where 1 <= it <= 1_000_000_000

pub type Serial = Text
  where 1 <= it.size <= 40 and it.bytes.all(c => c.is_letter() or c.is_digit() or c == '-')

// A claimant's own name for a repair, such as its invoice's number.
pub type Reference = Serial

// The desk's reason for a decision, or a claimant's grounds for an appeal.
pub type Remark = Text where 1 <= it.size <= 300 and it.bytes.all(c => c >= ' ' and c != 0x7f)

pub type Transfers = Int where 0 <= it <= 2

// What's settled at registration. Only the date can be corrected.
pub data Terms { installer: Text, price: Cents, installed: Date }

// The desk's decision on an appeal. `allowed` is the new total, and `payout` is on top of the
// claim's.
pub data Ruling { allowed: Natural, reason: Remark, payout: Natural }

pub data Appeal {
  sequence: Int,  // Its place in the order of appealing, among the appeals on all roofs.
  grounds: Remark,
  ruling: Ruling? = none,  // None while it's open.
}

pub data Claim {
  sequence: Int,  // Its place in the order of filing, among the claims on all roofs.
  claimant: Text,
  reference: Reference? = none,
  date: Date,
  cost: Cents,
  percent: Percent,
  covered: Natural,
  status: Status = :pending,
  // The part of the cost that an approval left out. It's stored in place of the allowed amount,
  // so that an approval from before there were such amounts reads as allowing the whole cost.
  disallowed: Natural = 0,
  reason: Remark? = none,
  payout: Natural = 0,
  // Behind a pointer, so that the many claims with none stay small.
  appeal: Frozen<Appeal>? = none,
}

// The part of the cost that the desk accepted, which is 0 unless it approved the claim.
pub fn Claim.allowed(self) -> Int {
  if @status == :approved { @cost - @disallowed } else { 0 }
}

// The amount last allowed, which is the ruling's once its appeal has been decided.
spec fn Claim.last_allowed(self) -> Int { @appeal?.ruling?.allowed else @allowed() }

// What the claim and its appeal have paid together.
spec fn Claim.total_payout(self) -> Int { @payout + (@appeal?.ruling?.payout else 0) }

// Returns none unless it has an appeal that's open.
pub fn Claim.open_appeal_sequence(self) -> Int? {
  if @appeal is some(appeal) and appeal.ruling is none { appeal.sequence } else { none }
}

pub type Roof {
  pub readonly terms: Terms,
  pub readonly owner: Text,
  pub readonly transfers: Transfers = 0,
  pub readonly claims: List<Claim> = [],  // Claim number n is at index n - 1.
  pub readonly paid: Natural = 0,
}
  claim @paid <= @terms.price
  claim @paid == @claims.sum(one => one.total_payout())

  // Only an approved claim is paid, and never for more than the repair cost.
  claim every one in @claims {
    one.payout <= one.covered <= one.cost and (one.status == :approved or one.payout == 0)
  }

  claim every one in @claims {
    one.covered == one.cost * one.percent / 100 and one.disallowed < one.cost
  }

  // An appeal follows a decision, and never allows less than that did, or more than the cost.
  claim every one in @claims {
    (one.appeal is none or one.status != :pending)
      and one.allowed() <= one.last_allowed() <= one.cost
  }

  // A claim and its appeal together pay the rate on the amount last allowed. They pay less only if
  // nothing is left of the price, and never more than is covered.
  claim every one in @claims {
    due = one.last_allowed() * one.percent / 100
    one.total_payout() <= due <= one.covered
      and (one.total_payout() == due or @paid == @terms.price)
  }

pub Roof is store.Row, Equal

pub fn Roof.new(take terms: Terms, owner: Str) -> Roof { Roof { terms, owner } }

pub fn Roof.is_void(self) -> Bool { @transfers == 2 }

// ## Transferring

// R7.
pub fn Roof.transfer(edit self, to: Str) {
  claim succeeds == (to != old @owner and old @transfers < 2)
  claim if succeeds { @owner == to and @transfers == old @transfers + 1 }

  if to == @owner { fail Refusal.malformed }
  if @is_void() { fail Refusal.void }
  @owner = to
  @transfers += 1
}

// ## Filing and deciding a claim

spec fn Roof.owner_has_used(self, reference: Reference?) -> Bool {
  reference is not none
    and any one in @claims { one.claimant == @owner and one.reference == reference }
}

pub spec fn Roof.takes_claim(self, date: Date, reference: Reference?) -> Bool {
  date >= @terms.installed
    and not @owner_has_used(reference)
    and @transfers < 2
    and coverage.age(@terms.installed, date) < 20
    and @paid < @terms.price
    and @claims.count(one => one.claimant == @owner) < 100
}

// R5. Files a claim for the current owner, and returns its number.
pub fn Roof.file(edit self, date: Date, cost: Cents, reference: Reference?, sequence: Int) -> Int {
  claim succeeds == (old self).takes_claim(date, reference)
  claim if succeeds {
    filed = @claims[result - 1]
    result == old @claims.size + 1
      and @claims.size == result
      and filed.cost == cost
      and filed.date == date
      and filed.reference == reference
      and filed.percent == 100 - 5 * coverage.age(@terms.installed, date)
      and filed.covered == cost * (100 - 5 * coverage.age(@terms.installed, date)) / 100
  }

  // An owner who resends takes `duplicate` to mean that the claim is already filed.
  claim (fails Refusal.duplicate)
    == (date >= @terms.installed and (old self).owner_has_used(reference))

  // Whatever the seller did, a buyer's first claim is never past the cap.
  claim if fails Refusal.limit {
    any one in old @claims { one.claimant == @owner }
  }

  if date < @terms.installed { fail Refusal.malformed }
  is_resent = reference is not none
    and @claims.any(one => one.claimant == @owner and one.reference == reference)
  if is_resent { fail Refusal.duplicate }
  if @is_void() { fail Refusal.void }
  age = coverage.age(@terms.installed, date)
  percent = coverage.percent(age)
  if percent == 0 { fail Refusal.expired }
  if @paid == @terms.price { fail Refusal.exhausted }
  if @claims.count(one => one.claimant == @owner) >= max_claims_by_one { fail Refusal.limit }

  covered = coverage.covered(age, cost)
  @claims.push(Claim { sequence, claimant: @owner, reference, date, cost, percent, covered })
  @claims.size
}

pub fn Roof.numbered(self, number: Int) -> read Claim {
  if not 1 <= number <= @claims.size { fail Refusal.not_found }
  @claims[number - 1]
}

pub spec fn Roof.has_pending(self, number: Int) -> Bool {
  1 <= number <= @claims.size and @claims[number - 1].status == :pending
}

pub spec fn Roof.has_pending_sequence(self, sequence: Int) -> Bool {
  any one in @claims { one.sequence == sequence and one.status == :pending }
}

pub spec fn Roof.keeps_other_claims(self, was: Roof, number: Int) -> Bool {
  @claims.size == was.claims.size
    and every i in 0..@claims.size { i + 1 == number or @claims[i] == was.claims[i] }
}

// Only an approval may say how much it allows, and that's at most the cost. None is given at 0%.
pub spec fn Roof.takes_decision(self, number: Int, approve: Bool, allowed: Cents?) -> Bool {
  @has_pending(number)
    and (allowed is none or (approve and (allowed else 0) <= @claims[number - 1].cost))
    and (not approve or @claims[number - 1].percent > 0)
}

pub spec fn Claim.is_same_but_for_decision(self, was: Claim) -> Bool {
  self
    == Claim { ..was, status: @status, disallowed: @disallowed, reason: @reason, payout: @payout }
}

// R6. A claim that's pending can be decided even after the roof is void.
pub fn Roof.decide(edit self, number: Int, approve: Bool, allowed: Cents?, reason: Remark?) {
  require allowed is none or reason is not none
  claim succeeds == (old self).takes_decision(number, approve, allowed)
  claim @keeps_other_claims(old self, number)
  claim if succeeds { @claims[number - 1].reason == reason }
  claim if succeeds {
    @claims[number - 1].is_same_but_for_decision((old @claims)[number - 1])
  }

  claim if succeeds and approve {
    decided = @claims[number - 1]
    decided.status == :approved
      and decided.allowed() == (allowed else decided.cost)
      and decided.payout == min(decided.allowed() * decided.percent / 100, @terms.price - old @paid)
  }

  claim if succeeds and not approve { @claims[number - 1].status == :denied }

  // While some of the price is left, an owner whose whole bill is accepted gets all that's covered.
  claim if succeeds and approve and allowed is none and @paid < @terms.price {
    @claims[number - 1].payout == @claims[number - 1].covered
  }

  Claim { cost, percent, status, .. } = @numbered(number)
  if approve {
    accepted = allowed else cost
    if accepted > cost { fail Refusal.malformed }
    due = coverage.share(accepted, percent)
    approval = coverage.approval(@terms.price, @paid, due, status) else fail Refusal.decided
    if percent == 0 { fail Refusal.expired }
    @claims[number - 1].status = :approved
    @claims[number - 1].disallowed = cost - accepted
    @claims[number - 1].payout = approval.payout
    @paid = approval.paid
  } else {
    if allowed is not none { fail Refusal.malformed }
    if status != :pending { fail Refusal.decided }
    @claims[number - 1].status = :denied
  }

  @claims[number - 1].reason = reason
}

// ## Appeals

pub spec fn Roof.takes_appeal(self, number: Int) -> Bool {
  1 <= number <= @claims.size
    and @claims[number - 1].status != :pending
    and @claims[number - 1].allowed() < @claims[number - 1].cost
    and @claims[number - 1].appeal is none
}

// R8. Nothing about the roof stands in the way, so a refusal tells a seller nothing about it.
pub fn Roof.appeal(edit self, number: Int, grounds: Remark, sequence: Int) {
  claim succeeds == (old self).takes_appeal(number)
  claim @keeps_other_claims(old self, number)
  claim @paid == old @paid
  claim if succeeds { @claims[number - 1].appeal?.grounds == grounds }

  filed = @numbered(number)
  if filed.status == :pending { fail Refusal.undecided }
  if filed.allowed() == filed.cost { fail Refusal.in_full }
  if filed.appeal is not none { fail Refusal.duplicate }
  @claims[number - 1].appeal = Frozen.of(Appeal { sequence, grounds })
}

pub spec fn Roof.has_open_appeal_sequence(self, sequence: Int) -> Bool {
  any one in @claims {
    one.appeal?.sequence == sequence and one.appeal?.ruling is none
  }
}

pub spec fn Roof.takes_ruling(self, number: Int, allowed: Int) -> Bool {
  1 <= number <= @claims.size
    and @claims[number - 1].appeal is some(appeal)
    and appeal.ruling is none
    and @claims[number - 1].allowed() <= allowed <= @claims[number - 1].cost
    and (allowed == @claims[number - 1].allowed() or @claims[number - 1].percent > 0)
}

// R9.
pub fn Roof.decide_appeal(edit self, number: Int, allowed: Int, reason: Remark) {
  claim succeeds == (old self).takes_ruling(number, allowed)
  claim @keeps_other_claims(old self, number)
  claim if succeeds {
    was = old @claims[number - 1]
    @claims[number - 1].appeal?.ruling is some(ruling)
      and ruling.allowed == allowed
      and ruling.reason == reason
      and ruling.payout == min(allowed * was.percent / 100 - was.payout, @terms.price - old @paid)
  }

  // No appeal takes money back, and one that's dismissed pays nothing.
  claim @paid >= old @paid
  claim if succeeds and allowed == (old @claims[number - 1]).allowed() { @paid == old @paid }

  filed = @numbered(number)
  if not filed.allowed() <= allowed <= filed.cost { fail Refusal.malformed }
  appeal = filed.appeal else fail Refusal.no_appeal
  if appeal.ruling is not none { fail Refusal.decided }
  if allowed > filed.allowed() and filed.percent == 0 { fail Refusal.expired }

  payout = min(coverage.share(allowed, filed.percent) - filed.payout, @terms.price - @paid)
  ruling = Ruling { allowed, reason, payout }
  @claims[number - 1].appeal = Frozen.of(Appeal { ..appeal.value, ruling })
  @paid += payout
}

// ## Correcting the date
// A claim's rate is fixed once any of its cost has been allowed, since it has then been paid at
// that rate, even if that came to 0. This one idea is written three times, so that a slip in one
// is caught by the others: `has_fixed_rate` for the code, `is_approved_or_granted` for its claims,
// and `is_rate_fixed` for the rules in state_rules.stet.

fn Claim.has_fixed_rate(self) -> Bool {
  // A claim that isn't approved was allowed 0, so a ruling that allows more than 0 is a grant.
  @status == :approved or (@appeal?.ruling?.allowed else 0) > 0
}

// In R9's words, an appeal is granted if it allows more than the claim's own decision did.
spec fn Claim.is_approved_or_granted(self) -> Bool {
  @status == :approved or (@appeal?.ruling is some(ruling) and ruling.allowed > @allowed())
}

pub spec fn Roof.takes_correction(self, installed: Date) -> Bool {
  installed == @terms.installed or every one in @claims {
    installed <= one.date
      and (not one.is_approved_or_granted()
        or one.percent == max(0, 100 - 5 * coverage.age(installed, one.date)))
  }
}

spec fn Claim.is_rated_afresh(self, was: Claim, installed: Date) -> Bool {
  installed <= @date
    and @percent == max(0, 100 - 5 * coverage.age(installed, @date))
    and @covered == @cost * @percent / 100
    and self == Claim { ..was, percent: @percent, covered: @covered }
}

// R10. A claim whose rate is fixed can't keep a wrong one either, so the date may only move as far
// as leaves that rate right.
pub fn Roof.correct(edit self, installed: Date) {
  claim succeeds == (old self).takes_correction(installed)
  claim if succeeds { @terms.installed == installed }
  claim if fails or installed == old @terms.installed { self == old self }
  claim @claims.size == old @claims.size
  claim if @terms.installed != old @terms.installed {
    every i in 0..@claims.size { @claims[i].is_rated_afresh((old @claims)[i], installed) }
  }

  // Nobody gains or loses a cent that was paid, and no approved or granted claim changes.
  claim @paid == old @paid
  claim every i in 0..@claims.size {
    not (old @claims)[i].is_approved_or_granted() or @claims[i] == (old @claims)[i]
  }

  // No decision locks in a date unless it allowed some of a bill.
  claim if fails Refusal.decided {
    any one in old @claims { one.last_allowed() > 0 }
  }

  if installed == @terms.installed { return }
  if @claims.any(one => one.date < installed) { fail Refusal.malformed }
  if @claims.any(one => one.has_fixed_rate() and one.rate_from(installed) != one.percent) {
    fail Refusal.decided
  }

  // So the claims that the loop skips are right as they are.
  prove every i in 0..@claims.size {
    not @claims[i].is_approved_or_granted() or @claims[i].is_rated_afresh(@claims[i], installed)
  }

  @terms.installed = installed
  for done, edit one in @claims {
    invariant every i in 0..done { @claims[i].is_rated_afresh((old @claims)[i], installed) }
    invariant every i in done..@claims.size { @claims[i] == (old @claims)[i] }

    if one.has_fixed_rate() { continue }
    one.percent = one.rate_from(installed)
    one.covered = coverage.share(one.cost, one.percent)
  }
}

fn Claim.rate_from(self, installed: Date) -> Percent {
  require installed <= @date

  coverage.percent(coverage.age(installed, @date))
}
