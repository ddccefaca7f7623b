// The rules that every change to the stored data has to follow, by subject.
//
// The routes refuse a bad call themselves. These rules are proved for all of them, so that one
// which forgets a check can't be released. The rules spell out who the desk is, the rates and the
// caps, so that a slip in the code's own version can't get past the proof.
part of state

pub State is saved_state.Stored {
  fn rules(before: State, after: State, edit tx: Tx) {
    // Certification has just this rule. Keep it here, since only a function that has a `proved
    // require` of its own leaves those of the functions below for each route to prove.
    desk_certifies =
      after.installers.all_changes(before.installers, (_, _, _) => tx.user_id == "desk")
    kept_desk_certifies = tx.keeps_rule("only the desk changes who is certified", desk_certifies)
    proved require kept_desk_certifies

    roof_rules(before, after, edit tx)
    filing_rules(before, after, edit tx)
    rate_rules(before, after, edit tx)
    decision_rules(before, after, edit tx)
    appeal_rules(before, after, edit tx)
    cap_rules(before, after, edit tx)
  }
}

// ## Registering and transferring a roof

fn roof_rules(before: State, after: State, edit tx: Tx) {
  certified_register = after.roofs.all_changes(before.roofs, (_, old_roof, new_roof) => {
    old_roof is not none
      or (new_roof?.terms.installer == tx.user_id and before.installers.has(tx.user_id))
  })

  kept_certified_register =
    tx.keeps_rule("only a certified installer registers a roof", certified_register)
  proved require kept_certified_register

  start_fresh = after.roofs.all_changes(before.roofs, (_, old_roof, new_roof) => {
    if old_roof is none and new_roof is some(now) { is_fresh(now) } else { true }
  })

  kept_start_fresh =
    tx.keeps_rule("a new roof has no claims or transfers, and has paid nothing", start_fresh)
  proved require kept_start_fresh

  terms_stay = after.roofs.all_changes(before.roofs, (_, old_roof, new_roof) => {
    old_roof is none
      or (new_roof?.terms.installer == old_roof?.terms.installer
        and new_roof?.terms.price == old_roof?.terms.price)
  })

  kept_terms_stay =
    tx.keeps_rule("a roof is never removed, and keeps its installer and price", terms_stay)
  proved require kept_terms_stay

  owner_transfers = all_edits(before, after, (was, now) => {
    (now.owner == was.owner and now.transfers == was.transfers)
      or (tx.user_id == was.owner and now.owner != was.owner and now.transfers == was.transfers + 1)
  })

  kept_owner_transfers = tx.keeps_rule(
    "only its owner transfers a roof, to someone else, and each transfer counts",
    owner_transfers,
  )
  proved require kept_owner_transfers
}

// R2.
fn is_fresh(roof: Roof) -> Bool {
  roof.claims.is_empty() and roof.transfers == 0 and roof.paid == 0
}

// ## Filing a claim

// `rate_rules` says what rate a new claim gets, and `cap_rules` how many there may be.
fn filing_rules(before: State, after: State, edit tx: Tx) {
  owner_claims = all_edits(before, after, (was, now) => {
    now.claims.size == was.claims.size
      or (now.claims.size == was.claims.size + 1
        and now.claims[was.claims.size].claimant == tx.user_id
        and tx.user_id == was.owner
        and was.transfers < 2)
  })

  kept_owner_claims =
    tx.keeps_rule("only its owner claims on a roof, and not once it's void", owner_claims)
  proved require kept_owner_claims

  filed_in_force = all_new_claims(
    before,
    after,
    (roof, filed) => filed.percent > 0 and roof.paid < roof.terms.price,
  )
  kept_filed_in_force =
    tx.keeps_rule("an expired or exhausted roof gets no new claim", filed_in_force)
  proved require kept_filed_in_force

  // `start_fresh` covers a new roof.
  sent_once = all_edits(before, after, (was, now) => {
    every i in was.claims.size..now.claims.size {
      every earlier in 0..i { not is_repeat(now.claims[i], now.claims[earlier]) }
    }
  })

  kept_sent_once = tx.keeps_rule("a claimant uses a reference once on a roof", sent_once)
  proved require kept_sent_once

  start_pending =
    all_new_claims(before, after, (_, filed) => filed.status == :pending and filed.appeal is none)
  kept_start_pending = tx.keeps_rule("a new claim is pending, and has no appeal", start_pending)
  proved require kept_start_pending

  // The pending list is in the order of `sequence`.
  queued_last = before.claims_filed <= after.claims_filed
    and all_new_claims(
      before,
      after,
      (_, filed) => before.claims_filed <= filed.sequence < after.claims_filed,
    )
  kept_queued_last = tx.keeps_rule("a new claim is queued behind all earlier ones", queued_last)
  proved require kept_queued_last
}

fn is_repeat(filed: Claim, earlier: Claim) -> Bool {
  filed.reference is not none
    and filed.reference == earlier.reference
    and filed.claimant == earlier.claimant
}

// ## A claim's rate, and correcting the date that it comes from

fn rate_rules(before: State, after: State, edit tx: Tx) {
  rated = all_new_claims(before, after, (roof, filed) => is_rated(filed, roof.terms.installed))
  kept_rated = tx.keeps_rule("a new claim is covered at the rate for its date", rated)
  proved require kept_rated

  rate_stays = all_edits(before, after, (was, now) => {
    every i in 0..min(was.claims.size, now.claims.size) {
      has_same_rate(was.claims[i], now.claims[i])
        or (is_correction(was, now) and not is_rate_fixed(was.claims[i]))
    }
  })

  kept_rate_stays = tx.keeps_rule(
    "a claim's rate only changes in a correction, and not once any of it is allowed",
    rate_stays,
  )
  proved require kept_rate_stays

  desk_corrects = all_corrections(before, after, (was, now) => {
    tx.user_id == "desk"
      and now.paid == was.paid
      and now.owner == was.owner
      and now.transfers == was.transfers
      and now.claims.size == was.claims.size
      and every i in 0..was.claims.size { is_same_but_for_rate(was.claims[i], now.claims[i]) }
  })

  kept_desk_corrects = tx.keeps_rule(
    "only the desk corrects a date, which changes nothing else but claims' rates",
    desk_corrects,
  )
  proved require kept_desk_corrects

  stay_rated = all_corrections(before, after, (_, now) => {
    now.claims.all(one => is_rated(one, now.terms.installed))
  })

  kept_stay_rated =
    tx.keeps_rule("a correction leaves every claim at the rate for its date", stay_rated)
  proved require kept_stay_rated

  // This isn't a claim on Roof, since older data may have approvals and grants at 0%.
  none_allowed_at_0 = all_old_claims(before, after, (_, was, now) => {
    now.percent > 0 or last_allowed(now) == last_allowed(was)
  })

  kept_none_allowed_at_0 =
    tx.keeps_rule("nothing more of a claim is allowed while it's at 0%", none_allowed_at_0)
  proved require kept_none_allowed_at_0
}

// R4.
fn is_rated(filed: Claim, installed: Date) -> Bool {
  installed <= filed.date
    and filed.percent == max(0, 100 - 5 * coverage.age(installed, filed.date))
    and filed.covered == filed.cost * filed.percent / 100
}

fn is_correction(was: Roof, now: Roof) -> Bool { now.terms.installed != was.terms.installed }

fn has_same_rate(was: Claim, now: Claim) -> Bool {
  now.percent == was.percent and now.covered == was.covered
}

fn is_same_but_for_rate(was: Claim, now: Claim) -> Bool {
  now == Claim { ..was, percent: now.percent, covered: now.covered }
}

// The rules' own version of `Claim.has_fixed_rate`. An approval allows at least a cent, and so does
// a granted appeal, while a denial and its dismissed appeal allow 0.
fn is_rate_fixed(filed: Claim) -> Bool { last_allowed(filed) != 0 }

fn last_allowed(filed: Claim) -> Int { filed.appeal?.ruling?.allowed else filed.allowed() }

// ## Deciding a claim

fn decision_rules(before: State, after: State, edit tx: Tx) {
  desk_decides = all_edits(before, after, (was, now) => {
    was.claims.size <= now.claims.size and every i in 0..was.claims.size {
      is_same_but_for_rate_and_appeal(was.claims[i], now.claims[i])
        or (tx.user_id == "desk" and is_decision(was.claims[i], now.claims[i]))
    }
  })

  kept_desk_decides = tx.keeps_rule(
    "apart from its rate and its appeal, a claim only changes when the desk decides it, once",
    desk_decides,
  )
  proved require kept_desk_decides

  pays_due = all_edits(before, after, (was, now) => {
    every i in 0..min(was.claims.size, now.claims.size) {
      not (was.claims[i].status == :pending and now.claims[i].status == :approved)
        or now.claims[i].payout
          == min(now.claims[i].allowed() * was.claims[i].percent / 100, was.terms.price - was.paid)
    }
  })

  kept_pays_due =
    tx.keeps_rule("an approval pays the rate on what it allows, as far as the price goes", pays_due)
  proved require kept_pays_due
}

// Those two have rules of their own, in `rate_rules` and `appeal_rules`.
fn is_same_but_for_rate_and_appeal(was: Claim, now: Claim) -> Bool {
  now == Claim { ..was, percent: now.percent, covered: now.covered, appeal: now.appeal }
}

// An approval of just part of the cost has to give a reason.
fn is_decision(was: Claim, now: Claim) -> Bool {
  was.status == :pending
    and now.status != :pending
    and (now.status == :denied or now.allowed() == now.cost or now.reason is not none)
    and now == Claim {
      ..was,
      status: now.status,
      disallowed: now.disallowed,
      reason: now.reason,
      payout: now.payout,
    }
}

// ## Appeals

fn appeal_rules(before: State, after: State, edit tx: Tx) {
  claimant_appeals = all_old_claims(before, after, (_, was, now) => {
    was.appeal is not none
      or now.appeal is none
      or (tx.user_id == was.claimant and was.status != :pending and was.allowed() < was.cost)
  })

  kept_claimant_appeals = tx.keeps_rule(
    "only its claimant appeals a claim, after a decision that didn't allow it all",
    claimant_appeals,
  )
  proved require kept_claimant_appeals

  appeal_queued_last = before.appeals_filed <= after.appeals_filed
    and all_old_claims(before, after, (_, was, now) => {
      if was.appeal is none and now.appeal is some(appeal) {
        before.appeals_filed <= appeal.sequence < after.appeals_filed
      } else {
        true
      }
    })

  kept_appeal_queued_last =
    tx.keeps_rule("a new appeal is queued behind all earlier ones", appeal_queued_last)
  proved require kept_appeal_queued_last

  desk_rules = all_old_claims(before, after, (_, was, now) => {
    match (was.appeal, now.appeal) {
      (none, _) => now.appeal?.ruling is none
      (some(earlier), some(later)) =>
        later == earlier or (tx.user_id == "desk" and is_ruling(earlier.value, later.value))
      (some(_), none) => false
    }
  })

  kept_desk_rules = tx.keeps_rule(
    "an appeal starts open, and only changes when the desk decides it, once",
    desk_rules,
  )
  proved require kept_desk_rules

  appeal_pays_due = all_old_claims(before, after, (roof, was, now) => {
    if was.appeal?.ruling is none and now.appeal?.ruling is some(ruling) {
      due = ruling.allowed * was.percent / 100 - was.payout
      was.allowed() <= ruling.allowed <= was.cost
        and ruling.payout == min(due, roof.terms.price - roof.paid)
    } else {
      true
    }
  })

  kept_appeal_pays_due = tx.keeps_rule(
    "an appeal allows no less than its claim, and pays the rest of the rate, as far as the price goes",
    appeal_pays_due,
  )
  proved require kept_appeal_pays_due
}

fn is_ruling(was: Appeal, now: Appeal) -> Bool {
  was.ruling is none and now == Appeal { ..was, ruling: now.ruling }
}

// ## The caps

fn cap_rules(before: State, after: State, edit tx: Tx) {
  totals_fit = after.installers.size() <= max(1_000, before.installers.size())
    and after.roofs.size() <= max(100_000, before.roofs.size())
  kept_totals_fit =
    tx.keeps_rule("there are at most 1,000 installers and 100,000 roofs", totals_fit)
  proved require kept_totals_fit

  registered_fit = after.roofs.all_new_values(
    before.roofs,
    roof => roof.terms.installer,
    name => after.roofs.count_by(it => it.installer, name) <= 10_000,
  )

  kept_registered_fit = tx.keeps_rule("nobody registers over 10,000 roofs", registered_fit)
  proved require kept_registered_fit

  owned_fit = after.roofs.all_new_values(
    before.roofs,
    roof => if roof.transfers < 2 { some(roof.owner) } else { none },
    owner => if owner is some(name) {
      after.roofs.count_by(it => it.owner, name) <= 10_000
    } else {
      true
    },
  )

  kept_owned_fit = tx.keeps_rule("nobody owns over 10,000 roofs that aren't void", owned_fit)
  proved require kept_owned_fit

  // By `owner_claims`, a new claim is always the owner's.
  claims_fit = all_edits(before, after, (was, now) => {
    now.claims.size == was.claims.size or now.claims.count(one => one.claimant == was.owner) <= 100
  })

  kept_claims_fit = tx.keeps_rule("a claimant has at most 100 claims on a roof", claims_fit)
  proved require kept_claims_fit
}

// ## Finding what a change did

// Tests each roof that a change edited, as it was and as it is now.
fn all_edits(before: State, after: State, rule: fn(Roof, Roof) -> Bool) -> Bool {
  after.roofs.all_changes(before.roofs, (_, old_roof, new_roof) => {
    if old_roof is some(was) and new_roof is some(now) { rule(was, now) } else { true }
  })
}

// Tests each roof whose date a change corrected, as it was and as it is now.
fn all_corrections(before: State, after: State, rule: fn(Roof, Roof) -> Bool) -> Bool {
  all_edits(before, after, (was, now) => not is_correction(was, now) or rule(was, now))
}

// Tests each claim that a change added, with its roof as it is now. By `start_fresh`, a new roof
// has none.
fn all_new_claims(before: State, after: State, rule: fn(Roof, Claim) -> Bool) -> Bool {
  all_edits(before, after, (was, now) => {
    every i in was.claims.size..now.claims.size { rule(now, now.claims[i]) }
  })
}

// Tests each claim that an edited roof already had, given the roof as it was, and then the claim as
// it was and as it is now. By `desk_decides`, none is removed.
fn all_old_claims(before: State, after: State, rule: fn(Roof, Claim, Claim) -> Bool) -> Bool {
  all_edits(before, after, (was, now) => {
    every i in 0..min(was.claims.size, now.claims.size) { rule(was, was.claims[i], now.claims[i]) }
  })
}
