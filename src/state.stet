// The stored data, its caps, and the rules that every change has to follow.
import time { Date }
import server/saved_state { Tx }
import server/store
import ./refusal { Refusal }
import ./roof { Cents, Claim, Roof, Serial }

const max_installers = 1_000
const max_roofs = 100_000
const max_registered_by_one = 10_000
const max_owned_by_one = 10_000
const max_listed = 100

pub data Certificate {}

pub type State {
  // By name. Only those who are certified now have a row.
  installers: store.Table<Text, Certificate> = store.Table(),
  roofs: store.Table<Text, Roof, store.InMemory, RoofIndexes> = store.Table(),  // by serial
  claims_filed: Int = 0,
}

pub State is store.Tables

pub const database = saved_state.Database<State>.new()

pub data RoofIndexes {
  installer: store.Index<Text>,
  owner: store.Index<Text>,
  first_pending: store.Index<Int>,  // The sequence of the roof's earliest pending claim, if any.
}

RoofIndexes is store.Indexes<Text, Roof> {
  fn add_keys(edit self, _serial: Text, roof: Roof) {
    @installer.add(roof.terms.installer)
    @owner.add(roof.owner)
    if roof.claims.first_where(one => one.status == :pending) is some(first) {
      @first_pending.add(first.sequence)
    }
  }
}

// ## Installers

pub fn State.is_certified(self, name: Str) -> Bool { @installers.has(name) }

pub fn State.certify(edit self, name: Str) {
  if @is_certified(name) { return }
  if @installers.size() >= max_installers { fail Refusal.limit }
  @installers.insert(name, Certificate {})
}

pub fn State.decertify(edit self, name: Str) { @installers.remove(name) }

// ## Roofs

pub fn State.roof(self, serial: Str) -> Roof { @roofs.get(serial) else fail Refusal.not_found }

pub fn State.register(edit self, serial: Serial, roof: Roof) {
  if @roofs.has(serial) { fail Refusal.duplicate }
  registered = @roofs.count_by(it => it.installer, roof.terms.installer)
  if @roofs.size() >= max_roofs or registered >= max_registered_by_one { fail Refusal.limit }
  @check_room_to_own(roof.owner)
  @roofs.insert(serial, roof)
}

// Returns the roof as it is afterward.
pub fn State.transfer(edit self, serial: Str, to: Str) -> Roof {
  var roof = @roof(serial)
  roof.transfer(to)
  @check_room_to_own(to)
  @roofs.put(serial, roof)
  roof
}

fn State.check_room_to_own(self, name: Str) {
  if @roofs.count_by(it => it.owner, name) >= max_owned_by_one { fail Refusal.limit }
}

// ## Claims

// Returns the new claim, after its number.
pub fn State.file(edit self, serial: Str, date: Date, cost: Cents) -> (Int, Claim) {
  var roof = @roof(serial)
  number = roof.file(date, cost, @claims_filed)
  @claims_filed += 1
  @roofs.put(serial, roof)
  (number, roof.numbered(number))
}

// Returns the claim as it is afterward.
pub fn State.decide(edit self, serial: Str, number: Int, approve: Bool) -> Claim {
  var roof = @roof(serial)
  roof.decide(number, approve)
  @roofs.put(serial, roof)
  roof.numbered(number)
}

pub data Waiting { serial: Text, number: Int, filed: Claim }

// Returns the earliest pending claims, earliest first. The first n of those are all on the n roofs
// that have waited longest, so the index needs only one entry for a roof, and not one for a claim.
pub fn State.pending(self) -> List<Waiting> {
  var found = List<Waiting>()
  for row in @roofs.all_by(it => it.first_pending).limit(max_listed) {
    for index, filed in row.value().claims {
      if filed.status != :pending { continue }
      found.push(Waiting { serial: row.key(), number: index + 1, filed })
    }
  }

  found.sort_by_int(waiting => waiting.filed.sequence)
  found.truncate(max_listed)
  found
}

// ## The rules

pub State is saved_state.Stored {
  // The routes refuse a bad call themselves. These rules are proved for all of them, so that one
  // which forgets a check can't be released.
  fn rules(before: State, after: State, edit tx: Tx) {
    State { installers, roofs, claims_filed: _ } = after

    // Spelled out, so that a slip in the routes' `is_desk` can't get past the proof.
    by_desk = tx.user_id == "desk"

    desk_certifies = installers.all_changes(before.installers, (_, _, _) => by_desk)
    kept_desk_certifies = tx.keeps_rule("only the desk changes who is certified", desk_certifies)
    proved require kept_desk_certifies

    certified_register = roofs.all_changes(before.roofs, (_, old_roof, new_roof) => {
      old_roof is not none
        or (new_roof?.terms.installer == tx.user_id and before.installers.has(tx.user_id))
    })

    kept_certified_register =
      tx.keeps_rule("only a certified installer registers a roof", certified_register)
    proved require kept_certified_register

    terms_stay = roofs.all_changes(before.roofs, (_, old_roof, new_roof) => {
      old_roof is none or new_roof?.terms == old_roof?.terms
    })

    kept_terms_stay = tx.keeps_rule("a roof is never removed, and keeps its terms", terms_stay)
    proved require kept_terms_stay

    owner_transfers = all_edits(before, after, (was, now) => {
      (now.owner == was.owner and now.transfers == was.transfers)
        or (tx.user_id == was.owner and now.transfers == was.transfers + 1)
    })

    kept_owner_transfers =
      tx.keeps_rule("only its owner transfers a roof, and each transfer counts", owner_transfers)
    proved require kept_owner_transfers

    owner_claims = all_edits(before, after, (was, now) => {
      now.claims.size == was.claims.size
        or (now.claims.size == was.claims.size + 1
          and now.claims[was.claims.size].claimant == tx.user_id
          and tx.user_id == was.owner
          and was.transfers < 2)
    })

    kept_owner_claims =
      tx.keeps_rule("only its owner claims on a roof, and not once it's void", owner_claims)
    proved require kept_owner_claims

    desk_decides = all_edits(before, after, (was, now) => {
      was.claims.size <= now.claims.size and every i in 0..was.claims.size {
        now.claims[i] == was.claims[i] or (by_desk and is_decision(was.claims[i], now.claims[i]))
      }
    })

    kept_desk_decides =
      tx.keeps_rule("a claim only changes when the desk decides it, once", desk_decides)
    proved require kept_desk_decides

    start_pending = roofs.all_changes(before.roofs, (_, old_roof, new_roof) => {
      now = new_roof else return true
      every i in (old_roof?.claims.size else 0)..now.claims.size {
        now.claims[i].status == :pending
      }
    })

    kept_start_pending = tx.keeps_rule("a new claim is pending", start_pending)
    proved require kept_start_pending
  }
}

// Tests each roof that a change edited, as it was and as it is now.
fn all_edits(before: State, after: State, rule: fn(Roof, Roof) -> Bool) -> Bool {
  after.roofs.all_changes(before.roofs, (_, old_roof, new_roof) => {
    if old_roof is some(was) and new_roof is some(now) { rule(was, now) } else { true }
  })
}

fn is_decision(was: Claim, now: Claim) -> Bool {
  was.status == :pending and now == Claim { ..was, status: now.status, payout: now.payout }
}
