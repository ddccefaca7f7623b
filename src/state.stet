// The stored data and its caps. state_lists.stet has the desk's two lists, and state_rules.stet the
// rules that every change has to follow.
part state_lists, state_rules

import time { Date }
import server/saved_state { Tx }
import server/store
import ./coverage { Status }
import ./refusal { Refusal }
import ./roof { Appeal, Cents, Claim, Reference, Remark, Roof, Serial }

const max_installers = 1_000
const max_roofs = 100_000
const max_registered_by_one = 10_000
const max_owned_by_one = 10_000

pub data Certificate {}

pub type State {
  // By name. Only those who are certified now have a row.
  installers: store.Table<Text, Certificate> = store.Table(),
  roofs: store.Table<Text, Roof, store.InMemory, RoofIndexes> = store.Table(),  // by serial
  claims_filed: Int = 0,
  appeals_filed: Int = 0,
}

pub State is store.Tables

pub const database = saved_state.Database<State>.new()

pub data RoofIndexes {
  installer: store.Index<Text>,
  owner: store.Index<Text>,  // A void roof has no key here, so it takes none of its owner's places.
  pending: store.Index<Int>,  // The sequence of each of the roof's pending claims.
  on_appeal: store.Index<Int>,  // The same for its open appeals.
}

RoofIndexes is store.Indexes<Text, Roof> {
  fn add_keys(edit self, _serial: Text, roof: Roof) {
    // The caps count roofs by these two indexes, and so do the rules that check the caps.
    claim every name: Text {
      @installer.has(name) == ((old @installer).has(name) or name == roof.terms.installer)
        and @owner.has(name)
          == ((old @owner).has(name) or (name == roof.owner and roof.transfers < 2))
    }

    // The pending list finds roofs by this one, so a wrong key would hide a claim from the desk.
    claim every sequence: Int {
      @pending.has(sequence)
        == ((old @pending).has(sequence) or roof.has_pending_sequence(sequence))
    }

    // The same goes for the list of appeals.
    claim every sequence: Int {
      @on_appeal.has(sequence)
        == ((old @on_appeal).has(sequence) or roof.has_open_appeal_sequence(sequence))
    }

    @installer.add(roof.terms.installer)
    if not roof.is_void() { @owner.add(roof.owner) }
    for done, one in roof.claims {
      invariant every sequence: Int {
        @pending.has(sequence)
          == ((old @pending).has(sequence) or any i in 0..done {
            roof.claims[i].sequence == sequence and roof.claims[i].status == :pending
          })
      }

      invariant every sequence: Int {
        @on_appeal.has(sequence)
          == ((old @on_appeal).has(sequence)
            or any i in 0..done { roof.claims[i].open_appeal_sequence() == sequence })
      }

      if one.status == :pending { @pending.add(one.sequence) }
      if one.open_appeal_sequence() is some(sequence) { @on_appeal.add(sequence) }
    }
  }
}

// ## Installers

spec fn State.only_installer_changed(self, was: State, name: Str) -> Bool {
  @installers.differs_only_at(was.installers, name) and identical(@roofs, was.roofs)
}

pub fn State.is_certified(self, name: Str) -> Bool { @installers.has(name) }

pub fn State.certify(edit self, name: Str) {
  claim succeeds == ((old @installers).has(name) or (old @installers).size() < 1_000)
  claim if succeeds { @installers.has(name) }
  claim @only_installer_changed(old self, name)

  if @is_certified(name) { return }
  if @installers.size() >= max_installers { fail Refusal.limit }
  @installers.insert(name, Certificate {})
}

pub fn State.decertify(edit self, name: Str) {
  claim not @installers.has(name)
  claim @only_installer_changed(old self, name)

  @installers.remove(name)
}

// ## Roofs

spec fn State.only_roof_changed(self, was: State, serial: Str) -> Bool {
  @roofs.differs_only_at(was.roofs, serial) and identical(@installers, was.installers)
}

pub fn State.roof(self, serial: Str) -> Roof {
  claim if @roofs.has(serial) {
    succeeds and @roofs.row(serial) == result
  } else {
    fails Refusal.not_found
  }

  @roofs.get(serial) else fail Refusal.not_found
}

pub fn State.register(edit self, serial: Serial, roof: Roof) {
  claim succeeds
    == (not (old @roofs).has(serial)
      and (old @roofs).size() < 100_000
      and (old @roofs).count_by(it => it.installer, roof.terms.installer) < 10_000
      and (old @roofs).count_by(it => it.owner, roof.owner) < 10_000)
  claim if succeeds { @roofs.row(serial) == roof }
  claim @only_roof_changed(old self, serial)

  if @roofs.has(serial) { fail Refusal.duplicate }
  registered = @roofs.count_by(it => it.installer, roof.terms.installer)
  if @roofs.size() >= max_roofs or registered >= max_registered_by_one { fail Refusal.limit }
  @check_room_to_own(roof.owner)
  @roofs.insert(serial, roof)
}

// Returns the roof as it is afterward.
pub fn State.transfer(edit self, serial: Str, to: Str) -> Roof {
  claim succeeds
    == ((old @roofs).row(serial) is some(was)
      and to != was.owner
      and (was.transfers == 1
        or (was.transfers == 0 and (old @roofs).count_by(it => it.owner, to) < 10_000)))
  claim if succeeds { @roofs.row(serial) == result and result.owner == to }
  claim @only_roof_changed(old self, serial)

  var roof = @roof(serial)
  roof.transfer(to)
  if not roof.is_void() { @check_room_to_own(to) }
  @roofs.put(serial, roof)
  roof
}

// Returns the roof as it is afterward.
pub fn State.correct(edit self, serial: Str, installed: Date) -> Roof {
  claim succeeds == ((old @roofs).row(serial) is some(was) and was.takes_correction(installed))
  claim if succeeds {
    @roofs.row(serial) == result and result.terms.installed == installed
  }

  claim @only_roof_changed(old self, serial)

  // It's safe to resend.
  claim if (old @roofs).row(serial)?.terms.installed == installed {
    succeeds and (old @roofs).row(serial) == result
  }

  var roof = @roof(serial)
  roof.correct(installed)
  @roofs.put(serial, roof)
  roof
}

fn State.check_room_to_own(self, name: Str) {
  if @roofs.count_by(it => it.owner, name) >= max_owned_by_one { fail Refusal.limit }
}

// ## Claims

spec fn State.has_claim(self, serial: Str, number: Int, filed: Claim) -> Bool {
  @roofs.row(serial) is some(roof)
    and 1 <= number <= roof.claims.size
    and roof.claims[number - 1] == filed
}

spec fn State.only_claim_changed(self, was: State, serial: Str, number: Int) -> Bool {
  @only_roof_changed(was, serial)
    and if was.roofs.row(serial) is some(earlier) {
      @roofs.row(serial) is some(now) and now.keeps_other_claims(earlier, number)
    } else {
      true
    }
}

// Returns the new claim, after its number.
pub fn State.file(
  edit self,
  serial: Str,
  date: Date,
  cost: Cents,
  reference: Reference? = none,
) -> (Int, Claim) {
  claim succeeds == ((old @roofs).row(serial) is some(was) and was.takes_claim(date, reference))
  claim @only_roof_changed(old self, serial)
  claim if succeeds {
    (number, filed) = result
    filed.date == date
      and filed.cost == cost
      and filed.reference == reference
      and @has_claim(serial, number, filed)
      and (old @roofs).row(serial)?.claims.size == number - 1
  }

  var roof = @roof(serial)
  number = roof.file(date, cost, reference, @claims_filed)
  @claims_filed += 1
  @roofs.put(serial, roof)
  (number, roof.numbered(number))
}

// Returns the claim as it is afterward.
pub fn State.decide(
  edit self,
  serial: Str,
  number: Int,
  approve: Bool,
  allowed: Cents? = none,
  reason: Remark? = none,
) -> Claim {
  require allowed is none or reason is not none
  claim succeeds
    == ((old @roofs).row(serial) is some(was) and was.takes_decision(number, approve, allowed))
  claim @only_claim_changed(old self, serial, number)
  claim if succeeds {
    result.status == (if approve { Status.approved } else { :denied })
      and result.allowed() == (if approve { allowed else result.cost } else { 0 })
      and result.reason == reason
      and @has_claim(serial, number, result)
  }

  // The proof of the rules on saved data goes by this account of what a decision changes.
  claim if succeeds {
    (old @roofs).row(serial) is some(was)
      and @roofs.row(serial) is some(now)
      and now.terms == was.terms
      and now.owner == was.owner
      and now.transfers == was.transfers
      and result.is_same_but_for_decision(was.claims[number - 1])
      and (not approve
        or result.payout
          == min(result.allowed() * result.percent / 100, was.terms.price - was.paid))
  }

  var roof = @roof(serial)
  roof.decide(number, approve, allowed, reason)
  @roofs.put(serial, roof)
  roof.numbered(number)
}

// ## Appeals

// Returns the claim as it is afterward.
pub fn State.appeal(edit self, serial: Str, number: Int, grounds: Remark) -> Claim {
  claim succeeds == ((old @roofs).row(serial) is some(was) and was.takes_appeal(number))
  claim @only_claim_changed(old self, serial, number)
  claim if succeeds {
    result.appeal?.grounds == grounds and @has_claim(serial, number, result)
  }

  var roof = @roof(serial)
  roof.appeal(number, grounds, @appeals_filed)
  @appeals_filed += 1
  @roofs.put(serial, roof)
  roof.numbered(number)
}

// Returns the claim as it is afterward.
pub fn State.decide_appeal(
  edit self,
  serial: Str,
  number: Int,
  allowed: Int,
  reason: Remark,
) -> Claim {
  claim succeeds == ((old @roofs).row(serial) is some(was) and was.takes_ruling(number, allowed))
  claim @only_claim_changed(old self, serial, number)
  claim if succeeds {
    result.appeal?.ruling is some(ruling)
      and ruling.allowed == allowed
      and ruling.reason == reason
      and @has_claim(serial, number, result)
  }

  var roof = @roof(serial)
  roof.decide_appeal(number, allowed, reason)
  @roofs.put(serial, roof)
  roof.numbered(number)
}
