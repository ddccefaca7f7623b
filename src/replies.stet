// The bodies of the replies, as the spec lays them out.
import json { Json }
import time { Date }
import ./coverage { Status }
import ./people { is_desk }
import ./refusal { Refusal }
import ./roof { Appeal, Claim, Roof }

pub data InstallerReply is Json { name: Text, certified: Bool }

pub data RoofReply is Json {
  serial: Text,
  installer: Text,
  owner: Text,
  price: Int,
  installed: Date,
  paid: Int,
  transfers: Int,
  void: Bool,
  claims: List<ClaimReply>,
}

pub fn RoofReply.new(serial: Str, roof: Roof) -> RoofReply {
  claim result.shows(serial, roof)

  RoofReply {
    serial,
    installer: roof.terms.installer,
    owner: roof.owner,
    price: roof.terms.price,
    installed: roof.terms.installed,
    paid: roof.paid,
    transfers: roof.transfers,
    void: roof.is_void(),
    claims: List.filled_by(roof.claims.size, i => ClaimReply(serial, i + 1, roof.claims[i])),
  }
}

spec fn RoofReply.shows(self, serial: Str, roof: Roof) -> Bool {
  @serial == serial
    and @installer == roof.terms.installer
    and @owner == roof.owner
    and @price == roof.terms.price
    and @installed == roof.terms.installed
    and @paid == roof.paid
    and @transfers == roof.transfers
    and @void == (roof.transfers == 2)
    and @claims.size == roof.claims.size
    and every i in 0..@claims.size { @claims[i].shows(serial, i + 1, roof.claims[i]) }
}

// Returns a roof's reply, if the viewer may see it.
pub fn roof_for(viewer: Str, serial: Str, roof: Roof) -> RoofReply {
  // Anyone else gets the same refusal whatever the roof holds, so that tells them nothing about it.
  claim if viewer == "desk" or viewer == roof.terms.installer or viewer == roof.owner {
    succeeds and result.shows(serial, roof)
  } else {
    fails Refusal.forbidden
  }

  if not may_see(viewer, roof) { fail Refusal.forbidden }
  RoofReply(serial, roof)
}

fn may_see(viewer: Str, roof: Roof) -> Bool {
  is_desk(viewer) or viewer == roof.terms.installer or viewer == roof.owner
}

pub data ClaimReply {
  serial: Text,
  number: Int,
  claimant: Text,
  reference: Text?,
  date: Date,
  cost: Int,
  percent: Int,
  covered: Int,
  status: Status,
  allowed: Int?,
  reason: Text?,
  payout: Int,
  appeal: AppealReply?,
}

pub ClaimReply is Json { writes_null = true }

pub fn ClaimReply.new(serial: Str, number: Int, shown: Claim) -> ClaimReply {
  claim result.shows(serial, number, shown)

  ClaimReply {
    serial,
    number,
    claimant: shown.claimant,
    reference: shown.reference,
    date: shown.date,
    cost: shown.cost,
    percent: shown.percent,
    covered: shown.covered,
    status: shown.status,
    allowed: if shown.status == :pending { none } else { shown.allowed() },
    reason: shown.reason,
    payout: shown.payout,
    appeal: appeal_reply(shown),
  }
}

spec fn ClaimReply.shows(self, serial: Str, number: Int, filed: Claim) -> Bool {
  @serial == serial
    and @number == number
    and @claimant == filed.claimant
    and @reference == filed.reference
    and @date == filed.date
    and @cost == filed.cost
    and @percent == filed.percent
    and @covered == filed.covered
    and @status == filed.status
    and match filed.status {
      :pending => @allowed is none
      :approved => @allowed == filed.cost - filed.disallowed
      :denied => @allowed == 0
    }
    and @reason == filed.reason
    and @payout == filed.payout
    and if @appeal is some(appeal) { appeal.shows(filed) } else { filed.appeal is none }
}

pub type AppealStatus = open | dismissed | granted

pub data AppealReply {
  grounds: Text,
  status: AppealStatus,
  allowed: Int?,
  reason: Text?,
  payout: Int,
}

pub AppealReply is Json { writes_null = true }

// Returns none if the claim has no appeal.
fn appeal_reply(filed: Claim) -> AppealReply? {
  Appeal { grounds, ruling, .. } = (try filed.appeal).value
  status: AppealStatus = match ruling {
    none => :open
    some(given) if given.allowed == filed.allowed() => :dismissed
    some(_) => :granted
  }

  AppealReply {
    grounds,
    status,
    allowed: ruling?.allowed,
    reason: ruling?.reason,
    payout: ruling?.payout else 0,
  }
}

spec fn AppealReply.shows(self, filed: Claim) -> Bool {
  @grounds == filed.appeal?.grounds and match filed.appeal?.ruling {
    none => @status == :open and @allowed is none and @reason is none and @payout == 0
    some(ruling) => @status
        == (if ruling.allowed == filed.allowed() { AppealStatus.dismissed } else { :granted })
      and @allowed == ruling.allowed
      and @reason == ruling.reason
      and @payout == ruling.payout
  }
}

// Returns a claim's reply, if the viewer may see it.
pub fn claim_for(viewer: Str, serial: Str, roof: Roof, number: Int) -> ClaimReply {
  // So a seller is shown their own claims, and gets the same refusal for any of the buyer's.
  claim if not 1 <= number <= roof.claims.size {
    fails Refusal.not_found
  } else if viewer == "desk"
      or viewer == roof.terms.installer
      or viewer == roof.owner
      or viewer == roof.claims[number - 1].claimant {
    succeeds and result.shows(serial, number, roof.claims[number - 1])
  } else {
    fails Refusal.forbidden
  }

  filed = roof.numbered(number)
  if not (may_see(viewer, roof) or viewer == filed.claimant) { fail Refusal.forbidden }
  ClaimReply(serial, number, filed)
}

pub data QueueReply is Json { claims: List<ClaimReply> }
