// The bodies of the replies, as the spec lays them out.
import json { Json }
import time { Date }
import ./coverage { Status }
import ./roof { Claim, Roof }

pub data InstallerReply is Json { name: Text, certified: Bool }

pub data RoofReply is Json {
  serial: Text,
  installer: Text,
  owner: Text,
  price: Int,
  installed: Date,
  paid: Int,
  transfers: Int,
  void: Bool,
  claims: List<ClaimReply>,
}

pub fn RoofReply.new(serial: Str, roof: Roof) -> RoofReply {
  RoofReply {
    serial,
    installer: roof.terms.installer,
    owner: roof.owner,
    price: roof.terms.price,
    installed: roof.terms.installed,
    paid: roof.paid,
    transfers: roof.transfers,
    void: roof.is_void(),
    claims: List.filled_by(roof.claims.size, i => ClaimReply(serial, i + 1, roof.claims[i])),
  }
}

pub data ClaimReply is Json {
  serial: Text,
  number: Int,
  claimant: Text,
  date: Date,
  cost: Int,
  percent: Int,
  covered: Int,
  status: Status,
  payout: Int,
}

pub fn ClaimReply.new(serial: Str, number: Int, shown: Claim) -> ClaimReply {
  ClaimReply {
    serial,
    number,
    claimant: shown.claimant,
    date: shown.date,
    cost: shown.cost,
    percent: shown.percent,
    covered: shown.covered,
    status: shown.status,
    payout: shown.payout,
  }
}

pub data PendingReply is Json { claims: List<ClaimReply> }
