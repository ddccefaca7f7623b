// The bodies of the replies, as the spec lays them out.
import json { Json }
import time { Date }
import ./roof { Roof }

pub data InstallerReply is Json { name: Text, certified: Bool }

pub data RoofReply is Json {
  serial: Text,
  installer: Text,
  owner: Text,
  price: Int,
  installed: Date,
  transfers: Int,
  void: Bool,
}

pub fn RoofReply.new(serial: Str, roof: Roof) -> RoofReply {
  RoofReply {
    serial,
    installer: roof.terms.installer,
    owner: roof.owner,
    price: roof.terms.price,
    installed: roof.terms.installed,
    transfers: roof.transfers,
    void: roof.is_void(),
  }
}
