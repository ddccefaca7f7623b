// Reads a request's body. The library's own decoding can't be used, since the spec puts a missing
// field ahead of a malformed one, and both after its checks of the roof and the caller.
import json
import time { Date }
import ./refusal { Refusal }
import ./roof { Cents, Remark, Serial }

// A JSON object that has all the fields that its route requires.
pub type Fields { doc: json.Doc }

// RFC 8259 lets an object repeat a name, and an ignored field may be nested to any depth.
const any_object = json.Options {
  from_request: true,
  allow_duplicates: true,
  keep_deeper_raw: true,
}

pub fn Fields.new(body: [u8], names: [Str]) -> Fields {
  doc = json.parse_with(body, any_object) catch _ { fail Refusal.malformed }
  if doc.root().as_object() is none { fail Refusal.malformed }
  if names.any(name => doc.root().get(name) is none) { fail Refusal.missing }
  Fields { doc }
}

// For a body in which a misspelled optional field would do harm if it were ignored.
pub fn Fields.allow_only(self, names: [Str]) {
  @doc.root().deny_unknown_names(names) catch _ { fail Refusal.malformed }
}

// A field that's null counts as sent.
pub fn Fields.has(self, name: Str) -> Bool { @doc.root().get(name) is not none }

pub fn Fields.bool(self, name: Str) -> Bool { @doc.at(name).as_bool() else fail Refusal.malformed }
pub fn Fields.int(self, name: Str) -> Int { @doc.at(name).as_int() else fail Refusal.malformed }
pub fn Fields.text(self, name: Str) -> Str { @doc.at(name).as_text() else fail Refusal.malformed }
pub fn Fields.date(self, name: Str) -> Date { Date.parse(@text(name)) else fail Refusal.malformed }

pub fn Fields.serial(self, name: Str) -> Serial {
  Serial.of(@text(name)) else fail Refusal.malformed
}

pub fn Fields.remark(self, name: Str) -> Remark {
  // Half of a surrogate pair has no UTF-8, and `text` would put U+FFFD in its place.
  if json.has_lone_surrogate(@doc.at(name).json()) { fail Refusal.malformed }
  Remark.of(@text(name)) else fail Refusal.malformed
}

pub fn Fields.cents(self, name: Str) -> Cents { Cents.of(@int(name)) else fail Refusal.malformed }
