// A plain model of the server, written from SPEC.md. It shares no code with the program, and leaves
// out the caps, which a short run can't reach.
import json

// A date is its digits, such as 20200229.
pub type Action =
  | certify(Text, Bool)
  | register(Text, Text, Int, Int)  // serial, owner, price, installed
  | show(Text)
  | correct(Text, Int)  // serial, installed
  | transfer(Text, Text)
  | file(Text, Int, Int, Text?)  // serial, date, cost, reference
  | show_claim(Text, Int)
  | decide(Text, Int, Decision)
  | appeal(Text, Int, Text)              // serial, number, grounds
  | decide_appeal(Text, Int, Int, Text)  // serial, number, allowed, reason
  | list_pending
  | list_pending_after(Text, Int)
  | list_appeals
  | list_appeals_after(Text, Int)

pub data Decision { approve: Bool, allowed: Int? = none, reason: Text? = none }

pub type Flaw = lacks_fields | not_an_object

// A field that no route lists. Its value is JSON.
pub data Stray { name: Text, value: Text }

// If it has a flaw, that takes the place of the action's body, and of any stray field in that.
pub data Request { caller: Text, action: Action, stray: Stray? = none, flaw: Flaw? = none }

pub data Answer { status: Int, body: Text }

pub data PlainRoof { installer: Text, owner: Text, price: Int, installed: Int, transfers: Int = 0 }

pub data PlainAppeal {
  grounds: Text,
  status: Text = "open",
  allowed: Int? = none,
  reason: Text? = none,
  payout: Int = 0,
}

pub data PlainClaim {
  serial: Text,
  number: Int,
  claimant: Text,
  reference: Text?,
  date: Int,
  cost: Int,
  percent: Int,
  covered: Int,
  status: Text = "pending",
  allowed: Int? = none,
  reason: Text? = none,
  payout: Int = 0,
  appeal: PlainAppeal? = none,
}

pub data Model {
  names: List<Text> = ["desk", "ann", "bob", "cat"],  // those in TOKENS
  certified: Set<Text> = Set(),
  roofs: Map<Text, PlainRoof> = Map(),
  claims: List<PlainClaim> = [],     // for all roofs, in the order of filing
  appealed: List<(Text, Int)> = [],  // each serial and number, in the order of appealing
}

data Refused { status: Int, word: Text }

fn refuse_if(is_wrong: Bool, status: Int, word: Str) {
  if is_wrong { fail Refused { status, word } }
}

pub fn Model.answer(edit self, request: Request) -> Answer {
  @carry_out(request) catch refused {
    Answer { status: refused.status, body: json.object().put("error", refused.word).finish() }
  }
}

fn Model.carry_out(edit self, request: Request) -> Answer {
  caller = request.caller
  refuse_if(not @names.has(caller), 401, "unauthorized")
  match request.action {
    :certify(name, certified) => {
      admit(request, caller == "desk", @names.has(name) or (@certified.has(name) and not certified))
      if certified { _ = @certified.add(name) } else { _ = @certified.swap_remove(name) }
      ok(json.object().put("name", name).put("certified", certified).finish())
    }
    :register(serial, owner, price, installed) => {
      admit(request, @certified.has(caller), @names.has(owner) and is_money(price))
      refuse_if(@roofs.has(serial), 409, "duplicate")
      @roofs[serial] = PlainRoof { installer: caller, owner, price, installed }
      Answer { status: 201, body: @roof_json(serial) }
    }
    :show(serial) => {
      roof = @roof(serial)
      may_see = caller == "desk" or caller == roof.installer or caller == roof.owner
      refuse_if(not may_see, 403, "forbidden")
      ok(@roof_json(serial))
    }
    :correct(serial, installed) => @correct(request, serial, installed)
    :transfer(serial, to) => {
      roof = @roof(serial)
      admit(request, caller == roof.owner, @names.has(to) and to != roof.owner)
      refuse_if(roof.transfers == 2, 409, "void")
      @roofs[serial] = PlainRoof { ..roof, owner: to, transfers: roof.transfers + 1 }
      ok(@roof_json(serial))
    }
    :file(serial, date, cost, reference) => @file(request, serial, date, cost, reference)
    :show_claim(serial, number) => {
      (roof, filed) = (@roof(serial), @numbered(serial, number))
      viewers: List<Text> = ["desk", roof.installer, roof.owner, filed.claimant]
      refuse_if(not viewers.has(caller), 403, "forbidden")
      ok(claim_json(filed))
    }
    :decide(serial, number, decision) => @decide(request, serial, number, decision)
    :appeal(serial, number, grounds) => @appeal(request, serial, number, grounds)
    :decide_appeal(serial, number, allowed, reason) =>
      @decide_appeal(request, serial, number, allowed, reason)
    :list_pending => {
      refuse_if(caller != "desk", 403, "forbidden")
      @pending_from(0)
    }
    :list_pending_after(serial, number) => {
      place = @claims.find_where(one => one.serial == serial and one.number == number)
        else fail Refused { status: 404, word: "not_found" }
      refuse_if(caller != "desk", 403, "forbidden")
      @pending_from(place + 1)
    }
    :list_appeals => {
      refuse_if(caller != "desk", 403, "forbidden")
      @appeals_from(0)
    }
    :list_appeals_after(serial, number) => {
      _ = @numbered(serial, number)
      refuse_if(caller != "desk", 403, "forbidden")
      place = @appealed.find((serial, number)) else fail Refused { status: 409, word: "no_appeal" }
      @appeals_from(place + 1)
    }
  }
}

fn Model.pending_from(self, place: Int) -> Answer {
  page(@claims[place..].filter(one => one.status == "pending"))
}

fn Model.appeals_from(self, place: Int) -> Answer {
  appealed = @appealed[place..].map(((serial, number)) => copy @numbered(serial, number))
  page(appealed.filter(one => one.appeal?.status == "open"))
}

fn Model.correct(edit self, request: Request, serial: Str, installed: Int) -> Answer {
  roof = @roof(serial)
  on_roof = @claims.filter(one => one.serial == serial)
  admit(request, request.caller == "desk", on_roof.all(one => one.date >= installed))
  upheld = on_roof.filter(one => one.status == "approved" or one.appeal?.status == "granted")
  refuse_if(upheld.any(one => one.percent != percent_on(one.date, installed)), 409, "decided")
  @roofs[serial] = PlainRoof { ..roof, installed }
  for edit one in @claims {
    if one.serial == serial {
      one.percent = percent_on(one.date, installed)
      one.covered = one.cost * one.percent / 100
    }
  }

  ok(@roof_json(serial))
}

fn Model.file(
  edit self,
  request: Request,
  serial: Str,
  date: Int,
  cost: Int,
  reference: Text?,
) -> Answer {
  roof = @roof(serial)
  claimant = request.caller
  is_reference_ok = if reference is some(given) { has_serial_form(given) } else { true }
  admit(
    request,
    claimant == roof.owner,
    date >= roof.installed and is_money(cost) and is_reference_ok,
  )
  percent = percent_on(date, roof.installed)
  theirs = @claims.filter(one => one.serial == serial and one.claimant == claimant)
  refuse_if(
    reference is not none and theirs.any(one => one.reference == reference),
    409,
    "duplicate",
  )
  refuse_if(roof.transfers == 2, 409, "void")
  refuse_if(percent == 0, 409, "expired")
  refuse_if(@paid(serial) == roof.price, 409, "exhausted")
  number = @claims.count(one => one.serial == serial) + 1
  covered = cost * percent / 100
  filed = PlainClaim { serial, number, claimant, reference, date, cost, percent, covered }
  @claims.push(filed)
  Answer { status: 201, body: claim_json(filed) }
}

fn Model.decide(
  edit self,
  request: Request,
  serial: Str,
  number: Int,
  decision: Decision,
) -> Answer {
  Decision { approve, allowed, reason } = decision
  left = @roof(serial).price - @paid(serial)
  edit filed = @numbered(serial, number)
  admit(request, request.caller == "desk", true)
  refuse_if(allowed is not none and reason is none, 400, "missing")
  refuse_if(request.stray is not none, 400, "malformed")
  refuse_if(allowed is some(part) and not (approve and 1 <= part <= filed.cost), 400, "malformed")
  refuse_if(reason is some(text) and not is_remark(text), 400, "malformed")
  refuse_if(filed.status != "pending", 409, "decided")
  refuse_if(approve and filed.percent == 0, 409, "expired")
  filed.status = if approve { "approved" } else { "denied" }
  filed.reason = reason
  accepted = if approve { allowed else filed.cost } else { 0 }
  filed.allowed = accepted
  filed.payout = min(accepted * filed.percent / 100, left)
  ok(claim_json(filed))
}

fn Model.appeal(edit self, request: Request, serial: Str, number: Int, grounds: Str) -> Answer {
  edit filed = @numbered(serial, number)
  admit(request, request.caller == filed.claimant, is_remark(grounds))
  refuse_if(filed.appeal is not none, 409, "duplicate")
  refuse_if(filed.status == "pending", 409, "undecided")
  refuse_if(filed.allowed == filed.cost, 409, "in_full")
  filed.appeal = PlainAppeal { grounds }
  @appealed.push((serial, number))
  Answer { status: 201, body: claim_json(filed) }
}

fn Model.decide_appeal(
  edit self,
  request: Request,
  serial: Str,
  number: Int,
  allowed: Int,
  reason: Str,
) -> Answer {
  left = @roof(serial).price - @paid(serial)
  edit filed = @numbered(serial, number)
  at_first = filed.allowed else 0
  admit(request, request.caller == "desk", at_first <= allowed <= filed.cost and is_remark(reason))
  var appeal = filed.appeal else fail Refused { status: 409, word: "no_appeal" }
  refuse_if(appeal.status != "open", 409, "decided")
  refuse_if(allowed != at_first and filed.percent == 0, 409, "expired")
  appeal.status = if allowed == at_first { "dismissed" } else { "granted" }
  appeal.allowed = allowed
  appeal.reason = reason
  if allowed > at_first {
    appeal.payout = min(allowed * filed.percent / 100 - filed.payout, left)
  }

  filed.appeal = appeal
  ok(claim_json(filed))
}

// The spec's failures 4 to 6.
fn admit(request: Request, is_allowed: Bool, is_well_formed: Bool) {
  refuse_if(not is_allowed, 403, "forbidden")
  refuse_if(request.flaw is some(:lacks_fields), 400, "missing")
  refuse_if(request.flaw is some(:not_an_object) or not is_well_formed, 400, "malformed")
}

fn Model.roof(self, serial: Str) -> PlainRoof {
  @roofs.get(serial) else fail Refused { status: 404, word: "not_found" }
}

fn Model.numbered(self, serial: Str, number: Int) -> edit PlainClaim fails Refused {
  @claims.first_where(one => one.serial == serial and one.number == number)
    else fail Refused { status: 404, word: "not_found" }
}

fn Model.paid(self, serial: Str) -> Int {
  @claims.filter(one => one.serial == serial).sum(one => one.payout + (one.appeal?.payout else 0))
}

fn is_money(cents: Int) -> Bool { 1 <= cents <= 1_000_000_000 }

fn has_serial_form(text: Str) -> Bool {
  1 <= text.size <= 40 and text.bytes.all(c => c is 'a'..='z' | 'A'..='Z' | '0'..='9' | '-')
}

fn is_remark(text: Str) -> Bool {
  1 <= text.size <= 300 and not text.bytes.any(c => c is 0..=31 | 127)
}

fn percent_on(date: Int, installed: Int) -> Int {
  var percent = 100
  for years in 1..=20 {
    if anniversary(installed, years) <= date { percent -= 5 }
  }

  percent
}

fn anniversary(installed: Int, years: Int) -> Int {
  year = installed / 10_000 + years
  is_leap = year % 400 == 0 or (year % 4 == 0 and year % 100 != 0)
  year * 10_000 + if installed % 10_000 == 229 and not is_leap { 301 } else { installed % 10_000 }
}

// ## The replies

fn ok(take body: Text) -> Answer { Answer { status: 200, body } }

fn page(waiting: [PlainClaim]) -> Answer {
  ok("\{\"claims\":[{waiting.first_items(100).map(claim_json).join(",")}]}")
}

pub fn date_text(date: Int) -> Text {
  "{(date / 10_000).zero_pad(4)}-{(date / 100 % 100).zero_pad(2)}-{(date % 100).zero_pad(2)}"
}

fn Model.roof_json(self, serial: Str) -> Text {
  roof = @roof(serial)
  fields = json.object()
    .put("serial", serial)
    .put("installer", roof.installer)
    .put("owner", roof.owner)
    .put("price", roof.price)
    .put("installed", date_text(roof.installed))
    .put("paid", @paid(serial))
    .put("transfers", roof.transfers)
    .put("void", roof.transfers == 2)
    .finish()
  claims = @claims.filter(one => one.serial == serial).map(claim_json)
  "{fields.trim_suffix("}")},\"claims\":[{claims.join(",")}]}"
}

fn claim_json(filed: PlainClaim) -> Text {
  fields = json.object()
    .put("serial", filed.serial)
    .put("number", filed.number)
    .put("claimant", filed.claimant)
    .put("reference", filed.reference)
    .put("date", date_text(filed.date))
    .put("cost", filed.cost)
    .put("percent", filed.percent)
    .put("covered", filed.covered)
    .put("status", filed.status)
    .put("allowed", filed.allowed)
    .put("reason", filed.reason)
    .put("payout", filed.payout)
    .finish()
  "{fields.trim_suffix("}")},\"appeal\":{filed.appeal.map(appeal_json) else "null"}}"
}

fn appeal_json(appeal: PlainAppeal) -> Text {
  json.object()
    .put("grounds", appeal.grounds)
    .put("status", appeal.status)
    .put("allowed", appeal.allowed)
    .put("reason", appeal.reason)
    .put("payout", appeal.payout)
    .finish()
}
