// The routes. Each handler makes its checks in the order of the spec's failures, and one that
// writes makes them inside its change, so that no other caller can come between.
import error
import server/http { Body, Request, Response, SignedIn }
import server/rules
import server/verbs { Verbs }
import ./fields { Fields }
import ./people { is_desk }
import ./refusal { Refusal }
import ./replies { ClaimReply, InstallerReply, QueueReply, RoofReply }
import ./roof { Claim, Roof, Terms }
import ./state { Queue, State, database }

type Caller = SignedIn<Text>

pub fn add_routes(edit router: http.Router<Text>) {
  router.write("PUT /installers/:name*", set_certified)
  router.write("POST /roofs", register_roof)
  router.read("GET /roofs/:serial", show_roof)
  router.write("PUT /roofs/:serial/installed", correct_date)
  router.write("POST /roofs/:serial/transfers", transfer_roof)
  router.write("POST /roofs/:serial/claims", file_claim)
  router.read("GET /roofs/:serial/claims/:number", show_claim)
  router.write("POST /roofs/:serial/claims/:number/decision", decide_claim)
  router.write("POST /roofs/:serial/claims/:number/appeal", appeal_claim)
  router.write("POST /roofs/:serial/claims/:number/appeal/decision", decide_appeal)
  router.read("GET /pending", list_pending)
  router.read("GET /pending/after/:serial/:number", list_pending_after)
  router.read("GET /appeals", list_appeals)
  router.read("GET /appeals/after/:serial/:number", list_appeals_after)
}

// Makes one change, which is given the caller's name. A refusal undoes it.
inline fn change(
  request: Request,
  caller: Caller,
  action: fn(edit State, Str) -> Response fails Refusal,
) -> Response {
  // The spec has no idempotency keys. Only its reference marks a claim as a repeat.
  database.write(request, rules.caller(caller).ignore_idempotency_key(), (state, tx) => {
    action(edit state, tx.user_id) catch refusal { fail refusal.to_error() }
  })
}

// Takes the steps of a route that only reads. As in `change`, a refusal becomes the reply.
inline fn reading<T>(action: fn() -> T fails Refusal | error.Error) -> T {
  action() catch Refusal(refusal) { fail refusal.to_error() }
}

fn set_certified(caller: Caller, request: Request, name: http.WithSlashes, body: Body) -> Response {
  change(request, caller, (state, user) => {
    if not is_desk(user) { fail Refusal.forbidden }
    certified = Fields(body.bytes, ["certified"]).bool("certified")

    // A certification can be removed even after its holder has left TOKENS.
    is_removal = not certified and state.is_certified(name.text)
    installer = if is_removal { name.text } else { people.known(name.text) }
    if certified { state.certify(installer) } else { state.decertify(installer) }
    http.json_of(200, InstallerReply { name: installer, certified })
  })
}

fn register_roof(caller: Caller, request: Request, body: Body) -> Response {
  change(request, caller, (state, user) => {
    if not state.is_certified(user) { fail Refusal.forbidden }
    sent = Fields(body.bytes, ["serial", "owner", "price", "installed"])
    serial = sent.serial("serial")
    terms = Terms { installer: user, price: sent.cents("price"), installed: sent.date("installed") }
    roof = Roof(terms, people.known(sent.text("owner")))
    state.register(serial, roof)
    http.json_of(201, RoofReply(serial, roof))
  })
}

fn show_roof(caller: Caller, request: Request, serial: Str) -> RoofReply {
  // A roof is shown to nobody but the desk, its installer and its owner.
  claim if succeeds {
    caller.id == "desk" or caller.id == result.installer or caller.id == result.owner
  }

  reading(() => {
    roof = database.read(request, state => state.roof(serial))
    replies.roof_for(caller.id, serial, roof)
  })
}

fn correct_date(caller: Caller, request: Request, serial: Str, body: Body) -> Response {
  change(request, caller, (state, user) => {
    _ = state.roof(serial)  // An unknown roof comes ahead of a wrong caller.
    if not is_desk(user) { fail Refusal.forbidden }
    installed = Fields(body.bytes, ["installed"]).date("installed")
    http.json_of(200, RoofReply(serial, state.correct(serial, installed)))
  })
}

fn transfer_roof(caller: Caller, request: Request, serial: Str, body: Body) -> Response {
  change(request, caller, (state, user) => {
    if user != state.roof(serial).owner { fail Refusal.forbidden }
    to = people.known(Fields(body.bytes, ["to"]).text("to"))
    http.json_of(200, RoofReply(serial, state.transfer(serial, to)))
  })
}

fn file_claim(caller: Caller, request: Request, serial: Str, body: Body) -> Response {
  change(request, caller, (state, user) => {
    if user != state.roof(serial).owner { fail Refusal.forbidden }
    sent = Fields(body.bytes, ["date", "cost"])
    reference = if sent.has("reference") { some(sent.serial("reference")) } else { none }
    (number, filed) = state.file(serial, sent.date("date"), sent.cents("cost"), reference)
    http.json_of(201, ClaimReply(serial, number, filed))
  })
}

fn show_claim(caller: Caller, request: Request, serial: Str, number: Str) -> ClaimReply {
  reading(() => {
    roof = database.read(request, state => state.roof(serial))
    replies.claim_for(caller.id, serial, roof, claim_number(number))
  })
}

fn decide_claim(
  caller: Caller,
  request: Request,
  serial: Str,
  number: Str,
  body: Body,
) -> Response {
  change(request, caller, (state, user) => {
    wanted = claim_number(number)
    _ = state.roof(serial).numbered(wanted)  // An unknown claim comes ahead of a wrong caller.
    if not is_desk(user) { fail Refusal.forbidden }
    sent = Fields(body.bytes, ["approve"])
    if sent.has("allowed") and not sent.has("reason") { fail Refusal.missing }
    sent.allow_only(["approve", "allowed", "reason"])
    allowed = if sent.has("allowed") { some(sent.cents("allowed")) } else { none }
    reason = if sent.has("reason") { some(sent.remark("reason")) } else { none }
    decided = state.decide(serial, wanted, sent.bool("approve"), allowed, reason)
    http.json_of(200, ClaimReply(serial, wanted, decided))
  })
}

fn appeal_claim(
  caller: Caller,
  request: Request,
  serial: Str,
  number: Str,
  body: Body,
) -> Response {
  change(request, caller, (state, user) => {
    wanted = claim_number(number)
    if user != state.roof(serial).numbered(wanted).claimant { fail Refusal.forbidden }
    grounds = Fields(body.bytes, ["grounds"]).remark("grounds")
    http.json_of(201, ClaimReply(serial, wanted, state.appeal(serial, wanted, grounds)))
  })
}

fn decide_appeal(
  caller: Caller,
  request: Request,
  serial: Str,
  number: Str,
  body: Body,
) -> Response {
  change(request, caller, (state, user) => {
    wanted = claim_number(number)
    _ = state.roof(serial).numbered(wanted)  // An unknown claim comes ahead of a wrong caller.
    if not is_desk(user) { fail Refusal.forbidden }
    sent = Fields(body.bytes, ["allowed", "reason"])
    decided = state.decide_appeal(serial, wanted, sent.int("allowed"), sent.remark("reason"))
    http.json_of(200, ClaimReply(serial, wanted, decided))
  })
}

// A claim has one path, so "01" and "+1" name none.
fn claim_number(segment: Str) -> Int {
  if segment.to_int() is some(number) and "{number}" == segment { return number }
  fail Refusal.not_found
}

fn list_pending(caller: Caller, request: Request) -> QueueReply {
  claim if succeeds { caller.id == "desk" }

  show_page(caller, request, :pending)
}

fn list_pending_after(caller: Caller, request: Request, serial: Str, number: Str) -> QueueReply {
  claim if succeeds { caller.id == "desk" }

  show_page(caller, request, :pending, last_seen(request, serial, number))
}

fn list_appeals(caller: Caller, request: Request) -> QueueReply {
  claim if succeeds { caller.id == "desk" }

  show_page(caller, request, :appeals)
}

fn list_appeals_after(caller: Caller, request: Request, serial: Str, number: Str) -> QueueReply {
  claim if succeeds { caller.id == "desk" }

  show_page(caller, request, :appeals, last_seen(request, serial, number))
}

// Returns the claim that a later page starts after. Its sequence never changes, nor its appeal's,
// so the page itself can be read separately.
fn last_seen(request: Request, serial: Str, number: Str) -> Claim {
  reading(() => {
    database.read(request, state => copy state.roof(serial).numbered(claim_number(number)))
  })
}

// Returns the queue's first page, or the one after the claim `last`.
fn show_page(caller: Caller, request: Request, queue: Queue, last: Claim? = none) -> QueueReply {
  reading(() => {
    if not is_desk(caller.id) { fail Refusal.forbidden }
    after = if last is some(one) {
      some(queue.sequence_of(one) else fail Refusal.no_appeal)
    } else {
      none
    }

    page = database.read(request, state => state.page(queue, after))
    QueueReply { claims: page.map(one => ClaimReply(one.serial, one.number, one.filed)) }
  })
}
