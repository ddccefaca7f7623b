// Sends drawn requests to the real server and to the model, and compares every reply.
import concurrency_check { Call, Timing }
import json
import random { Rng }
import tasks
import server/scenarios { Reply }
import ./model { Action, Answer, Decision, Flaw, Model, PlainClaim, Request, Stray, date_text }
import ./scenes { client, lose_power_and_restart, restart_with_people, with_server }

with scenarios

// There are few of each, so that requests often meet. Eve has no token.
const people: List<Text> = ["desk", "ann", "ann", "bob", "bob", "cat", "cat", "eve"]
const serials: List<Text> = ["R-1", "R-2", "r-1"]
const amounts: List<Int> = [0, 1, 19, 600, 600, 1_001, 1_000_000_000, 1_000_000_001]
const parts: List<Int> = [0, 1, 1, 7, 19, 19, 333, 599, 600, 601, 1_000_000_000]
const installations: List<Int> = [2020_02_29, 2020_03_01, 2019_12_31]
const corrections: List<Int> = installations + [2001_03_01, 2019_03_01, 2021_02_28]
const repairs: List<Int> = [2020_02_29, 2021_02_28, 2021_03_01, 2024_02_29, 2039_12_31, 2040_02_29]
const references: List<Text?> = [none, none, none, "INV-7", "INV-7", "INV-7", "inv-7", "INV 7"]
const remarks: List<Text> = ["Gutters", "Flashing", "See \"é\"", " ", "Hail", "Two\nlines"]
const stray_names: List<Text> = ["alowed", "Allowed", "allowed ", "allow", "reasons", "payout", ""]
const stray_values: List<Text> = ["19", "null", "false", `""`, "[]", `{"allowed":19}`]

fn pick<T: Copy + Owned>(edit rng: Rng, choices: [T]) -> T { choices[rng.below(choices.size)] }

// Most requests are about a roof that exists, and come from someone who may make them, or a run
// would seldom get far.
fn draw(edit rng: Rng, model: Model) -> Request {
  (any_serial, person, amount) =
    (pick(edit rng, serials), pick(edit rng, people), pick(edit rng, amounts))
  serial = pick(edit rng, model.roofs.keys() + model.roofs.keys() + [any_serial])
  owner = model.roofs.get(serial)?.owner else "bob"
  installer = model.certified.keys().first() else "ann"
  number = rng.below(model.claims.count(one => one.serial == serial) + 1) + 1
  filed = model.claims.first_where(one => one.serial == serial and one.number == number)
  (claimant, as_before) = (filed?.claimant else owner, filed?.allowed else 0)
  is_yes = rng.below(4) > 0
  remark = pick(edit rng, remarks)
  reason = if rng.below(3) > 0 { some(remark) } else { none }
  allowed = if rng.below(2) == 0 { some(pick(edit rng, parts)) } else { none }

  // Until there's a roof, most requests certify or register.
  kinds = if model.roofs.is_empty() and rng.below(4) > 0 { 5 } else { 30 }
  var request = match rng.below(kinds) {
    0 | 1 => Request { caller: "desk", action: :certify(person, is_yes) }
    2..=4 => Request {
      caller: installer,
      action: :register(any_serial, person, amount, pick(edit rng, installations)),
    }
    5 => Request { caller: pick(edit rng, people), action: :show(serial) }
    6 | 7 => Request { caller: owner, action: :transfer(serial, person) }
    8..=11 => Request {
      caller: owner,
      action: :file(serial, pick(edit rng, repairs), amount, pick(edit rng, references)),
    }
    12..=14 => Request {
      caller: "desk",
      action: :decide(serial, number, Decision { approve: is_yes, allowed, reason }),
    }
    15 | 16 => Request { caller: pick(edit rng, people), action: :show_claim(serial, number) }
    17..=19 => Request { caller: claimant, action: :appeal(serial, number, remark) }
    20..=22 => Request {
      caller: "desk",
      action: :decide_appeal(serial, number, allowed else as_before, remark),
    }
    23..=25 => Request { caller: "desk", action: :correct(serial, pick(edit rng, corrections)) }
    26 => Request { caller: "desk", action: :list_appeals }
    27 => Request { caller: "desk", action: :list_appeals_after(serial, number) }
    28 => Request { caller: "desk", action: :list_pending_after(serial, number) }
    else => Request { caller: "desk", action: :list_pending }
  }

  unfinished = model.claims.filter(one => one.allowed != one.cost and one.appeal?.allowed is none)
  if not unfinished.is_empty() and rng.below(3) == 0 {
    request = next_step(edit rng, pick(edit rng, unfinished), remark)
  }

  if rng.below(6) == 0 {
    request.stray = Stray { name: pick(edit rng, stray_names), value: pick(edit rng, stray_values) }
  }

  if rng.below(8) == 0 { request.caller = pick(edit rng, people) }
  if rng.below(12) == 0 { request.flaw = pick(edit rng, Flaw.all) }
  request
}

// Takes a claim one step on, since few would get to the end of an appeal by chance.
fn next_step(edit rng: Rng, filed: PlainClaim, remark: Str) -> Request {
  PlainClaim { serial, number, cost, .. } = filed
  amount = pick(edit rng, [filed.allowed else 0, cost / 3, cost - 1, cost, cost])
  if rng.below(6) == 0 {
    Request { caller: "desk", action: :correct(serial, 2000_01_01) }  // This takes any claim to 0%.
  } else if filed.status == "pending" {
    allowed = if amount > 0 { some(amount) } else { none }
    decision = Decision { approve: amount > 0, allowed, reason: remark }
    Request { caller: "desk", action: :decide(serial, number, decision) }
  } else if filed.appeal is none {
    Request { caller: filed.claimant, action: :appeal(serial, number, remark) }
  } else {
    Request { caller: "desk", action: :decide_appeal(serial, number, amount, remark) }
  }
}

fn send(request: Request) -> Reply {
  var fields = json.object()
  if request.stray is some(stray) {
    value = json.try_decode<json.RawJson>(stray.value) else panic("a stray value is JSON")
    fields = fields.put(stray.name, value)
  }

  (method, path, body) = match request.action {
    :certify(name, certified) => ("PUT", "/installers/{name}", fields.put("certified", certified))
    :register(serial, owner, price, installed) => (
      "POST",
      "/roofs",
      fields
        .put("serial", serial)
        .put("owner", owner)
        .put("price", price)
        .put("installed", date_text(installed)),
    )
    :show(serial) => ("GET", "/roofs/{serial}", fields)
    :correct(serial, installed) =>
      ("PUT", "/roofs/{serial}/installed", fields.put("installed", date_text(installed)))
    :transfer(serial, to) => ("POST", "/roofs/{serial}/transfers", fields.put("to", to))
    :file(serial, date, cost, reference) => {
      var repair = fields.put("date", date_text(date)).put("cost", cost)
      if reference is some(given) { repair = repair.put("reference", given) }
      ("POST", "/roofs/{serial}/claims", repair)
    }
    :show_claim(serial, number) => ("GET", "/roofs/{serial}/claims/{number}", fields)
    :decide(serial, number, decision) => {
      var verdict = fields.put("approve", decision.approve)
      if decision.allowed is some(given) { verdict = verdict.put("allowed", given) }
      if decision.reason is some(given) { verdict = verdict.put("reason", given) }
      ("POST", "/roofs/{serial}/claims/{number}/decision", verdict)
    }
    :appeal(serial, number, grounds) =>
      ("POST", "/roofs/{serial}/claims/{number}/appeal", fields.put("grounds", grounds))
    :decide_appeal(serial, number, allowed, reason) => (
      "POST",
      "/roofs/{serial}/claims/{number}/appeal/decision",
      fields.put("allowed", allowed).put("reason", reason),
    )
    :list_pending => ("GET", "/pending", fields)
    :list_pending_after(serial, number) => ("GET", "/pending/after/{serial}/{number}", fields)
    :list_appeals => ("GET", "/appeals", fields)
    :list_appeals_after(serial, number) => ("GET", "/appeals/after/{serial}/{number}", fields)
  }

  sent = match request.flaw {
    none => body.finish()
    some(:lacks_fields) => "\{}"
    some(:not_an_object) => "[]"
  }

  client(request.caller).call(method, path, sent)
}

fn answer_to(request: Request) -> Answer {
  reply = send(request)
  Answer { status: reply.status(), body: reply.body }
}

fn expect_same_answer(edit model: Model, request: Request) {
  expect (request, answer_to(request)) == (request, model.answer(request))
}

// The desk's reads, which between them show every roof and claim.
fn inspection() -> List<Request> {
  serials.map(serial => Request { caller: "desk", action: :show(serial) })
    + [Action.list_pending, :list_appeals].map(action => Request { caller: "desk", action })
}

test "the server agrees with the model, through refusals and power failures" (seed: u64) {
  set_time_limit(120s)
  with_server(() => {
    var model = Model {}, rng = random.new(seed)
    for _ in 0..3 {
      for _ in 0..40 { expect_same_answer(edit model, draw(edit rng, model)) }
      lose_power_and_restart()
      for request in inspection() { expect_same_answer(edit model, request) }
    }
  })
}

test "the server agrees with the model as people leave TOKENS and come back" (seed: u64) {
  set_time_limit(120s)
  with_server(() => {
    var model = set_up(), rng = random.new(seed)
    everyone = copy model.names
    for _ in 0..3 {
      model.names = everyone.filter(name => name == "desk" or rng.below(3) > 0)
      restart_with_people(model.names)
      for name in everyone {
        action = Action.certify(name, rng.below(2) == 0)
        expect_same_answer(edit model, Request { caller: "desk", action })
      }

      for _ in 0..15 { expect_same_answer(edit model, draw(edit rng, model)) }
    }
  })
}

test "the server agrees with the model on each kind of decision, with each stray field" {
  with_server(() => {
    var model = set_up()
    for decision in [
      Decision { approve: true },
      Decision { approve: false },
      Decision { approve: true, reason: "Gutters" },
      Decision { approve: true, allowed: 19 },
      Decision { approve: true, allowed: 19, reason: "Gutters" },
    ] {
      for name in stray_names {
        for value in stray_values {
          (action, stray) = (Action.decide("R-1", 1, decision), Stray { name, value })
          expect_same_answer(edit model, Request { caller: "desk", action, stray })
        }
      }
    }

    for request in inspection() { expect_same_answer(edit model, request) }
  })
}

test "the drawn requests reach every kind of reply but a cap's and a large body's" {
  var replies = ""
  for seed in 0..10 {
    var model = Model {}, rng = random.new(u64(seed))
    for _ in 0..120 { replies.add(model.answer(draw(edit rng, model)).body) }
  }

  words =
    "unauthorized not_found forbidden missing malformed duplicate void expired exhausted decided"
      + " undecided in_full no_appeal"
  for word in words.words() { expect replies.contains("\"error\":\"{word}\"") }
  for status in ["pending", "approved", "denied", "open", "dismissed", "granted"] {
    expect replies.contains(status)
  }
}

test "the drawn corrections change rates and meet fixed ones, and decisions meet claims at 0%" {
  var outcomes = Set<Text>()
  for seed in 0..10 {
    var model = Model {}, rng = random.new(u64(seed))
    for _ in 0..120 {
      (request, claims) = (draw(edit rng, model), copy model.claims)
      answer = model.answer(request)
      is_expired = answer.body.contains("expired")
      if is_expired and request.action is :decide(_, _, _) { outcomes.add("approving at 0%") }
      if is_expired and request.action is :decide_appeal(_, _, _, _) {
        outcomes.add("granting at 0%")
      }

      if request.action is not :correct(_, _) { continue }
      if model.claims == claims { outcomes.add("{answer.status}") }
      for i, was in claims {
        if model.claims[i] != was { outcomes.add("{was.status} rated afresh") }
      }
    }
  }

  wanted: List<Text> = [
    "pending rated afresh",
    "denied rated afresh",
    "approving at 0%",
    "granting at 0%",
    "200",
    "400",
    "403",
    "409",
  ]
  expect wanted.filter(one => not outcomes.has(one)) == []
}

// ## Simultaneous callers

// Ann is certified, and Bob's roof has two claims that together come to more than its price.
fn set_up() -> Model {
  var model = Model {}
  for request in [
    Request { caller: "desk", action: :certify("ann", true) },
    Request { caller: "ann", action: :register("R-1", "bob", 1_000, 2020_02_29) },
    Request { caller: "bob", action: :file("R-1", 2020_02_29, 600, none) },
    Request { caller: "bob", action: :file("R-1", 2020_02_29, 600, none) },
  ] {
    expect_same_answer(edit model, request)
  }

  model
}

fn record(request: Request) -> Call<Request, Answer> {
  concurrency_check.call(request, Timing {}, answer_to)
}

// Each caller sends their requests in turn. Then the desk looks, and some order of all those calls
// has to give the same replies in the model.
fn expect_one_at_a_time(model: Model, callers: [List<Request>]) {
  var calls = simulate(only: [], () => tasks.map(callers, requests => requests.map(record)))
  calls.push(inspection().map(record))
  merged = concurrency_check.merge(calls)
  expect merged.all(call => call.result is not none)
  expect concurrency_check.find_violation(
    model,
    merged,
    (plain, call) => call.result == plain.answer(call.request),
  ) is none
}

test "simultaneous callers get the replies of calls made one at a time" (seed: u64) {
  set_time_limit(120s)
  with_server(() => {
    model = set_up()
    var rng = random.new(seed)
    expect_one_at_a_time(
      model,
      List.filled_by(4, _ => List.filled_by(5, _ => draw(edit rng, model))),
    )
  })
}

test "nobody registers a roof once their certification has been removed" {
  with_server(() => {
    expect_one_at_a_time(set_up(), [
      [
        Request { caller: "desk", action: :certify("ann", false) },
        Request { caller: "desk", action: :show("R-2") },
      ],
      [Request { caller: "ann", action: :register("R-2", "bob", 1, 2020_02_29) }],
    ])
  })
}
