// Helpers for the tests that run the real server on a simulated network, disk and clock.
import json
import server/scenarios { Reply, TestClient, as_user }
import ./main

pub fn with_server(scene: fn()) { with_people(["desk", "ann", "bob", "cat", "a/b é"], scene) }

pub fn with_people(names: List<Text>, scene: fn()) {
  scenarios.run(main.main, settings: [tokens_setting(names)], scene)
}

pub fn restart_with_people(names: List<Text>) { scenarios.start([tokens_setting(names)]) }

pub fn kill_and_restart() {
  scenarios.kill()
  scenarios.start([])
}

pub fn lose_power_and_restart() {
  scenarios.power_loss()
  scenarios.start([])
}

// The test that calls this runs once with a kill, and once with a power failure.
pub fn crash_and_restart() {
  if each(true, false) { kill_and_restart() } else { lose_power_and_restart() }
}

fn tokens_setting(names: List<Text>) -> Text {
  pairs = names.map(name => "{name}:{token_of(name)}")
  "TOKENS={pairs.join(",")}"
}

pub fn token_of(name: Str) -> Text { "token-of-{name.percent_encode()}-for-tests" }

pub fn client(name: Str) -> TestClient {
  as_user(name).with_header("authorization", "Bearer {token_of(name)}")
}

// Returns a failure as its status and word, as in "404 not_found", and a success as its status.
pub fn outcome(reply: Reply) -> Text {
  if reply.status() < 400 { return "{reply.status()}" }
  word = reply.text_at("error")
  expect reply.body == json.object().put("error", word).finish()
  "{reply.status()} {word}"
}

pub fn certify(name: Str, certified: Bool) -> Reply {
  body = json.object().put("certified", certified).finish()
  client("desk").put("/installers/{name.percent_encode()}", body)
}

pub fn roof_body(serial: Str, owner: Str = "bob", price: Int = 1_000) -> Text {
  json.object()
    .put("serial", serial)
    .put("owner", owner)
    .put("price", price)
    .put("installed", "2020-02-29")
    .finish()
}

// Has Ann register a roof for Bob, which was installed on 2020-02-29 for 1,000 cents.
pub fn add_roof(serial: Str) {
  expect certify("ann", true).status() == 200
  expect client("ann").post("/roofs", roof_body(serial)).status() == 201
}

// Returns the roof as the desk sees it.
pub fn shown(serial: Str) -> Reply { client("desk").get("/roofs/{serial}") }

pub fn correct(serial: Str, installed: Str, caller: Str = "desk") -> Reply {
  body = json.object().put("installed", installed).finish()
  client(caller).put("/roofs/{serial}/installed", body)
}

pub fn transfer(caller: Str, serial: Str, to: Str) -> Reply {
  client(caller).post("/roofs/{serial}/transfers", json.object().put("to", to).finish())
}

pub fn file(
  caller: Str,
  serial: Str,
  cost: Int,
  date: Str = "2020-03-01",
  reference: Str? = none,
) -> Reply {
  var body = json.object().put("date", date).put("cost", cost)
  if reference is some(given) { body = body.put("reference", given) }
  client(caller).post("/roofs/{serial}/claims", body.finish())
}

pub fn decide(
  serial: Str,
  number: Int,
  approve: Bool,
  allowed: Int? = none,
  reason: Str? = none,
) -> Reply {
  var body = json.object().put("approve", approve)
  if allowed is some(given) { body = body.put("allowed", given) }
  if reason is some(given) { body = body.put("reason", given) }
  client("desk").post("/roofs/{serial}/claims/{number}/decision", body.finish())
}

pub fn appeal(caller: Str, serial: Str, number: Int, grounds: Str = "It was flashing") -> Reply {
  body = json.object().put("grounds", grounds).finish()
  client(caller).post("/roofs/{serial}/claims/{number}/appeal", body)
}

pub fn decide_appeal(serial: Str, number: Int, allowed: Int) -> Reply {
  body = json.object().put("allowed", allowed).put("reason", "Looked again").finish()
  client("desk").post("/roofs/{serial}/claims/{number}/appeal/decision", body)
}
