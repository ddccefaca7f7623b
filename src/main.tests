// What holds for the server as a whole.
import json
import server/scenarios {
  BodyType, Reply, TestClient, anonymous, checkpoint, kill, program_is_running, set_disk_fault,
  start,
}
import ./scenes {
  add_roof, certify, client, decide, file, outcome, restart_with_people, roof_body, token_of,
  transfer, with_server,
}

with scenarios

fn padded_to(size: Size) -> Text { `{"certified":true}`.pad_end(size) }

test "a stranger is unauthorized, whatever else is wrong" {
  with_server(() => {
    for stranger in [anonymous(), client("eve"), anonymous().with_header("authorization", "desk")] {
      for path in ["/installers/ann", "/nowhere", "/installers/%ff", "/a/../b"] {
        expect outcome(stranger.put(path, padded_to(16_385))) == "401 unauthorized"
      }
    }
  })
}

test "a body over 16,384 bytes is too large, whatever the route" {
  with_server(() => {
    expect outcome(client("desk").put("/installers/ann", padded_to(16_384))) == "200"
    for path in ["/installers/ann", "/nowhere", "/a/../b"] {
      expect outcome(client("bob").put(path, padded_to(16_385))) == "413 too_large"
    }
  })
}

test "an unknown route or method is not found" {
  with_server(() => {
    for path in ["/", "/installers", "/installers/", "/installers/ann/", "/a/../installers/ann"] {
      expect outcome(client("bob").put(path, "")) == "404 not_found"
    }

    expect client("desk").call("HEAD", "/pending", "").status() == 404
    for method in ["GET", "POST", "DELETE", "OPTIONS", "BREW"] {
      expect outcome(client("bob").call(method, "/installers/ann", "")) == "404 not_found"
    }
  })
}

test "a very long path gets the spec's refusals" {
  with_server(() => {
    path = "/roofs/{"x".repeat(30_000)}"
    expect outcome(anonymous().get(path)) == "401 unauthorized"
    expect outcome(client("desk").get(path)) == "404 not_found"
  })
}

test "a claim with another site's origin and a cookie has to be labelled as JSON" {
  with_server(() => {
    add_roof("R-1")
    bob = client("bob").with_header("origin", "http://portal.example").with_header("cookie", "a=b")
    body = `{"date":"2021-01-01","cost":5}`
    expect outcome(bob.post("/roofs/R-1/claims", body, :text)) == "401 unauthorized"
    expect bob.post("/roofs/R-1/claims", body, :json).int_at("number") == 1
  })
}

// Returns the caller with each mix of the headers by which a browser says where a call came from.
fn in_each_browser(caller: TestClient) -> List<TestClient> {
  var mixes: List<TestClient> = [caller]
  for (name, values) in [
    ("origin", "http://portal.example null"),
    ("sec-fetch-site", "same-origin same-site cross-site"),
    ("cookie", "token={token_of("desk")}"),
  ] {
    mixes += mixes.flat_map(mix => values.words().map(value => mix.with_header(name, value)))
  }

  mixes
}

// The spec makes these `unauthorized` even with a good token.
fn looks_forged(caller: TestClient, method: Str, body_type: BodyType) -> Bool {
  headers = Map.of_pairs(caller.headers)
  is_from_elsewhere = if headers.get("sec-fetch-site") is some(site) {
    site != "same-origin"
  } else {
    headers.has("origin")
  }

  method == "POST" and body_type != :json and headers.has("cookie") and is_from_elsewhere
}

test "a browser's headers change no reply, except to a signed-in call that looks forged" {
  set_time_limit(120s)
  body_type = each(BodyType.json, :text, :form)
  with_server(() => {
    add_roof("R-1")
    _ = file("bob", "R-1", 5)
    for (name, method, path, wanted) in [
      ("desk", "PUT", "/installers/ann", "400 missing"),
      ("ann", "POST", "/roofs", "400 missing"),
      ("bob", "GET", "/roofs/R-1", "200"),
      ("desk", "PUT", "/roofs/R-1/installed", "400 missing"),
      ("bob", "POST", "/roofs/R-1/transfers", "400 missing"),
      ("bob", "POST", "/roofs/R-1/claims", "400 missing"),
      ("desk", "POST", "/roofs/R-1/claims/1/decision", "400 missing"),
      ("bob", "POST", "/roofs/R-1/claims/1/decision", "403 forbidden"),
      ("bob", "GET", "/roofs/R-1/claims/1", "200"),
      ("bob", "POST", "/roofs/R-1/claims/1/appeal", "400 missing"),
      ("desk", "POST", "/roofs/R-1/claims/1/appeal/decision", "400 missing"),
      ("desk", "GET", "/pending", "200"),
      ("desk", "GET", "/appeals", "200"),
      ("desk", "POST", "/nowhere", "404 not_found"),
    ] {
      for caller in in_each_browser(client(name)) {
        expect outcome(caller.call(method, path, `{}`, body_type))
          == if looks_forged(caller, method, body_type) { "401 unauthorized" } else { wanted }
      }

      for stranger in [anonymous(), client("eve")].flat_map(in_each_browser) {
        expect outcome(stranger.call(method, path, `{}`, body_type)) == "401 unauthorized"
      }
    }
  })
}

test "a failure that the spec doesn't list still has a word, and changes nothing" {
  with_server(() => {
    add_roof("R-1")
    expect outcome(client("desk").with_header("padding", "x".repeat(40_000)).get("/pending"))
      == "431 refused"

    set_disk_fault(:full)
    expect outcome(file("bob", "R-1", 1)) == "507 full"
    set_disk_fault(:ok)
    expect client("bob").get("/roofs/R-1").json_at("claims") == "[]"
  })
}

// Ends the server, and expects it not to start again with this name in TOKENS.
fn expect_no_start(name: Str) {
  if program_is_running() { kill() }
  since = checkpoint()
  restart_with_people(["desk", name])
  expect (name, since.exit_codes()) == (name, [2])
  expect since.was_logged(name.replace(`\`, `\x5c`))
  expect not since.was_logged(token_of(name)) and not since.was_logged(token_of("desk"))
}

test "the server won't start with a name that can't be certified, and says which" {
  with_server(() => expect_no_start("a/../b"))
}

test "TOKENS may be a JSON object, whose names can be certified and are checked as a pair's are" {
  (name, exit_codes) = each<(Text, List<Int>)>((`Roofs, Inc: "East"`, []), ("a/../b", [2]))
  with_server(() => {
    kill()
    since = checkpoint()
    tokens = json.object().put(token_of("desk"), "desk").put(token_of(name), name).finish()
    start(["TOKENS={tokens}"])
    expect since.exit_codes() == exit_codes
    if program_is_running() {
      expect certify(name, true).text_at("name") == name
      expect client(name).post("/roofs", roof_body("R-1", owner: name)).text_at("installer") == name
    }
  })
}

// Returns every name of one to four of the parts that can split a path, or name a folder in one.
fn path_like_names() -> List<Text> {
  parts: List<Text> = ["", ".", "/", `\`, ";", "a", " ", "%2e"]
  var names: List<Text> = [""]
  for _ in 0..4 {
    names = names.flat_map(name => parts.map(part => name + part))
  }

  Set.of(names).keys().filter(name => not name.is_empty() and name == name.trim())
}

test "the server starts with exactly the names that can be certified" {
  set_time_limit(120s)
  with_server(() => {
    // These aren't in TOKENS yet, so one that reaches the route is `malformed`.
    var reachable = List<Text>(), unreachable = List<Text>()
    for name in path_like_names() {
      reaches_route = outcome(certify(name, true)) == "400 malformed"
      if reaches_route { reachable.push(name) } else { unreachable.push(name) }
    }

    for name in unreachable { expect_no_start(name) }
    restart_with_people(reachable + ["desk"])
    for name in reachable {
      for certified in [true, false] { expect certify(name, certified).text_at("name") == name }
    }
  })
}

// The reply may have more fields than these.
fn expect_reply(reply: Reply, status: Int, fields: Str) {
  expect reply.status() == status
  expect_fields(reply.body, fields)
}

fn expect_fields(object: Str, fields: Str) {
  (found, wanted) = (json.parse(object), json.parse(fields))
  for field in wanted.root().entries() { expect found.at(field.name).json() == field.value.json() }
}

test "the owner's examples" {
  with_server(() => {
    expect_reply(
      client("ann")
        .post("/roofs", `{"serial":"R-1","owner":"bob","price":1000000,"installed":"2020-02-29"}`),
      403,
      `{"error":"forbidden"}`,
    )

    expect_reply(
      client("desk").put("/installers/ann", `{"certified":true}`),
      200,
      `{"name":"ann","certified":true}`,
    )

    expect_reply(
      client("ann")
        .post("/roofs", `{"serial":"R-1","owner":"bob","price":1000000,"installed":"2020-02-29"}`),
      201,
      `{"serial":"R-1","installer":"ann","owner":"bob","price":1000000,"paid":0,"transfers":0,"void":false,"claims":[]}`,
    )

    expect_reply(
      client("bob").post("/roofs/R-1/claims", `{"date":"2025-02-28","cost":1001}`),
      201,
      `{"number":1,"claimant":"bob","percent":80,"covered":800,"status":"pending","payout":0}`,
    )

    expect_reply(
      client("bob").post("/roofs/R-1/transfers", `{"to":"cat"}`),
      200,
      `{"owner":"cat","transfers":1,"void":false}`,
    )

    expect_reply(
      client("cat").post("/roofs/R-1/claims", `{"date":"2025-03-01","cost":2000000}`),
      201,
      `{"number":2,"claimant":"cat","percent":75,"covered":1500000,"status":"pending","payout":0}`,
    )

    expect_reply(
      client("desk").post("/roofs/R-1/claims/1/decision", `{"approve":true}`),
      200,
      `{"number":1,"claimant":"bob","status":"approved","payout":800}`,
    )

    expect_reply(
      client("cat").post("/roofs/R-1/transfers", `{"to":"bob"}`),
      200,
      `{"owner":"bob","paid":800,"transfers":2,"void":true}`,
    )

    kill()
    start([])

    expect_reply(
      client("desk").post("/roofs/R-1/claims/2/decision", `{"approve":true}`),
      200,
      `{"number":2,"claimant":"cat","status":"approved","payout":999200}`,
    )

    expect_reply(
      client("desk").post("/roofs/R-1/claims/1/decision", `{"approve":true}`),
      409,
      `{"error":"decided"}`,
    )

    expect_reply(
      client("bob").post("/roofs/R-1/claims", `{"date":"2025-04-01","cost":500}`),
      409,
      `{"error":"void"}`,
    )
  })
}

test "the owner's examples of references" {
  with_server(() => {
    _ = certify("ann", true)
    (bob, cat, claims) = (client("bob"), client("cat"), "/roofs/R-2/claims")
    expect_reply(
      client("ann")
        .post("/roofs", `{"serial":"R-2","owner":"bob","price":500000,"installed":"2021-06-15"}`),
      201,
      `{"serial":"R-2","owner":"bob","paid":0,"claims":[]}`,
    )

    expect_reply(
      bob.post(claims, `{"date":"2024-06-15","cost":10001,"reference":"INV-7"}`),
      201,
      `{"number":1,"claimant":"bob","reference":"INV-7","percent":85,"covered":8500,"status":"pending"}`,
    )

    kill()
    start([])

    expect_reply(
      bob.post(claims, `{"date":"2041-06-15","cost":500,"reference":"INV-7"}`),
      409,
      `{"error":"duplicate"}`,
    )

    expect_reply(
      bob.post(claims, `{"date":"2024-06-15","cost":10001,"reference":null}`),
      400,
      `{"error":"malformed"}`,
    )

    expect_reply(
      bob.post(claims, `{"date":"2024-06-15","cost":10001}`),
      201,
      `{"number":2,"claimant":"bob","reference":null,"covered":8500,"status":"pending"}`,
    )

    expect_reply(
      bob.post("/roofs/R-2/transfers", `{"to":"cat"}`),
      200,
      `{"owner":"cat","transfers":1,"void":false}`,
    )

    expect_reply(
      cat.post(claims, `{"date":"2025-06-15","cost":20000,"reference":"INV-7"}`),
      201,
      `{"number":3,"claimant":"cat","reference":"INV-7","percent":80,"covered":16000,"status":"pending"}`,
    )
  })
}

test "the owner's examples of an appeal" {
  with_server(() => {
    _ = certify("ann", true)
    _ = client("ann")
      .post("/roofs", `{"serial":"R-2","owner":"bob","price":500000,"installed":"2021-06-15"}`)
    _ = file("bob", "R-2", 10_001, "2024-06-15", "INV-7")
    _ = transfer("bob", "R-2", "cat")

    expect_reply(
      client("desk").post(
        "/roofs/R-2/claims/1/decision",
        `{"approve":true,"allowed":6001,"reason":"Gutters are not covered"}`,
      ),
      200,
      `{"number":1,"cost":10001,"percent":85,"covered":8500,"status":"approved","allowed":6001,"reason":"Gutters are not covered","payout":5100,"appeal":null}`,
    )

    expect_reply(
      client("cat")
        .post("/roofs/R-2/claims/1/appeal", `{"grounds":"Part of that line is flashing"}`),
      403,
      `{"error":"forbidden"}`,
    )

    expect_reply(
      client("bob")
        .post("/roofs/R-2/claims/1/appeal", `{"grounds":"Part of that line is flashing"}`),
      201,
      `{"number":1,"status":"approved","payout":5100,"appeal":{"grounds":"Part of that line is flashing","status":"open","allowed":null,"reason":null,"payout":0}}`,
    )

    kill()
    start([])

    listed = client("desk").get("/appeals")
    expect listed.status() == 200 and listed.int_at("claims.size") == 1
    expect_fields(
      listed.json_at("claims.0"),
      `{"serial":"R-2","number":1,"claimant":"bob","appeal":{"grounds":"Part of that line is flashing","status":"open","allowed":null,"reason":null,"payout":0}}`,
    )

    expect_reply(
      client("desk").post(
        "/roofs/R-2/claims/1/appeal/decision",
        `{"allowed":8002,"reason":"Flashing is covered"}`,
      ),
      200,
      `{"status":"approved","allowed":6001,"reason":"Gutters are not covered","payout":5100,"appeal":{"grounds":"Part of that line is flashing","status":"granted","allowed":8002,"reason":"Flashing is covered","payout":1701}}`,
    )

    expect_reply(
      client("bob").get("/roofs/R-2/claims/1"),
      200,
      `{"serial":"R-2","number":1,"claimant":"bob","payout":5100,"appeal":{"grounds":"Part of that line is flashing","status":"granted","allowed":8002,"reason":"Flashing is covered","payout":1701}}`,
    )

    expect_reply(client("cat").get("/roofs/R-2"), 200, `{"owner":"cat","paid":6801}`)
  })
}

test "the owner's examples of a correction" {
  with_server(() => {
    (desk, ann, bob) = (client("desk"), client("ann"), client("bob"))
    _ = certify("ann", true)
    expect_reply(
      ann.post("/roofs", `{"serial":"R-3","owner":"bob","price":900000,"installed":"2012-05-10"}`),
      201,
      `{"serial":"R-3","installed":"2012-05-10"}`,
    )

    expect_reply(
      bob.post("/roofs/R-3/claims", `{"date":"2026-05-09","cost":10001,"reference":"INV-9"}`),
      201,
      `{"number":1,"percent":35,"covered":3500,"status":"pending"}`,
    )

    path = "/roofs/R-3/installed"
    expect outcome(ann.put(path, `{"installed":"2021-05-10"}`)) == "403 forbidden"
    expect outcome(desk.put(path, `{"installed":"2026-05-10"}`)) == "400 malformed"

    corrected = desk.put(path, `{"installed":"2021-05-10"}`)
    expect_reply(
      corrected,
      200,
      `{"serial":"R-3","installer":"ann","owner":"bob","price":900000,"installed":"2021-05-10","paid":0,"transfers":0,"void":false}`,
    )

    expect corrected.int_at("claims.size") == 1
    expect_fields(
      corrected.json_at("claims.0"),
      `{"number":1,"reference":"INV-9","date":"2026-05-09","cost":10001,"percent":80,"covered":8000,"status":"pending","payout":0}`,
    )

    kill()
    start([])

    expect_reply(
      bob.post("/roofs/R-3/claims", `{"date":"2033-01-01","cost":1000}`),
      201,
      `{"number":2,"percent":45,"covered":450,"status":"pending"}`,
    )

    expect_reply(
      desk.post("/roofs/R-3/claims/1/decision", `{"approve":true}`),
      200,
      `{"number":1,"percent":80,"covered":8000,"status":"approved","allowed":10001,"payout":8000}`,
    )
  })
}

// Leaves R-2 and R-3 with the pending claims that the earlier examples leave them.
fn set_up_pending_claims() {
  for serial in ["R-2", "R-3"] { add_roof(serial) }
  for serial in ["R-2", "R-2", "R-2", "R-3", "R-3"] { _ = file("bob", serial, 1_000) }
  for serial in ["R-2", "R-3"] { _ = decide(serial, 1, true) }
}

test "the owner's examples of a misspelled allowance and a later page" {
  with_server(() => {
    desk = client("desk")
    set_up_pending_claims()
    misspelled = `{"approve":true,"alowed":500,"reason":"Gutters are not covered"}`
    expect outcome(desk.post("/roofs/R-3/claims/2/decision", misspelled)) == "400 malformed"

    page = desk.get("/pending/after/R-2/2")
    expect page.status() == 200 and page.int_at("claims.size") == 2
    expect_fields(page.json_at("claims.0"), `{"serial":"R-2","number":3,"status":"pending"}`)
    expect_fields(page.json_at("claims.1"), `{"serial":"R-3","number":2,"status":"pending"}`)
  })
}

test "the owner's examples of a claim that's denied at 0%, and then rated afresh" {
  with_server(() => {
    (desk, ann, bob) = (client("desk"), client("ann"), client("bob"))
    _ = certify("ann", true)
    expect_reply(
      ann.post("/roofs", `{"serial":"R-4","owner":"bob","price":900000,"installed":"2012-05-10"}`),
      201,
      `{"serial":"R-4","installed":"2012-05-10"}`,
    )

    expect_reply(
      bob.post("/roofs/R-4/claims", `{"date":"2026-05-09","cost":600000}`),
      201,
      `{"number":1,"percent":35,"covered":210000,"status":"pending"}`,
    )

    mistyped = desk.put("/roofs/R-4/installed", `{"installed":"2001-05-10"}`)
    expect_reply(mistyped, 200, `{"installed":"2001-05-10"}`)
    expect mistyped.int_at("claims.size") == 1
    expect_fields(
      mistyped.json_at("claims.0"),
      `{"number":1,"percent":0,"covered":0,"status":"pending"}`,
    )

    path = "/roofs/R-4/claims/1/decision"
    expect outcome(desk.post(path, `{"approve":true}`)) == "409 expired"
    expect_reply(
      desk.post(path, `{"approve":false,"reason":"Out of warranty"}`),
      200,
      `{"number":1,"percent":0,"status":"denied","allowed":0,"payout":0}`,
    )

    corrected = desk.put("/roofs/R-4/installed", `{"installed":"2021-05-10"}`)
    expect_reply(corrected, 200, `{"installed":"2021-05-10","paid":0}`)
    expect corrected.int_at("claims.size") == 1
    expect_fields(
      corrected.json_at("claims.0"),
      `{"number":1,"percent":80,"covered":480000,"status":"denied","allowed":0,"reason":"Out of warranty","payout":0,"appeal":null}`,
    )
  })
}
