// What holds for the server as a whole: the refusals of any route, browsers and TOKENS.
import json
import server/scenarios {
  BodyType, TestClient, anonymous, checkpoint, kill, program_is_running, set_disk_fault, start,
}
import ./scenes {
  add_roof, certify, client, file, outcome, restart_with_people, roof_body, token_of, with_server,
}

with scenarios

// ## Refusals

fn padded_to(size: Size) -> Text { `{"certified":true}`.pad_end(size) }

test "a stranger is unauthorized, whatever else is wrong" {
  with_server(() => {
    for stranger in [anonymous(), client("eve"), anonymous().with_header("authorization", "desk")] {
      for path in ["/installers/ann", "/nowhere", "/installers/%ff", "/a/../b"] {
        expect outcome(stranger.put(path, padded_to(16_385))) == "401 unauthorized"
      }
    }
  })
}

test "a body over 16,384 bytes is too large, whatever the route" {
  with_server(() => {
    expect outcome(client("desk").put("/installers/ann", padded_to(16_384))) == "200"
    for path in ["/installers/ann", "/nowhere", "/a/../b"] {
      expect outcome(client("bob").put(path, padded_to(16_385))) == "413 too_large"
    }
  })
}

test "an unknown route or method is not found" {
  with_server(() => {
    for path in ["/", "/installers", "/installers/", "/installers/ann/", "/a/../installers/ann"] {
      expect outcome(client("bob").put(path, "")) == "404 not_found"
    }

    expect client("desk").call("HEAD", "/pending", "").status() == 404
    for method in ["GET", "POST", "DELETE", "OPTIONS", "BREW"] {
      expect outcome(client("bob").call(method, "/installers/ann", "")) == "404 not_found"
    }
  })
}

test "a very long path gets the spec's refusals" {
  with_server(() => {
    path = "/roofs/{"x".repeat(30_000)}"
    expect outcome(anonymous().get(path)) == "401 unauthorized"
    expect outcome(client("desk").get(path)) == "404 not_found"
  })
}

test "a failure that the spec doesn't list still has a word, and changes nothing" {
  with_server(() => {
    add_roof("R-1")
    expect outcome(client("desk").with_header("padding", "x".repeat(40_000)).get("/pending"))
      == "431 refused"

    set_disk_fault(:full)
    expect outcome(file("bob", "R-1", 1)) == "507 full"
    set_disk_fault(:ok)
    expect client("bob").get("/roofs/R-1").json_at("claims") == "[]"
  })
}

// ## Browsers

test "a claim with another site's origin and a cookie has to be labelled as JSON" {
  with_server(() => {
    add_roof("R-1")
    bob = client("bob").with_header("origin", "http://portal.example").with_header("cookie", "a=b")
    body = `{"date":"2021-01-01","cost":5}`
    expect outcome(bob.post("/roofs/R-1/claims", body, :text)) == "401 unauthorized"
    expect bob.post("/roofs/R-1/claims", body, :json).int_at("number") == 1
  })
}

// Returns the caller with each mix of the headers by which a browser says where a call came from.
fn in_each_browser(caller: TestClient) -> List<TestClient> {
  var mixes: List<TestClient> = [caller]
  for (name, values) in [
    ("origin", "http://portal.example null"),
    ("sec-fetch-site", "same-origin same-site cross-site"),
    ("cookie", "token={token_of("desk")}"),
  ] {
    mixes += mixes.flat_map(mix => values.words().map(value => mix.with_header(name, value)))
  }

  mixes
}

// The spec makes these `unauthorized` even with a good token.
fn looks_forged(caller: TestClient, method: Str, body_type: BodyType) -> Bool {
  headers = Map.of_pairs(caller.headers)
  is_from_elsewhere = if headers.get("sec-fetch-site") is some(site) {
    site != "same-origin"
  } else {
    headers.has("origin")
  }

  method == "POST" and body_type != :json and headers.has("cookie") and is_from_elsewhere
}

test "a browser's headers change no reply, except to a signed-in call that looks forged" {
  set_time_limit(120s)
  body_type = each(BodyType.json, :text, :form)
  with_server(() => {
    add_roof("R-1")
    _ = file("bob", "R-1", 5)
    for (name, method, path, wanted) in [
      ("desk", "PUT", "/installers/ann", "400 missing"),
      ("ann", "POST", "/roofs", "400 missing"),
      ("bob", "GET", "/roofs/R-1", "200"),
      ("desk", "PUT", "/roofs/R-1/installed", "400 missing"),
      ("bob", "POST", "/roofs/R-1/transfers", "400 missing"),
      ("bob", "POST", "/roofs/R-1/claims", "400 missing"),
      ("desk", "POST", "/roofs/R-1/claims/1/decision", "400 missing"),
      ("bob", "POST", "/roofs/R-1/claims/1/decision", "403 forbidden"),
      ("bob", "GET", "/roofs/R-1/claims/1", "200"),
      ("bob", "POST", "/roofs/R-1/claims/1/appeal", "400 missing"),
      ("desk", "POST", "/roofs/R-1/claims/1/appeal/decision", "400 missing"),
      ("desk", "GET", "/pending", "200"),
      ("desk", "GET", "/appeals", "200"),
      ("desk", "POST", "/nowhere", "404 not_found"),
    ] {
      for caller in in_each_browser(client(name)) {
        expect outcome(caller.call(method, path, `{}`, body_type))
          == if looks_forged(caller, method, body_type) { "401 unauthorized" } else { wanted }
      }

      for stranger in [anonymous(), client("eve")].flat_map(in_each_browser) {
        expect outcome(stranger.call(method, path, `{}`, body_type)) == "401 unauthorized"
      }
    }
  })
}

// ## TOKENS

// Ends the server, and expects it not to start again with this name in TOKENS.
fn expect_no_start(name: Str) {
  if program_is_running() { kill() }
  since = checkpoint()
  restart_with_people(["desk", name])
  expect (name, since.exit_codes()) == (name, [2])
  expect since.was_logged(name.replace(`\`, `\x5c`))
  expect not since.was_logged(token_of(name)) and not since.was_logged(token_of("desk"))
}

test "the server won't start with a name that can't be certified, and says which" {
  with_server(() => expect_no_start("a/../b"))
}

test "TOKENS may be a JSON object, whose names can be certified and are checked as a pair's are" {
  (name, exit_codes) = each<(Text, List<Int>)>((`Roofs, Inc: "East"`, []), ("a/../b", [2]))
  with_server(() => {
    kill()
    since = checkpoint()
    tokens = json.object().put(token_of("desk"), "desk").put(token_of(name), name).finish()
    start(["TOKENS={tokens}"])
    expect since.exit_codes() == exit_codes
    if program_is_running() {
      expect certify(name, true).text_at("name") == name
      expect client(name).post("/roofs", roof_body("R-1", owner: name)).text_at("installer") == name
    }
  })
}

// Returns every name of one to four of the parts that can split a path, or name a folder in one.
fn path_like_names() -> List<Text> {
  parts: List<Text> = ["", ".", "/", `\`, ";", "a", " ", "%2e"]
  var names: List<Text> = [""]
  for _ in 0..4 {
    names = names.flat_map(name => parts.map(part => name + part))
  }

  Set.of(names).keys().filter(name => not name.is_empty() and name == name.trim())
}

test "the server starts with exactly the names that can be certified" {
  set_time_limit(120s)
  with_server(() => {
    // These aren't in TOKENS yet, so one that reaches the route is `malformed`.
    var reachable = List<Text>(), unreachable = List<Text>()
    for name in path_like_names() {
      reaches_route = outcome(certify(name, true)) == "400 malformed"
      if reaches_route { reachable.push(name) } else { unreachable.push(name) }
    }

    for name in unreachable { expect_no_start(name) }
    restart_with_people(reachable + ["desk"])
    for name in reachable {
      for certified in [true, false] { expect certify(name, certified).text_at("name") == name }
    }
  })
}
