// Each route's replies, and the order of its refusals.
import server/scenarios
import ./scenes {
  add_roof, certify, client, decide, file, outcome, restart_with_people, roof_body, shown, transfer,
  with_people, with_server,
}

with scenarios

test "the desk gives and removes certification" {
  with_server(() => {
    expect certify("ann", true).body == `{"name":"ann","certified":true}`
    expect certify("ann", false).body == `{"name":"ann","certified":false}`
    expect certify("bob", false).body == `{"name":"bob","certified":false}`
    expect certify("a/b é", true).text_at("name") == "a/b é"
  })
}

test "a name that looks like a relative path can be certified" {
  with_people(["desk", ".."], () => { expect outcome(certify("..", true)) == "200" })
}

// Names of one or two of the parts that can have a meaning in a path. main.tests has those with a
// dot beside a slash, which the server won't start with.
fn odd_names() -> List<Text> {
  var names = Set<Text>()
  for special in [`. \ ;`, `/ \ ;`] {
    parts = "{special} a é % %2e ? # * + @".words().list()
    for first in parts {
      names.add(first)
      for second in parts { names.add(first + second) }
    }
  }

  names.keys()
}

test "odd names are certified, register and lose certification as plain ones do" {
  names = odd_names()
  with_people(names + ["desk"], () => {
    for index, name in names {
      roof = roof_body("R-{index}", owner: name)
      expect (name, outcome(certify(name, true))) == (name, "200")
      expect client(name).post("/roofs", roof).text_at("installer") == name
      expect certify(name, false).text_at("name") == name
      expect outcome(client(name).post("/roofs", roof)) == "403 forbidden"
    }
  })
}

test "certifying is refused as forbidden, then missing, then malformed" {
  with_server(() => {
    expect outcome(client("ann").put("/installers/eve", `{}`)) == "403 forbidden"
    expect outcome(client("desk").put("/installers/eve", `{}`)) == "400 missing"
    expect outcome(client("desk").put("/installers/ann", `{"certified":1}`)) == "400 malformed"
    expect outcome(certify("eve", true)) == "400 malformed"
    expect outcome(certify("Ann", false)) == "400 malformed"
  })
}

test "someone who has left TOKENS can be decertified, so the next with their name isn't certified" {
  with_server(() => {
    _ = certify("ann", true)
    restart_with_people(["desk", "bob"])
    expect outcome(certify("ann", true)) == "400 malformed"
    removed = certify("ann", false)
    expect outcome(removed) == "200" and removed.body == `{"name":"ann","certified":false}`
    expect outcome(certify("ann", false)) == "400 malformed"  // She's no longer certified.

    restart_with_people(["desk", "ann", "bob"])
    expect outcome(client("ann").post("/roofs", roof_body("R-1"))) == "403 forbidden"
  })
}

test "a registered roof is shown to the desk, its installer and its owner alone" {
  with_server(() => {
    _ = certify("ann", true)
    added = client("ann").post("/roofs", roof_body("R-1"))
    expect added.status() == 201
    expect added.body
      == `{"serial":"R-1","installer":"ann","owner":"bob","price":1000,`
        + `"installed":"2020-02-29","paid":0,"transfers":0,"void":false,"claims":[]}`

    for name in ["desk", "ann", "bob"] { expect client(name).get("/roofs/R-1").body == added.body }
    _ = certify("cat", true)
    expect outcome(client("cat").get("/roofs/R-1")) == "403 forbidden"
    for serial in ["r-1", "R-2", "R_1", "%ff", "x".repeat(41)] {
      expect outcome(client("cat").get("/roofs/{serial}")) == "404 not_found"
    }
  })
}

test "registering is refused as forbidden, then missing, then malformed, then duplicate" {
  with_server(() => {
    add_roof("R-1")
    ann = client("ann")
    expect outcome(client("desk").post("/roofs", `{}`)) == "403 forbidden"
    expect outcome(ann.post("/roofs", `{"serial":1,"owner":1,"price":0}`)) == "400 missing"
    expect outcome(ann.post("/roofs", roof_body("R-1", owner: "eve"))) == "400 malformed"
    expect outcome(ann.post("/roofs", roof_body("R-1", price: 0))) == "400 malformed"
    expect outcome(ann.post("/roofs", roof_body("R 1"))) == "400 malformed"
    expect outcome(ann.post("/roofs", roof_body("R-1", owner: "cat"))) == "409 duplicate"
    expect outcome(ann.post("/roofs", roof_body("r-1", owner: "cat"))) == "201"
    expect ann.get("/roofs/R-1").text_at("owner") == "bob"
  })
}

test "removing certification only stops new registrations" {
  with_server(() => {
    add_roof("R-1")
    _ = certify("ann", false)
    expect outcome(client("ann").post("/roofs", roof_body("R-2"))) == "403 forbidden"
    expect outcome(client("ann").get("/roofs/R-1")) == "200"
  })
}

test "a warranty survives one transfer, and the second makes it void" {
  with_server(() => {
    add_roof("R-1")
    first = transfer("bob", "R-1", "cat")
    expect first.status() == 200 and first.text_at("owner") == "cat"
    expect first.int_at("transfers") == 1 and first.json_at("void") == "false"
    expect outcome(client("bob").get("/roofs/R-1")) == "403 forbidden"

    second = transfer("cat", "R-1", "bob")
    expect second.int_at("transfers") == 2 and second.json_at("void") == "true"
    expect outcome(transfer("bob", "R-1", "cat")) == "409 void"
    expect client("bob").get("/roofs/R-1").body == second.body
  })
}

test "a transfer is refused as not found, forbidden, missing and malformed, all ahead of void" {
  with_server(() => {
    add_roof("R-1")
    _ = transfer("bob", "R-1", "cat")
    _ = transfer("cat", "R-1", "bob")
    expect outcome(client("cat").post("/roofs/R-2/transfers", `{}`)) == "404 not_found"
    for name in ["desk", "ann", "cat"] {
      expect outcome(client(name).post("/roofs/R-1/transfers", `{}`)) == "403 forbidden"
    }

    expect outcome(client("bob").post("/roofs/R-1/transfers", `{}`)) == "400 missing"
    expect outcome(transfer("bob", "R-1", "eve")) == "400 malformed"
    expect outcome(transfer("bob", "R-1", "bob")) == "400 malformed"
  })
}

test "a claim takes the roof's next number, and the rate for its date" {
  with_server(() => {
    add_roof("R-1")
    add_roof("R-2")
    first = file("bob", "R-1", 1_001, "2025-02-28")
    expect first.status() == 201
    expect first.body
      == `{"serial":"R-1","number":1,"claimant":"bob","reference":null,"date":"2025-02-28",`
        + `"cost":1001,"percent":80,"covered":800,"status":"pending","allowed":null,`
        + `"reason":null,"payout":0,"appeal":null}`

    second = file("bob", "R-1", 1_001, "2025-03-01")
    expect second.int_at("number") == 2 and second.int_at("percent") == 75
    expect file("bob", "R-2", 1).int_at("number") == 1
    expect transfer("bob", "R-1", "cat").json_at("claims") == "[{first.body},{second.body}]"
  })
}

test "repeats without a reference are separate claims, even under one idempotency key" {
  with_server(() => {
    add_roof("R-1")
    bob = client("bob").with_header("idempotency-key", "same")
    for number in 1..=2 {
      expect bob.post("/roofs/R-1/claims", `{"date":"2021-01-01","cost":5}`).int_at("number")
        == number
    }
  })
}

test "a claim's reference is shown wherever the claim is" {
  reference = each("-", "Inv-07", "x".repeat(40))
  with_server(() => {
    add_roof("R-1")
    filed = file("bob", "R-1", 5, reference: reference)
    expect filed.text_at("reference") == reference
    expect client("bob").get("/roofs/R-1").json_at("claims.0") == filed.body
    expect transfer("bob", "R-1", "cat").json_at("claims.0") == filed.body
    expect client("desk").get("/pending").json_at("claims.0") == filed.body
    expect decide("R-1", 1, true).text_at("reference") == reference
  })
}

test "a reference without a serial's form is malformed, unless a field is missing" {
  with_server(() => {
    add_roof("R-1")
    (bob, path) = (client("bob"), "/roofs/R-1/claims")
    for value in ["null", "7", "true", `["a"]`, `""`, `"INV 7"`, `"é"`, "\"{"x".repeat(41)}\""] {
      rest = "\"cost\":5,\"reference\":{value}"
      expect outcome(bob.post(path, "\{\"date\":\"2021-01-01\",{rest}}")) == "400 malformed"
      expect outcome(bob.post(path, "\{{rest}}")) == "400 missing"
    }
  })
}

test "a repair that's sent twice with one reference is paid once" {
  with_server(() => {
    add_roof("R-1")
    sent = List.filled_by(2, _ => outcome(file("bob", "R-1", 300, reference: "INV-7")))
    for number in 1..=2 { _ = decide("R-1", number, true) }
    expect client("bob").get("/roofs/R-1").int_at("paid") == 300
    expect sent == ["201", "409 duplicate"]
  })
}

test "a reference is case-sensitive, and another roof or claimant may use it" {
  with_server(() => {
    add_roof("R-1")
    add_roof("R-2")
    _ = file("bob", "R-1", 5, reference: "INV-7")
    expect outcome(file("bob", "R-1", 5, reference: "inv-7")) == "201"
    expect outcome(file("bob", "R-2", 5, reference: "INV-7")) == "201"
    _ = transfer("bob", "R-1", "cat")
    expect outcome(file("cat", "R-1", 5, reference: "INV-7")) == "201"
  })
}

test "a resent claim is duplicate after forbidden and malformed, and ahead of the other refusals" {
  with_server(() => {
    add_roof("R-1")
    _ = file("bob", "R-1", 1_000, reference: "INV-7")
    _ = decide("R-1", 1, each(true, false))  // Approval exhausts the roof.
    expect outcome(file("bob", "R-1", 5, reference: "INV-7")) == "409 duplicate"
    expect outcome(file("bob", "R-1", 5, "2040-02-29", "INV-7")) == "409 duplicate"
    expect outcome(file("bob", "R-1", 5, "2020-02-28", "INV-7")) == "400 malformed"
    expect outcome(file("bob", "R-1", 0, reference: "INV-7")) == "400 malformed"

    _ = transfer("bob", "R-1", "cat")
    expect outcome(file("bob", "R-1", 5, reference: "INV-7")) == "403 forbidden"
    _ = transfer("cat", "R-1", "bob")
    expect outcome(file("bob", "R-1", 5, reference: "INV-7")) == "409 duplicate"
    expect outcome(file("bob", "R-1", 5, reference: "INV-8")) == "409 void"
  })
}

test "a seller can't use up the buyer's claims" {
  with_server(() => {
    add_roof("R-1")
    for _ in 0..100 { _ = file("bob", "R-1", 1) }
    _ = transfer("bob", "R-1", "cat")
    first = file("cat", "R-1", 1)
    expect outcome(first) == "201" and first.int_at("number") == 101
  })
}

test "a claim may be dated from the installation until the 20th anniversary" {
  with_server(() => {
    add_roof("R-1")
    expect outcome(file("bob", "R-1", 100, "2020-02-28")) == "400 malformed"
    expect file("bob", "R-1", 100, "2020-02-29").int_at("covered") == 100
    expect file("bob", "R-1", 100, "2040-02-28").int_at("covered") == 5
    expect outcome(file("bob", "R-1", 100, "2040-02-29")) == "409 expired"
    expect outcome(file("bob", "R-1", 100, "9999-12-31")) == "409 expired"
  })
}

test "filing is refused as not found, forbidden, missing, malformed and void, ahead of expired" {
  with_server(() => {
    add_roof("R-1")
    _ = transfer("bob", "R-1", "cat")
    _ = transfer("cat", "R-1", "bob")
    expect outcome(client("cat").post("/roofs/R-2/claims", `{}`)) == "404 not_found"
    for name in ["desk", "ann", "cat"] {
      expect outcome(client(name).post("/roofs/R-1/claims", `{}`)) == "403 forbidden"
    }

    expect outcome(client("bob").post("/roofs/R-1/claims", `{"date":1}`)) == "400 missing"
    expect outcome(file("bob", "R-1", 0)) == "400 malformed"
    expect outcome(file("bob", "R-1", 1, "2020-02-28")) == "400 malformed"
    expect outcome(file("bob", "R-1", 1, "2040-02-29")) == "409 void"
  })
}

test "a claim is shown to the desk, the roof's installer and owner, and its claimant alone" {
  with_people(["desk", "ann", "bob", "cat", "dan", "eve"], () => {
    add_roof("R-1")
    _ = file("bob", "R-1", 5)
    _ = transfer("bob", "R-1", "cat")
    _ = file("cat", "R-1", 6)
    _ = decide("R-1", 1, false, reason: "Wear and tear")
    expect_viewers(1, "desk ann bob cat")
    expect_viewers(2, "desk ann cat")
    expect outcome(client("bob").get("/roofs/R-1")) == "403 forbidden"

    _ = transfer("cat", "R-1", "dan")
    expect_viewers(1, "desk ann bob dan")
    expect_viewers(2, "desk ann cat dan")
  })
}

fn expect_viewers(number: Int, viewers: Str) {
  wanted = shown("R-1").json_at("claims.{number - 1}")
  for name in "desk ann bob cat dan eve".words() {
    reply = client(name).get("/roofs/R-1/claims/{number}")
    if viewers.contains(name) {
      expect reply.status() == 200 and reply.body == wanted
    } else {
      expect outcome(reply) == "403 forbidden"
    }
  }
}

test "an unknown claim is not found, ahead of forbidden" {
  with_server(() => {
    add_roof("R-1")
    _ = file("bob", "R-1", 5)
    for path in ["R-2/claims/1", "R-1/claims/0", "R-1/claims/2", "R-1/claims/01", "R-1/claims/1/"] {
      expect outcome(client("cat").get("/roofs/{path}")) == "404 not_found"
    }
  })
}

test "approvals pay until the price is reached, and then filing is exhausted" {
  with_server(() => {
    add_roof("R-1")
    for _ in 0..4 { _ = file("bob", "R-1", 600) }
    for (number, approve, status, payout) in [
      (4, true, "approved", 600),
      (1, false, "denied", 0),
      (2, true, "approved", 400),
      (3, true, "approved", 0),
    ] {
      decided = decide("R-1", number, approve)
      expect decided.status() == 200 and decided.int_at("number") == number
      expect decided.text_at("status") == status and decided.int_at("payout") == payout
    }

    expect client("bob").get("/roofs/R-1").int_at("paid") == 1_000
    expect outcome(file("bob", "R-1", 1)) == "409 exhausted"
    expect outcome(file("bob", "R-1", 1, "2040-02-29")) == "409 expired"
  })
}

test "an approval or a denial may give a reason, which stays with the claim" {
  approve = each(true, false)
  with_server(() => {
    add_roof("R-1")
    for _ in 0..2 { _ = file("bob", "R-1", 300) }
    decided = decide("R-1", 1, approve, reason: "See the photos")
    expect decided.text_at("reason") == "See the photos"
    expect decide("R-1", 2, approve).json_at("reason") == "null"

    expect outcome(decide("R-1", 1, approve, reason: "")) == "400 malformed"
    expect outcome(decide("R-1", 1, approve, reason: "Second thoughts")) == "409 decided"
    expect client("bob").get("/roofs/R-1").json_at("claims.0") == decided.body
  })
}

test "an approval pays the claim's rate on what it allows, as far as the price goes" {
  (approve, sent, allowed, payout) = each<(Bool, Int?, Int, Int)>(
    (true, 1, 1, 0),
    (true, 1_001, 1_001, 700),
    (true, 1_429, 1_429, 1_000),
    (true, 2_000, 2_000, 1_000),
    (true, none, 2_000, 1_000),
    (false, none, 0, 0),
  )

  with_server(() => {
    add_roof("R-1")
    _ = file("bob", "R-1", 2_000, "2026-03-01")  // at 70%
    decided = decide("R-1", 1, approve, sent, "Gutters")
    expect decided.int_at("allowed") == allowed and decided.int_at("payout") == payout
    expect decided.int_at("covered") == 1_400
    expect client("bob").get("/roofs/R-1").int_at("paid") == payout
  })
}

test "an allowed amount needs a reason and an approval, and is 1 to the cost, decided or not" {
  with_server(() => {
    add_roof("R-1")
    _ = file("bob", "R-1", 600)
    if each(true, false) { _ = decide("R-1", 1, true) }
    (desk, path) = (client("desk"), "/roofs/R-1/claims/1/decision")
    before = desk.get("/roofs/R-1")
    for (approve, allowed) in [
      ("false", "5"),
      ("false", "0"),
      ("false", "null"),
      ("null", "5"),
      ("true", "0"),
      ("true", "-1"),
      ("true", "601"),
      ("true", "null"),
      ("true", "5.0"),
      ("true", `"5"`),
    ] {
      fields = "\"approve\":{approve},\"allowed\":{allowed}"
      expect outcome(desk.post(path, "\{{fields}}")) == "400 missing"
      expect outcome(desk.post(path, "\{{fields},\"reason\":\"Gutters\"}")) == "400 malformed"
    }

    expect outcome(decide("R-1", 1, true, allowed: 600)) == "400 missing"
    expect desk.get("/roofs/R-1").body == before.body
  })
}

test "a decision with a misspelled allowance is malformed, and can be sent again" {
  with_server(() => {
    _ = certify("ann", true)
    _ = client("ann").post("/roofs", roof_body("R-1", price: 900_000))
    _ = file("bob", "R-1", 600_000, "2026-03-01")  // at 70%
    misspelled = `{"approve":true,"alowed":350000,"reason":"Gutters"}`
    expect outcome(client("desk").post("/roofs/R-1/claims/1/decision", misspelled))
      == "400 malformed"
    expect decide("R-1", 1, true, 350_000, "Gutters").int_at("payout") == 245_000
  })
}

test "a claim can't be decided again" {
  with_server(() => {
    add_roof("R-1")
    _ = file("bob", "R-1", 600)
    first = decide("R-1", 1, each(true, false))
    for approve in [true, false] { expect outcome(decide("R-1", 1, approve)) == "409 decided" }
    expect client("bob").get("/roofs/R-1").json_at("claims.0") == first.body
  })
}

test "deciding is refused as not found, forbidden, missing and malformed, all ahead of decided" {
  with_server(() => {
    add_roof("R-1")
    _ = file("bob", "R-1", 600)
    _ = decide("R-1", 1, true)
    (bob, desk) = (client("bob"), client("desk"))
    expect outcome(bob.post("/roofs/R-2/claims/1/decision", `{}`)) == "404 not_found"
    for number in ["0", "2", "-1", "01", "+1", "1.0", "one", "18446744073709551617"] {
      expect outcome(bob.post("/roofs/R-1/claims/{number}/decision", `{}`)) == "404 not_found"
    }

    path = "/roofs/R-1/claims/1/decision"
    expect outcome(bob.post(path, `{}`)) == "403 forbidden"
    expect outcome(desk.post(path, `{}`)) == "400 missing"
    expect outcome(desk.post(path, `{"reason":null}`)) == "400 missing"
    expect outcome(desk.post(path, `{"approve":null}`)) == "400 malformed"
    expect outcome(desk.post(path, `{"approve":true,"reason":null}`)) == "400 malformed"
  })
}

test "the desk alone sees the pending claims, in the order of filing and not of dates" {
  with_server(() => {
    expect client("desk").get("/pending").body == `{"claims":[]}`
    add_roof("R-1")
    add_roof("R-2")
    first = file("bob", "R-2", 1, "2030-01-01")
    _ = file("bob", "R-1", 2, "2025-01-01")
    third = file("bob", "R-1", 3, "2021-01-01")
    fourth = file("bob", "R-2", 4, "2022-01-01")
    _ = decide("R-1", 1, false)
    expect client("desk").get("/pending").json_at("claims")
      == "[{first.body},{third.body},{fourth.body}]"

    for name in ["ann", "bob"] {
      expect outcome(client(name).get("/pending")) == "403 forbidden"
    }
  })
}
