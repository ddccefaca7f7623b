// The replies of the routes for appeals, and the order of their refusals.
import server/scenarios
import ./scenes { add_roof, appeal, client, decide, file, outcome, transfer, with_server }

with scenarios

test "a denial or a partial approval can be appealed once, and stays as it was decided" {
  (approve, allowed) = each<(Bool, Int?)>((false, none), (true, 599))
  with_server(() => {
    add_roof("R-1")
    _ = file("bob", "R-1", 600)
    decided = decide("R-1", 1, approve, allowed, "Gutters")
    appealed = appeal("bob", "R-1", 1)
    expect appealed.status() == 201
    expect appealed.body
      == decided.body.trim_suffix("null}")
        + `{"grounds":"It was flashing","status":"open","allowed":null,"reason":null,"payout":0}}`

    expect outcome(appeal("bob", "R-1", 1, "Other grounds")) == "409 duplicate"
    roof = client("bob").get("/roofs/R-1")
    expect roof.json_at("claims.0") == appealed.body and roof.int_at("paid") == (allowed else 0)
    expect client("desk").get("/pending").body == `{"claims":[]}`
  })
}

test "a claim can't be appealed while it's pending, or if it was allowed in full" {
  with_server(() => {
    add_roof("R-1")
    for _ in 0..2 { _ = file("bob", "R-1", 600) }
    expect outcome(appeal("bob", "R-1", 1)) == "409 undecided"
    _ = decide("R-1", 1, true, 600, "All of it")
    expect decide("R-1", 2, true).int_at("payout") == 400  // The price cuts this one short.
    for number in 1..=2 {
      expect outcome(appeal("bob", "R-1", number)) == "409 in_full"
    }
  })
}

test "an open appeal reserves no money, and a seller may appeal on a void and exhausted roof" {
  with_server(() => {
    add_roof("R-1")
    for _ in 0..3 { _ = file("bob", "R-1", 1_000) }
    for number in 1..=2 { _ = decide("R-1", number, false) }
    expect outcome(appeal("bob", "R-1", 1)) == "201"
    expect decide("R-1", 3, true).int_at("payout") == 1_000

    _ = transfer("bob", "R-1", "cat")
    _ = transfer("cat", "R-1", "ann")
    expect outcome(appeal("bob", "R-1", 2)) == "201"
  })
}

test "appealing is refused as not found, forbidden, missing and malformed, all ahead of undecided" {
  with_server(() => {
    add_roof("R-1")
    _ = file("bob", "R-1", 600)
    _ = transfer("bob", "R-1", "cat")
    for unknown in ["R-2/claims/1", "R-1/claims/2", "R-1/claims/01"] {
      expect outcome(client("cat").post("/roofs/{unknown}/appeal", `{}`)) == "404 not_found"
    }

    path = "/roofs/R-1/claims/1/appeal"
    for name in ["desk", "ann", "cat"] {
      expect outcome(client(name).post(path, `{}`)) == "403 forbidden"
    }

    expect outcome(client("bob").post(path, `{}`)) == "400 missing"
    expect outcome(client("bob").post(path, `{"grounds":null}`)) == "400 malformed"
    expect outcome(appeal("bob", "R-1", 1, "")) == "400 malformed"
  })
}
