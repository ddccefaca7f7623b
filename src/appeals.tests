// The replies of the routes for appeals, and the order of their refusals.
import server/scenarios
import ./scenes {
  add_roof, appeal, client, decide, decide_appeal, file, outcome, transfer, with_server,
}

with scenarios

test "a denial or a partial approval can be appealed once, and stays as it was decided" {
  (approve, allowed) = each<(Bool, Int?)>((false, none), (true, 599))
  with_server(() => {
    add_roof("R-1")
    _ = file("bob", "R-1", 600)
    decided = decide("R-1", 1, approve, allowed, "Gutters")
    appealed = appeal("bob", "R-1", 1)
    expect appealed.status() == 201
    expect appealed.body
      == decided.body.trim_suffix("null}")
        + `{"grounds":"It was flashing","status":"open","allowed":null,"reason":null,"payout":0}}`

    expect outcome(appeal("bob", "R-1", 1, "Other grounds")) == "409 duplicate"
    roof = client("bob").get("/roofs/R-1")
    expect roof.json_at("claims.0") == appealed.body and roof.int_at("paid") == (allowed else 0)
    expect client("desk").get("/pending").body == `{"claims":[]}`
  })
}

test "a claim can't be appealed while it's pending, or if it was allowed in full" {
  with_server(() => {
    add_roof("R-1")
    for _ in 0..2 { _ = file("bob", "R-1", 600) }
    expect outcome(appeal("bob", "R-1", 1)) == "409 undecided"
    _ = decide("R-1", 1, true, 600, "All of it")
    expect decide("R-1", 2, true).int_at("payout") == 400  // The price cuts this one short.
    for number in 1..=2 {
      expect outcome(appeal("bob", "R-1", number)) == "409 in_full"
    }
  })
}

test "an open appeal reserves no money, and a seller may appeal on a void and exhausted roof" {
  with_server(() => {
    add_roof("R-1")
    for _ in 0..3 { _ = file("bob", "R-1", 1_000) }
    for number in 1..=2 { _ = decide("R-1", number, false) }
    expect outcome(appeal("bob", "R-1", 1)) == "201"
    expect decide("R-1", 3, true).int_at("payout") == 1_000

    _ = transfer("bob", "R-1", "cat")
    _ = transfer("cat", "R-1", "ann")
    expect outcome(appeal("bob", "R-1", 2)) == "201"
  })
}

test "appealing is refused as not found, forbidden, missing and malformed, all ahead of undecided" {
  with_server(() => {
    add_roof("R-1")
    _ = file("bob", "R-1", 600)
    _ = transfer("bob", "R-1", "cat")
    for unknown in ["R-2/claims/1", "R-1/claims/2", "R-1/claims/01"] {
      expect outcome(client("cat").post("/roofs/{unknown}/appeal", `{}`)) == "404 not_found"
    }

    path = "/roofs/R-1/claims/1/appeal"
    for name in ["desk", "ann", "cat"] {
      expect outcome(client(name).post(path, `{}`)) == "403 forbidden"
    }

    expect outcome(client("bob").post(path, `{}`)) == "400 missing"
    expect outcome(client("bob").post(path, `{"grounds":null}`)) == "400 malformed"
    expect outcome(appeal("bob", "R-1", 1, "")) == "400 malformed"
  })
}

test "an appeal pays the rate on the new total, less the claim's payout, as far as the price goes" {
  (first, total, status, payout) = each(
    (0, 0, "dismissed", 0),
    (0, 1, "granted", 0),
    (0, 1_001, "granted", 700),
    (101, 101, "dismissed", 0),
    (101, 103, "granted", 2),  // 72 less 70, where the rate on the 2 that were added would be 1
    (101, 2_000, "granted", 930),
    (1_999, 1_999, "dismissed", 0),
    (1_999, 2_000, "granted", 0),
  )

  with_server(() => {
    add_roof("R-1")
    _ = file("bob", "R-1", 2_000, "2026-03-01")  // at 70%
    decided = decide("R-1", 1, first > 0, if first > 0 { first } else { none }, "Gutters")
    _ = appeal("bob", "R-1", 1)
    ruled = decide_appeal("R-1", 1, total)
    expect ruled.status() == 200
    expect ruled.body
      == decided.body.trim_suffix("null}")
        + "\{\"grounds\":\"It was flashing\",\"status\":\"{status}\",\"allowed\":{total},"
        + "\"reason\":\"Looked again\",\"payout\":{payout}}}"

    expect outcome(decide_appeal("R-1", 1, 2_000)) == "409 decided"
    expect outcome(decide_appeal("R-1", 1, first)) == "409 decided"
    expect outcome(appeal("bob", "R-1", 1)) == "409 duplicate"
    roof = client("bob").get("/roofs/R-1")
    expect roof.json_at("claims.0") == ruled.body
    expect roof.int_at("paid") == decided.int_at("payout") + payout
  })
}

test "what an appeal pays is gone from the price, and one can be granted on a void roof" {
  with_server(() => {
    add_roof("R-1")
    for _ in 0..3 { _ = file("bob", "R-1", 700) }
    for number in 1..=2 {
      _ = decide("R-1", number, false)
      _ = appeal("bob", "R-1", number)
    }

    expect decide_appeal("R-1", 1, 700).int_at("appeal.payout") == 700
    expect decide("R-1", 3, true).int_at("payout") == 300
    expect outcome(file("bob", "R-1", 1)) == "409 exhausted"

    _ = transfer("bob", "R-1", "cat")
    _ = transfer("cat", "R-1", "ann")
    late = decide_appeal("R-1", 2, 700)
    expect late.text_at("appeal.status") == "granted" and late.int_at("appeal.payout") == 0
  })
}

test "deciding an appeal is refused as not found, forbidden, missing and malformed, and then as no appeal" {
  least = each(0, 100)
  with_server(() => {
    add_roof("R-1")
    _ = file("bob", "R-1", 600)
    if least > 0 { _ = decide("R-1", 1, true, least, "Gutters") }
    (bob, desk, path) = (client("bob"), client("desk"), "/roofs/R-1/claims/1/appeal/decision")
    for unknown in ["R-2/claims/1", "R-1/claims/2", "R-1/claims/01"] {
      expect outcome(bob.post("/roofs/{unknown}/appeal/decision", `{}`)) == "404 not_found"
    }

    expect outcome(bob.post(path, `{}`)) == "403 forbidden"
    for body in [`{"allowed":null}`, `{"reason":null}`] {
      expect outcome(desk.post(path, body)) == "400 missing"
    }

    expect outcome(desk.post(path, `{"allowed":600,"reason":null}`)) == "400 malformed"
    for allowed in [
      "{least - 1}",
      "601",
      "null",
      "600.0",
      `"600"`,
      "9223372036854775807",
      `"-9007199254740993"`,
    ] {
      expect outcome(desk.post(path, "\{\"allowed\":{allowed},\"reason\":\"Hail\"}"))
        == "400 malformed"
    }

    for allowed in [least, 600] {
      expect outcome(decide_appeal("R-1", 1, allowed)) == "409 no_appeal"
    }
  })
}

test "the desk alone sees the open appeals, in the order of appealing and not of filing" {
  with_server(() => {
    expect client("desk").get("/appeals").body == `{"claims":[]}`
    for serial in ["R-1", "R-2"] {
      add_roof(serial)
      for number in 1..=3 {
        _ = file("bob", serial, 5)
        _ = decide(serial, number, false)
      }
    }

    first = appeal("bob", "R-2", 3)
    _ = appeal("bob", "R-1", 1)
    third = appeal("bob", "R-1", 2)
    fourth = appeal("bob", "R-2", 1)
    _ = decide_appeal("R-1", 1, 0)
    expect client("desk").get("/appeals").json_at("claims")
      == "[{first.body},{third.body},{fourth.body}]"

    for name in ["ann", "bob"] {
      expect outcome(client(name).get("/appeals")) == "403 forbidden"
    }
  })
}
