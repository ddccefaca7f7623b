// The replies of the route that corrects a roof's date, and the order of its refusals.
import server/scenarios
import ./scenes {
  add_roof, appeal, client, correct, decide, decide_appeal, file, outcome, shown, transfer,
  with_server,
}

with scenarios

test "a pending claim is rated afresh at each correction, earlier or later, and even to 0" {
  with_server(() => {
    add_roof("R-1")
    _ = file("bob", "R-1", 1_001, "2025-02-28")
    for (installed, percent, covered) in [
      ("2020-02-28", 75, 750),
      ("2025-02-28", 100, 1_001),
      ("2005-03-01", 5, 50),
      ("2005-02-28", 0, 0),
      ("2020-02-29", 80, 800),
      ("0000-01-01", 0, 0),
    ] {
      roof = correct("R-1", installed)
      expect roof.status() == 200 and roof.text_at("installed") == installed
      expect (roof.int_at("claims.0.percent"), roof.int_at("claims.0.covered"))
        == (percent, covered)
      expect shown("R-1").body == roof.body
    }

    expect outcome(decide("R-1", 1, true)) == "409 expired"
  })
}

test "a claim that a mistyped date takes to 0% can't be approved until the date is put right" {
  with_server(() => {
    add_roof("R-1")
    _ = file("bob", "R-1", 600, "2026-05-09")
    mistyped = correct("R-1", "2001-05-10")
    expect outcome(decide("R-1", 1, true)) == "409 expired"
    expect outcome(decide("R-1", 1, true, 300, "Gutters")) == "409 expired"
    expect shown("R-1").body == mistyped.body

    expect outcome(correct("R-1", "2021-05-10")) == "200"
    expect decide("R-1", 1, true).int_at("payout") == 480
  })
}

test "at 0%, a claim can be denied and its appeal dismissed, and expired is the last refusal" {
  with_server(() => {
    add_roof("R-1")
    _ = file("bob", "R-1", 600, "2026-05-09")
    _ = correct("R-1", "2001-05-10")
    expect outcome(decide("R-1", 1, true, 300)) == "400 missing"
    expect outcome(decide("R-1", 1, true, 601, "Gutters")) == "400 malformed"
    expect decide("R-1", 1, false).text_at("status") == "denied"
    expect outcome(decide("R-1", 1, true)) == "409 decided"

    expect outcome(decide_appeal("R-1", 1, 600)) == "409 no_appeal"
    _ = appeal("bob", "R-1", 1)
    expect outcome(decide_appeal("R-1", 1, 601)) == "400 malformed"
    for allowed in [1, 600] {
      expect outcome(decide_appeal("R-1", 1, allowed)) == "409 expired"
    }

    expect decide_appeal("R-1", 1, 0).text_at("appeal.status") == "dismissed"
    expect outcome(decide_appeal("R-1", 1, 600)) == "409 decided"
  })
}

test "a seller's claim is rated afresh too, and keeps its reference and its place in the list" {
  with_server(() => {
    for serial in ["R-1", "R-2"] { add_roof(serial) }
    by_seller = file("bob", "R-1", 100, reference: "INV-7")
    elsewhere = file("bob", "R-2", 100)
    _ = transfer("bob", "R-1", "cat")
    by_buyer = file("cat", "R-1", 100, reference: "INV-7")
    other_roof = shown("R-2")

    _ = correct("R-1", "2018-01-01")
    (was, now) = (`"percent":100,"covered":100`, `"percent":90,"covered":90`)
    expect client("desk").get("/pending").json_at("claims")
      == "[{by_seller.body.replace(was, now)},{elsewhere.body},{by_buyer.body.replace(was, now)}]"
    expect client("bob").get("/roofs/R-1/claims/1").int_at("percent") == 90
    expect outcome(file("cat", "R-1", 100, reference: "INV-7")) == "409 duplicate"
    expect shown("R-2").body == other_roof.body
  })
}

test "later claims go by the new date, so a roof that had expired takes claims again" {
  with_server(() => {
    add_roof("R-1")
    expect outcome(file("bob", "R-1", 100, "2041-01-01")) == "409 expired"
    _ = correct("R-1", "2030-01-01")
    expect file("bob", "R-1", 100, "2041-01-01").int_at("percent") == 45
    expect outcome(file("bob", "R-1", 100, "2029-12-31")) == "400 malformed"
  })
}

test "a void or exhausted roof can be corrected, and stays so" {
  is_void = each(true, false)
  with_server(() => {
    add_roof("R-1")
    _ = file("bob", "R-1", 1_000)
    if is_void {
      _ = transfer("bob", "R-1", "cat")
      _ = transfer("cat", "R-1", "bob")
    } else {
      _ = decide("R-1", 1, true)
    }

    before = shown("R-1")
    expect correct("R-1", "2019-06-01").body == before.body.replace("2020-02-29", "2019-06-01")
    expect outcome(file("bob", "R-1", 1)) == if is_void { "409 void" } else { "409 exhausted" }
  })
}

test "sending the date that a roof already has succeeds, and changes nothing" {
  with_server(() => {
    add_roof("R-1")
    for _ in 0..2 { _ = file("bob", "R-1", 100) }
    _ = correct("R-1", "2018-01-01")
    _ = decide("R-1", 1, true)
    before = shown("R-1")
    resent = correct("R-1", "2018-01-01")
    expect resent.status() == 200 and resent.body == before.body
    expect shown("R-1").body == before.body
  })
}

test "a denial doesn't lock in a wrong date" {
  with_server(() => {
    add_roof("R-1")
    _ = correct("R-1", "2012-05-10")
    _ = file("bob", "R-1", 600_000, "2026-05-09")
    _ = decide("R-1", 1, false)
    expect outcome(correct("R-1", "2021-05-10")) == "200"
    expect file("bob", "R-1", 600_000, "2026-05-09").int_at("covered") == 480_000
  })
}

test "a denied claim gets a new rate and nothing else, and a later grant pays at that rate" {
  with_server(() => {
    add_roof("R-1")
    for number in 1..=4 {
      _ = file("bob", "R-1", 100)
      _ = decide("R-1", number, false, reason: "Wear and tear")
    }

    for number in [4, 3, 2] { _ = appeal("bob", "R-1", number) }
    _ = decide_appeal("R-1", 3, 0)
    (roof, appeals) = (shown("R-1"), client("desk").get("/appeals"))

    (was, now) = (`"percent":100,"covered":100`, `"percent":90,"covered":90`)
    expect correct("R-1", "2018-01-01").body
      == roof.body.replace("2020-02-29", "2018-01-01").replace(was, now)
    expect client("desk").get("/appeals").body == appeals.body.replace(was, now)
    expect decide_appeal("R-1", 2, 100).int_at("appeal.payout") == 90
    expect outcome(correct("R-1", "2020-02-29")) == "409 decided"
  })
}

test "a correction is refused just if it would change an approved or granted claim's rate" {
  // Allowing 1 on appeal pays nothing, and allowing 100 again dismisses it.
  (approve, is_appealed, on_appeal) = each<(Bool, Bool, Int?)>(
    (true, false, none),
    (true, true, none),
    (true, true, 100),
    (false, true, 1),
    (false, true, 500),
  )

  with_server(() => {
    add_roof("R-1")
    _ = file("bob", "R-1", 500, "2025-08-01")  // at 75%
    _ = file("bob", "R-1", 100, "2025-01-01")  // at 80%
    _ = decide("R-1", 1, approve, if approve { 100 } else { none }, "Gutters")
    if is_appealed { _ = appeal("bob", "R-1", 1) }
    if on_appeal is some(allowed) { _ = decide_appeal("R-1", 1, allowed) }

    before = shown("R-1")
    for installed in ["2019-08-01", "2020-08-02"] {
      expect outcome(correct("R-1", installed)) == "409 decided"
      expect shown("R-1").body == before.body
    }

    for (installed, pending_percent) in [("2020-08-01", 80), ("2019-08-02", 75)] {
      roof = correct("R-1", installed)
      expect roof.json_at("claims.0") == before.json_at("claims.0")
      expect roof.int_at("paid") == before.int_at("paid")
      expect roof.int_at("claims.1.percent") == pending_percent
    }

    if not is_appealed { _ = appeal("bob", "R-1", 1) }
    _ = decide_appeal("R-1", 1, 500)
    expect shown("R-1").int_at("paid") == (on_appeal else 500) * 75 / 100
  })
}

test "a correction is refused as not found, forbidden, missing and malformed, all ahead of decided" {
  approve = each<Bool?>(none, true, false)
  with_server(() => {
    add_roof("R-1")
    _ = file("bob", "R-1", 5, "2030-01-01")
    _ = decide("R-1", 1, true)
    _ = file("bob", "R-1", 5, "2024-01-01")
    if approve is some(decision) { _ = decide("R-1", 2, decision) }

    (before, path) = (shown("R-1"), "/roofs/R-1/installed")
    expect outcome(client("cat").put("/roofs/R-2/installed", `{}`)) == "404 not_found"
    expect outcome(client("desk").post(path, `{}`)) == "404 not_found"
    for name in ["ann", "bob", "cat"] {
      expect outcome(client(name).put(path, `{}`)) == "403 forbidden"
    }

    expect outcome(client("desk").put(path, `{"date":"2020-01-01"}`)) == "400 missing"
    for body in [`[]`, `{"installed":null}`, `{"installed":20200101}`] {
      expect outcome(client("desk").put(path, body)) == "400 malformed"
    }

    // The last two are after claim 2's date.
    for installed in ["", "2021-02-29", "2020-1-1", "2024-01-02", "9999-12-31"] {
      expect outcome(correct("R-1", installed)) == "400 malformed"
    }

    expect outcome(correct("R-1", "2024-01-01")) == "409 decided"
    expect shown("R-1").body == before.body
  })
}
