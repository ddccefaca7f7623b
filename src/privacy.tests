// What a roof holds makes no difference to anyone but the desk, its installer and its owner, and a
// seller who looks at their own claims. The spec does let others learn that its serial is used, and
// how many claims it has.
import server/scenarios { Reply, anonymous }
import server/two_worlds
import ./scenes {
  add_roof, appeal, certify, client, correct, decide, file, roof_body, transfer, with_server,
}

with scenarios

const ruling = `{"allowed":1000,"reason":"Hail"}`

type Secret = cost | decision | exhaustion | ownership | voiding

// Takes one of two courses with Bob's roof, R-1. Each leaves it with one claim.
fn take_course(secret: Secret, is_first: Bool) -> Reply {
  filed = file("bob", "R-1", if secret == :cost and is_first { 999 } else { 1_000 })
  match secret {
    :cost => filed
    :decision => if is_first { decide("R-1", 1, false) } else { filed }
    :exhaustion => decide("R-1", 1, approve: is_first)
    :ownership => transfer("bob", "R-1", if is_first { "ann" } else { "desk" })
    :voiding => {
      moved = transfer("bob", "R-1", "ann")
      if is_first { transfer("ann", "R-1", "bob") } else { moved }
    }
  }
}

test "another installer and owner can't tell what became of a roof" {
  set_time_limit(120s)
  secret = each(Secret.all)
  two_worlds.run(with_server, worlds => {
    cat = client("cat")
    add_roof("R-1")
    _ = certify("cat", true)
    _ = cat.post("/roofs", roof_body("R-2", owner: "cat"))
    _ = worlds.secretly_either(
      owner: client("desk"),
      outsiders: [cat, anonymous()],
      () => take_course(secret, true),
      () => take_course(secret, false),
    )

    // The handlers read their own bodies, so the test can't make these up.
    _ = cat.post("/roofs", roof_body("R-1"))
    _ = cat.post("/roofs/R-1/claims/1/decision", `{"approve":true}`)
    for date in ["2010-01-01", "2020-02-29", "2021-01-01"] { _ = correct("R-1", date, "cat") }
    _ = appeal("cat", "R-1", 1)
    _ = cat.post("/roofs/R-1/claims/1/appeal/decision", ruling)
    for serial in ["R-1", "R-2"] {
      for date in ["2019-01-01", "2021-01-01", "2041-01-01"] { _ = file("cat", serial, 5, date) }
      for to in ["desk", "ann", "bob"] { _ = transfer("cat", serial, to) }
    }

    worlds.also_get(["/roofs/R-1", "/roofs/R-1/claims/1", "/pending/after/R-1/1"])
  })
}

type BuyersSecret = cost | reason | appeal | exhaustion | voiding

// Takes one of two courses with R-1, which Cat has bought. Each leaves her with claim 2.
fn take_buyers_course(secret: BuyersSecret, is_first: Bool) -> Reply {
  filed = file("cat", "R-1", if secret == :cost and is_first { 999 } else { 1_000 })
  match secret {
    :cost => filed
    :reason => decide("R-1", 2, false, reason: if is_first { "Hail" } else { "Wind" })
    :appeal => {
      denied = decide("R-1", 2, false)
      if is_first { appeal("cat", "R-1", 2) } else { denied }
    }
    :exhaustion => decide("R-1", 2, approve: is_first)
    :voiding => if is_first { transfer("cat", "R-1", "ann") } else { filed }
  }
}

test "a seller can't tell what became of a roof after the sale" {
  set_time_limit(120s)
  secret = each(BuyersSecret.all)
  two_worlds.run(with_server, worlds => {
    bob = client("bob")
    add_roof("R-1")
    _ = file("bob", "R-1", 5)
    _ = decide("R-1", 1, false)
    _ = transfer("bob", "R-1", "cat")
    _ = worlds.secretly_either(
      owner: client("desk"),
      outsiders: [bob],
      () => take_buyers_course(secret, true),
      () => take_buyers_course(secret, false),
    )

    _ = file("bob", "R-1", 5)
    _ = transfer("bob", "R-1", "cat")
    _ = correct("R-1", "2010-01-01", "bob")
    for number in 1..=2 {
      _ = appeal("bob", "R-1", number)
      _ = bob.post("/roofs/R-1/claims/{number}/appeal/decision", ruling)
    }

    worlds.also_get(["/roofs/R-1", "/roofs/R-1/claims/1", "/roofs/R-1/claims/2"])
    worlds.also_get(["/pending/after/R-1/1", "/appeals/after/R-1/2"])
  })
}
