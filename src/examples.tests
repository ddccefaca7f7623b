// The owner's examples, as one story on one server. Each chapter starts from what those before it
// left, so a new ticket's cases go at the end.
import json
import server/scenarios { Reply }
import ./scenes { client, kill_and_restart, with_server }

with scenarios

// A failure has to be exactly `wanted`. A success may have more fields.
fn expect_reply(reply: Reply, status: Int, wanted: Str) {
  expect reply.status() == status
  if status >= 400 { expect reply.body == wanted }
  expect_fields(json.parse(reply.body).root(), json.parse(wanted).root())
}

// A list has to have as many items as `wanted` gives it, and they may have more fields too.
fn expect_fields(found: json.Node, wanted: json.Node) {
  for field in wanted.entries() {
    value = found.at(field.name)
    if field.value.as_list() is some(items) {
      expect value.items().count() == items.count()
      for index, item in items { expect_fields(value.item(index), item) }
    } else {
      expect value.json() == field.value.json()
    }
  }
}

test "the owner's examples" {
  with_server(() => {
    a_roof_is_sold_twice()
    a_claim_is_resent()
    a_seller_appeals()
    a_date_is_corrected()
    the_desk_pages_on()
    a_denied_claim_is_rated_afresh()
    a_grant_fixes_the_rate()
    old_claims_stay_closed()
  })
}

fn a_roof_is_sold_twice() {
  // Ann can't register Bob's roof, R-1, until the desk has certified her.
  expect_reply(
    client("ann")
      .post("/roofs", `{"serial":"R-1","owner":"bob","price":1000000,"installed":"2020-02-29"}`),
    403,
    `{"error":"forbidden"}`,
  )

  expect_reply(
    client("desk").put("/installers/ann", `{"certified":true}`),
    200,
    `{"name":"ann","certified":true}`,
  )

  expect_reply(
    client("ann")
      .post("/roofs", `{"serial":"R-1","owner":"bob","price":1000000,"installed":"2020-02-29"}`),
    201,
    `{"serial":"R-1","installer":"ann","owner":"bob","price":1000000,"paid":0,"transfers":0,"void":false,"claims":[]}`,
  )

  // Bob claims on the last day at 80%, and sells to Cat, who claims a day later at 75%.
  expect_reply(
    client("bob").post("/roofs/R-1/claims", `{"date":"2025-02-28","cost":1001}`),
    201,
    `{"number":1,"claimant":"bob","percent":80,"covered":800,"status":"pending","payout":0}`,
  )

  expect_reply(
    client("bob").post("/roofs/R-1/transfers", `{"to":"cat"}`),
    200,
    `{"owner":"cat","transfers":1,"void":false}`,
  )

  expect_reply(
    client("cat").post("/roofs/R-1/claims", `{"date":"2025-03-01","cost":2000000}`),
    201,
    `{"number":2,"claimant":"cat","percent":75,"covered":1500000,"status":"pending","payout":0}`,
  )

  // The desk pays Bob. Cat then sells the roof back to him, which voids its warranty.
  expect_reply(
    client("desk").post("/roofs/R-1/claims/1/decision", `{"approve":true}`),
    200,
    `{"number":1,"claimant":"bob","status":"approved","payout":800}`,
  )

  expect_reply(
    client("cat").post("/roofs/R-1/transfers", `{"to":"bob"}`),
    200,
    `{"owner":"bob","paid":800,"transfers":2,"void":true}`,
  )

  kill_and_restart()

  // Her claim still gets all that's left of the price, but the roof takes no new one.
  expect_reply(
    client("desk").post("/roofs/R-1/claims/2/decision", `{"approve":true}`),
    200,
    `{"number":2,"claimant":"cat","status":"approved","payout":999200}`,
  )

  expect_reply(
    client("desk").post("/roofs/R-1/claims/1/decision", `{"approve":true}`),
    409,
    `{"error":"decided"}`,
  )

  expect_reply(
    client("bob").post("/roofs/R-1/claims", `{"date":"2025-04-01","cost":500}`),
    409,
    `{"error":"void"}`,
  )
}

fn a_claim_is_resent() {
  // Bob claims on another roof, R-2, with his invoice's number as its reference.
  expect_reply(
    client("ann")
      .post("/roofs", `{"serial":"R-2","owner":"bob","price":500000,"installed":"2021-06-15"}`),
    201,
    `{"serial":"R-2","owner":"bob","paid":0,"claims":[]}`,
  )

  expect_reply(
    client("bob")
      .post("/roofs/R-2/claims", `{"date":"2024-06-15","cost":10001,"reference":"INV-7"}`),
    201,
    `{"number":1,"claimant":"bob","reference":"INV-7","percent":85,"covered":8500,"status":"pending"}`,
  )

  kill_and_restart()

  // He can't use that reference again, but he can claim without one.
  expect_reply(
    client("bob").post("/roofs/R-2/claims", `{"date":"2041-06-15","cost":500,"reference":"INV-7"}`),
    409,
    `{"error":"duplicate"}`,
  )

  expect_reply(
    client("bob").post("/roofs/R-2/claims", `{"date":"2024-06-15","cost":10001,"reference":null}`),
    400,
    `{"error":"malformed"}`,
  )

  expect_reply(
    client("bob").post("/roofs/R-2/claims", `{"date":"2024-06-15","cost":10001}`),
    201,
    `{"number":2,"claimant":"bob","reference":null,"covered":8500,"status":"pending"}`,
  )

  // Cat buys the roof, and may use the same reference.
  expect_reply(
    client("bob").post("/roofs/R-2/transfers", `{"to":"cat"}`),
    200,
    `{"owner":"cat","transfers":1,"void":false}`,
  )

  expect_reply(
    client("cat")
      .post("/roofs/R-2/claims", `{"date":"2025-06-15","cost":20000,"reference":"INV-7"}`),
    201,
    `{"number":3,"claimant":"cat","reference":"INV-7","percent":80,"covered":16000,"status":"pending"}`,
  )
}

fn a_seller_appeals() {
  // The desk allows just part of Bob's first claim on R-2. He may appeal, and Cat may not.
  expect_reply(
    client("desk").post(
      "/roofs/R-2/claims/1/decision",
      `{"approve":true,"allowed":6001,"reason":"Gutters are not covered"}`,
    ),
    200,
    `{"number":1,"cost":10001,"percent":85,"covered":8500,"status":"approved","allowed":6001,"reason":"Gutters are not covered","payout":5100,"appeal":null}`,
  )

  expect_reply(
    client("cat").post("/roofs/R-2/claims/1/appeal", `{"grounds":"Part of that line is flashing"}`),
    403,
    `{"error":"forbidden"}`,
  )

  expect_reply(
    client("bob").post("/roofs/R-2/claims/1/appeal", `{"grounds":"Part of that line is flashing"}`),
    201,
    `{"number":1,"status":"approved","payout":5100,"appeal":{"grounds":"Part of that line is flashing","status":"open","allowed":null,"reason":null,"payout":0}}`,
  )

  kill_and_restart()

  // The desk finds the appeal on its list, and allows more.
  expect_reply(
    client("desk").get("/appeals"),
    200,
    `{"claims":[{"serial":"R-2","number":1,"claimant":"bob","appeal":{"grounds":"Part of that line is flashing","status":"open","allowed":null,"reason":null,"payout":0}}]}`,
  )

  expect_reply(
    client("desk").post(
      "/roofs/R-2/claims/1/appeal/decision",
      `{"allowed":8002,"reason":"Flashing is covered"}`,
    ),
    200,
    `{"status":"approved","allowed":6001,"reason":"Gutters are not covered","payout":5100,"appeal":{"grounds":"Part of that line is flashing","status":"granted","allowed":8002,"reason":"Flashing is covered","payout":1701}}`,
  )

  expect_reply(
    client("bob").get("/roofs/R-2/claims/1"),
    200,
    `{"serial":"R-2","number":1,"claimant":"bob","payout":5100,"appeal":{"grounds":"Part of that line is flashing","status":"granted","allowed":8002,"reason":"Flashing is covered","payout":1701}}`,
  )

  expect_reply(client("cat").get("/roofs/R-2"), 200, `{"owner":"cat","paid":6801}`)
}

fn a_date_is_corrected() {
  // Ann types 2012 for 2021 on R-3, so Bob's claim is covered at 35%.
  expect_reply(
    client("ann")
      .post("/roofs", `{"serial":"R-3","owner":"bob","price":900000,"installed":"2012-05-10"}`),
    201,
    `{"serial":"R-3","installed":"2012-05-10"}`,
  )

  expect_reply(
    client("bob")
      .post("/roofs/R-3/claims", `{"date":"2026-05-09","cost":10001,"reference":"INV-9"}`),
    201,
    `{"number":1,"percent":35,"covered":3500,"status":"pending"}`,
  )

  // Only the desk may correct that, and not to a date after the claim's.
  expect_reply(
    client("ann").put("/roofs/R-3/installed", `{"installed":"2021-05-10"}`),
    403,
    `{"error":"forbidden"}`,
  )

  expect_reply(
    client("desk").put("/roofs/R-3/installed", `{"installed":"2026-05-10"}`),
    400,
    `{"error":"malformed"}`,
  )

  expect_reply(
    client("desk").put("/roofs/R-3/installed", `{"installed":"2021-05-10"}`),
    200,
    `{"serial":"R-3","installer":"ann","owner":"bob","price":900000,"installed":"2021-05-10","paid":0,"transfers":0,"void":false,"claims":[{"number":1,"reference":"INV-9","date":"2026-05-09","cost":10001,"percent":80,"covered":8000,"status":"pending","payout":0}]}`,
  )

  kill_and_restart()

  // A later claim goes by the new date, and the first is paid at its new rate.
  expect_reply(
    client("bob").post("/roofs/R-3/claims", `{"date":"2033-01-01","cost":1000}`),
    201,
    `{"number":2,"percent":45,"covered":450,"status":"pending"}`,
  )

  expect_reply(
    client("desk").post("/roofs/R-3/claims/1/decision", `{"approve":true}`),
    200,
    `{"number":1,"percent":80,"covered":8000,"status":"approved","allowed":10001,"payout":8000}`,
  )
}

fn the_desk_pages_on() {
  // A misspelled allowance decides nothing, so that claim is still on the pending list.
  expect_reply(
    client("desk").post(
      "/roofs/R-3/claims/2/decision",
      `{"approve":true,"alowed":500,"reason":"Gutters are not covered"}`,
    ),
    400,
    `{"error":"malformed"}`,
  )

  expect_reply(
    client("desk").get("/pending/after/R-2/2"),
    200,
    `{"claims":[{"serial":"R-2","number":3,"status":"pending"},{"serial":"R-3","number":2,"status":"pending"}]}`,
  )
}

fn a_denied_claim_is_rated_afresh() {
  // Ann makes the same slip on R-4.
  expect_reply(
    client("ann")
      .post("/roofs", `{"serial":"R-4","owner":"bob","price":900000,"installed":"2012-05-10"}`),
    201,
    `{"serial":"R-4","installed":"2012-05-10"}`,
  )

  expect_reply(
    client("bob").post("/roofs/R-4/claims", `{"date":"2026-05-09","cost":600000}`),
    201,
    `{"number":1,"percent":35,"covered":210000,"status":"pending"}`,
  )

  // The desk mistypes its correction, which takes the claim to 0%, where it can only be denied.
  expect_reply(
    client("desk").put("/roofs/R-4/installed", `{"installed":"2001-05-10"}`),
    200,
    `{"installed":"2001-05-10","claims":[{"number":1,"percent":0,"covered":0,"status":"pending"}]}`,
  )

  expect_reply(
    client("desk").post("/roofs/R-4/claims/1/decision", `{"approve":true}`),
    409,
    `{"error":"expired"}`,
  )

  expect_reply(
    client("desk")
      .post("/roofs/R-4/claims/1/decision", `{"approve":false,"reason":"Out of warranty"}`),
    200,
    `{"number":1,"percent":0,"status":"denied","allowed":0,"payout":0}`,
  )

  // The denial doesn't stop the desk from putting the date right.
  expect_reply(
    client("desk").put("/roofs/R-4/installed", `{"installed":"2021-05-10"}`),
    200,
    `{"installed":"2021-05-10","paid":0,"claims":[{"number":1,"percent":80,"covered":480000,"status":"denied","allowed":0,"reason":"Out of warranty","payout":0,"appeal":null}]}`,
  )
}

fn a_grant_fixes_the_rate() {
  // Bob appeals that denial, which the desk finds after his appeal on R-2.
  expect_reply(
    client("bob").post("/roofs/R-4/claims/1/appeal", `{"grounds":"The roof was four years old"}`),
    201,
    `{"number":1,"percent":80,"status":"denied","appeal":{"grounds":"The roof was four years old","status":"open","allowed":null,"reason":null,"payout":0}}`,
  )

  expect_reply(
    client("desk").get("/appeals/after/R-2/1"),
    200,
    `{"claims":[{"serial":"R-4","number":1,"claimant":"bob","status":"denied"}]}`,
  )

  expect_reply(client("desk").get("/appeals/after/R-2/2"), 409, `{"error":"no_appeal"}`)

  // The grant pays at the new rate, and the date can then only move as far as keeps that rate.
  expect_reply(
    client("desk").post(
      "/roofs/R-4/claims/1/appeal/decision",
      `{"allowed":450001,"reason":"The date was mistyped"}`,
    ),
    200,
    `{"number":1,"percent":80,"covered":480000,"status":"denied","allowed":0,"payout":0,"appeal":{"grounds":"The roof was four years old","status":"granted","allowed":450001,"reason":"The date was mistyped","payout":360000}}`,
  )

  expect_reply(
    client("desk").put("/roofs/R-4/installed", `{"installed":"2021-05-09"}`),
    409,
    `{"error":"decided"}`,
  )

  expect_reply(
    client("desk").put("/roofs/R-4/installed", `{"installed":"2022-05-09"}`),
    200,
    `{"installed":"2022-05-09","paid":360000,"claims":[{"number":1,"percent":80,"covered":480000,"status":"denied","appeal":{"grounds":"The roof was four years old","status":"granted","allowed":450001,"reason":"The date was mistyped","payout":360000}}]}`,
  )
}

fn old_claims_stay_closed() {
  // Cat's claim on R-1 was allowed in full, though the price cut its payout.
  expect_reply(
    client("cat").post("/roofs/R-1/claims/2/appeal", `{"grounds":"The price cut my payout"}`),
    409,
    `{"error":"in_full"}`,
  )

  // Bob has sold R-2, so he can't see her claim on it.
  expect_reply(client("bob").get("/roofs/R-2/claims/3"), 403, `{"error":"forbidden"}`)
}
