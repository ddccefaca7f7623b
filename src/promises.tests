// P3 and P4: what holds when callers act at once, and when the machine fails.
import tasks
import server/scenarios { Reply }
import ./scenes {
  add_roof, appeal, certify, client, correct, crash_and_restart, decide, decide_appeal, file,
  lose_power_and_restart, outcome, roof_body, shown, transfer, with_server,
}

with scenarios

fn sum_of_payouts(roof: Reply) -> Int {
  List
    .filled_by(roof.int_at("claims.size"), i => {
      is_appealed = roof.json_at("claims.{i}.appeal") != "null"
      roof.int_at("claims.{i}.payout")
        + if is_appealed { roof.int_at("claims.{i}.appeal.payout") } else { 0 }
    })
    .sum()
}

// Has Bob claim 600 on R-1, of which the desk allows and pays 100.
fn add_partial_approval() {
  number = file("bob", "R-1", 600).int_at("number")
  expect decide("R-1", number, true, 100, "Gutters").status() == 200
}

// ## Simultaneous callers
// `simulate(only: [], …)` tries many orders of the server's tasks, with no faults.

test "of several decisions on one claim, exactly one counts" {
  with_server(() => {
    add_roof("R-1")
    _ = file("bob", "R-1", 300)
    replies = simulate(only: [], () => tasks.map_index(4, i => decide("R-1", 1, i % 2 == 0)))
    expect replies.map(outcome).sorted() == ["200", "409 decided", "409 decided", "409 decided"]

    roof = shown("R-1")
    expect replies.any(reply => reply.body == roof.json_at("claims.0"))
    expect roof.int_at("paid") == sum_of_payouts(roof)
  })
}

test "approvals that race for the last of the price share exactly that" {
  with_server(() => {
    add_roof("R-1")
    for _ in 0..3 { _ = file("bob", "R-1", 600) }
    replies = simulate(only: [], () => tasks.map_index(6, i => decide("R-1", i % 3 + 1, true)))
    approved = replies.filter(reply => reply.status() == 200)
    expect approved.map(reply => reply.int_at("payout")).sorted() == [0, 400, 600]

    roof = shown("R-1")
    expect roof.int_at("paid") == 1_000 and sum_of_payouts(roof) == 1_000
  })
}

test "an owner can't hand a roof to two people, or claim once it's gone" {
  with_server(() => {
    add_roof("R-1")
    (to_cat, to_ann, filed) = simulate(
      only: [],
      () => tasks.all(
        () => transfer("bob", "R-1", "cat"),
        () => transfer("bob", "R-1", "ann"),
        () => file("bob", "R-1", 5),
      ),
    )

    (won, lost) = if to_cat.status() == 200 { (to_cat, to_ann) } else { (to_ann, to_cat) }
    expect outcome(lost) == "403 forbidden" and shown("R-1").body == won.body
    expect outcome(filed) == if won.int_at("claims.size") == 1 { "201" } else { "403 forbidden" }
  })
}

test "a serial is registered once, and claims get different numbers" {
  with_server(() => {
    add_roof("R-1")
    (added, filed) = simulate(
      only: [],
      () => tasks.all(
        () => tasks.map_index(2, _ => client("ann").post("/roofs", roof_body("R-2"))),
        () => tasks.map_index(3, _ => file("bob", "R-1", 5)),
      ),
    )

    expect added.map(outcome).sorted() == ["201", "409 duplicate"]
    expect filed.map(reply => reply.int_at("number")).sorted() == [1, 2, 3]
  })
}

test "of several claims that are sent at once with one reference, exactly one is filed" {
  with_server(() => {
    add_roof("R-1")
    replies = simulate(
      only: [],
      () => tasks.map_index(3, i => file("bob", "R-1", 10 + i, reference: "INV-7")),
    )
    expect replies.map(outcome).sorted() == ["201", "409 duplicate", "409 duplicate"]
    expect replies.any(reply => "[{reply.body}]" == shown("R-1").json_at("claims"))
  })
}

test "of several claims that race for a claimant's last place, exactly one gets it" {
  set_time_limit(120s)
  with_server(() => {
    add_roof("R-1")
    for _ in 0..99 { _ = file("bob", "R-1", 1) }
    replies = simulate(only: [], () => tasks.map_index(3, i => file("bob", "R-1", 10 + i)))
    expect replies.map(outcome).sorted() == ["201", "409 limit", "409 limit"]

    roof = shown("R-1")
    expect roof.int_at("claims.size") == 100
    expect replies.any(reply => reply.body == roof.json_at("claims.99"))
  })
}

test "of several appeals of one claim, exactly one counts" {
  with_server(() => {
    add_roof("R-1")
    add_partial_approval()
    replies = simulate(only: [], () => tasks.map_index(3, i => appeal("bob", "R-1", 1, "Try {i}")))
    expect replies.map(outcome).sorted() == ["201", "409 duplicate", "409 duplicate"]
    expect replies.any(
      reply => "[{reply.body}]" == client("desk").get("/appeals").json_at("claims")
    )
  })
}

test "of several decisions on one appeal, exactly one counts" {
  with_server(() => {
    add_roof("R-1")
    add_partial_approval()
    _ = appeal("bob", "R-1", 1)
    replies =
      simulate(only: [], () => tasks.map_index(3, i => decide_appeal("R-1", 1, 100 + 250 * i)))
    expect replies.map(outcome).sorted() == ["200", "409 decided", "409 decided"]

    roof = shown("R-1")
    expect replies.any(reply => reply.body == roof.json_at("claims.0"))
    expect roof.int_at("paid") == roof.int_at("claims.0.appeal.allowed")
  })
}

test "appeals and an approval that race for the last of the price share exactly that" {
  with_server(() => {
    add_roof("R-1")
    for number in 1..=2 {
      add_partial_approval()
      _ = appeal("bob", "R-1", number)
    }

    _ = file("bob", "R-1", 500)
    payouts = simulate(only: [], () => tasks.map_index(3, i => {
      if i == 2 { return decide("R-1", 3, true).int_at("payout") }
      decide_appeal("R-1", i + 1, 600).int_at("appeal.payout")
    }))

    expect payouts.sorted() == [0, 300, 500]
    roof = shown("R-1")
    expect roof.int_at("paid") == 1_000 and sum_of_payouts(roof) == 1_000
  })
}

test "an approval that races with a correction pays the rate for the date that the roof ends with" {
  with_server(() => {
    add_roof("R-1")
    _ = file("bob", "R-1", 100)
    (corrected, _, _) = simulate(
      only: [],
      () => tasks.all(
        () => correct("R-1", "2018-01-01"),
        () => decide("R-1", 1, true),
        () => file("bob", "R-1", 100),
      ),
    )

    roof = shown("R-1")
    (wanted, percent) = if roof.text_at("installed") == "2018-01-01" {
      ("200", 90)
    } else {
      ("409 decided", 100)
    }

    expect outcome(corrected) == wanted and roof.int_at("paid") == percent
    for i in 0..2 { expect roof.int_at("claims.{i}.percent") == percent }
  })
}

test "a grant that races with a correction pays the rate that the roof ends with, and never 0%" {
  (installed, percent) = each(("2018-01-01", 90), ("2000-01-01", 0))
  with_server(() => {
    add_roof("R-1")
    _ = file("bob", "R-1", 100)
    _ = decide("R-1", 1, false)
    _ = appeal("bob", "R-1", 1)
    (corrected, granted) = simulate(
      only: [],
      () => tasks.all(() => correct("R-1", installed), () => decide_appeal("R-1", 1, 100)),
    )

    roof = shown("R-1")
    is_moved = roof.text_at("installed") == installed
    rate = if is_moved { percent } else { 100 }
    expect outcome(corrected) == if is_moved { "200" } else { "409 decided" }
    expect outcome(granted) == if rate > 0 { "200" } else { "409 expired" }
    expect roof.int_at("claims.0.percent") == rate and roof.int_at("paid") == rate
  })
}

test "of a claim and a correction to a later date than the claim's, exactly one counts" {
  with_server(() => {
    add_roof("R-1")
    (corrected, filed) = simulate(
      only: [],
      () => tasks.all(() => correct("R-1", "2021-01-01"), () => file("bob", "R-1", 5)),
    )

    expect (outcome(corrected), outcome(filed))
      == if shown("R-1").int_at("claims.size") == 0 {
        ("200", "400 malformed")
      } else {
        ("400 malformed", "201")
      }
  })
}

// ## Failures

test "every kind of change survives a kill or a power failure" {
  with_server(() => {
    add_roof("R-1")
    _ = certify("cat", true)
    _ = certify("ann", false)
    for cost in [100, 200, 300] { _ = file("bob", "R-1", cost) }
    _ = decide("R-1", 1, true)
    _ = decide("R-1", 2, false)
    last = transfer("bob", "R-1", "cat")

    crash_and_restart()
    expect shown("R-1").body == last.body
    expect outcome(client("ann").post("/roofs", roof_body("R-2"))) == "403 forbidden"
    expect outcome(client("cat").post("/roofs", roof_body("R-2"))) == "201"

    // The order of filing goes on from where it was.
    later = file("bob", "R-2", 1)
    expect client("desk").get("/pending").json_at("claims")
      == "[{last.json_at("claims.2")},{later.body}]"
  })
}

// This runs many times, with a crash, a power loss, a full disk or a failed sync at each write.
test "whatever fails, an acknowledged change is kept, and a retried approval pays once" {
  with_server(() => {
    add_roof("R-1")
    _ = file("bob", "R-1", 300)
    (decided, filed, moved) = simulate(() => {
      (decide("R-1", 1, true), file("bob", "R-1", 5), transfer("bob", "R-1", "cat"))
    })

    roof = shown("R-1")
    if decided.end is :status(200) { expect roof.json_at("claims.0") == decided.body }
    if filed.end is :status(201) { expect roof.json_at("claims.1") == filed.body }
    if moved.end is :status(200) { expect roof.text_at("owner") == "cat" }

    is_pending = roof.text_at("claims.0.status") == "pending"
    expect outcome(decide("R-1", 1, true)) == if is_pending { "200" } else { "409 decided" }
    lose_power_and_restart()
    expect shown("R-1").int_at("paid") == 300 and sum_of_payouts(shown("R-1")) == 300
  })
}

test "whatever fails, an acknowledged registration or change of certification is kept" {
  set_time_limit(120s)
  with_server(() => {
    _ = certify("ann", true)
    (added, removed, given) = simulate(() => {
      (client("ann").post("/roofs", roof_body("R-1")), certify("ann", false), certify("cat", true))
    })

    lose_power_and_restart()
    if added.end is :status(201) { expect shown("R-1").body == added.body }
    if removed.end is :status(200) {
      expect outcome(client("ann").post("/roofs", roof_body("R-2"))) == "403 forbidden"
    }

    if given.end is :status(200) {
      expect outcome(client("cat").post("/roofs", roof_body("R-3"))) == "201"
    }
  })
}

test "whatever fails, a claim refused as full isn't kept, and one reported as decided stays so" {
  set_time_limit(120s)
  with_server(() => {
    add_roof("R-1")
    _ = file("bob", "R-1", 5)
    (filed, decisions) = simulate(
      () => tasks.all(
        () => file("bob", "R-1", 5),
        () => tasks.map_index(2, i => decide("R-1", 1, i == 0)),
      )
    )

    crash_and_restart()
    roof = shown("R-1")
    if filed.end is :status(507) { expect roof.int_at("claims.size") == 1 }
    if decisions.any(reply => reply.end is :status(409)) {
      expect roof.text_at("claims.0.status") != "pending"
    }
  })
}

test "whatever fails, a claim that's resent with its reference is filed exactly once" {
  set_time_limit(120s)
  with_server(() => {
    add_roof("R-1")
    replies = simulate(() => tasks.map_index(2, _ => file("bob", "R-1", 5, reference: "INV-7")))

    crash_and_restart()
    is_filed = shown("R-1").int_at("claims.size") > 0

    // A caller stops resending at either of these, so the claim has to be there.
    if replies.any(reply => reply.end is :status(201) | :status(409)) { expect is_filed }
    expect outcome(file("bob", "R-1", 5, reference: "INV-7"))
      == if is_filed { "409 duplicate" } else { "201" }
    expect shown("R-1").int_at("claims.size") == 1
  })
}

test "whatever fails, an acknowledged appeal or decision on one is kept, and a retry pays once" {
  set_time_limit(120s)
  with_server(() => {
    add_roof("R-1")
    for _ in 0..2 { add_partial_approval() }
    _ = appeal("bob", "R-1", 2)
    (appealed, ruled) = simulate(() => (appeal("bob", "R-1", 1), decide_appeal("R-1", 2, 400)))

    lose_power_and_restart()
    roof = shown("R-1")
    if appealed.end is :status(201) { expect roof.json_at("claims.0") == appealed.body }
    if ruled.end is :status(200) { expect roof.json_at("claims.1") == ruled.body }

    is_appealed = roof.json_at("claims.0.appeal") != "null"
    expect outcome(appeal("bob", "R-1", 1)) == if is_appealed { "409 duplicate" } else { "201" }
    is_open = roof.text_at("claims.1.appeal.status") == "open"
    expect outcome(decide_appeal("R-1", 2, 400)) == if is_open { "200" } else { "409 decided" }
    expect shown("R-1").int_at("paid") == 500 and sum_of_payouts(shown("R-1")) == 500
  })
}

test "the order of appealing goes on from where it was before a restart" {
  with_server(() => {
    add_roof("R-1")
    for _ in 0..2 { add_partial_approval() }
    first = appeal("bob", "R-1", 2)
    crash_and_restart()
    second = appeal("bob", "R-1", 1)
    expect client("desk").get("/appeals").json_at("claims") == "[{first.body},{second.body}]"
  })
}

// Whichever of the two comes second has nothing to change, and yet its reply is a promise too.
test "whatever fails, a correction is kept whole or not at all, and kept if it was acknowledged" {
  set_time_limit(120s)
  with_server(() => {
    add_roof("R-1")
    _ = file("bob", "R-1", 100)
    before = shown("R-1").body
    after = before
      .replace("2020-02-29", "2018-01-01")
      .replace(`"percent":100,"covered":100`, `"percent":90,"covered":90`)
    replies = simulate(() => tasks.map_index(2, _ => correct("R-1", "2018-01-01")))

    crash_and_restart()
    kept = shown("R-1").body
    expect kept == after or (kept == before and not replies.any(reply => reply.end is :status(200)))
    expect correct("R-1", "2018-01-01").body == after
  })
}
