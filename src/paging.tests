// The later pages of the desk's two lists, and the order of their refusals.
import server/scenarios
import ./scenes {
  add_roof, appeal, client, decide, decide_appeal, file, outcome, transfer, with_server,
}

with scenarios

fn listed(path: Str) -> Text {
  reply = client("desk").get(path)
  expect outcome(reply) == "200"
  reply.json_at("claims")
}

test "one owner's 100 claims or appeals don't hide the next owner's" {
  with_server(() => {
    for serial in ["R-1", "R-2"] { add_roof(serial) }
    _ = transfer("bob", "R-2", "cat")
    for _ in 0..100 { _ = file("bob", "R-1", 1) }
    filed = file("cat", "R-2", 600)
    expect listed("/pending/after/R-1/100") == "[{filed.body}]"

    for number in reverse 1..=100 {
      _ = decide("R-1", number, false)
      _ = appeal("bob", "R-1", number)
    }

    _ = decide("R-2", 1, false)
    appealed = appeal("cat", "R-2", 1)
    expect listed("/appeals/after/R-1/1") == "[{appealed.body}]"
  })
}

test "a page may start after a claim or an appeal that has since been decided" {
  with_server(() => {
    add_roof("R-1")
    _ = file("bob", "R-1", 5)
    second = file("bob", "R-1", 6)
    _ = decide("R-1", 1, false)
    expect listed("/pending/after/R-1/1") == "[{second.body}]"
    expect listed("/pending/after/R-1/2") == "[]"

    _ = decide("R-1", 2, false)
    _ = appeal("bob", "R-1", 2)
    later = appeal("bob", "R-1", 1)
    _ = decide_appeal("R-1", 2, each(0, 6))
    expect listed("/appeals/after/R-1/2") == "[{later.body}]"
    expect listed("/appeals/after/R-1/1") == "[]"
  })
}

test "a later page is refused as not found, then forbidden, then no appeal" {
  with_server(() => {
    add_roof("R-1")
    _ = file("bob", "R-1", 5)
    if each(true, false) { _ = decide("R-1", 1, false) }
    for list in ["pending", "appeals"] {
      for name in ["desk", "ann", "bob", "cat"] {
        for unknown in ["R-2/1", "R-1/0", "R-1/2", "R-1/01", "R-1/1/", "R-1"] {
          expect outcome(client(name).get("/{list}/after/{unknown}")) == "404 not_found"
        }
      }

      for name in ["ann", "bob", "cat"] {
        expect outcome(client(name).get("/{list}/after/R-1/1")) == "403 forbidden"
      }
    }

    expect outcome(client("desk").get("/appeals/after/R-1/1")) == "409 no_appeal"
  })
}
