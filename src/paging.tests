// The later pages of the desk's two lists, and the order of their refusals.
import json { Json }
import random { Rng }
import server/scenarios
import ./scenes {
  add_roof, appeal, client, decide, decide_appeal, file, lose_power_and_restart, outcome, transfer,
  with_server,
}

with scenarios

fn listed(path: Str) -> Text {
  reply = client("desk").get(path)
  expect outcome(reply) == "200"
  reply.json_at("claims")
}

test "one owner's 100 claims or appeals don't hide the next owner's" {
  with_server(() => {
    for serial in ["R-1", "R-2"] { add_roof(serial) }
    _ = transfer("bob", "R-2", "cat")
    for _ in 0..100 { _ = file("bob", "R-1", 1) }
    filed = file("cat", "R-2", 600)
    expect listed("/pending/after/R-1/100") == "[{filed.body}]"

    for number in reverse 1..=100 {
      _ = decide("R-1", number, false)
      _ = appeal("bob", "R-1", number)
    }

    _ = decide("R-2", 1, false)
    appealed = appeal("cat", "R-2", 1)
    expect listed("/appeals/after/R-1/1") == "[{appealed.body}]"
  })
}

test "a page may start after a claim or an appeal that has since been decided" {
  with_server(() => {
    add_roof("R-1")
    _ = file("bob", "R-1", 5)
    second = file("bob", "R-1", 6)
    _ = decide("R-1", 1, false)
    expect listed("/pending/after/R-1/1") == "[{second.body}]"
    expect listed("/pending/after/R-1/2") == "[]"

    _ = decide("R-1", 2, false)
    _ = appeal("bob", "R-1", 2)
    later = appeal("bob", "R-1", 1)
    _ = decide_appeal("R-1", 2, each(0, 6))
    expect listed("/appeals/after/R-1/2") == "[{later.body}]"
    expect listed("/appeals/after/R-1/1") == "[]"
  })
}

test "a later page is refused as not found, then forbidden, then no appeal" {
  with_server(() => {
    add_roof("R-1")
    _ = file("bob", "R-1", 5)
    if each(true, false) { _ = decide("R-1", 1, false) }
    for list in ["pending", "appeals"] {
      for name in ["desk", "ann", "bob", "cat"] {
        for unknown in ["R-2/1", "R-1/0", "R-1/2", "R-1/01", "R-1/1/", "R-1"] {
          expect outcome(client(name).get("/{list}/after/{unknown}")) == "404 not_found"
        }
      }

      for name in ["ann", "bob", "cat"] {
        expect outcome(client(name).get("/{list}/after/R-1/1")) == "403 forbidden"
      }
    }

    expect outcome(client("desk").get("/appeals/after/R-1/1")) == "409 no_appeal"
  })
}

// ## Paging through a list that keeps changing

type Kind = pending | appeals

data Entry is Json { serial: Text, number: Int }

// What one of the lists should hold, earliest first, and the claims that have yet to join it.
data Queue { kind: Kind, waiting: List<Entry> = [], to_come: List<Entry> = [] }

fn Queue.new(kind: Kind, roofs: Int, edit rng: Rng) -> Queue {
  for i in 0..roofs { add_roof("R-{i}") }
  var to_come = List.filled_by(300, i => Entry { serial: "R-{i % roofs}", number: i / roofs + 1 })
  if kind == :appeals {
    for one in to_come {
      _ = file("bob", one.serial, 1)
      _ = decide(one.serial, one.number, false)
    }
  }

  rng.shuffle(edit to_come)
  Queue { kind, to_come }
}

fn Queue.add_one(edit self) {
  Entry { serial, number } = @to_come.pop() else return
  added = if @kind == :pending { file("bob", serial, 1) } else { appeal("bob", serial, number) }
  @waiting.push(Entry { serial, number: added.int_at("number") })
}

fn Queue.decide_at(edit self, place: Int, is_yes: Bool) {
  Entry { serial, number } = @waiting.remove(place)
  decided = match @kind {
    :pending => decide(serial, number, is_yes)
    :appeals => decide_appeal(serial, number, if is_yes { 1 } else { 0 })
  }

  expect decided.status() == 200
}

fn page_after(kind: Kind, last: Entry?) -> List<Entry> {
  cursor = last.map(one => "/after/{one.serial}/{one.number}") else ""
  json.decode<List<Entry>>(listed("/{kind}{cursor}"))
}

test "paging reaches all that's still waiting, once each and in order, as others come and go" {
  set_time_limit(120s)
  (kind, roofs, seed) = (each(Kind.all), each(3, 20, 150), each(0..3))
  with_server(() => {
    var rng = random.new(u64(seed))
    var queue = Queue(kind, roofs, edit rng), seen = List<Entry>()
    for _ in 0..230 { queue.add_one() }
    loop {
      page = page_after(kind, seen.last())
      expect page == queue.waiting.filter(one => not seen.has(one)).first_items(100)
      last = page.last() else break
      seen.extend(page)

      if rng.below(2) == 0 and queue.waiting.find(last) is some(place) {
        queue.decide_at(place, true)
      }

      for _ in 0..20 {
        queue.add_one()
        queue.decide_at(rng.below(queue.waiting.size), rng.below(2) == 0)
      }

      if rng.below(3) == 0 { lose_power_and_restart() }
    }

    expect seen.filter(one => queue.waiting.has(one)) == queue.waiting
  })
}
