// The first page of each of the desk's lists. paging.tests has the later ones.
import random

type RoofCount = Int where 1 <= it <= 150

fn listed(state: State, queue: Queue) -> List<(Text, Int)> {
  state.page(queue).map(one => (copy one.serial, one.number))
}

// ## The pending list

test "the pending list is the start of a plain queue" (roofs: RoofCount, seed: u64) {
  var state = State {}, queue = List<(Text, Int)>(), rng = random.new(seed)
  for i in 0..roofs { state.register("R-{i}", roof_of("ann", "bob")) }
  for _ in 0..min(roofs * 100, 400) {
    serial = "R-{rng.below(roofs)}"
    if state.roof(serial).claims.size < 100 {
      queue.push((serial, state.file(serial, new_year, 1).0))
    }

    if rng.below(3) == 0 and not queue.is_empty() {
      (decided, number) = queue.remove(rng.below(queue.size))
      _ = state.decide(decided, number, approve: rng.below(2) == 0)
    }
  }

  expect listed(state, :pending) == queue.first_items(100)
}

test "the pending list stops at 100 claims, and moves up as they're decided" {
  var state = State {}
  for i in reverse 0..102 {
    state.register("R-{i}", roof_of("ann", "bob"))
    _ = state.file("R-{i}", new_year, 1)
  }

  expect state.page(:pending).map(one => copy one.serial) == List.filled_by(100, i => "R-{101 - i}")
  _ = state.decide("R-101", 1, approve: false)
  expect state.page(:pending).map(one => copy one.serial) == List.filled_by(100, i => "R-{100 - i}")
}

// ## The list of appeals

// Registers a roof for Bob, with this many denied claims.
fn add_denials(edit state: State, serial: Serial, count: Int) {
  state.register(serial, roof_of("ann", "bob"))
  for number in 1..=count {
    _ = state.file(serial, new_year, 1)
    _ = state.decide(serial, number, approve: false)
  }
}

test "the list of appeals is the start of a plain queue" (roofs: RoofCount, seed: u64) {
  var state = State {}
  var denied = List<(Text, Int)>()
  var queue = List<(Text, Int)>()
  var rng = random.new(seed)
  claims_each = min(450 / roofs, 100)
  for i in 0..roofs {
    add_denials(edit state, "R-{i}", claims_each)
    for number in 1..=claims_each { denied.push(("R-{i}", number)) }
  }

  rng.shuffle(edit denied)
  for (serial, number) in denied {
    _ = state.appeal(serial, number, "Flashing")
    queue.push((serial, number))
    if rng.below(3) == 0 {
      (decided, its_number) = queue.remove(rng.below(queue.size))
      _ = state.decide_appeal(decided, its_number, rng.below(2), "Looked again")
    }
  }

  expect listed(state, :appeals) == queue.first_items(100)
}

test "each appeal has its own place, even if its roof has an earlier one that's open" {
  var state = State {}
  for i in 0..102 {
    add_denials(edit state, "R-{i}", 2)
    _ = state.appeal("R-{i}", 2, "Flashing")
  }

  _ = state.appeal("R-0", 1, "Flashing")
  expect listed(state, :appeals) == List.filled_by(100, i => ("R-{i}", 2))
  _ = state.decide_appeal("R-0", 2, 0, "Looked again")
  expect listed(state, :appeals) == List.filled_by(100, i => ("R-{i + 1}", 2))
}
