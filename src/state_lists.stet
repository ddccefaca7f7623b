// The desk's two lists, of pending claims and of open appeals, which are read a page at a time.
part of state

const max_listed = 100

pub type Queue = pending | appeals

// Returns the claim's place in this queue's order, which it keeps after it has left the queue. A
// claim that was never appealed has none among the appeals.
pub fn Queue.sequence_of(self, filed: Claim) -> Int? {
  match self {
    :pending => filed.sequence
    :appeals => filed.appeal?.sequence
  }
}

fn Queue.holds(self, filed: Claim) -> Bool {
  match self {
    :pending => filed.status == :pending
    :appeals => filed.open_appeal_sequence() is not none
  }
}

// A claim in either queue, with its place in that queue's order.
pub data Waiting { serial: Text, number: Int, filed: Claim, sequence: Int }

spec fn State.is_waiting(self, one: Waiting, queue: Queue, after: Int?) -> Bool {
  @has_claim(one.serial, one.number, one.filed)
    and (after is none or one.sequence > (after else 0))
    and match queue {
      :pending => one.filed.status == :pending and one.filed.sequence == one.sequence
      :appeals => one.filed.appeal is some(appeal)
        and appeal.ruling is none
        and appeal.sequence == one.sequence
    }
}

// Returns the earliest claims in the queue, earliest first. A later page starts `after` a sequence.
pub fn State.page(self, queue: Queue, after: Int? = none) -> List<Waiting> {
  claim result.size <= 100
  claim every one in result { @is_waiting(one, queue, after) }
  claim every i in 1..result.size { result[i - 1].sequence <= result[i].sequence }

  var found = List<Waiting>()
  for serial, roof in @roofs_on_page(queue, after) {
    invariant every one in found { @is_waiting(one, queue, after) }

    for index, filed in roof.claims {
      if not queue.holds(filed) { continue }
      if queue.sequence_of(filed) is some(sequence) and comes_after(sequence, after) {
        found.push(Waiting { serial, number: index + 1, filed, sequence })
      }
    }
  }

  found.sort_by_int(waiting => waiting.sequence)
  found.truncate(max_listed)
  found
}

// Returns the roofs that have a claim on the page, once each. A queue's index has one key for each
// claim in that queue, which is its sequence. So the page's claims are the first 100 keys after
// `after`, and their roofs are enough to fill it. Those roofs may have later claims too, which
// `page` cuts off once it has sorted them.
fn State.roofs_on_page(self, queue: Queue, after: Int?) -> Map<Text, Roof> {
  in_order = match queue {
    :pending => @roofs.all_by(it => it.pending)
    :appeals => @roofs.all_by(it => it.on_appeal)
  }

  in_order.after(after).limit(max_listed).to_map()
}

fn comes_after(sequence: Int, after: Int?) -> Bool {
  if after is some(last) { sequence > last } else { true }
}
