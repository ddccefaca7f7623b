// One roof and its warranty. Only this module can change one.
import time { Date }
import server/store
import ./refusal { Refusal }

pub type Cents = Int where 1 <= it <= 1_000_000_000

pub type Serial = Text
  where 1 <= it.size <= 40 and it.bytes.all(c => c.is_letter() or c.is_digit() or c == '-')

pub type Transfers = Int where 0 <= it <= 2

// What's settled at registration.
pub data Terms { installer: Text, price: Cents, installed: Date }

pub type Roof {
  pub readonly terms: Terms,
  pub readonly owner: Text,
  pub readonly transfers: Transfers = 0,
}

pub Roof is store.Row, Equal

pub fn Roof.new(take terms: Terms, owner: Str) -> Roof { Roof { terms, owner } }

pub fn Roof.is_void(self) -> Bool { @transfers == 2 }

// R7.
pub fn Roof.transfer(edit self, to: Str) {
  claim succeeds == (to != old @owner and old @transfers < 2)
  claim if succeeds { @owner == to and @transfers == old @transfers + 1 }

  if to == @owner { fail Refusal.malformed }
  if @is_void() { fail Refusal.void }
  @owner = to
  @transfers += 1
}
