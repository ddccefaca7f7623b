// One roof and its warranty. Only this module can change one.
import time { Date }
import server/store

pub type Cents = Int where 1 <= it <= 1_000_000_000

pub type Serial = Text
  where 1 <= it.size <= 40 and it.bytes.all(c => c.is_letter() or c.is_digit() or c == '-')

// What's settled at registration.
pub data Terms { installer: Text, price: Cents, installed: Date }

pub type Roof { pub readonly terms: Terms, pub readonly owner: Text }

pub Roof is store.Row, Equal

pub fn Roof.new(take terms: Terms, owner: Str) -> Roof { Roof { terms, owner } }
