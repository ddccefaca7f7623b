// The warranty's arithmetic: a roof's age, how much of a repair is covered, and what's paid.
import time { Date }

pub type Natural = Int where it >= 0
pub type Percent = Int where 0 <= it <= 100

// R3. Counts the anniversaries of `installed` that are on or before `date`.
pub fn age(installed: Date, date: Date) -> Natural {
  require installed <= date

  // The anniversaries that have come are those of the first `result` years, and no others.
  claim every years in 1..=10_000 {
    has_anniversary_come(installed, years, date) == (years <= result)
  }

  // A common year has no date between 28 February and 1 March, so 29 February needs no case here.
  is_before_anniversary = (date.month, date.day) < (installed.month, installed.day)
  date.year - installed.year - if is_before_anniversary { 1 } else { 0 }
}

spec fn has_anniversary_come(installed: Date, years: Int, date: Date) -> Bool {
  year = installed.year + years
  is_leap = year % 4 == 0 and (year % 100 != 0 or year % 400 == 0)
  is_moved = installed.month == 2 and installed.day == 29 and not is_leap
  month = if is_moved { 3 } else { installed.month }
  day = if is_moved { 1 } else { installed.day }
  year * 10_000 + month * 100 + day <= date.year * 10_000 + date.month * 100 + date.day
}

// R4.
pub fn percent(age: Natural) -> Percent {
  claim result == max(0, 100 - 5 * age)

  if age >= 20 { 0 } else { 100 - 5 * age }
}

// R4 and P1. The covered part of a repair's cost, in cents.
pub fn covered(age: Natural, cost: Natural) -> Natural {
  claim never panics
  claim result == cost * max(0, 100 - 5 * age) / 100
  claim result <= cost

  share(cost, percent(age))
}

// The part of an amount that the warranty bears at this rate, rounded down.
pub fn share(amount: Natural, rate: Percent) -> Natural {
  claim never panics
  claim result == amount * rate / 100

  Int(i128(amount) * rate / 100)
}

pub type Status = pending | approved | denied

// `paid` is the roof's new total.
pub data Approval { payout: Natural, paid: Natural }

// R6 and P2. `due` is the share of the allowed amount. Returns none if the claim has been decided.
pub fn approval(price: Natural, paid: Natural, due: Natural, status: Status) -> Approval? {
  require paid <= price
  claim never panics
  claim (result is not none) == (status == :pending)
  claim if result is some(approved) {
    approved.payout == min(due, price - paid) and approved.paid == paid + approved.payout
  }

  // Nothing is paid beyond the price or what's due, and nothing is taken back.
  claim if result is some(approved) { paid <= approved.paid <= price and approved.payout <= due }

  if status != :pending { return none }
  payout = min(due, price - paid)
  Approval { payout, paid: paid + payout }
}
