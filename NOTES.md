# Notes

## Open questions about the spec
- **Does a void roof count toward its owner's 10,000?** It does here, since it still has an owner. It
  can't be transferred and is never removed, and nobody is asked before they're given a roof, so
  others can fill a person's 10,000 for good.
- **May the desk decide its own claim?** Nothing bars the desk from being certified or from owning a
  roof, so it may.
- **Is the year 0000 real?** RFC 3339 allows it, so it's accepted, as a leap year.

## What must always hold
1. A roof never pays out more than its installed price, and `paid` is the sum of its payouts.
2. A claim is covered at exactly the rate for the roof's age on the claim's date, and never for more
   than the repair cost.
3. A claim is decided once, by the desk, and the decision never changes.
4. Only a certified installer registers a roof, and only its owner transfers it or claims on it.
5. A warranty survives one transfer. After the second, it takes no new claim and no transfer.
6. Only the desk, the installer and the current owner can see a roof.
7. What the server has acknowledged is never lost, and a refused call changes nothing.
