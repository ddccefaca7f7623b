// Returns the roof with other claims, which its methods might never give it. The tests of the rules
// on saved data use it to stand in for a route that has a bug.
pub fn forged(roof: Roof, take claims: List<Claim>) -> Roof {
  Roof { ..roof, paid: claims.sum(one => one.payout + (one.appeal?.ruling?.payout else 0)), claims }
}

// Returns the roof with another date, and its claims as they are.
pub fn redated(roof: Roof, installed: Date) -> Roof {
  Roof { ..roof, terms: Terms { ..roof.terms, installed } }
}
