// States a claim partway through a function, about values that its callers can't see.
pub inline fn claim_here(fact: ProofOnly<Bool>) {
  proved require fact
}
