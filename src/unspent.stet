// What a plan, or one agency's advice, has yet to use of each loan.
import ./depot { Count, Name }
import ./loan { Loan }

// The loans are in the ledger's order, so one position finds a loan in both.
pub type Unspent { pub readonly units: Map<Name, Count> }

pub spec fn Unspent.of(self, loan: Name) -> Int { @units.get(loan) else 0 }

pub spec fn Unspent.is_for(self, loans: Map<Name, Loan>) -> Bool {
  @units.keys() == loans.keys() and every id, loan in loans { @of(id) <= loan.outstanding }
}

pub fn Unspent.new(loans: Map<Name, Loan>) -> Unspent {
  claim result.is_for(loans)
  claim every id, loan in loans { result.of(id) == loan.outstanding }

  var units = Map<Name, Count>()
  for at in 0..loans.size {
    invariant units.keys() == loans.keys()[..at]
    invariant every id, left in units { loans.get(id)?.outstanding == left }

    units[loans.key_at(at)] = loans.value_at(at).outstanding
  }

  Unspent { units }
}

// Every swap and ring that's suggested is paid for here, and has to be proved not to overdraw the
// loan. That's why they can all be agreed together.
pub fn Unspent.spend(edit self, loan: Name, units: Count) {
  proved require units <= @of(loan)
  claim @units.keys() == (old @units).keys()
  claim every id: Name {
    @of(id) == (old self).of(id) - if id == loan { units } else { 0 }
  }

  @units[loan] -= units
}
