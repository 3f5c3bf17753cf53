// An index of offers by loan, so that a settlement needn't go through every loan of every offer.
import ./depot { Count, Name, Units }

// For each loan, the offers that name it, and the units that each would take off it.
pub type Stakes { by_loan: Map<Name, Map<Name, Units>> = Map() }

pub fn Stakes.new() -> Stakes { Stakes {} }

// This is 0 if the offer isn't listed for the loan.
pub spec fn Stakes.units(self, loan: Name, offer: Name) -> Int {
  offers = @by_loan.get(loan) else return 0
  offers.get(offer) else 0
}

pub fn Stakes.add(edit self, offer: Name, loans: [Name], units: Units) {
  claim every loan: Name {
    every id: Name {
      @units(loan, id)
        == if id == offer and loans.has(loan) { units } else { (old self).units(loan, id) }
    }
  }

  for loan in loans { @by_loan.get_or_insert(loan, Map())[offer] = units }
}

// Removes and returns the offers that would take more off the loan than is outstanding.
pub fn Stakes.remove_over(edit self, reduced: Name, outstanding: Count) -> List<Name> {
  claim every id: Name {
    result.has(id) == ((old self).units(reduced, id) > outstanding)
  }

  claim every loan: Name {
    every id: Name {
      @units(loan, id)
        == if loan == reduced and result.has(id) { 0 } else { (old self).units(loan, id) }
    }
  }

  edit offers = @by_loan.get(reduced) else return []
  var over = List<Name>()
  for id, units in offers {
    if units > outstanding { over.push(id) }
  }

  if not over.is_empty() { offers.retain((_, units) => units <= outstanding) }
  over
}
