// An index of the depot's equivalence table, as the advice asks for too many rates to search it.
import ./depot { Depot, Equivalence, Name, Rate }

// For each item owed, the items that replace it: itself, and then the others in the table's order.
pub type Rates = Map<Name, Map<Name, Rate>>

pub spec fn are_rates_of(depot: Depot, rates: Rates) -> Bool {
  every owed, by_sent in rates {
    every sent: Name { by_sent.get(sent) == depot.rate(owed, sent) }
  }
}

pub fn rates_of(depot: Depot) -> Rates {
  claim are_rates_of(depot, result)

  var rates = Rates()
  for item, _ in depot.items {
    invariant has_rows(rates, [])

    rates[item] = Map.of_pairs([(item, Rate { sent: 1, owed: 1 })])
  }

  for at, row in depot.equivalences {
    invariant has_rows(rates, depot.equivalences[..at])

    _ = rates[row.owed].get_or_insert(row.sent, Rate { sent: row.sent_units, owed: row.owed_units })
  }

  rates
}

spec fn has_rows(rates: Rates, rows: [Equivalence]) -> Bool {
  every owed, by_sent in rates {
    every sent: Name {
      if owed == sent {
        by_sent.get(sent) == Rate { sent: 1, owed: 1 }
      } else if rows.first_where(row => row.owed == owed and row.sent == sent) is some(row) {
        by_sent.get(sent) == Rate { sent: row.sent_units, owed: row.owed_units }
      } else {
        not by_sent.has(sent)
      }
    }
  }
}
