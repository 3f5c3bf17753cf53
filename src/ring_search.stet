// Finds the best ring for a loan.
//
// The debts are a graph. Each agency has a node for each item, so no path mixes items, and each
// loan links its borrower to its lender. Nodes and loans are numbered, as a report can take 100,000
// searches.
import ./depot { Name }
import ./loan { Loan }
import ./unspent { Unspent }

data Link { borrower: Size, lender: Size }

pub type RingSearch {
  // A loan's number is its position here, so an older loan has a lower one.
  links: Map<Name, Link>,
  // For each node, its loans from each lender that haven't been used up, oldest first.
  debts: List<Map<Size, Deque<Size>>>,
}

// A search among the loans that have units unspent.
pub fn RingSearch.new(loans: Map<Name, Loan>, unspent: Unspent) -> RingSearch {
  var nodes = Map<(Name, Name), Size>(), links = Map<Name, Link>()
  for id, loan in loans {
    if unspent.units[id] == 0 { continue }
    borrower = nodes.get_or_insert((loan.deal.borrower, loan.deal.item), nodes.size)
    lender = nodes.get_or_insert((loan.deal.lender, loan.deal.item), nodes.size)
    links[id] = Link { borrower, lender }
  }

  var debts = List.filled(nodes.size, Map<Size, Deque<Size>>())
  for number, link in links.values() {
    debts[link.borrower].get_or_insert(link.lender, Deque()).push_back(number)
  }

  RingSearch { links, debts }
}

// Leaves a loan out of all later rings.
pub fn RingSearch.use_up(edit self, id: Name) {
  number = @number_of(id)
  link = @links.value_at(number)
  edit alike = @debts[link.borrower][link.lender]
  var at = 0
  while alike[at] != number { at += 1 }
  alike.remove(at)
}

// The ring that starts with this loan and has the fewest loans. Ties go to the oldest second loan,
// then the oldest third, and so on.
pub fn RingSearch.best_ring(self, id: Name) -> List<Name>? {
  first = @number_of(id)
  Link { borrower: home, lender: start } = @links.value_at(first)

  // This is a breadth-first search that takes each node's loans oldest first, so it reaches every
  // node by its best path, and the better paths come earlier in the queue.
  var reached_by = List<Size?>.filled(@debts.size, none), queue: List<Size> = [first], done = 0
  reached_by[start] = first
  while done < queue.size {
    node = @links.value_at(queue[done]).lender
    done += 1

    // A loan straight back from the first lender would make a two-way offset, and not a ring.
    if node != start and @debts[node].get(home) is some(back) and back.first() is some(last) {
      return @path(first, last, reached_by)
    }

    queued = queue.size
    for lender, alike in @debts[node] {
      if lender == home or reached_by[lender] is not none { continue }
      oldest = alike.first() else continue
      reached_by[lender] = oldest
      queue.push(oldest)
    }

    queue[queued..].sort()
  }

  none
}

fn RingSearch.path(self, first: Size, last: Size, reached_by: [Size?]) -> List<Name> {
  var backward: List<Size> = [last], loan = last
  while loan != first {
    loan = reached_by[@links.value_at(loan).borrower] else panic("the search came this way")
    backward.push(loan)
  }

  backward.reversed().map(number => @links.key_at(number))
}

fn RingSearch.number_of(self, id: Name) -> Size {
  @links.position(id) else panic("the loan had units left")
}
