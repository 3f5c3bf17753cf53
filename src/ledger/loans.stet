// The events that open a loan, call it in or forgive it.
part of ledger

fn Ledger.lend(edit self, date: Date, lend: Lend) -> Outcome {
  claim if fails { identical(self, old self) }
  claim keeps_record(old self, self, :loan(lend)), lends_within_limits(old self, @loans, date)
  claim succeeds == is_allowed(old self, date, :loan(lend))
  claim if succeeds { takes_effect(old self, self, date, :loan(lend)) }

  deal = Deal {
    lender: lend.lender,
    borrower: lend.borrower,
    item: lend.item,
    units: lend.units,
    lot: lend.lot.map(code => Lot(lend.item, code)),
  }

  loan = @approve(date, lend.id, deal, lend.due)
  @loans[lend.id] = loan
  proof offers_stay_live(@depot, old @loans, old @offers, @loans, @offers)
  :lent(lend.id, loan.due)
}

// An onward loan is a debt of its own, to the agency that passed the goods on.
fn Ledger.lend_onward(edit self, date: Date, onward: LendOnward) -> Outcome {
  claim if fails { identical(self, old self) }
  claim keeps_record(old self, self, :onward(onward)), lends_within_limits(old self, @loans, date)
  claim succeeds == is_allowed(old self, date, :onward(onward))
  claim if succeeds { takes_effect(old self, self, date, :onward(onward)) }
  claim clears_late_first(old @loans, @loans, date)
  claim keeps_others_standing(old self, self, onward.borrower)

  source = @loans.get(onward.source) else fail Refusal.unknown_loan(onward.source)
  if onward.units > source.held() { fail Refusal.more_than_held(onward.source, source.held()) }
  deal = Deal {
    ..source.deal,
    lender: source.deal.borrower,
    borrower: onward.borrower,
    units: onward.units,
    source: onward.source,
  }

  loan = @approve(date, onward.id, deal, onward.due)
  @loans[onward.source].lend_onward(onward.units)
  @loans[onward.id] = loan
  proof offers_stay_live(@depot, old @loans, old @offers, @loans, @offers)
  :lent(onward.id, loan.due)
}

// Returns the new loan, if the depot's rules allow it.
fn Ledger.approve(self, date: Date, id: Name, deal: Deal, asked_due: Date?) -> Loan {
  claim if succeeds { may_borrow(self, deal, date) }
  claim succeeds == may_open(self, date, id, deal, asked_due)

  if @loans.has(id) { fail Refusal.id_taken(id) }
  if not @depot.agencies.has(deal.lender) { fail Refusal.unknown_agency(deal.lender) }
  if not @depot.agencies.has(deal.borrower) { fail Refusal.unknown_agency(deal.borrower) }
  if not @depot.items.has(deal.item) { fail Refusal.unknown_item(deal.item) }
  if deal.lender == deal.borrower { fail Refusal.lends_to_itself }
  if @is_recalled(deal) { fail Refusal.lot_recalled }

  longest = @depot.terms.loan_days
  due = asked_due else end_of_term(date, longest)
  if not 0 <= days_between(date, due) <= longest { fail Refusal.due_out_of_range(longest) }

  standing = assess(@depot, @loans, deal.borrower, date)
  value = i128(deal.units) * @depot.item(deal.item).value
  if standing.stage == :suspended { fail Refusal.suspended(deal.borrower) }
  if value > standing.available() { fail Refusal.over_limit(value, standing.available()) }

  Loan.new(deal, due)
}

fn Ledger.call_in(edit self, date: Date, call: CallIn) -> Outcome {
  claim if fails { identical(self, old self) }
  claim keeps_record(old self, self, :call_in(call)), adds_no_loan(old @loans, @loans)
  claim succeeds == is_allowed(old self, date, :call_in(call))
  claim if succeeds { takes_effect(old self, self, date, :call_in(call)) }

  edit loan = @loans.get(call.loan) else fail Refusal.unknown_loan(call.loan)
  if call.by != loan.deal.lender { fail Refusal.only_by(loan.deal.lender) }

  loan.call_in(date, @depot.terms.call_in_days)
  proof offers_stay_live(@depot, old @loans, old @offers, @loans, @offers)
  proof onward_stays_counted(old @loans, @loans)
  :called_in(call.loan, loan.due)
}

fn Ledger.forgive(edit self, forgive: Forgive) -> Outcome {
  claim if fails { identical(self, old self) }
  claim keeps_record(old self, self, :forgive(forgive)), adds_no_loan(old @loans, @loans)
  claim decides_any_day(old self, :forgive(forgive), succeeds)
  claim if succeeds { takes_effect_any_day(old self, self, :forgive(forgive)) }

  edit loan = @loans.get(forgive.loan) else fail Refusal.unknown_loan(forgive.loan)
  if forgive.by != loan.deal.lender { fail Refusal.only_by(loan.deal.lender) }
  if forgive.units > loan.outstanding {
    fail Refusal.more_than_outstanding(forgive.loan, loan.outstanding)
  }

  loan.forgive(forgive.units)
  lapsed = lapse_offers(edit @offers, edit @stakes, @loans, [forgive.loan])
  proof offers_stay_live(@depot, old @loans, old @offers, @loans, @offers)
  proof onward_stays_counted(old @loans, @loans)
  :forgiven(forgive.loan, @loans[forgive.loan].outstanding, lapsed)
}
