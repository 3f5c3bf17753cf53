// Writes out a ledger for people to read.
import time { Date }
import unicode
import ./debts { outstanding_goods }
import ./depot { Name }
import ./ledger { Ledger }
import ./loan { Loan }
import ./plan { plan_rings }
import ./remedy { Pending, remedies }
import ./ring { borrowers }
import ./standing { Stage, stage_of }

pub fn report(ledger: Ledger, today: Date) -> Text {
  ledger.check_date(today)
  sections = [
    goods_section(ledger),
    loans_section(ledger, today),
    waiting_section(ledger),
    agencies_section(ledger, today),
  ]
  suspensions =
    ledger.depot.agencies.keys().map(agency => suspension_section(ledger, agency, today))
  "Borrowed relief stock on {today}\n{sections.join("")}{suspensions.join("")}"
}

pub fn ring_plan(ledger: Ledger) -> Text {
  var lines = ""
  for ring in plan_rings(ledger) {
    item = ledger.loans[ring.loans[0]].deal.item
    agencies = borrowers(ledger.loans, ring.loans).join(", ")
    lines.add("{ring.units} {item}: loans {ring.loans.join(", ")} ({agencies})\n")
  }

  if lines.is_empty() { "No ring can be offset.\n" } else { lines }
}

fn goods_section(ledger: Ledger) -> Text {
  debts = outstanding_goods(ledger)
  if debts.is_empty() { return "\nNothing is outstanding.\n" }
  rows = debts.map(debt => cells([debt.borrower, debt.lender, debt.item, "{debt.units}"]))
  section("Outstanding goods", ["borrower", "lender", "item", "units"], [3], rows)
}

fn loans_section(ledger: Ledger, today: Date) -> Text {
  var rows = List<List<Text>>()
  for id, loan in ledger.loans {
    if loan.outstanding == 0 { continue }
    deal = loan.deal
    counts = [deal.units, loan.replaced, loan.offset, loan.forgiven, loan.outstanding]
    stage = stage_of(loan, ledger.depot.terms, today)
    due = loan.schedule()[0].due
    names = cells([id, deal.borrower, deal.lender, deal.item, "{due}", wording(stage)])
    rows.push(names + counts.map(count => "{count}") + [remarks(ledger, loan)])
  }

  headings = [
    "loan", "borrower", "lender", "item", "due", "stage", "lent", "replaced", "offset", "forgiven",
    "owed", "",
  ]
  section("Open loans", headings, [6, 7, 8, 9, 10], rows)
}

fn waiting_section(ledger: Ledger) -> Text {
  var lines = ""
  for loan_id, loan in ledger.loans {
    for id in loan.waiting_shipments() {
      lines.add("  shipment {id} for loan {loan_id} {waits_for(loan, id)}\n")
    }
  }

  for id, offer in ledger.offers {
    if offer.state != :open { continue }
    lines.add("  offset {id} awaits the consent of {offer.awaits(ledger.loans).join(", ")}\n")
  }

  if lines.is_empty() { "" } else { "\nWaiting for a decision\n{lines}" }
}

fn waits_for(loan: Loan, shipment: Name) -> Text {
  verdict = loan.shipments[shipment].verdict()
  unless = if verdict == :short_shelf_life { ", unless {loan.deal.lender} accepts it" } else { "" }
  "{verdict.wording}{unless}"
}

fn agencies_section(ledger: Ledger, today: Date) -> Text {
  var rows = List<List<Text>>()
  for agency, _ in ledger.depot.agencies {
    standing = ledger.standing(agency, today)
    values: [i128] = [standing.limit, standing.owed, standing.available()]
    rows.push(cells([agency, wording(standing.stage)]) + values.map(value => "{value}"))
  }

  section("Borrowing limits", ["agency", "stage", "limit", "owes", "may borrow"], [2, 3, 4], rows)
}

fn suspension_section(ledger: Ledger, agency: Name, today: Date) -> Text {
  var lines = ""
  for remedy in remedies(ledger, agency, today) {
    loan = ledger.loans[remedy.loan]
    lines.add("  Clear {remedy.units} {loan.deal.item} of loan {remedy.loan}, by any mix of:\n")
    for goods in remedy.replacements {
      days = goods.shelf_life_days.with_noun("day")
      shelf_life = if goods.shelf_life_days > 0 {
        ", with {days} of shelf life at inspection"
      } else {
        ""
      }

      lines.add("    shipping {goods.units} {goods.item}{shelf_life}\n")
    }

    for sent in remedy.waiting {
      lines.add("    shipment {sent.shipment}, for {sent.units}, if {conditions(loan, sent)}\n")
    }

    for swap in remedy.offsets {
      lines.add("    offsetting {swap.units} against {swap.against_units} of loan {swap.against}\n")
    }

    for ring in remedy.rings {
      lines.add("    offsetting {ring.units} round the ring {ring.loans.join(", ")}\n")
    }

    lines.add("    forgiveness from {loan.deal.lender}\n")
  }

  if lines.is_empty() { "" } else { "\nTo lift the suspension of {agency}\n{lines}" }
}

fn conditions(loan: Loan, sent: Pending) -> Text {
  var said = List<Text>()
  if sent.needs_inspection { said.push("it all passes inspection") }
  if sent.needs_acceptance { said.push("{loan.deal.lender} accepts its short shelf life") }
  said.join(" and ")
}

fn wording(stage: Stage) -> Text { stage.name.replace("_", " ") }

fn remarks(ledger: Ledger, loan: Loan) -> Text {
  var said = List<Text>()
  if loan.deal.source is some(source) { said.push("from {source}") }
  if loan.lent_onward > 0 { said.push("{loan.lent_onward} lent onward") }
  if ledger.is_recalled(loan.deal) { said.push("the lot that was lent is recalled") }
  for part in loan.schedule() {
    if part.due != loan.due { said.push("{part.units} recalled and due {part.due}") }
  }

  said.join(", ")
}

fn cells(texts: [Str]) -> List<Text> { texts.map(text => "{text}") }

// A titled table, or nothing if there are no rows. The `numeric` columns are aligned right.
fn section(title: Str, headings: [Str], numeric: [Int], rows: [List<Text>]) -> Text {
  if rows.is_empty() { return "" }
  alignments = List<unicode.Align>.filled_by(headings.size, column => if numeric.has(column) {
    :right
  } else {
    :left
  })

  var text = "\n{title}\n"
  for line in unicode.format_table([cells(headings)] + rows, alignments).lines() {
    text.add("  {line}\n")
  }

  text
}
