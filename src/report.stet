// Writes out a ledger for people to read.
import time { Date }
import unicode
import ./debts { outstanding_goods }
import ./ledger { Ledger }
import ./loan { Loan }

pub fn report(ledger: Ledger, today: Date) -> Text {
  ledger.check_date(today)
  sections = [goods_section(ledger), loans_section(ledger)]
  "Borrowed relief stock on {today}\n{sections.join("")}"
}

fn goods_section(ledger: Ledger) -> Text {
  debts = outstanding_goods(ledger)
  if debts.is_empty() { return "\nNothing is outstanding.\n" }
  rows = debts.map(debt => cells([debt.borrower, debt.lender, debt.item, "{debt.units}"]))
  section("Outstanding goods", ["borrower", "lender", "item", "units"], [3], rows)
}

fn loans_section(ledger: Ledger) -> Text {
  var rows = List<List<Text>>()
  for id, loan in ledger.loans {
    if loan.outstanding == 0 { continue }
    deal = loan.deal
    counts = [deal.units, loan.replaced, loan.forgiven, loan.outstanding]
    names = cells([id, deal.borrower, deal.lender, deal.item, "{loan.due}"])
    rows.push(names + counts.map(count => "{count}") + [remarks(loan)])
  }

  headings = [
    "loan", "borrower", "lender", "item", "due", "lent", "replaced", "forgiven", "owed", "",
  ]
  section("Open loans", headings, [5, 6, 7, 8], rows)
}

fn remarks(loan: Loan) -> Text {
  var said = List<Text>()
  if loan.deal.source is some(source) { said.push("from {source}") }
  if loan.lent_onward > 0 { said.push("{loan.lent_onward} lent onward") }
  said.join(", ")
}

fn cells(texts: [Str]) -> List<Text> { texts.map(text => "{text}") }

// A titled table, or nothing if there are no rows. The `numeric` columns are aligned right.
fn section(title: Str, headings: [Str], numeric: [Int], rows: [List<Text>]) -> Text {
  if rows.is_empty() { return "" }
  alignments = List<unicode.Align>.filled_by(headings.size, column => if numeric.has(column) {
    :right
  } else {
    :left
  })

  var text = "\n{title}\n"
  for line in unicode.format_table([cells(headings)] + rows, alignments).lines() {
    text.add("  {line}\n")
  }

  text
}
