// One party's copy, which can be sent to it. It has that party's rows of the report, and why it's
// paid less than it's owed. The claims of `copy_for` and `reason` say what it keeps private.
import ./book { Debt }
import ./direction { marked }
import ./plan { Plan, each_payment_is_fair }
import ./report { as_percent, percent_paid, shown_name }
import ./schedule { Schedule }
import ./settlement { somebody_underpays }
import ./sheet { Sheet }

pub fn render(schedule: Schedule, party: Size) -> Text {
  proved require party < schedule.plan.exact.book.parties.size

  own = copy_for(schedule, party)
  "Settlement for {shown_name(schedule.plan, party)}\n\n"
    + sheet.lay_out_all([own.payments, own.parties, own.offsets, own.transfers, own.short_debtors])
}

data PartyCopy {
  payments: Sheet,
  parties: Sheet,
  offsets: Sheet,
  transfers: Sheet,
  short_debtors: Sheet,
}

// `whole` has a row for each of the debts, and `part` has those that are owed by or to the party.
spec fn has_own_rows(part: Sheet, whole: Sheet, debts: [Debt], party: Int) -> Bool {
  part.columns == whole.columns
    and whole.rows.size == debts.size
    and every cells in part.rows {
      any row, debt in debts {
        (debt.debtor == party or debt.creditor == party) and cells == whole.rows[row]
      }
    }
    and every row, debt in debts {
      if debt.debtor == party or debt.creditor == party { part.rows.has(whole.rows[row]) }
    }
}

fn copy_for(schedule: Schedule, party: Size) -> PartyCopy {
  spec plan = schedule.plan
  spec with_offsets = schedule.splits.filter(split => split.offset > 0).map(split => split.debt)
  spec with_transfers = schedule.transfers().map(split => split.debt)
  proved require party < plan.exact.book.parties.size

  // It shows nobody else's cash.
  claim result.parties.columns == report.parties(plan).columns
    and result.parties.rows == [report.parties(plan).rows[party]]

  // It shows no debt, payment or transfer between two other parties, and leaves out none of its
  // own.
  claim has_own_rows(result.payments, report.payments(plan), plan.exact.book.debts, party)
  claim has_own_rows(result.offsets, report.offset_payments(schedule), with_offsets, party)
  claim has_own_rows(result.transfers, report.transfers(schedule), with_transfers, party)

  // The last table names only the party and its own debtors.
  claim result.short_debtors == short_parties_that_owe(plan, party)

  everyone = report.parties(schedule.plan)
  offset_debts = schedule.offsets().map(split => split.debt)
  transfer_debts = schedule.transfers().map(split => split.debt)
  PartyCopy {
    payments: own_rows(report.payments(schedule.plan), schedule.plan.exact.book.debts, party),
    parties: everyone.with_rows([everyone.rows[party]]),
    offsets: own_rows(report.offset_payments(schedule), offset_debts, party),
    transfers: own_rows(report.transfers(schedule), transfer_debts, party),
    short_debtors: short_parties_that_owe(schedule.plan, party),
  }
}

fn own_rows(whole: Sheet, debts: [Debt], party: Size) -> Sheet {
  proved require whole.rows.size == debts.size
  claim has_own_rows(result, whole, debts, party)

  every_row = List.filled_by(debts.size, row => row)
  own = every_row.filter(row => debts[row].debtor == party or debts[row].creditor == party)
  whole.with_rows(own.map(row => whole.rows[row]))
}

fn short_parties_that_owe(plan: Plan, creditor: Size) -> Sheet {
  spec listed = plan.exact.underpayers_of(creditor)
  claim result.columns == [:party, :share, :reason] and result.rows.size == listed.size
  claim every row, debtor in listed {
    result.rows[row].size == 3
      and result.cell(row, :party) == marked(plan.exact.book.parties[debtor].name)
      and result.cell(row, :share) == as_percent(plan.exact.shares, debtor)
      and result.cell(row, :reason) == reason(plan, debtor, creditor)
  }

  // Nobody whom the copy's Payments shows as leaving a cent of the claim unpaid is left out.
  claim every at, payment in plan.payments {
    if payment.debt.creditor == creditor and payment.paid < payment.debt.amount {
      listed.has(payment.debt.debtor)
    }
  } by {
    each_payment_is_fair(plan, at)
  }

  rows = plan.exact.underpayers_of(creditor).map(debtor => {
    row: List<Text> = [
      shown_name(plan, debtor),
      percent_paid(plan.exact, debtor),
      reason(plan, debtor, creditor),
    ]
    row
  })

  Sheet { title: "Short parties that owe you", columns: [:party, :share, :reason], rows }
}

// Why a debtor is short, as it's told in `reader`'s copy. To name anyone else who underpaid the
// debtor would show a debt between two other parties.
fn reason(plan: Plan, debtor: Size, reader: Size) -> Text {
  spec exact = plan.exact
  spec by_reader = exact.underpays(reader, debtor)
  spec by_others = any other in 0..exact.book.parties.size {
    other != reader and exact.underpays(other, debtor)
  }

  proved require debtor < exact.book.parties.size and reader < exact.book.parties.size
  proved require exact.standing(debtor) != :pays_in_full
  claim if exact.standing(debtor) is :short_on_its_own {
    result == "short on its own"
  } else if by_reader and by_others {
    result == "underpaid by ".bytes + marked(exact.book.parties[reader].name) + " and others".bytes
  } else if by_reader {
    result == "underpaid by ".bytes + marked(exact.book.parties[reader].name)
  } else {
    by_others and result == "underpaid by others"
  }

  // Nobody is called short on its own who could pay if it were paid all that it's owed.
  claim if result == "short on its own" {
    exact.book.cash(debtor) + exact.book.is_owed(debtor) < exact.book.owes(debtor)
  }

  if plan.exact.standing(debtor) == :short_on_its_own { return "short on its own" }

  proof somebody_underpays(exact, debtor)
  underpayers = plan.exact.underpayers_of(debtor)
  if not underpayers.has(reader) { return "underpaid by others" }
  if underpayers.all(party => party == reader) { return "underpaid by {shown_name(plan, reader)}" }
  "underpaid by {shown_name(plan, reader)} and others"
}
