// Lays out the proposed settlement for the planner, or for one party.
import big { Nat }
import ./book { Book, Debt }
import ./clearing { Shares }
import ./direction { mark, marked }
import ./money { show, shown }
import ./plan { Plan, each_payment_is_fair, paid_by, paid_to, totals_fit }
import ./schedule { Schedule }
import ./settlement { Settlement, somebody_underpays }
import ./sheet { Sheet }

type Percent = Decimal(2)

pub fn render(plan: Plan, with_exact_shares: Bool) -> Text {
  claim never panics except ["deep recursion", lowest_terms]

  var sheets: List<Sheet> = [
    payments(plan),
    parties(plan),
    short_on_their_own(plan),
    dragged_down(plan),
  ]
  if with_exact_shares { sheets.push(exact_shares(plan)) }

  "Proposed settlement\n{summary(plan)}\n\n" + lay_out(sheets)
}

pub fn render_with_transfers(schedule: Schedule, with_exact_shares: Bool) -> Text {
  render(schedule.plan, with_exact_shares)
    + "\n"
    + lay_out([offset_payments(schedule), transfers(schedule)])
}

// One party's copy, which can be sent to it.
pub fn render_copy(schedule: Schedule, party: Size) -> Text {
  proved require party < schedule.plan.exact.book.parties.size

  own = copy_for(schedule, party)
  "Settlement for {name(schedule.plan, party)}\n\n"
    + lay_out([own.payments, own.parties, own.offsets, own.transfers, own.short_debtors])
}

data PartyCopy {
  payments: Sheet,
  parties: Sheet,
  offsets: Sheet,
  transfers: Sheet,
  short_debtors: Sheet,
}

// `whole` has a row for each of the debts, and `part` has those that are owed by or to the party.
spec fn has_own_rows(part: Sheet, whole: Sheet, debts: [Debt], party: Int) -> Bool {
  part.columns == whole.columns
    and whole.rows.size == debts.size
    and every cells in part.rows {
      any row, debt in debts {
        (debt.debtor == party or debt.creditor == party) and cells == whole.rows[row]
      }
    }
    and every row, debt in debts {
      if debt.debtor == party or debt.creditor == party { part.rows.has(whole.rows[row]) }
    }
}

fn copy_for(schedule: Schedule, party: Size) -> PartyCopy {
  spec plan = schedule.plan
  spec with_offsets = schedule.splits.filter(split => split.offset > 0).map(split => split.debt)
  spec with_transfers = schedule.transfers().map(split => split.debt)
  proved require party < plan.exact.book.parties.size

  // It shows nobody else's cash.
  claim result.parties.columns == parties(plan).columns
    and result.parties.rows == [parties(plan).rows[party]]

  // It shows no debt, payment or transfer between two other parties, and leaves out none of its
  // own.
  claim has_own_rows(result.payments, payments(plan), plan.exact.book.debts, party)
  claim has_own_rows(result.offsets, offset_payments(schedule), with_offsets, party)
  claim has_own_rows(result.transfers, transfers(schedule), with_transfers, party)

  // The last table names only the party and its own debtors.
  claim result.short_debtors == short_parties_that_owe(plan, party)

  everyone = parties(schedule.plan)
  offset_debts = schedule.offsets().map(split => split.debt)
  transfer_debts = schedule.transfers().map(split => split.debt)
  PartyCopy {
    payments: own_rows(payments(schedule.plan), schedule.plan.exact.book.debts, party),
    parties: everyone.with_rows([everyone.rows[party]]),
    offsets: own_rows(offset_payments(schedule), offset_debts, party),
    transfers: own_rows(transfers(schedule), transfer_debts, party),
    short_debtors: short_parties_that_owe(schedule.plan, party),
  }
}

fn own_rows(whole: Sheet, debts: [Debt], party: Size) -> Sheet {
  proved require whole.rows.size == debts.size
  claim has_own_rows(result, whole, debts, party)

  every_row = List.filled_by(debts.size, row => row)
  own = every_row.filter(row => debts[row].debtor == party or debts[row].creditor == party)
  whole.with_rows(own.map(row => whole.rows[row]))
}

fn lay_out(sheets: [Sheet]) -> Text { sheets.map(sheet => sheet.lay_out()).join("\n") }

fn summary(plan: Plan) -> Text {
  spec all_owed = plan.exact.book.debts.sum(debt => debt.amount)
  spec all_paid = plan.payments.sum(payment => payment.paid)
  claim result
    == "Of ".bytes
      + shown(all_owed)
      + " owed, ".bytes
      + shown(all_paid)
      + " is paid and ".bytes
      + shown(all_owed - all_paid)
      + " is not.".bytes
  claim never panics

  proof totals_fit(plan)
  owed = plan.payments.sum(payment => payment.debt.amount)
  paid = plan.payments.sum(payment => payment.paid)
  "Of {show(owed)} owed, {show(paid)} is paid and {show(owed - paid)} is not."
}

fn payments(plan: Plan) -> Sheet {
  spec book = plan.exact.book
  claim result.rows.size == book.debts.size
  claim every row, debt in book.debts {
    paid = plan.payments[row].paid
    result.cell(row, :from) == marked(book.parties[debt.debtor].name)
      and result.cell(row, :to) == marked(book.parties[debt.creditor].name)
      and result.cell(row, :owed) == shown(debt.amount)
      and result.cell(row, :paid) == shown(paid)
      and result.cell(row, :unpaid) == shown(debt.amount - paid)
  }

  rows = plan.payments.map(payment => {
    debt = payment.debt
    row: List<Text> = [
      name(plan, debt.debtor),
      name(plan, debt.creditor),
      show(debt.amount),
      show(payment.paid),
      show(debt.amount - payment.paid),
    ]
    row
  })

  Sheet { title: "Payments", columns: [:from, :to, :owed, :paid, :unpaid], rows }
}

fn parties(plan: Plan) -> Sheet {
  claim result.rows.size == plan.exact.book.parties.size
  claim every row, party in plan.exact.book.parties {
    result.cell(row, :party) == marked(party.name)
      and result.cell(row, :cash) == shown(party.cash)
      and result.cell(row, :receives) == shown(paid_to(plan.payments, row))
      and result.cell(row, :pays) == shown(paid_by(plan.payments, row))
      and result.cell(row, :net) == shown(plan.net(row))
      and result.cell(row, :keeps) == shown(party.cash + plan.net(row))
  }

  claim never panics

  proof totals_fit(plan)
  rows = List.filled_by(plan.accounts.size, party => {
    account = plan.accounts[party]
    row: List<Text> = [
      name(plan, party),
      show(account.cash),
      show(account.receives),
      show(account.pays),
      show(account.receives - account.pays),
      show(account.keeps()),
    ]
    row
  })

  Sheet { title: "Parties", columns: [:party, :cash, :receives, :pays, :net, :keeps], rows }
}

// The cells that both tables of short parties have.
spec fn shows_shortfall(sheet: Sheet, row: Int, plan: Plan, party: Int) -> Bool {
  book = plan.exact.book
  0 <= party < book.parties.size
    and sheet.cell(row, :party) == marked(book.parties[party].name)
    and sheet.cell(row, :owes) == shown(book.owes(party))
    and sheet.cell(row, :share) == as_percent(plan.exact.shares, party)
    and sheet.cell(row, :unpaid) == shown(book.owes(party) - paid_by(plan.payments, party))
}

fn short_on_their_own(plan: Plan) -> Sheet {
  spec book = plan.exact.book
  spec listed = plan.exact.parties_with(:short_on_its_own)
  claim result.rows.size == listed.size
  claim every row, party in listed {
    shows_shortfall(result, row, plan, party)
      and result.cell(row, :own_gap)
        == shown(book.owes(party) - book.parties[party].cash - book.is_owed(party))
  }

  rows = plan.exact.parties_with(:short_on_its_own).map(party => {
    position = plan.exact.positions[party]
    row: List<Text> = [
      name(plan, party),
      show(position.owes),
      percent_paid(plan.exact, party),
      show(plan.unpaid_by(party)),
      show(-position.surplus()),
    ]
    row
  })

  title = "Short on their own (even if everyone paid them in full)"
  Sheet { title, columns: [:party, :owes, :share, :unpaid, :own_gap], rows }
}

fn dragged_down(plan: Plan) -> Sheet {
  spec listed = plan.exact.dragged_down_by_round()
  claim result.rows.size == listed.size
  claim every row, party in listed {
    shows_shortfall(result, row, plan, party)
      and plan.exact.rounds.get(party) is some(some(fell_short))
      and result.cell(row, :round) == signed_decimal(fell_short)
      and result.cell(row, :underpaid_by)
        == names_of(plan, plan.exact.underpayers_of(party)).join(", ")
  }

  rows = plan.exact.dragged_down_by_round().map(party => {
    row: List<Text> = [
      name(plan, party),
      show(plan.exact.positions[party].owes),
      percent_paid(plan.exact, party),
      show(plan.unpaid_by(party)),
      "{plan.exact.round_of(party)}",
      names_of(plan, plan.exact.underpayers_of(party)).join(", "),
    ]
    row
  })

  title = "Dragged down by others (short only because they aren't paid in full)"
  Sheet { title, columns: [:party, :owes, :share, :unpaid, :round, :underpaid_by], rows }
}

fn exact_shares(plan: Plan) -> Sheet {
  shares = plan.exact.shares
  var rows = List<List<Text>>()
  for party, numerator in shares.numerators {
    if plan.exact.standing(party) == :pays_in_full { continue }
    rows.push([name(plan, party), lowest_terms(numerator.magnitude, shares.denominator.magnitude)])
  }

  Sheet { title: "Exact shares (everyone else pays in full)", columns: [:party, :fraction], rows }
}

spec fn shows_who_pays(sheet: Sheet, row: Int, book: Book, debt: Debt) -> Bool {
  debt.debtor < book.parties.size
    and debt.creditor < book.parties.size
    and sheet.cell(row, :from) == marked(book.parties[debt.debtor].name)
    and sheet.cell(row, :to) == marked(book.parties[debt.creditor].name)
}

fn offset_payments(schedule: Schedule) -> Sheet {
  spec listed = schedule.splits.filter(split => split.offset > 0)
  claim result.rows.size == listed.size
  claim every row, split in listed {
    shows_who_pays(result, row, schedule.plan.exact.book, split.debt)
      and result.cell(row, :paid) == shown(split.offset + split.sent)
      and result.cell(row, :offset) == shown(split.offset)
      and result.cell(row, :sent) == shown(split.sent)
  }

  rows = schedule.offsets().map(split => {
    row: List<Text> = [
      name(schedule.plan, split.debt.debtor),
      name(schedule.plan, split.debt.creditor),
      show(split.offset + split.sent),
      show(split.offset),
      show(split.sent),
    ]
    row
  })

  title = "Offsets (these count as paid, and no money moves)"
  Sheet { title, columns: [:from, :to, :paid, :offset, :sent], rows }
}

fn transfers(schedule: Schedule) -> Sheet {
  spec listed = schedule.transfers()
  claim result.rows.size == listed.size
  claim every row, split in listed {
    shows_who_pays(result, row, schedule.plan.exact.book, split.debt)
      and result.cell(row, :step) == signed_decimal(schedule.steps[split.debt.debtor])
      and result.cell(row, :amount) == shown(split.sent)
  }

  rows = schedule.transfers().map(split => {
    row: List<Text> = [
      "{schedule.steps[split.debt.debtor]}",
      name(schedule.plan, split.debt.debtor),
      name(schedule.plan, split.debt.creditor),
      show(split.sent),
    ]
    row
  })

  title = "Transfers (finish each step before the next)"
  Sheet { title, columns: [:step, :from, :to, :amount], rows }
}

fn short_parties_that_owe(plan: Plan, creditor: Size) -> Sheet {
  spec listed = plan.exact.underpayers_of(creditor)
  claim result.columns == [:party, :share, :reason] and result.rows.size == listed.size
  claim every row, debtor in listed {
    result.rows[row].size == 3
      and result.cell(row, :party) == marked(plan.exact.book.parties[debtor].name)
      and result.cell(row, :share) == as_percent(plan.exact.shares, debtor)
      and result.cell(row, :reason) == reason(plan, debtor, creditor)
  }

  // Nobody whom the copy's Payments shows as leaving a cent of the claim unpaid is left out.
  claim every at, payment in plan.payments {
    if payment.debt.creditor == creditor and payment.paid < payment.debt.amount {
      listed.has(payment.debt.debtor)
    }
  } by {
    each_payment_is_fair(plan, at)
  }

  rows = plan.exact.underpayers_of(creditor).map(debtor => {
    row: List<Text> = [
      name(plan, debtor),
      percent_paid(plan.exact, debtor),
      reason(plan, debtor, creditor),
    ]
    row
  })

  Sheet { title: "Short parties that owe you", columns: [:party, :share, :reason], rows }
}

// Why a debtor is short, as it's told in `reader`'s copy. To name anyone else who underpaid the
// debtor would show a debt between two other parties.
fn reason(plan: Plan, debtor: Size, reader: Size) -> Text {
  spec exact = plan.exact
  spec by_reader = exact.underpays(reader, debtor)
  spec by_others = any other in 0..exact.book.parties.size {
    other != reader and exact.underpays(other, debtor)
  }

  proved require debtor < exact.book.parties.size and reader < exact.book.parties.size
  proved require exact.standing(debtor) != :pays_in_full
  claim if exact.standing(debtor) is :short_on_its_own {
    result == "short on its own"
  } else if by_reader and by_others {
    result == "underpaid by ".bytes + marked(exact.book.parties[reader].name) + " and others".bytes
  } else if by_reader {
    result == "underpaid by ".bytes + marked(exact.book.parties[reader].name)
  } else {
    by_others and result == "underpaid by others"
  }

  // Nobody is called short on its own who could pay if it were paid all that it's owed.
  claim if result == "short on its own" {
    exact.book.cash(debtor) + exact.book.is_owed(debtor) < exact.book.owes(debtor)
  }

  if plan.exact.standing(debtor) == :short_on_its_own { return "short on its own" }

  proof somebody_underpays(exact, debtor)
  underpayers = plan.exact.underpayers_of(debtor)
  if not underpayers.has(reader) { return "underpaid by others" }
  if underpayers.all(party => party == reader) { return "underpaid by {name(plan, reader)}" }
  "underpaid by {name(plan, reader)} and others"
}

fn lowest_terms(numerator: Nat, denominator: Nat) -> Text {
  common = numerator.gcd(denominator)
  top = numerator.div_rem(common) else panic("the denominator is positive")
  bottom = denominator.div_rem(common) else panic("the denominator is positive")
  "{top.quotient}/{bottom.quotient}"
}

fn name(plan: Plan, party: Size) -> Text { mark(plan.exact.book.parties[party].name) }

// It's rounded down, so that a short party never shows 100%.
spec fn as_percent(shares: Shares, party: Int) -> [u8] {
  if shares.scale() <= 0 { return [] }
  fixed_point_text(shares.numerator(party) * 10_000 / shares.scale(), 2) + "%".bytes
}

fn percent_paid(exact: Settlement, party: Size) -> Text {
  proved require party < exact.book.parties.size
  claim result == as_percent(exact.shares, party)
  claim never panics except ["deep recursion"]

  prove 0 <= exact.shares.numerator(party) <= exact.shares.scale()
  scaled = exact.shares.numerators[party].mul_int(10_000)
  hundredths = scaled.div_rounded(exact.shares.denominator, :down)?.to_int()
    else panic("a share is from 0 to 1")
  "{Percent.units(hundredths)}%"
}

fn names_of(plan: Plan, listed: [Int]) -> List<Text> {
  proved require every party in listed { 0 <= party < plan.exact.book.parties.size }
  claim result == listed.map(party => marked(plan.exact.book.parties[party].name))

  listed.map(party => name(plan, party))
}
