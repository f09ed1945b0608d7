// The planner's report and its tables. party_copy.stet takes one party's rows from them.
import big { Nat }
import ./book { Book, Debt }
import ./clearing { Shares }
import ./direction { mark, marked }
import ./money { show, shown }
import ./plan { Plan, paid_by, paid_to, totals_fit }
import ./schedule { Schedule }
import ./settlement { Settlement }
import ./sheet { Sheet }

type Percent = Decimal(2)

pub fn render(plan: Plan, with_exact_shares: Bool) -> Text {
  claim never panics except ["deep recursion", lowest_terms]

  var sheets: List<Sheet> = [
    payments(plan),
    parties(plan),
    short_on_their_own(plan),
    dragged_down(plan),
  ]
  if with_exact_shares { sheets.push(exact_shares(plan)) }

  "Proposed settlement\n{summary(plan)}\n\n" + sheet.lay_out_all(sheets)
}

pub fn render_with_transfers(schedule: Schedule, with_exact_shares: Bool) -> Text {
  render(schedule.plan, with_exact_shares)
    + "\n"
    + sheet.lay_out_all([offset_payments(schedule), transfers(schedule)])
}

fn summary(plan: Plan) -> Text {
  spec all_owed = plan.exact.book.debts.sum(debt => debt.amount)
  spec all_paid = plan.payments.sum(payment => payment.paid)
  claim result
    == "Of ".bytes
      + shown(all_owed)
      + " owed, ".bytes
      + shown(all_paid)
      + " is paid and ".bytes
      + shown(all_owed - all_paid)
      + " is not.".bytes
  claim never panics

  proof totals_fit(plan)
  owed = plan.payments.sum(payment => payment.debt.amount)
  paid = plan.payments.sum(payment => payment.paid)
  "Of {show(owed)} owed, {show(paid)} is paid and {show(owed - paid)} is not."
}

pub fn payments(plan: Plan) -> Sheet {
  spec book = plan.exact.book
  claim result.rows.size == book.debts.size
  claim every row, debt in book.debts {
    paid = plan.payments[row].paid
    result.cell(row, :from) == marked(book.parties[debt.debtor].name)
      and result.cell(row, :to) == marked(book.parties[debt.creditor].name)
      and result.cell(row, :owed) == shown(debt.amount)
      and result.cell(row, :paid) == shown(paid)
      and result.cell(row, :unpaid) == shown(debt.amount - paid)
  }

  rows = plan.payments.map(payment => {
    debt = payment.debt
    row: List<Text> = [
      shown_name(plan, debt.debtor),
      shown_name(plan, debt.creditor),
      show(debt.amount),
      show(payment.paid),
      show(debt.amount - payment.paid),
    ]
    row
  })

  Sheet { title: "Payments", columns: [:from, :to, :owed, :paid, :unpaid], rows }
}

pub fn parties(plan: Plan) -> Sheet {
  claim result.rows.size == plan.exact.book.parties.size
  claim every row, party in plan.exact.book.parties {
    result.cell(row, :party) == marked(party.name)
      and result.cell(row, :cash) == shown(party.cash)
      and result.cell(row, :receives) == shown(paid_to(plan.payments, row))
      and result.cell(row, :pays) == shown(paid_by(plan.payments, row))
      and result.cell(row, :net) == shown(plan.net(row))
      and result.cell(row, :keeps) == shown(party.cash + plan.net(row))
  }

  claim never panics

  proof totals_fit(plan)
  rows = List.filled_by(plan.accounts.size, party => {
    account = plan.accounts[party]
    row: List<Text> = [
      shown_name(plan, party),
      show(account.cash),
      show(account.receives),
      show(account.pays),
      show(account.receives - account.pays),
      show(account.keeps()),
    ]
    row
  })

  Sheet { title: "Parties", columns: [:party, :cash, :receives, :pays, :net, :keeps], rows }
}

// The cells that both tables of short parties have.
spec fn shows_shortfall(sheet: Sheet, row: Int, plan: Plan, party: Int) -> Bool {
  book = plan.exact.book
  0 <= party < book.parties.size
    and sheet.cell(row, :party) == marked(book.parties[party].name)
    and sheet.cell(row, :owes) == shown(book.owes(party))
    and sheet.cell(row, :share) == as_percent(plan.exact.shares, party)
    and sheet.cell(row, :unpaid) == shown(book.owes(party) - paid_by(plan.payments, party))
}

fn short_on_their_own(plan: Plan) -> Sheet {
  spec book = plan.exact.book
  spec listed = plan.exact.parties_with(:short_on_its_own)
  claim result.rows.size == listed.size
  claim every row, party in listed {
    shows_shortfall(result, row, plan, party)
      and result.cell(row, :own_gap)
        == shown(book.owes(party) - book.parties[party].cash - book.is_owed(party))
  }

  rows = plan.exact.parties_with(:short_on_its_own).map(party => {
    position = plan.exact.positions[party]
    row: List<Text> = [
      shown_name(plan, party),
      show(position.owes),
      percent_paid(plan.exact, party),
      show(plan.unpaid_by(party)),
      show(-position.surplus()),
    ]
    row
  })

  title = "Short on their own (even if everyone paid them in full)"
  Sheet { title, columns: [:party, :owes, :share, :unpaid, :own_gap], rows }
}

fn dragged_down(plan: Plan) -> Sheet {
  spec listed = plan.exact.dragged_down_by_round()
  claim result.rows.size == listed.size
  claim every row, party in listed {
    shows_shortfall(result, row, plan, party)
      and plan.exact.rounds.get(party) is some(some(fell_short))
      and result.cell(row, :round) == signed_decimal(fell_short)
      and result.cell(row, :underpaid_by)
        == names_of(plan, plan.exact.underpayers_of(party)).join(", ")
  }

  rows = plan.exact.dragged_down_by_round().map(party => {
    row: List<Text> = [
      shown_name(plan, party),
      show(plan.exact.positions[party].owes),
      percent_paid(plan.exact, party),
      show(plan.unpaid_by(party)),
      "{plan.exact.round_of(party)}",
      names_of(plan, plan.exact.underpayers_of(party)).join(", "),
    ]
    row
  })

  title = "Dragged down by others (short only because they aren't paid in full)"
  Sheet { title, columns: [:party, :owes, :share, :unpaid, :round, :underpaid_by], rows }
}

fn exact_shares(plan: Plan) -> Sheet {
  shares = plan.exact.shares
  var rows = List<List<Text>>()
  for party, numerator in shares.numerators {
    if plan.exact.standing(party) == :pays_in_full { continue }
    rows.push([
      shown_name(plan, party),
      lowest_terms(numerator.magnitude, shares.denominator.magnitude),
    ])
  }

  Sheet { title: "Exact shares (everyone else pays in full)", columns: [:party, :fraction], rows }
}

spec fn shows_who_pays(sheet: Sheet, row: Int, book: Book, debt: Debt) -> Bool {
  debt.debtor < book.parties.size
    and debt.creditor < book.parties.size
    and sheet.cell(row, :from) == marked(book.parties[debt.debtor].name)
    and sheet.cell(row, :to) == marked(book.parties[debt.creditor].name)
}

pub fn offset_payments(schedule: Schedule) -> Sheet {
  spec listed = schedule.splits.filter(split => split.offset > 0)
  claim result.rows.size == listed.size
  claim every row, split in listed {
    shows_who_pays(result, row, schedule.plan.exact.book, split.debt)
      and result.cell(row, :paid) == shown(split.offset + split.sent)
      and result.cell(row, :offset) == shown(split.offset)
      and result.cell(row, :sent) == shown(split.sent)
  }

  rows = schedule.offsets().map(split => {
    row: List<Text> = [
      shown_name(schedule.plan, split.debt.debtor),
      shown_name(schedule.plan, split.debt.creditor),
      show(split.offset + split.sent),
      show(split.offset),
      show(split.sent),
    ]
    row
  })

  title = "Offsets (these count as paid, and no money moves)"
  Sheet { title, columns: [:from, :to, :paid, :offset, :sent], rows }
}

pub fn transfers(schedule: Schedule) -> Sheet {
  spec listed = schedule.transfers()
  claim result.rows.size == listed.size
  claim every row, split in listed {
    shows_who_pays(result, row, schedule.plan.exact.book, split.debt)
      and result.cell(row, :step) == signed_decimal(schedule.steps[split.debt.debtor])
      and result.cell(row, :amount) == shown(split.sent)
  }

  rows = schedule.transfers().map(split => {
    row: List<Text> = [
      "{schedule.steps[split.debt.debtor]}",
      shown_name(schedule.plan, split.debt.debtor),
      shown_name(schedule.plan, split.debt.creditor),
      show(split.sent),
    ]
    row
  })

  title = "Transfers (finish each step before the next)"
  Sheet { title, columns: [:step, :from, :to, :amount], rows }
}

fn lowest_terms(numerator: Nat, denominator: Nat) -> Text {
  common = numerator.gcd(denominator)
  top = numerator.div_rem(common) else panic("the denominator is positive")
  bottom = denominator.div_rem(common) else panic("the denominator is positive")
  "{top.quotient}/{bottom.quotient}"
}

pub fn shown_name(plan: Plan, party: Size) -> Text { mark(plan.exact.book.parties[party].name) }

// It's rounded down, so that a short party never shows 100%.
pub spec fn as_percent(shares: Shares, party: Int) -> [u8] {
  if shares.scale() <= 0 { return [] }
  fixed_point_text(shares.numerator(party) * 10_000 / shares.scale(), 2) + "%".bytes
}

pub fn percent_paid(exact: Settlement, party: Size) -> Text {
  proved require party < exact.book.parties.size
  claim result == as_percent(exact.shares, party)
  claim never panics except ["deep recursion"]

  prove 0 <= exact.shares.numerator(party) <= exact.shares.scale()
  scaled = exact.shares.numerators[party].mul_int(10_000)
  hundredths = scaled.div_rounded(exact.shares.denominator, :down)?.to_int()
    else panic("a share is from 0 to 1")
  "{Percent.units(hundredths)}%"
}

fn names_of(plan: Plan, listed: [Int]) -> List<Text> {
  proved require every party in listed { 0 <= party < plan.exact.book.parties.size }
  claim result == listed.map(party => marked(plan.exact.book.parties[party].name))

  listed.map(party => shown_name(plan, party))
}
