// Lays out the proposed settlement for the planner.
import big { Nat }
import unicode
import ./money { show }
import ./plan { Plan }
import ./settlement { Settlement, Standing }

type Percent = Decimal(2)

pub fn render(plan: Plan, with_exact_shares: Bool) -> Text {
  var sections: List<Text> = [
    summary(plan),
    payments(plan),
    parties(plan),
    short_on_their_own(plan),
    dragged_down(plan),
  ]
  if with_exact_shares { sections.push(exact_shares(plan)) }

  sections.join("\n")
}

fn summary(plan: Plan) -> Text {
  owed = plan.payments.sum(payment => payment.debt.amount)
  paid = plan.payments.sum(payment => payment.paid)
  "Proposed settlement\nOf {show(owed)} owed, {show(paid)} is paid and {show(owed - paid)} is not.\n"
}

fn payments(plan: Plan) -> Text {
  rows = plan.payments.map(payment => {
    debt = payment.debt
    row: List<Text> = [
      name(plan, debt.debtor),
      name(plan, debt.creditor),
      show(debt.amount),
      show(payment.paid),
      show(debt.amount - payment.paid),
    ]
    row
  })

  section("Payments", [:from, :to, :owed, :paid, :unpaid], rows)
}

fn parties(plan: Plan) -> Text {
  var rows = List<List<Text>>()
  for party, account in plan.accounts {
    rows.push([
      name(plan, party),
      show(account.cash),
      show(account.receives),
      show(account.pays),
      show(account.receives - account.pays),
      show(account.keeps()),
    ])
  }

  section("Parties", [:party, :cash, :receives, :pays, :net, :keeps], rows)
}

fn short_on_their_own(plan: Plan) -> Text {
  var rows = List<List<Text>>()
  for party in standing_as(plan.exact, :short_on_its_own) {
    position = plan.exact.positions[party]
    rows.push([
      name(plan, party),
      show(position.owes),
      percent_paid(plan.exact, party),
      show(unpaid(plan, party)),
      show(-position.surplus()),
    ])
  }

  title = "Short on their own (even if everyone paid them in full)"
  section(title, [:party, :owes, :share, :unpaid, :own_gap], rows)
}

fn dragged_down(plan: Plan) -> Text {
  var rows = List<List<Text>>()
  for party in standing_as(plan.exact, :dragged_down).sorted_by(each => round(plan.exact, each)) {
    rows.push([
      name(plan, party),
      show(plan.exact.positions[party].owes),
      percent_paid(plan.exact, party),
      show(unpaid(plan, party)),
      "{round(plan.exact, party)}",
      short_debtors(plan, party).join(", "),
    ])
  }

  title = "Dragged down by others (short only because they aren't paid in full)"
  section(title, [:party, :owes, :share, :unpaid, :round, :underpaid_by], rows)
}

fn exact_shares(plan: Plan) -> Text {
  shares = plan.exact.shares
  var rows = List<List<Text>>()
  for party, numerator in shares.numerators {
    if plan.exact.standing(party) == :pays_in_full { continue }
    rows.push([name(plan, party), lowest_terms(numerator.magnitude, shares.denominator.magnitude)])
  }

  section("Exact shares (everyone else pays in full)", [:party, :fraction], rows)
}

fn lowest_terms(numerator: Nat, denominator: Nat) -> Text {
  common = numerator.gcd(denominator)
  top = numerator.div_rem(common) else panic("the denominator is positive")
  bottom = denominator.div_rem(common) else panic("the denominator is positive")
  "{top.quotient}/{bottom.quotient}"
}

fn name(plan: Plan, party: Size) -> Text { plan.exact.book.parties[party].name }

fn standing_as(exact: Settlement, standing: Standing) -> List<Int> {
  everyone = List.filled_by(exact.book.parties.size, party => party)
  everyone.filter(party => exact.standing(party) == standing)
}

fn round(exact: Settlement, party: Size) -> Int {
  exact.rounds[party] else panic("a short party fell short in some round")
}

fn unpaid(plan: Plan, party: Size) -> Int {
  plan.exact.positions[party].owes - plan.accounts[party].pays
}

// It's rounded down, so that a short party never shows 100%.
fn percent_paid(exact: Settlement, party: Size) -> Text {
  scaled = exact.shares.numerators[party].mul_int(10_000)
  hundredths = scaled.div_rounded(exact.shares.denominator, :down)?.to_int()
    else panic("a share is from 0 to 1")
  "{Percent.units(hundredths)}%"
}

fn short_debtors(plan: Plan, creditor: Size) -> List<Text> {
  debts = plan.exact.book.debts.filter(debt => {
    debt.creditor == creditor
      and debt.amount > 0
      and plan.exact.standing(debt.debtor) != :pays_in_full
  })

  debts.map(debt => name(plan, debt.debtor))
}

table Column   | heading: Str             | align: unicode.Align {
  party        | "Party"                  | :left
  from         | "From"                   | :left
  to           | "To"                     | :left
  owed         | "Owed"                   | :right
  paid         | "Paid"                   | :right
  unpaid       | "Unpaid"                 | :right
  cash         | "Cash"                   | :right
  receives     | "Receives"               | :right
  pays         | "Pays"                   | :right
  net          | "Net"                    | :right
  keeps        | "Keeps"                  | :right
  owes         | "Owes"                   | :right
  share        | "Share paid"             | :right
  own_gap      | "Own gap"                | :right
  round        | "Round"                  | :right
  fraction     | "Fraction of each claim" | :left
  underpaid_by | "Underpaid by"           | :left
}

fn section(title: Str, columns: [Column], rows: [List<Text>]) -> Text {
  if rows.is_empty() { return "{title}\n  None.\n" }

  var all_rows: List<List<Text>> = [columns.map(column => Text(column.heading))]
  all_rows.extend(rows)
  var text = "{title}\n"
  for line in unicode.format_table(all_rows, columns.map(column => column.align)).lines() {
    text.add("  {line}\n")
  }

  text
}
