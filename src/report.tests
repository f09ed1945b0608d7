// These tests read the printed report and each party's copy back, and work out every cell from the
// model.
import unicode
import ./book { Book, Party }
import ./model
import ./money { show }
import ./party_copy
import ./plan
import ./samples { Sketch, party_count, tangled_book }
import ./settlement

// The lines of each section, with one bar in place of the padding between cells.
fn read_back(report: Str) -> List<List<Text>> {
  report.split_text("\n\n").map(section => section.lines().map(line => {
    line.split_text("  ")
      .map(cell => Text(cell.trim()))
      .filter(cell => not cell.is_empty())
      .join("|")
  }))
}

fn table_of(title: Str, headings: Str, rows: [List<Text>]) -> List<Text> {
  if rows.is_empty() { return [title, "None."] }

  var lines: List<Text> = [title, headings]
  lines.append(rows.map(row => row.join("|")))
  lines
}

fn in_lowest_terms(top: i128, bottom: i128) -> Text {
  var common = bottom, rest = top
  while rest != 0 { (common, rest) = (rest, common % rest) }
  "{top / common}/{bottom / common}"
}

fn expect_same_as_model(book: Book) {
  proposed = plan.propose(settlement.settle(book))
  exact = model.settlement(book)
  rounds = model.rounds(book)

  var pays = List.filled(party_count, 0), receives = List.filled(party_count, 0)
  var is_owed = List.filled(party_count, 0), underpaid_by = List.filled(party_count, List<Text>())
  var payments = List<List<Text>>()
  for at, debt in book.debts {
    paid = proposed.payments[at].paid
    pays[debt.debtor] += paid
    receives[debt.creditor] += paid
    is_owed[debt.creditor] += debt.amount
    if exact.tops[debt.debtor] * debt.amount < exact.bottom * debt.amount {
      _ = underpaid_by[debt.creditor].push_unique("P{debt.debtor}")
    }

    payments.push([
      "P{debt.debtor}",
      "P{debt.creditor}",
      show(debt.amount),
      show(paid),
      show(debt.amount - paid),
    ])
  }

  var parties = List<List<Text>>(), fractions = List<List<Text>>()
  var by_round = List.filled(party_count + 1, List<List<Text>>())
  for party, top in exact.tops {
    cash = book.parties[party].cash
    net = receives[party] - pays[party]
    parties.push([
      "P{party}",
      show(cash),
      show(receives[party]),
      show(pays[party]),
      show(net),
      show(cash + net),
    ])

    round = rounds[party] else continue
    fractions.push(["P{party}", in_lowest_terms(top, exact.bottom)])

    owes = model.owes(book, party)
    hundredths = Int(top * 10_000 / exact.bottom)
    percent = "{hundredths / 100}.{(hundredths % 100).zero_pad(2)}%"
    var row: List<Text> = ["P{party}", show(owes), percent, show(owes - pays[party])]
    if round == 1 {
      row.push(show(owes - cash - is_owed[party]))
    } else {
      row.append(["{round}", underpaid_by[party].sorted().join(", ")])
    }

    by_round[round].push(row)
  }

  owed = is_owed.sum()
  summary = "Of {show(owed)} owed, {show(pays.sum())} is paid and {show(owed - pays.sum())} is not."
  expected: List<List<Text>> = [
    ["Proposed settlement", summary],
    table_of("Payments", "From|To|Owed|Paid|Unpaid", payments),
    table_of("Parties", "Party|Cash|Receives|Pays|Net|Keeps", parties),
    table_of(
      "Short on their own (even if everyone paid them in full)",
      "Party|Owes|Share paid|Unpaid|Own gap",
      by_round[1],
    ),
    table_of(
      "Dragged down by others (short only because they aren't paid in full)",
      "Party|Owes|Share paid|Unpaid|Round|Underpaid by",
      by_round[2..].flat_map(rows => rows),
    ),
    table_of(
      "Exact shares (everyone else pays in full)",
      "Party|Fraction of each claim",
      fractions,
    ),
  ]
  expect read_back(render(proposed, true)) == expected
  expect read_back(render(proposed, false)) == expected[..5]

  arranged = schedule.arrange(proposed)
  added = transfer_tables(arranged)
  expect read_back(render_with_transfers(arranged, true)) == expected + added
  expect read_back(render_with_transfers(arranged, false)) == expected[..5] + added

  for party in 0..party_count {
    heading: List<List<Text>> = [["Settlement for P{party}"]]
    own_rows = (expected[1..3] + added).map(lines => rows_naming("P{party}", lines))
    reasons = [reasons_for("P{party}", underpaid_by[party], expected[3], expected[4])]
    expect read_back(party_copy.render(arranged, party)) == heading + own_rows + reasons
  }
}

// Reads each short debtor's share and reason off the report's two tables of short parties.
fn reasons_for(party: Str, debtors: [Text], alone: [Text], dragged: [Text]) -> List<Text> {
  var rows = List<List<Text>>()
  for line in (alone[2..] + dragged[2..]).sorted() {
    cells = line.split('|').map(cell => Text(cell))
    if not debtors.has(cells[0]) { continue }
    if alone.has(line) {
      rows.push([cells[0], cells[2], "short on its own"])
      continue
    }

    names = cells[5].split_text(", ").map(each => Text(each))
    var blamed = List<Text>()
    if names.has(party) { blamed.push(party) }
    if names.any(each => each != party) { blamed.push("others") }
    rows.push([cells[0], cells[2], "underpaid by {blamed.join(" and ")}"])
  }

  table_of("Short parties that owe you", "Party|Share paid|Reason", rows)
}

fn rows_naming(party: Str, lines: [Text]) -> List<Text> {
  kept = lines[2..].filter(line => line.split('|').has(party))
  if kept.is_empty() { [lines[0], "None."] } else { lines[..2] + kept }
}

// The splits and the steps have their own tests.
fn transfer_tables(arranged: Schedule) -> List<List<Text>> {
  var offset_rows = List<List<Text>>()
  var by_step = List.filled(party_count + 1, List<List<Text>>())
  for at, payment in arranged.plan.payments {
    (from, to) = ("P{payment.debt.debtor}", "P{payment.debt.creditor}")
    sent = arranged.splits[at].sent
    step = arranged.steps[payment.debt.debtor]
    if sent < payment.paid {
      offset_rows.push([from, to, show(payment.paid), show(payment.paid - sent), show(sent)])
    }

    if sent > 0 { by_step[step].push(["{step}", from, to, show(sent)]) }
  }

  [
    table_of(
      "Offsets (these count as paid, and no money moves)",
      "From|To|Paid|Offset|Sent",
      offset_rows,
    ),
    table_of(
      "Transfers (finish each step before the next)",
      "Step|From|To|Amount",
      by_step.flat_map(rows => rows),
    ),
  ]
}

test "a small book's report matches the model" (sketch: Sketch) {
  expect_same_as_model(sketch.book())
}

test "a tangled book's report matches the model" (seed: u64) {
  expect_same_as_model(tangled_book(seed, party_count, 100_000))
}

table Piece     | text: Str          | is_right_to_left: Bool {
  latin         | "a"                | false
  wide          | "花"               | false
  bracket       | "("                | false
  emoji         | "\u{2764}\u{fe0f}" | false
  hebrew        | "\u{5d3}"          | true
  hebrew_vowel  | "\u{5b8}"          | true
  arabic_digit  | "\u{663}"          | true
  arabic_joined | "\u{fefb}"         | true
  adlam         | "\u{1e900}"        | true
}

type Name = List<Piece> where it.size <= 6

// The report with every table, and then each party's copy.
fn all_that_is_printed(book: Book, names: [Text]) -> Text {
  parties = List.filled_by(party_count, at => Party { ..book.parties[at], name: names[at] })
  arranged = schedule.arrange(plan.propose(settlement.settle(Book { ..book, parties })))
  render_with_transfers(arranged, true)
    + List.filled_by(party_count, party => party_copy.render(arranged, party)).join("")
}

// Each name is compared with a plain one that's just as wide.
test "every right-to-left name is between marks that take no room, and no other name is" (
  drawn: [Name; party_count],
  seed: u64,
) {
  var names = List<Text>(), stand_ins = List<Text>()
  for party, pieces in drawn {
    name = "{pieces.map(piece => piece.text).join("")}{party}"
    names.push(name)
    stand_ins.push("VWXYZ"[party..party + 1].repeat(unicode.display_width(name)))
  }

  book = tangled_book(seed, party_count, 100_000)
  var expected = all_that_is_printed(book, stand_ins)
  for party, name in names {
    side = if drawn[party].any(piece => piece.is_right_to_left) { "\u{200e}" } else { "" }
    expected = expected.replace(stand_ins[party], "{side}{name}{side}")
  }

  expect all_that_is_printed(book, names) == expected
}
