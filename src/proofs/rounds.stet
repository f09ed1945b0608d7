// The solver's rounds are the ones that rounds.stet describes.
part of solver

// The rounds before `next` have been played, and added the `short` parties.
spec fn are_played(book: Book, short: [Int], rounds: [Int?], next: Int) -> Bool {
  opaque
  rounds.size == book.parties.size
    and next >= 1
    and every party, each in rounds {
      if each is some(round) {
        short.has(party) and 1 <= round < next
      } else {
        not short.has(party)
      }
    }
    and every round in 1..next {
      is_next_round(book, short_after(rounds, round - 1), short_after(rounds, round))
    }
    and if next == 1 {
      short.is_empty()
    } else {
      every party, each in rounds { (each == 1) == falls_short(book, [], party) }
    }
}

// Any payments that fit a round are a multiple of Cramer's solution.
proof fn who_falls_short(book: Book, short: [Int], was_short: [Bool], shares: Shares, party: Int) {
  require is_elimination(book, short),
    was_short.size == book.parties.size,
    every each, was in was_short { was == short.has(each) }
  require supposes(book, was_short, shares), 0 <= party < book.parties.size, not short.has(party)
  claim falls_short(book, short, party)
    == (shares.funds(book, party) < book.owes(party) * shares.scale())

  spec point = point_of(book, shares)
  spec ours = solution(book, short)
  spec scale = determinant_of(book, short)
  elimination_facts(book, short)
  cramers_rule(book, short, book.parties.size)
  prove every each in short { keeps(book, each, point) == 0 } by {
    prove was_short[each]
    keeps_its_funds(book, shares, each)
  }

  blend_is_linear(book, scale, point, 0, point)
  blend_is_linear(book, shares.scale(), ours, 0, ours)
  solution_is_unique(
    book,
    short,
    blend(scale, point, 0, point),
    blend(shares.scale(), ours, 0, ours),
  )
  keeps_its_funds(book, shares, party)
}

proof fn adds_who_falls_short(book: Book, short: [Int], was_short: [Bool], is_short: [Bool]) {
  require is_elimination(book, short),
    was_short.size == book.parties.size,
    is_short.size == book.parties.size
  require every party in 0..book.parties.size {
    was_short[party] == short.has(party)
      and is_short[party] == (short.has(party) or falls_short(book, short, party))
  }

  claim is_next_round(book, was_short, is_short)

  prove every shares: Shares {
    if supposes(book, was_short, shares) {
      every party in 0..book.parties.size {
        is_short[party]
          == (was_short[party] or shares.funds(book, party) < book.owes(party) * shares.scale())
      }
    }
  } by {
    prove every party in 0..book.parties.size {
      if not short.has(party) {
        falls_short(book, short, party)
          == (shares.funds(book, party) < book.owes(party) * shares.scale())
      }
    } by {
      who_falls_short(book, short, was_short, shares, party)
    }
  }
}

proof fn one_more_round(
  book: Book,
  short: [Int],
  earlier: [Int?],
  added: [Int],
  rounds: [Int?],
  next: Int,
) {
  require is_elimination(book, short),
    are_played(book, short, earlier, next),
    rounds.size == earlier.size
  require every party, each in rounds {
    added.has(party) == falls_short(book, short, party)
      and each == if added.has(party) { some(next) } else { earlier[party] }
  }

  claim are_played(book, short + added, rounds, next + 1)

  prove every round in 0..next { short_after(rounds, round) == short_after(earlier, round) }

  adds_who_falls_short(book, short, short_after(rounds, next - 1), short_after(rounds, next))
}

proof fn last_round(book: Book, short: [Int], rounds: [Int?], next: Int, shares: Shares) {
  require is_final(book, short, shares), are_played(book, short, rounds, next)
  claim are_the_rounds(book, rounds) and fit_the_settlement(book, rounds, shares)

  final_solution_clears(book, short, shares)
  prove every party in 0..book.parties.size {
    falls_short(book, [], party) == (book.cash(party) + book.is_owed(party) < book.owes(party))
  } by {
    first_minors(book, party, book.parties.size)
  }

  prove every round: Int {
    if round >= next {
      is_next_round(book, short_after(rounds, round - 1), short_after(rounds, round))
    }
  } by {
    adds_who_falls_short(book, short, short_after(rounds, round - 1), short_after(rounds, round))
  }
}
