// One party's equation in the solver, and the arithmetic on it.
import big { Integer }

// What a party keeps: (constant + the sum of each term times that party's unpaid fraction) / scale.
//
// This is Bareiss's elimination, in which every number is a determinant, so that each division is
// exact. A row is only brought up to the latest determinant when it's used, so it has its own
// scale.
pub data Row { constant: Integer, terms: Map<Int, Integer>, scale: Integer }

pub spec fn Row.term(self, party: Int) -> Int {
  if @terms.get(party) is some(term) { term.value() } else { 0 }
}

// The term for a short party in its own row. It's positive, since it could only be 0 if a group
// that owes nothing outside itself were all short, and some member of such a group gets what it
// pays.
pub fn Row.pivot(self, party: Int) -> read Integer {
  proved require @terms.has(party)
  claim never panics
  claim result.value() == @term(party)

  @terms.get(party) else panic("a party's row has a term for itself")
}

pub spec fn Row.can_rescale(self, scale: Int) -> Bool {
  divides(@scale.value(), @constant.value() * scale)
    and every party: Int { divides(@scale.value(), @term(party) * scale) }
}

pub spec fn Row.rescales_to(self, scale: Int, after: Row) -> Bool {
  after.constant.value() * @scale.value() == @constant.value() * scale and every party: Int {
    after.terms.has(party) == @terms.has(party)
      and after.term(party) * @scale.value() == @term(party) * scale
  }
}

pub fn Row.rescaled(self, scale: Integer) -> Row {
  proved require @can_rescale(scale.value())
  claim @rescales_to(scale.value(), result)

  var terms = Map<Int, Integer>()
  for party, term in @terms { terms[party] = divide_exactly(term.mul(scale), @scale) }
  Row { constant: divide_exactly(@constant.mul(scale), @scale), terms, scale }
}

// A row's term and its constant after a step of elimination, before they're divided by its scale.
pub spec fn Row.crossed_term(self, party: Int, pivot_row: Row, other: Int) -> Int {
  @term(other) * pivot_row.term(party) - @term(party) * pivot_row.term(other)
}

pub spec fn Row.crossed_constant(self, party: Int, pivot_row: Row) -> Int {
  @constant.value() * pivot_row.term(party) - @term(party) * pivot_row.constant.value()
}

pub spec fn Row.can_eliminate(self, party: Int, pivot_row: Row) -> Bool {
  pivot_row.terms.has(party)
    and divides(@scale.value(), @crossed_constant(party, pivot_row))
    and every other: Int {
      divides(@scale.value(), @crossed_term(party, pivot_row, other))
    }
}

pub spec fn Row.eliminates_to(self, party: Int, pivot_row: Row, after: Row) -> Bool {
  if not @terms.has(party) { return after == self }
  after.scale.value() == pivot_row.term(party)
    and after.constant.value() * @scale.value() == @crossed_constant(party, pivot_row)
    and every other: Int {
      after.terms.has(other)
          == (other != party and (@terms.has(other) or pivot_row.terms.has(other)))
        and after.term(other) * @scale.value() == @crossed_term(party, pivot_row, other)
    }
}

// Removes a short party's unknown from this row, using the fact that `pivot_row` comes to 0.
pub fn Row.eliminate(edit self, party: Int, pivot_row: Row) {
  proved require @can_eliminate(party, pivot_row)
  claim (old self).eliminates_to(party, pivot_row, self)

  factor = @terms.swap_remove(party) else return
  pivot = pivot_row.pivot(party)

  for _, edit term in @terms { term = term.mul(pivot) }
  for other, pivot_term in pivot_row.terms {
    invariant every each: Int {
      is_done = each != party and pivot_row.terms.has(each) and not _rest.has(each)
      @terms.has(each) == (is_done or (each != party and (old @terms).has(each)))
        and (each == party
          or @term(each)
            == if is_done {
              (old self).crossed_term(party, pivot_row, each)
            } else {
              (old self).term(each) * pivot.value()
            })
    }

    if other == party { continue }
    edit term = @terms.get_or_insert(other, Integer.from_int(0))
    term = term.sub(factor.mul(pivot_term))
  }

  prove every other: Int {
    @term(other) == (old self).crossed_term(party, pivot_row, other)
  }

  for _, edit term in @terms { term = divide_exactly(term, @scale) }
  @constant = divide_exactly(@constant.mul(pivot).sub(factor.mul(pivot_row.constant)), @scale)
  @scale = pivot
}

pub spec fn Row.term_times(self, other: Int, party: Int, unpaid: [Integer]) -> Int {
  if other != party and 0 <= other < unpaid.size { @term(other) * unpaid[other].value() } else { 0 }
}

// What the row comes to without the party's own term.
pub fn Row.value_without(self, party: Int, unpaid: [Integer], denominator: Integer) -> Integer {
  proved require every other: Int { not @terms.has(other) or 0 <= other < unpaid.size }
  spec parties = range_list(0, unpaid.size)
  claim result.value()
    == @constant.value() * denominator.value()
      + parties.sum(other => @term_times(other, party, unpaid))

  var total = @constant.mul(denominator)
  spec var added = parties.map(_ => 0)
  for other, term in @terms {
    invariant added.size == unpaid.size
      and total.value() == @constant.value() * denominator.value() + added.sum()
    invariant every each, part in added {
      part == if _rest.has(each) { 0 } else { @term_times(each, party, unpaid) }
    }

    if other != party { total = total.add(term.mul(unpaid[other])) }
    spec added = added.with_item_at(other, @term_times(other, party, unpaid))
  }

  prove added == parties.map(other => @term_times(other, party, unpaid))
  total
}

pub spec fn divides(divisor: Int, dividend: Int) -> Bool { divisor > 0 and dividend % divisor == 0 }

pub fn divide_exactly(dividend: Integer, divisor: Integer) -> Integer {
  proved require divides(divisor.value(), dividend.value())
  claim never panics except ["deep recursion"]
  claim result.value() * divisor.value() == dividend.value()

  division = dividend.div_rem_truncated(divisor) else panic("a pivot is never 0")
  if not division.remainder.is_zero() { panic("Bareiss's divisions leave no remainder") }
  division.quotient
}
