import ./samples { book_of, shares_of }

// The first party has 10 and owes 30. The second has 5, and owes 12 to the third.
fn chain() -> Book { book_of([10, 5, 0], [(0, 1, 30), (1, 2, 12)]) }

test "the check accepts the settlement, with any denominator" {
  expect shares_of([1, 3, 3], 3).is_clearing(chain())
  expect shares_of([2, 6, 6], 6).is_clearing(chain())
}

test "the check rejects a settlement that breaks a rule" {
  expect not shares_of([2, 3, 3], 3).is_clearing(chain())  // The first pays what it doesn't have.
  expect not shares_of([3, 12, 12], 12).is_clearing(chain())  // The first holds money back.
  expect not shares_of([1, 2, 3], 3).is_clearing(chain())  // The second could pay in full.
  expect not shares_of([4, 15, 12], 12).is_clearing(chain())  // The second pays more than it owes.
  expect not shares_of([1, 3], 3).is_clearing(chain())
  expect not shares_of([0, 0, 0], 0).is_clearing(chain())
}
