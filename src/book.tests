import ./samples { book_of }

test "a position adds up the debts in each direction, and doesn't set them off" {
  positions = book_of([5, 0, 7], [(0, 1, 30), (1, 0, 10), (0, 1, 2)]).positions()
  expect positions == [
    Position { cash: 5, owes: 32, is_owed: 10 },
    Position { cash: 0, owes: 10, is_owed: 32 },
    Position { cash: 7, owes: 0, is_owed: 0 },
  ]
  expect positions.map(position => position.surplus()) == [-17, 22, 7]
}
