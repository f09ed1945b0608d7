// Lists of numbers, for claims and proofs.

// A list of numbers with no limit on them, for `every` and `any` to range over.
pub spec data Numbers { items: List<Int> }

pub spec fn item(amounts: [Int], at: Int) -> Int {
  if 0 <= at < amounts.size { amounts[at] } else { 0 }
}
