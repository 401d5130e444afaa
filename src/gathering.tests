// A quarter of an acre costs exactly the limit.
const terms = Terms(side: 1, error: 10, rate: 40, gather: 10)

// Each parcel's excess is this much more than its share.
fn with_room(room: Acres, shares: [Acres], given: Terms = terms) -> List<Acres> {
  gather(shares, shares.map(share => share + room), given)
}

test "a share is small only if its charge is below the limit" {
  expect with_room(9, [0.25, 0.249, 2.5, 0]) == [0.25, 0, 2.749, 0]

  // It's the rounded charge that counts: 0.235 acres at $42.55 are $9.99925.
  rounded = Terms(side: 1, error: 10, rate: 42.55, gather: 10)
  expect with_room(9, [0.235, 0.234, 1], rounded) == [0.235, 0, 1.234]
}

test "the first of the largest shares stays, even if it's small" {
  expect with_room(9, [0.1, 0.2, 0.2]) == [0, 0.5, 0]
  expect with_room(9, [0.1, 3, 3]) == [0, 3.1, 3]
  expect with_room(9, [0, 0.1]) == [0, 0.1]
  expect with_room(9, [0, 0]) == [0, 0]
  expect with_room(9, []).is_empty()
}

test "at a rate of 0 every share is small, unless the limit is 0 too" {
  expect with_room(9, [1, 2], Terms(side: 1, error: 10, rate: 0, gather: 0.01)) == [0, 3]
  expect with_room(9, [1, 2], Terms(side: 1, error: 10, rate: 0)) == [1, 2]
}

test "small shares move whole, the smallest first, while they fit in the largest's own excess" {
  shares: [Acres] = [0.2, 0.1, 5, 0.1, 0.05]
  expect with_room(each(0, 0.049), shares) == [0.2, 0.1, 5, 0.1, 0.05]
  expect with_room(each(0.15, 0.249), shares) == [0.2, 0, 5.15, 0.1, 0]
  expect with_room(each(0.25, 0.449), shares) == [0.2, 0, 5.25, 0, 0]
  expect with_room(0.45, shares) == [0, 0, 5.45, 0, 0]
}
