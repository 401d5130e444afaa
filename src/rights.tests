fn approved(giver: Size, receiver: Size, acres: RecordedAcres) -> Transfer {
  Transfer { giver, receiver, acres, status: :approved }
}

test "an approved transfer moves its exact acreage" {
  expect after_transfers([40, 0, 7], [approved(0, 1, 12.345)]) == [27.655, 12.345, 7]
}

test "a transfer that isn't approved moves nothing" {
  unapproved = Transfer { ..approved(0, 1, 99), status: each(:pending, :denied) }
  expect after_transfers([40, 0], [unapproved]) == [40, 0]
}

test "a chain of transfers may be listed in any order" {
  chain = [approved(1, 2, 5), approved(0, 1, 5)]
  expect after_transfers([5, 0, 0], chain) == [0, 0, 5]
  expect after_transfers([5, 0, 0], chain.reversed()) == [0, 0, 5]
}

test "the same acres can't be given away twice" {
  expect after_transfers([0, 10, 0], [approved(1, 0, 10), approved(1, 2, 0.001)]) fails Overdrawn {
    parcel: 1,
    shortfall: 0.001,
  }
}
