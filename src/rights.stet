// Works out how many acres each parcel may water: what it pays for, moved by approved transfers.
import ./units { Acres, RecordedAcres }

pub type Status = approved | pending | denied

// `giver` and `receiver` are positions in the list of parcels.
pub data Transfer { giver: Size, receiver: Size, acres: RecordedAcres, status: Status }

// A parcel would be left with less than nothing.
pub data Overdrawn { parcel: Size, shortfall: Acres }

pub spec fn sent(transfers: [Transfer], parcel: Int) -> Int {
  transfers.sum(each => if each.status is :approved and each.giver == parcel {
    each.acres.units
  } else {
    0
  })
}

pub spec fn received(transfers: [Transfer], parcel: Int) -> Int {
  transfers.sum(each => if each.status is :approved and each.receiver == parcel {
    each.acres.units
  } else {
    0
  })
}

pub spec fn balance(paid: [Acres], transfers: [Transfer], parcel: Int) -> Int {
  paid[parcel].units + received(transfers, parcel) - sent(transfers, parcel)
}

// The transfers take effect together, so a parcel may pass on acres that a later row brings it.
pub fn after_transfers(paid: [Acres], transfers: [Transfer]) -> List<Acres> {
  require every each in transfers { each.giver < paid.size and each.receiver < paid.size }

  claim if succeeds {
    result.size == paid.size
      and every parcel in 0..paid.size { result[parcel].units == balance(paid, transfers, parcel) }
  }

  claim fails == any parcel in 0..paid.size { balance(paid, transfers, parcel) < 0 }

  // No acreage is made or lost, and no right is negative.
  claim if succeeds {
    result.sum(right => right.units) == paid.sum(acres => acres.units)
  }

  claim if succeeds {
    every right in result { right >= 0 }
  }

  var rights = copy paid
  for at, transfer in transfers {
    invariant every parcel in 0..paid.size {
      rights[parcel].units == balance(paid, transfers[..at], parcel)
    }

    if transfer.status is :approved {
      rights[transfer.giver] -= transfer.acres
      rights[transfer.receiver] += transfer.acres
    }
  }

  if rights.find_where(right => right < 0) is some(parcel) {
    fail Overdrawn { parcel, shortfall: -rights[parcel] }
  }

  rights
}
