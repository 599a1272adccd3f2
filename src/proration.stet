// Cuts requests in proportion, in whole shares.
import ./book { Shares }

// Whether `share` is a request's exact proportion of `room`, rounded down, when the requests add up
// to `total`.
pub spec fn is_rounded_down(share: Int, request: Int, total: Int, room: Int) -> Bool {
  if total <= room {
    share == request
  } else {
    share * total <= request * room < (share + 1) * total
  }
}

// Returns a request's exact share of `room`, rounded down, when the requests add up to `total`.
pub fn share_of(request: Shares, total: Shares, room: Shares) -> Shares {
  claim result <= request
  claim is_rounded_down(result, request, total, room)

  if total <= room { return request }
  Int(i128(request) * room / total)
}

// Shares out `room`, or grants every request if there's enough. Each request's fraction of a share
// is carried to the next. So neighbors get the same total as one request of their combined size
// would, and splitting a request gains nothing, as it could if the largest fractions were rounded
// up.
pub fn prorate(requests: [Shares], room: Shares) -> List<Shares> {
  claim result.size == requests.size
  claim result.sum() == min(room, requests.sum())
  claim every i, granted in result { granted <= requests[i] }
  claim every i, granted in result {
    if requests.sum() <= room {
      granted == requests[i]
    } else {
      // It's less than one share away from the exact proportion.
      (granted - 1) * requests.sum() < requests[i] * room < (granted + 1) * requests.sum()
    }
  }

  total = requests.sum()
  if total <= room { return copy requests }

  var grants = List<Shares>(), carry: i128 = 0
  for at, request in requests {
    invariant grants.size == at and 0 <= carry < total
    invariant grants.sum() * total + carry == requests[..at].sum() * room

    due = i128(request) * room + carry
    grants.push(Int(due / total))
    carry = due % total
  }

  grants
}
