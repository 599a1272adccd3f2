// Cuts requests in proportion, in whole shares.
import ./book { Shares }

// Whether `share` is a request's exact proportion of `room`, rounded down, when the requests add up
// to `total`.
pub spec fn is_rounded_down(share: Int, request: Int, total: Int, room: Int) -> Bool {
  if total <= room {
    share == request
  } else {
    share * total <= request * room < (share + 1) * total
  }
}

// Returns a request's exact share of `room`, rounded down, when the requests add up to `total`.
pub fn share_of(request: Shares, total: Shares, room: Shares) -> Shares {
  claim result <= request
  claim is_rounded_down(result, request, total, room)

  if total <= room { return request }
  Int(i128(request) * room / total)
}

// Whether `share` is less than one away from that exact proportion, on either side.
pub spec fn is_within_one(share: Int, request: Int, total: Int, room: Int) -> Bool {
  if total <= room {
    share == request
  } else {
    (share - 1) * total < request * room < (share + 1) * total
  }
}

// Whether `room` is shared out in proportion. If it's enough for every request, each is granted.
pub spec fn is_prorated(grants: [Int], requests: [Int], room: Int) -> Bool {
  total = requests.sum()
  grants.size == requests.size
    and grants.sum() == min(room, total)
    and (every i, granted in grants { is_within_one(granted, requests[i], total, room) })
    and carries_fractions(grants, requests, room)
}

// Whether the first n requests together always get their exact proportion, rounded down.
pub spec fn carries_fractions(grants: [Int], requests: [Int], room: Int) -> Bool {
  opaque

  require grants.size == requests.size

  every n in 0..=grants.size {
    is_rounded_down(grants[..n].sum(), requests[..n].sum(), requests.sum(), room)
  }
}

// Shares out `room`, or grants every request if there's enough. Each request's fraction of a share
// is carried to the next. So neighbors get the same total as one request of their combined size
// would, and splitting a request gains nothing, as it could if the largest fractions were rounded
// up.
pub fn prorate(requests: [Shares], room: Shares) -> List<Shares> {
  claim is_prorated(result, requests, room)
  claim every i, granted in result { granted <= requests[i] }

  total = requests.sum()
  if total <= room { return copy requests }

  var grants = List<Shares>(), carry: i128 = 0
  for at, request in requests {
    invariant grants.size == at and 0 <= carry < total
    invariant grants.sum() * total + carry == requests[..at].sum() * room
    invariant every n in 0..=at {
      is_rounded_down(grants[..n].sum(), requests[..n].sum(), total, room)
    }

    due = i128(request) * room + carry
    grants.push(Int(due / total))
    carry = due % total
  }

  grants
}
