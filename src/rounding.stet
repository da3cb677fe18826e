// Rounds one day's time to a billing step, without billing more than was worked.

// A billing step in seconds, from a minute to a day.
pub type Step = Int where 60 <= it <= 86_400

// One client's part of a day, in seconds.
pub data Share { client: Text, worked: Size, billed: Size }

// Rounds each client's time to the nearest step, as far as the day allows. Rounding one client up
// has to be paid for by what rounding the others down has left over, so those who are nearest to
// the next step go first. In a tie, that's the earlier one in `worked`.
pub fn round_day(worked: [(Text, Size)], step: Step) -> List<Share> {
  // The day never grows.
  claim result.sum(share => share.billed) <= worked.sum(pair => pair.1)
  claim result.size == worked.size
  claim every at, share in result {
    share.client == worked[at].0 and share.worked == worked[at].1 and is_fair(share, step)
  }

  claim rounds_up_when_it_can(result, step)
  claim rounds_up_in_turn(result, step)

  var shares = List<Share>(), spare = 0
  for at, (client, seconds) in worked {
    // What's spare is what rounding down has left over.
    invariant spare >= 0
      and shares.sum(share => share.billed) + spare == worked[..at].sum(pair => pair.1)
      and shares.sum(share => share.worked) == worked[..at].sum(pair => pair.1)

    shares.push(Share { client, worked: seconds, billed: seconds - seconds % step })
    spare += seconds % step
  }

  while spare >= step {
    // Rounding up only moves time from what's spare to a bill.
    invariant shares.sum(share => share.billed) + spare == worked.sum(pair => pair.1)
      and shares.sum(share => share.worked) == worked.sum(pair => pair.1)

    // The nearest goes first, so whoever is still rounded down is further away.
    invariant rounds_up_in_turn(shares, step)

    nearest = shares.find_min_by(share => share.billed - share.worked) else break
    if 2 * (shares[nearest].worked - shares[nearest].billed) < step { break }
    shares[nearest].billed += step
    spare -= step
  }

  shares
}

// A client pays for whole steps, at most half a step too much and less than a step too little.
pub spec fn is_fair(share: Share, step: Step) -> Bool {
  share.billed % step == 0
    and 2 * (share.billed - share.worked) <= step
    and share.worked - share.billed < step
}

// Nobody is left half a step or more short while the day could pay for another step.
pub spec fn rounds_up_when_it_can(shares: [Share], step: Step) -> Bool {
  shares.sum(share => share.worked) - shares.sum(share => share.billed) < step
    or every share in shares { 2 * (share.worked - share.billed) < step }
}

// Nobody is rounded up ahead of a client who is nearer to the next step, or as near and earlier.
pub spec fn rounds_up_in_turn(shares: [Share], step: Step) -> Bool {
  every up, raised in shares {
    every down, lowered in shares {
      if raised.billed > raised.worked and lowered.billed <= lowered.worked {
        (to_next_step(raised, step), up) < (to_next_step(lowered, step), down)
      }
    }
  }
}

spec fn to_next_step(share: Share, step: Step) -> Int { step - share.worked % step }
