// Every stretch passes through the ledger on its way to the timesheet, whoever decided it.
import ./spans { Second }
import ./stretches { Stretch, in_order, times_listed }

// The client that was billed last, and until when.
data Turn { client: Text, end: Second }

pub type Ledger { pub readonly stretches: List<Stretch>, turn: Turn? }
  // No minute is billed to two clients, and no second is billed twice.
  claim every later in 0..@stretches.size {
    every earlier in 0..later { may_follow(@stretches[earlier], @stretches[later]) }
  }
  claim every stretch in @stretches {
    if stretch.verdict is :assigned(client, _) {
      @turn is some(turn) and free_from(client, stretch.span.end, turn.client) <= turn.end
    }
  }
  claim if @turn is some(turn) {
    any stretch in @stretches {
      stretch.verdict is :assigned(client, _)
        and client == turn.client
        and stretch.span.end == turn.end
    }
  }

spec fn may_follow(earlier: Stretch, later: Stretch) -> Bool {
  :assigned(first, _) = earlier.verdict else return true
  :assigned(second, _) = later.verdict else return true
  earlier.span.end <= later.span.start
    and (first == second or (earlier.span.end - 1).floor_div(60) < later.span.start.floor_div(60))
}

// Returns when `next` may be billed from, after `client` was billed until `end`.
fn free_from(client: Str, end: Second, next: Str) -> Second {
  if next == client { end } else { end.ceil_div(60) * 60 }
}

pub fn Ledger.new() -> Ledger { Ledger { stretches: [], turn: none } }

pub fn Ledger.of(settled: [Stretch]) -> Ledger {
  claim every second: Int {
    times_listed(result.stretches, second) == times_listed(settled, second)
  }

  // The ledger assigns nothing, and takes away only a minute that another client has.
  claim not in_order(settled) or every piece in result.stretches {
    any whole in settled { is_entry_for(whole, piece, result.stretches) }
  }

  var entered = Ledger()
  for at, stretch in settled {
    invariant not in_order(settled) or every piece in entered.stretches {
      any whole in settled[..at] { is_entry_for(whole, piece, entered.stretches) }
    }

    entered.add(stretch)
  }

  entered
}

// Says that `piece` is a part of `whole` that has kept its verdict, or has lost its minute.
pub spec fn is_entry_for(whole: Stretch, piece: Stretch, entered: [Stretch]) -> Bool {
  if not piece.span.is_part_of(whole.span) { return false }
  if piece.verdict == whole.verdict { return true }
  :assigned(client, _) = whole.verdict else return false
  piece.verdict is :apart(:shared_minute)
    and any rival in entered { takes_minute(rival, piece, client) }
}

// Says that `piece` lies in the minute in which another client's billed time ends.
pub spec fn takes_minute(rival: Stretch, piece: Stretch, client: Text) -> Bool {
  rival.verdict is :assigned(other, _)
    and other != client
    and rival.span.end <= piece.span.start
    and (rival.span.end - 1).floor_div(60) == (piece.span.end - 1).floor_div(60)
}

// Adds the next stretch in order of time. Any of it that falls in a minute which another client
// has had is set apart.
pub fn Ledger.add(edit self, stretch: Stretch) {
  // No time goes missing.
  claim every second: Int {
    times_listed(@stretches, second)
      == times_listed(old @stretches, second) + Int(stretch.span.has(second))
  }

  claim (old @stretches).is_prefix_of(@stretches)
  claim if every earlier in old @stretches { earlier.span.end <= stretch.span.start } {
    every piece in @stretches[(old @stretches).size..] {
      is_entry_for(stretch, piece, old @stretches)
    }
  }

  :assigned(client, _) = stretch.verdict else {
    @stretches.push(stretch)
    return
  }

  var span = stretch.span
  free = if @turn is some(turn) { free_from(turn.client, turn.end, client) } else { span.start }
  if span.start < free {
    var shared = Stretch { ..stretch, verdict: :apart(:shared_minute) }
    shared.span.end = min(free, span.end)
    @stretches.push(shared)
    if span.end <= free { return }
    span.start = free
  }

  @stretches.push(Stretch { ..stretch, span })
  @turn = Turn { client, end: span.end }
}
