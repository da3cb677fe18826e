// Every stretch passes through the ledger on its way to the timesheet, whoever decided it.
import ./spans { Second }
import ./stretches { Stretch }

// The client that was billed last, and until when.
data Turn { client: Text, end: Second }

pub type Ledger { pub readonly stretches: List<Stretch>, turn: Turn? }
  // No minute is billed to two clients, and no second is billed twice.
  claim every later in 0..@stretches.size {
    every earlier in 0..later { may_follow(@stretches[earlier], @stretches[later]) }
  }
  claim every stretch in @stretches {
    if stretch.verdict is :assigned(client, _) {
      @turn is some(turn) and free_from(client, stretch.span.end, turn.client) <= turn.end
    }
  }

spec fn may_follow(earlier: Stretch, later: Stretch) -> Bool {
  :assigned(first, _) = earlier.verdict else return true
  :assigned(second, _) = later.verdict else return true
  earlier.span.end <= later.span.start
    and (first == second or (earlier.span.end - 1).floor_div(60) < later.span.start.floor_div(60))
}

// Returns when `next` may be billed from, after `client` was billed until `end`.
fn free_from(client: Str, end: Second, next: Str) -> Second {
  if next == client { end } else { end.ceil_div(60) * 60 }
}

pub fn Ledger.new() -> Ledger { Ledger { stretches: [], turn: none } }

// Adds the next stretch in order of time. Any of it that falls in a minute which another client
// has had is set apart.
pub fn Ledger.add(edit self, stretch: Stretch) {
  // No time goes missing.
  claim @stretches.sum(each => each.span.seconds())
    == (old @stretches).sum(each => each.span.seconds()) + stretch.span.seconds()

  :assigned(client, _) = stretch.verdict else {
    @stretches.push(stretch)
    return
  }

  var span = stretch.span
  free = if @turn is some(turn) { free_from(turn.client, turn.end, client) } else { span.start }
  if span.start < free {
    var shared = Stretch { ..stretch, verdict: :apart(:shared_minute) }
    shared.span.end = min(free, span.end)
    @stretches.push(shared)
    if span.end <= free { return }
    span.start = free
  }

  @stretches.push(Stretch { ..stretch, span })
  @turn = Turn { client, end: span.end }
}
